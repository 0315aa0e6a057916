Asset Tag,Serial No,MAC,Hostname,Kind,Owner,OS,Last Seen,Notes
N-1,C02-XK1,,,laptop,Ann Lee,macOS 14,2026-03-02,
N-2,SV-880,b4:96:91:00:00:01;b4:96:91:00:00:02,db1,server,Platform,Debian 12,2026-11-30,rack 4
N-3,PF-201,00:e0:4c:68:00:07,bo-x1,laptop,Bo Chen,Windows 11,2026-10-12,uses a shared dock
N-4,PF-305,00:e0:4c:68:00:07,cy-x1,laptop,Cy Diaz,Windows 11,2026-10-14,uses a shared dock
N-5,To be filled by O.E.M.,52:54:00:aa:10:01,build,server,Tools,Ubuntu 22.04,,
