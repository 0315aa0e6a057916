ID,Serial,MAC,FQDN,Kind,User,OS,Last Seen
101,c02xk1,3C-22-FB-10-20-30,ann-mbp.south.example,,alee,macOS 15,2026-12-01
102,,,ann-mbp,laptop,ann lee,,
103,N/A,B4-96-91-00-00-02,db1.south.example,server,DBA team,Debian 13,2026-12-20
104,,00-E0-4C-68-00-07,localhost,laptop,,Windows 11,2026-09-01
105,To be filled by O.E.M.,52-54-00-AA-10-01,build.south.example,server,,Ubuntu 24.04,
106,,,build,laptop,Tools,,
