Sources
  north: 5 records; didn't use "Notes"
  south: 6 records

Entry 1: north:N-1, south:101, south:102
  serial     C02-XK1                north:N-1
  mac        3C-22-FB-10-20-30      south:101
  hostname   ann-mbp.south.example  south:101
  kind       laptop                 north:N-1
  owner      Ann Lee                north:N-1
                                    over "alee" of south:101, by "from north"
  os         macOS 15               south:101
                                    over "macOS 14" of north:N-1, by "latest last_seen"
  last_seen  2026-12-01             south:101
                                    over "2026-03-02" of north:N-1, by "latest last_seen"
  round 1, match "serial": north:N-1 + south:101
    same serial: north:N-1 has "C02-XK1" and south:101 has "c02xk1"
  round 3, match "name and owner": north:N-1 (with 1 more) + south:102
    same hostname: south:101 has "ann-mbp.south.example" and south:102 has "ann-mbp"
    same owner: north:N-1 has "Ann Lee" and south:102 has "ann lee"

Entry 2: north:N-2, south:103
  serial     SV-880             north:N-2
  mac        b4:96:91:00:00:01  north:N-2
             b4:96:91:00:00:02  north:N-2
  hostname   db1.south.example  south:103
  kind       server             north:N-2
  owner      Platform           north:N-2
                                over "DBA team" of south:103, by "from north"
  os         Debian 13          south:103
                                over "Debian 12" of north:N-2, by "latest last_seen"
  last_seen  2026-12-20         south:103
                                over "2026-11-30" of north:N-2, by "latest last_seen"
  round 2, match "network card": north:N-2 + south:103
    same mac: north:N-2 has "b4:96:91:00:00:01", "b4:96:91:00:00:02" and south:103 has "B4-96-91-00-00-02"

Entry 3: north:N-3
  serial     PF-201             north:N-3
  mac        00:e0:4c:68:00:07  north:N-3
  hostname   bo-x1              north:N-3
  kind       laptop             north:N-3
  owner      Bo Chen            north:N-3
  os         Windows 11         north:N-3
  last_seen  2026-10-12         north:N-3

Entry 4: north:N-4
  serial     PF-305             north:N-4
  mac        00:e0:4c:68:00:07  north:N-4
  hostname   cy-x1              north:N-4
  kind       laptop             north:N-4
  owner      Cy Diaz            north:N-4
  os         Windows 11         north:N-4
  last_seen  2026-10-14         north:N-4

Entry 5: north:N-5, south:105
  mac       52:54:00:aa:10:01  north:N-5
  hostname  build              north:N-5
  kind      server             north:N-5
  owner     Tools              north:N-5
  os        ?                  disputed
  round 2, match "network card": north:N-5 + south:105
    same mac: north:N-5 has "52:54:00:aa:10:01" and south:105 has "52-54-00-AA-10-01"

Entry 6: south:104
  mac        00-E0-4C-68-00-07  south:104
  kind       laptop             south:104
  os         Windows 11         south:104
  last_seen  2026-09-01         south:104

Entry 7: south:106
  hostname  build   south:106
  kind      laptop  south:106
  owner     Tools   south:106

Conflict 1: entries 3, 4 and 6 are linked by matches, but can't all be one
  match "network card": north:N-3 + south:104
    same mac: north:N-3 has "00:e0:4c:68:00:07" and south:104 has "00-E0-4C-68-00-07"
  match "network card": north:N-4 + south:104
    same mac: north:N-4 has "00:e0:4c:68:00:07" and south:104 has "00-E0-4C-68-00-07"
  veto "two serials"
    different serial: north:N-3 has "PF-201" and north:N-4 has "PF-305"

Conflict 2: entries 3 and 4 match, but a veto keeps them apart
  match "network card": north:N-3 + north:N-4
    same mac: north:N-3 has "00:e0:4c:68:00:07" and north:N-4 has "00:e0:4c:68:00:07"
  veto "two serials"
    different serial: north:N-3 has "PF-201" and north:N-4 has "PF-305"

Conflict 3: entries 5 and 7 match, but a veto keeps them apart
  match "name and owner": north:N-5 (with 1 more) + south:106
    same hostname: north:N-5 has "build" and south:106 has "build"
    same owner: north:N-5 has "Tools" and south:106 has "Tools"
  veto "laptop or server"
    either kind is "laptop": north:N-5 has "server" and south:106 has "laptop"
    either kind is "server": north:N-5 has "server" and south:106 has "laptop"

Conflict 4: no rule decides the os of entry 5
  north:N-5 has "Ubuntu 22.04"
  south:105 has "Ubuntu 24.04"

11 records became 7 entries. 4 conflicts need a person.
