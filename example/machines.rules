# The fields of the combined inventory, and how their values are compared.
field serial: code, ignore "N/A", ignore "To be filled by O.E.M."
field mac: code, split ";"
field hostname: host, ignore "localhost"
field kind
field owner
field os
field last_seen: date

source north: id from "Asset Tag", serial from "Serial No"
source south: hostname from "FQDN", owner from "User"

# When two entries are one machine. The strongest evidence comes first.
match "serial": same serial
match "network card": same mac
match "name and owner": same hostname and same owner

# When two records can't be.
veto "two serials": different serial
veto "laptop or server": either kind is "laptop" and either kind is "server"

# Which value to keep when they disagree.
keep owner: from north
keep hostname, os, last_seen: latest last_seen
