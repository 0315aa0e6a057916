#!/bin/sh
# Entries of hundreds of records, which nearly all share a value, are quick to compare.
. "$(dirname "$0")/helpers"

# Writes 300 scans of 1,000 machines, each with a random address. The other columns are an awk
# expression in `machine` and `day`.
write_scans() {
  awk "BEGIN {
    print \"$1,ip\"
    seed = 1
    for (i = 0; i < 300000; i++) {
      machine = i % 1000; day = int(i / 1000)
      seed = seed * 16807 % 2147483647; n = seed % 65000
      printf \"%s,10.0.%d.%d\\n\", $2, n / 256, n % 256
    }
  }" > a.csv
}

conflicts='1: 300,000 records became 1,000 entries. 999 conflicts need a person.'

write_scans serial '"S" machine'
cat > rules <<'END'
field serial
field ip: host
source a
match "serial": same serial
match "address": same ip
veto "two serials": different serial
keep ip: all
END
expect_quick 'reused addresses' "$conflicts"
expect_checksum '2446369702 43130094'

# Only the last scan has serials, so most pairs of records aren't vetoed.
write_scans mac,serial,owner,kind '"M" machine "," (day == 299 ? "S" machine : "") ",u" machine % 100 ",laptop"'
write_rules() {
  cat > rules <<END
field mac
field serial
field owner
field kind
field ip: host
source a
match "card": same mac
$1
veto "two serials": different serial
keep ip: all
END
}

write_rules 'match "address": same ip'
expect_quick 'a late veto' "$conflicts"

# Each pair is looked at again, to see whether it's listed under a stronger match.
write_rules 'match "laptop": same ip and both kind is "laptop"
match "address": same ip'
expect_quick 'two matches' "$conflicts"

# Most entries that share an address fail another test, which no pair of their records passes.
write_rules 'match "owner": same ip and same owner'
expect_quick 'a second field' '1: 300,000 records became 1,000 entries. 900 conflicts need a person.'

write_rules 'match "server": same ip and either kind is "server"'
expect_quick 'a value that none has' '0: 300,000 records became 1,000 entries. 0 conflicts need a person.'
