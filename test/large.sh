#!/bin/sh
# Runs the built program, $PROGRAM, on a large inventory and on the shapes that cost it the most.
. "$(dirname "$0")/helpers"

cat > rules <<'END'
field serial: code
field host: split ";"
field owner: split ";"
source list
match "serial": same serial
match "host and owner": same host and same owner
veto "two serials": different serial
END

# Checks that standard input names each row of list.csv once, and no other.
expect_each_record_once() {
  grep -o 'list:[0-9]*' | cut -d : -f 2 | sort -n > listed
  awk 'NR > 1 { print NR }' list.csv | cmp - listed
}

# Writes the rows that an awk loop prints.
write_rows() { awk "BEGIN { print \"serial,host,owner\"; $1 }" > list.csv; }

# Runs the program, and checks its exit code, its last line and its entries.
expect_entries() {
  expect_summary "$1" "$2" "$PROGRAM" rules list.csv
  sed -n 's/^Entry [0-9]*: //p' out | expect_each_record_once
}

expect_other_formats() {
  "$PROGRAM" rules list.csv --format csv > out.csv
  cut -d , -f 2 out.csv | expect_each_record_once
  "$PROGRAM" rules list.csv --format json > out.json
  grep -o '"records":\[[^]]*' out.json | expect_each_record_once
}

# Each machine has three records, and the third only matches once the first two have merged.
write_rows 'for (i = 0; i < 100000; i++) printf "%d,h%d,\n%d,,u%d\n,h%d,u%d\n", i, i, i, i % 5000, i, i % 5000'
expect_entries 'three records each' '0: 300,000 records became 100,000 entries. 0 conflicts need a person.'
expect_other_formats
[ "$(wc -l < out.csv)" -eq 100001 ]
[ "$(tail -c 16 out.json)" = '"conflicts":[]}' ]

# Each record only matches once the two before it have merged, so each takes a round.
write_rows 'print ",0;1,0"; for (i = 1; i < 3000; i++) printf ",%d;%d,%d;%d\n", i, i + 1, (i > 2 ? i - 2 : 0), i'
expect_entries 'a round for each record' '0: 3,000 records became 1 entry. 0 conflicts need a person.'
grep -q 'round 2998,' out
[ "$(grep -c '^  round ' out)" -eq 2999 ]
expect_other_formats

# Every pair matches, and every pair is vetoed.
write_rows 'for (i = 0; i < 3000; i++) printf "%d,localhost,root\n", i'
expect_entries 'every pair vetoed' '1: 3,000 records became 3,000 entries. 2,999 conflicts need a person.'

# Each machine has three records again, which only match through a strip and 10,000 aliases.
awk 'BEGIN { for (i = 0; i < 10000; i++) printf "alias owner \"u%d\": \"user %d\"\n", i, i }' >> rules
echo 'strip host: prefix "CORP/", suffix ".south"' >> rules
write_rows 'for (i = 0; i < 100000; i++) printf "%d,corp/h%d,\n%d,,User %d\n,h%d.south,u%d\n", i, i, i, i % 10000, i, i % 10000'
expect_entries 'strips and aliases' '0: 300,000 records became 100,000 entries. 0 conflicts need a person.'
[ "$(grep -c '^  owner  *u[0-9]*  *list:[0-9]* (written "User [0-9]*")$' out)" -eq 100000 ]
expect_other_formats

# Each machine has two owners, and a choice picks the later. One more entry has 3,000, and 50,000
# choices that agree.
cat > rules <<'END'
field serial: code
field owner
source list
match "serial": same serial
END
awk 'BEGIN {
  print "id,serial,owner"
  for (i = 0; i < 300000; i++) printf "%d,%d,u%d\n", i + 2, i / 3, (i % 3 > 0)
  for (i = 0; i < 3000; i++) printf "%d,shared,v%d\n", i + 300002, i
}' > list.csv
awk 'BEGIN {
  for (i = 0; i < 100000; i++) printf "choose owner \"U1\" for list:%d\n", 3 * i + 2 + i % 3
  for (i = 0; i < 50000; i++) printf "choose owner \"v7\" for list:%d\n", i % 3000 + 300002
}' >> rules
expect_entries 'choices' '0: 303,000 records became 100,001 entries. 0 conflicts need a person.'
[ "$(grep -c '^  owner  *u1  *list:' out)" -eq 100000 ]
[ "$(grep -c 'by "choose"$' out)" -eq 102999 ]
expect_other_formats
