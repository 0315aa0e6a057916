#!/bin/sh
# Runs the built program, $PROGRAM, on a large inventory and on the shapes that cost it the most.
set -eu

cat > rules <<'END'
field serial: code
field host: split ";"
field owner: split ";"
source list
match "serial": same serial
match "host and owner": same host and same owner
veto "two serials": different serial
END

# Runs the program on the rows that an awk loop prints, and checks the last line of its report.
expect_summary() {
  awk "BEGIN { print \"serial,host,owner\"; $1 }" > list.csv
  code=0
  "$PROGRAM" rules list.csv > out || code=$?
  actual="$code: $(tail -n 1 out)"
  [ "$actual" = "$2" ] || { echo "expected '$2', but got '$actual'"; exit 1; }
}

# Each machine has three records, and the third only matches once the first two have merged.
expect_summary 'for (i = 0; i < 100000; i++) printf "%d,h%d,\n%d,,u%d\n,h%d,u%d\n", i, i, i, i % 5000, i, i % 5000' \
  '0: 300,000 records became 100,000 entries. 0 conflicts need a person.'
"$PROGRAM" rules list.csv --format csv > out
[ "$(wc -l < out)" -eq 100001 ]
"$PROGRAM" rules list.csv --format json > out
[ "$(tail -c 16 out)" = '"conflicts":[]}' ]

# Each record only matches once the two before it have merged, so each takes a round.
expect_summary 'print ",0;1,0"; for (i = 1; i < 3000; i++) printf ",%d;%d,%d;%d\n", i, i + 1, (i > 2 ? i - 2 : 0), i' \
  '0: 3,000 records became 1 entry. 0 conflicts need a person.'
grep -q 'round 2998,' out

# Every pair matches, and every pair is vetoed.
expect_summary 'for (i = 0; i < 3000; i++) printf "%d,localhost,root\n", i' \
  '1: 3,000 records became 3,000 entries. 2,999 conflicts need a person.'
