#!/bin/sh
# A match on several fields is quick, even if thousands of records share each value.
. "$(dirname "$0")/timing"

cat > rules <<'END'
field site
field row
field rack
field slot
field place
source a
match "place": same site and same row and same rack and same slot
END

# Writes the rows that an awk statement prints for each machine, which has its own place.
write_machines() {
  awk "BEGIN {
    print \"$2\"
    OFS = \",\"
    for (m = 0; m < $1; m++) {
      site = int(m / 4000); row = int(m / 200) % 20; rack = int(m / 10) % 20
      slot = m % 10 + 10 * (rack % 4)
      $3
    }
  }" > a.csv
}

write_machines 80000 site,row,rack,slot,place \
  'for (i = 0; i < 2; i++) print site, row, rack, slot, site "-" row "-" rack "-" slot'
expect_quick 'four fields' '0: 160,000 records became 80,000 entries. 0 conflicts need a person.'
expect_checksum '2043450413 34304640'

pairs='0: 300,000 records became 150,000 entries. 0 conflicts need a person.'
write_machines 150000 site,row,rack,slot 'for (i = 0; i < 2; i++) print site, row, rack, slot'
expect_quick 'more machines' "$pairs"
