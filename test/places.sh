#!/bin/sh
# A match on several fields is quick, even if thousands of records share each value.
. "$(dirname "$0")/helpers"

cat > rules <<'END'
field site
field row
field rack
field slot
field place
source a
match "place": same site and same row and same rack and same slot
END

# Writes the rows that an awk statement prints for each machine, which has its own place.
write_machines() {
  awk "BEGIN {
    print \"$2\"
    OFS = \",\"
    for (m = 0; m < $1; m++) {
      site = int(m / 4000); row = int(m / 200) % 20; rack = int(m / 10) % 20
      slot = m % 10 + 10 * (rack % 4)
      $3
    }
  }" > a.csv
}

write_machines 80000 site,row,rack,slot,place \
  'for (i = 0; i < 2; i++) print site, row, rack, slot, site "-" row "-" rack "-" slot'
expect_quick 'four fields' '0: 160,000 records became 80,000 entries. 0 conflicts need a person.'
expect_checksum '2043450413 34304640'

pairs='0: 300,000 records became 150,000 entries. 0 conflicts need a person.'
write_machines 150000 site,row,rack,slot 'for (i = 0; i < 2; i++) print site, row, rack, slot'
expect_quick 'more machines' "$pairs"

# Neither of a machine's first two records has all of its place, but their entry does.
cat >> rules <<'END'
field serial
match "serial": same serial
END
write_machines 100000 serial,site,row,rack,slot \
  'print m, site, row, "", ""; print m, "", "", rack, slot; print "", site, row, rack, slot'
expect_quick 'pooled fields' '0: 300,000 records became 100,000 entries. 0 conflicts need a person.'

# Each record has two values in every field, and its twin has just one of them.
sed 's/^field .*/&: split ";"/' rules > lists && mv lists rules
write_machines 150000 site,row,rack,slot \
  'print site ";s" site, row ";w" row, rack ";r" rack, slot ";u" slot; print site, "w" row, rack, "u" slot'
expect_quick 'several values' "$pairs"

# Any four of these fields still leave hundreds of records.
printf 'field %s\n' a b c d e f g h i > rules
echo 'source a
match "all": same a and same b and same c and same d and same e
  and same f and same g and same h and same i' >> rules
write_machines 150000 a,b,c,d,e,f,g,h,i \
  'for (i = 0; i < 18; i++) printf "%d%s", m / 4 ^ (i % 9) % 4, (i % 9 < 8 ? "," : "\n")'
expect_quick 'nine fields' "$pairs"

# Each site has 7,500 records, but only its two switches match.
printf 'field site\nfield kind\nsource a\nmatch "switch": same site and both kind is "switch"\n' > rules
write_machines 150000 site,kind 'for (i = 0; i < 2; i++) print m % 40, (m < 40 ? "switch" : "laptop")'
expect_quick 'a given value' '0: 300,000 records became 299,960 entries. 0 conflicts need a person.'
