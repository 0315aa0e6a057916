#!/bin/sh
# Ignoring many values takes no longer than ignoring a few.
. "$(dirname "$0")/helpers"

# Writes the rules for a field with these options and 1,000 placeholders of this form.
write_rules() {
  awk -v options="$1" -v form="$2" 'BEGIN {
    printf "field mac: %s", options
    for (i = 0; i < 1000; i++) printf ",\n  ignore \"" form "\"", i
    print "\nsource a\nmatch \"mac\": same mac"
  }' > rules
}

# Writes two records for each machine in the first form, but every hundredth has a dock's address.
write_records() {
  awk -v own="$1" -v dock="$2" 'BEGIN {
    print "mac"
    for (i = 0; i < 300000; i++) printf (i % 100 ? own : dock) "\n", (i % 100 ? i / 2 : i / 100 % 1000)
  }' > a.csv
}

summary='0: 300,000 records became 153,000 entries. 0 conflicts need a person.'

write_records 'b4-96-91-%06x' '00:E0:4C-%06x'
write_rules 'code, split ";"' '00-e0-4c-%06x'
expect_quick 'a list' "$summary"
expect_checksum '1322992463 27824590'

write_rules 'code' '00-e0-4c-%06x'
expect_quick 'one value' "$summary"

# Each of these takes up several items of the list, and they all start alike.
write_records 'b49691%06x' '00 E0 4C %06x'
write_rules 'code, split " "' '00 e0 4c %06x'
expect_quick 'several items' "$summary"

# The list is searched again once it's stripped.
write_records 'eth:b49691%06x none' 'eth:00 E0 4C %06x'
write_rules 'split " ", ignore "none"' '00 e0 4c %06x'
echo 'strip mac: prefix "eth:"' >> rules
expect_quick 'a stripped list' "$summary"

# These aren't values of the field's kind, so they're compared as text.
write_records '%d' 'DOCK %d'
write_rules 'number' 'dock %d'
expect_quick 'bad numbers' "$summary"
