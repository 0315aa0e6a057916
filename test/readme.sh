#!/bin/sh
# Runs README.md's small example as it's shown, with the built program, $PROGRAM.
. "$(dirname "$0")/helpers"

readme=$(dirname "$0")/../README.md

# Prints the indented block that follows the line that ends with these words.
block_after() {
  awk -v words="$1" '
    is_inside && /^[^ ]/ { exit }
    is_inside && /^    / { printf "%s%s\n", blanks, substr($0, 5); blanks = ""; has_begun = 1 }
    has_begun && /^$/ { blanks = blanks "\n" }
    $0 ~ words "$" { is_inside = 1 }
  ' "$readme"
}

for file in laptops.rules north.csv south.csv; do block_after " as $file:" > $file; done
block_after 'in any order:' > command
mkdir tmp
ln -s "$PROGRAM" tmp/main

expect_summary 'as shown' '1: 5 records became 3 entries. 1 conflict needs a person.' sh command
block_after 'It prints this report:' | diff - out

echo 'apart north:2, south:103' >> laptops.rules
expect_summary 'settled' '0: 5 records became 3 entries. 0 conflicts need a person.' sh command
