#!/bin/sh
# Tests the output and exit codes of the built program, $PROGRAM. It runs in an empty folder.
set -eu

# Runs a command, saves what it prints in the files out and err, and checks its exit code.
expect_exit() {
  expected_code=$1
  shift
  code=0
  "$@" > out 2> err || code=$?
  if [ "$code" != "$expected_code" ]; then
    echo "$*: expected exit code $expected_code, but got $code: $(cat err)"
    exit 1
  fi
}

expect_text() {
  grep -qF -- "$2" "$1" || { echo "expected '$2' in $1, but got: $(cat "$1")"; exit 1; }
}

example=$(dirname "$0")/../example
expect_exit 1 "$PROGRAM" "$example/machines.rules" "$example/north.csv" "$example/south.csv"
diff "$example/report.txt" out

expect_exit 2 "$PROGRAM" missing.rules "$example/north.csv"
expect_text err 'no such file or folder'

to_full_disk() { "$@" > /dev/full; }
to_closed_output() { "$@" >&-; }

# Lost output is exit code 3 in every format, whether the run would have ended with 0 or with 1.
printf 'field os\nsource north\nsource south\n' > settled.rules
expect_exit 0 "$PROGRAM" settled.rules "$example"/*.csv
for rules in settled.rules "$example/machines.rules"; do
  for format in text json csv; do
    expect_exit 3 to_closed_output "$PROGRAM" "$rules" "$example"/*.csv --format $format
    expect_text err 'reconcile: the output is incomplete'
    if [ -c /dev/full ]; then
      expect_exit 3 to_full_disk "$PROGRAM" "$rules" "$example"/*.csv --format $format
      expect_text err 'the output is incomplete: "standard output": the disk is full'
    fi
  done
done

expect_exit 0 "$PROGRAM" --help
expect_text out usage
