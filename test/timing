# For the scripts that time the built program, $PROGRAM, on the files `rules` and `a.csv`.
set -eu
export LC_ALL=C

# Runs the program, and checks its exit code and last line. Each of these runs takes a few seconds,
# and would take minutes if its time grew with the square of its size. The limit is on processor
# time, so a busy machine doesn't count against it.
expect_quick() {
  code=0
  (ulimit -t 30; exec "$PROGRAM" rules a.csv > out) || code=$?
  [ "$code" -lt 128 ] || { echo "$1: stopped by a signal, as it is after 30 seconds"; exit 1; }
  actual="$code: $(tail -n 1 out)"
  [ "$actual" = "$2" ] || { echo "$1: expected '$2', but got '$actual'"; exit 1; }
}

# Checks all of the last run's output, against what `cksum` gave for a plain and slow search.
expect_checksum() {
  actual=$(cksum < out)
  [ "$actual" = "$1" ] || { echo "expected the checksum '$1', but got '$actual'"; exit 1; }
}
