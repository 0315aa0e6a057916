# For the scripts that run the built program, $PROGRAM, on large inputs.
set -eu
export LC_ALL=C

# Takes a name for the run, the exit code and last line to expect, and a command. It leaves what the
# command prints in the file `out`.
expect_summary() {
  name=$1
  expected=$2
  shift 2
  code=0
  "$@" > out || code=$?
  [ "$code" -lt 128 ] || { echo "$name: stopped by a signal, as it is at a time limit"; exit 1; }
  actual="$code: $(tail -n 1 out)"
  [ "$actual" = "$expected" ] || { echo "$name: expected '$expected', but got '$actual'"; exit 1; }
}

# The limit is on processor time, so a busy machine doesn't count against it.
within_30_seconds() { (ulimit -t 30; exec "$@"); }

# Checks a run on the files `rules` and `a.csv`. Each of these runs takes a few seconds, and would
# take minutes if its time grew with the square of its size.
expect_quick() { expect_summary "$1" "$2" within_30_seconds "$PROGRAM" rules a.csv; }

# Checks all of the last run's output, against what `cksum` gave for a plain and slow search.
expect_checksum() {
  actual=$(cksum < out)
  [ "$actual" = "$1" ] || { echo "expected the checksum '$1', but got '$actual'"; exit 1; }
}
