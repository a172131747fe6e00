#!/bin/sh
# Tests the output and exit codes of the built program, $PROGRAM. It runs in an empty folder.
set -eu

# Runs a command, saves what it prints in the files out and err, and checks its exit code.
expect_exit() {
  expected_code=$1
  shift
  code=0
  "$PROGRAM" "$@" > out 2> err || code=$?
  if [ "$code" != "$expected_code" ]; then
    echo "$*: expected exit code $expected_code, but got $code: $(cat err)"
    exit 1
  fi
}

expect_text() {
  grep -qF -- "$2" "$1" || { echo "expected '$2' in $1, but got: $(cat "$1")"; exit 1; }
}

cat > round.csv <<'END'
trap,date,area,orifice_mm,pressure_barg,condition
T1,2025-02-01,North,3.000,7.00,failed_open
END

expect_exit 0 books load first round.csv
expect_exit 0 books show first
diff round.csv out

expect_exit 1 books load second missing.csv
expect_text err 'no such file or folder'

expect_exit 2 books audit
expect_exit 0 --help
expect_text out usage

# A file is in the way of the ledger's folder.
expect_exit 3 round.csv price 2025-01-01 30

# An unfinished copy.
mkdir copy
cp books/* copy
truncate -s 20 copy/changes.0
expect_exit 3 copy rounds
expect_text err 'its log has 0 of its 1 changes'

# The output is lost, but the change has been made.
code=0
"$PROGRAM" books price 2025-01-01 30 > /dev/full 2> err || code=$?
[ "$code" = 4 ] || { echo "expected exit code 4 for lost output, but got $code"; exit 1; }
expect_text err 'the output is incomplete'
expect_exit 0 books prices
expect_text out '2025-01-01,30.00'
