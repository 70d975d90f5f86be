#!/bin/sh
# Tests the output and exit codes of the built program, $PROGRAM. It runs in an empty folder.
set -eu

# Runs a command, saves what it prints in the files out and err, and checks its exit code.
expect_exit() {
  expected_code=$1
  shift
  code=0
  "$@" > out 2> err || code=$?
  if [ "$code" != "$expected_code" ]; then
    echo "$*: expected exit code $expected_code, but got $code: $(cat err)"
    exit 1
  fi
}

expect_text() {
  grep -qF -- "$2" "$1" || { echo "expected '$2' in $1, but got: $(cat "$1")"; exit 1; }
}

example=$(dirname "$0")/../example

expect_exit 0 "$PROGRAM" "$example" --from 2027-01-04 --to 2028-01-02
expect_text out 'T1 (Silk banner)'

# Displays that open on a Tuesday, after a closed Monday, leave the Alcove's gap whole.
mkdir promised
for file in objects cases displays loans; do cat "$example/$file.csv" > "promised/$file.csv"; done
cat >> promised/displays.csv <<END
T1,Hall,2027-09-07,2027-10-31,50,0 8 8 8 8 8 6
T3,Hall,2027-11-02,2028-01-02,50,0 8 8 8 8 8 6
END
expect_exit 0 "$PROGRAM" promised --from 2027-01-04 --to 2028-01-02
expect_text out 'Gap in Alcove, 2027-06-28 to 2028-01-02'

# A schedule that couldn't be saved in full isn't reported as a success.
if [ -w /dev/full ]; then
  expect_exit 3 sh -c '"$@" > /dev/full' sh "$PROGRAM" "$example" --from 2027-01-04 --to 2028-01-02
  expect_text err 'the schedule is incomplete'
fi

expect_exit 2 "$PROGRAM" missing --from 2027-01-04 --to 2028-01-02
expect_text err 'no such file or folder'

expect_exit 0 "$PROGRAM" --help
expect_text out usage
