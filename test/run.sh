#!/bin/sh
# Tests the output and exit codes of the built program, $PROGRAM. It runs in an empty folder.
set -eu

# Runs a command, saves what it prints in the files out and err, and checks its exit code.
expect_exit() {
  expected_code=$1
  shift
  code=0
  "$@" > out 2> err || code=$?
  if [ "$code" != "$expected_code" ]; then
    echo "$*: expected exit code $expected_code, but got $code: $(cat err)"
    exit 1
  fi
}

expect_text() {
  grep -qF -- "$2" "$1" || { echo "expected '$2' in $1, but got: $(cat "$1")"; exit 1; }
}

printf '0,0,5\n' > survey.csv
expect_exit 0 "$PROGRAM" -s 5 survey.csv
expect_text out selected,1,0,0,5

printf '0,0,5.5\n' > fractional.csv
expect_exit 1 "$PROGRAM" -s 5 fractional.csv
expect_text err 'line 1'

printf '0,0,10\n50,0,-1' > cut.csv
expect_exit 1 sh -c 'cat cut.csv | "$PROGRAM" -s 5'
expect_text err 'line 2: no line ending'

if [ -w /dev/full ]; then
  expect_exit 3 sh -c '"$PROGRAM" -s 5 survey.csv > /dev/full'
  expect_text err 'the output is incomplete'
fi

expect_exit 2 "$PROGRAM" -s 5 missing
expect_text err 'no such file or folder'

expect_exit 0 "$PROGRAM" --help
expect_text out usage
