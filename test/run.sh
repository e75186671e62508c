#!/bin/sh
# Tests the output and exit codes of the built program, $PROGRAM. It runs in an empty folder.
set -eu

# Runs a command, saves what it prints in the files out and err, and checks its exit code.
expect_exit() {
  expected_code=$1
  shift
  code=0
  "$@" > out 2> err || code=$?
  if [ "$code" != "$expected_code" ]; then
    echo "$*: expected exit code $expected_code, but got $code: $(cat err)"
    exit 1
  fi
}

expect_text() {
  grep -qF -- "$2" "$1" || { echo "expected '$2' in $1, but got: $(cat "$1")"; exit 1; }
}

printf '01 02 03\n04 05 06 0f\n' > capture
expect_exit 0 "$PROGRAM" capture
expect_text out 'Read 2 samples of 3 to 4 bytes.'

expect_exit 2 "$PROGRAM" missing
expect_text err 'no such file or folder'

# A report that can't be written exits with 3, whether or not a recipe fits.
to_full_disk() { "$PROGRAM" "$@" > /dev/full; }
expect_exit 3 to_full_disk capture
expect_text err 'findsum: output was lost'
expect_exit 1 "$PROGRAM" capture --size 8
expect_exit 3 to_full_disk capture --size 8

expect_exit 0 "$PROGRAM" --help
expect_text out usage
