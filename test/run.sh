#!/bin/sh
# Tests the output and exit codes of the built program, $PROGRAM. It runs in an empty folder.
set -eu

# Runs a command, saves what it prints in the files out and err, and checks its exit code.
expect_exit() {
  expected_code=$1
  shift
  code=0
  "$@" > out 2> err || code=$?
  if [ "$code" != "$expected_code" ]; then
    echo "$*: expected exit code $expected_code, but got $code: $(cat err)"
    exit 1
  fi
}

expect_text() {
  grep -qF -- "$2" "$1" || { echo "expected '$2' in $1, but got: $(cat "$1")"; exit 1; }
}

expect_exit 0 "$PROGRAM" explain 'a googolplex plus one'
expect_text out 'Adding 1 is too small to show'

expect_exit 1 "$PROGRAM" explain '10^^9999'
expect_text out 'too tall'

printf 'Ann: a googol\nBob: that doubled\n' > boasts
expect_exit 0 "$PROGRAM" rank boasts
expect_text out 'Bob wins!'

expect_exit 2 "$PROGRAM" rank missing
expect_text err 'no such file or folder'

expect_exit 0 "$PROGRAM" --help
expect_text out usage
