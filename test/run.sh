#!/bin/sh
# Tests the output and exit codes of the built program, $PROGRAM. It runs in an empty folder.
set -eu

# Runs a command, saves what it prints in the files out and err, and checks its exit code.
expect_exit() {
  expected_code=$1
  shift
  code=0
  "$@" > out 2> err || code=$?
  if [ "$code" != "$expected_code" ]; then
    echo "$*: expected exit code $expected_code, but got $code: $(cat err)"
    exit 1
  fi
}

expect_text() {
  grep -qF -- "$2" "$1" || { echo "expected '$2' in $1, but got: $(cat "$1")"; exit 1; }
}

printf '0101     Horses:\n0101.21  - Pure-bred  Free\n0101.29  - Other      5%%\n' > in
expect_exit 0 "$PROGRAM" describe in
expect_text out 'not: Pure-bred (0101.21)'

expect_exit 2 "$PROGRAM" describe missing
expect_text err 'no such file or folder'

expect_exit 0 "$PROGRAM" --help
expect_text out usage

expect_exit 0 "$PROGRAM" trace --help
expect_text out --changed

expect_exit 2 "$PROGRAM" describe --no-such-option in

if [ -w /dev/full ]; then
  expect_exit 3 sh -c '"$PROGRAM" describe in > /dev/full'
  expect_text err 'the output is incomplete'
fi
