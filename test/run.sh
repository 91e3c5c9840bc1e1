#!/bin/sh
# Tests the output and exit codes of the built program, $PROGRAM. It runs in an empty folder.
set -eu

# Runs a command, saves what it prints in the files out and err, and checks its exit code.
expect_exit() {
  expected_code=$1
  shift
  code=0
  "$@" > out 2> err || code=$?
  if [ "$code" != "$expected_code" ]; then
    echo "$*: expected exit code $expected_code, but got $code: $(cat err)"
    exit 1
  fi
}

expect_text() {
  grep -qF -- "$2" "$1" || { echo "expected '$2' in $1, but got: $(cat "$1")"; exit 1; }
}

printf '#.#\n' > part
expect_exit 0 "$PROGRAM" part
expect_text out 'Best direction: z (releases with two halves)'

expect_exit 2 "$PROGRAM" missing
expect_text err 'no such file or folder'

expect_exit 0 "$PROGRAM" --help
expect_text out usage
expect_text out '--cores N'
expect_text out 'plate with pins'
expect_text out '--min-insert-size N'
expect_text out 'fewer than N cubes'

if [ -w /dev/full ]; then
  expect_exit 3 sh -c '"$PROGRAM" part > /dev/full'
  expect_text err 'the output is incomplete'
fi
