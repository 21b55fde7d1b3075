#!/bin/sh
# Tests the output and exit codes of the built program, $PROGRAM. It runs in an empty folder.
set -eu

# Runs a command, saves what it prints in the files out and err, and checks its exit code.
expect_exit() {
  expected_code=$1
  shift
  code=0
  "$@" > out 2> err || code=$?
  if [ "$code" != "$expected_code" ]; then
    echo "$*: expected exit code $expected_code, but got $code: $(cat err)"
    exit 1
  fi
}

expect_text() {
  grep -qF -- "$2" "$1" || { echo "expected '$2' in $1, but got: $(cat "$1")"; exit 1; }
}

printf 'v 0 0 0\nv 50 0 0\nv 0 50 0\nf 1 2 3\n' > flag.obj
expect_exit 0 "$PROGRAM" flag.obj -o flag.svg
expect_text out 'Every piece is ready to cut.'
expect_text flag.svg 'A: ready to cut'

expect_exit 2 "$PROGRAM" missing -o flag.svg
expect_text err 'no such file or folder'

expect_exit 0 "$PROGRAM" --help
expect_text out usage
expect_text out "--crease DEGREES"
