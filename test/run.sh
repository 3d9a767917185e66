#!/bin/sh
# Tests the output and exit codes of the built program, $PROGRAM. It runs in an empty folder.
set -eu

# Runs a command, saves what it prints in the files out and err, and checks its exit code.
expect_exit() {
  expected_code=$1
  shift
  code=0
  "$@" > out 2> err || code=$?
  if [ "$code" != "$expected_code" ]; then
    echo "$*: expected exit code $expected_code, but got $code: $(cat err)"
    exit 1
  fi
}

expect_text() {
  grep -qF -- "$2" "$1" || { echo "expected '$2' in $1, but got: $(cat "$1")"; exit 1; }
}

expect_exit 0 "$PROGRAM" store init
expect_exit 0 "$PROGRAM" store create shop
expect_exit 0 "$PROGRAM" store sites
expect_text out 'shop 0'

expect_exit 1 "$PROGRAM" store drop blog
expect_text err 'no such site'

expect_exit 0 "$PROGRAM" --help
expect_text out usage
