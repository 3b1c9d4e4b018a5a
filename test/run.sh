#!/bin/sh
# Tests the output and exit codes of the built program, $PROGRAM. It runs in an empty folder.
set -eu

# Runs a command, saves what it prints in the files out and err, and checks its exit code.
expect_exit() {
  expected_code=$1
  shift
  code=0
  "$@" > out 2> err || code=$?
  if [ "$code" != "$expected_code" ]; then
    echo "$*: expected exit code $expected_code, but got $code: $(cat err)"
    exit 1
  fi
}

expect_text() {
  grep -qF -- "$2" "$1" || { echo "expected '$2' in $1, but got: $(cat "$1")"; exit 1; }
}

expect_exit 2 "$PROGRAM" missing missing
expect_text err 'no such file or folder'

expect_exit 0 "$PROGRAM" --help
expect_text out usage

examples=$(dirname "$0")/../examples
expect_exit 0 "$PROGRAM" "$examples/office.json" "$examples/catalog.json"
expect_text out 'Worst path: riser > east > e1'
expect_text out 'Duct surface: 42.16 m2'

sed 's/"depth": 220/"depth": 140/' "$examples/office.json" > shallow.json
expect_exit 1 "$PROGRAM" shallow.json "$examples/catalog.json"
expect_text out 'east carries 200.0 L/s'

if [ -w /dev/full ]; then
  expect_exit 4 sh -c '"$@" > /dev/full' sh "$PROGRAM" "$examples/office.json" "$examples/catalog.json"
  expect_text err 'the output is incomplete'
fi
