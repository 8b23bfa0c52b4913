#!/bin/sh
# Tests the output and exit codes of the built program, $PROGRAM. It runs in an empty folder.
set -eu
examples=$(dirname "$0")/../examples

# Runs a command, saves what it prints in the files out and err, and checks its exit code.
expect_exit() {
  expected_code=$1
  shift
  code=0
  "$@" > out 2> err || code=$?
  if [ "$code" != "$expected_code" ]; then
    echo "$*: expected exit code $expected_code, but got $code: $(cat err)"
    exit 1
  fi
}

expect_text() {
  grep -qF -- "$2" "$1" || { echo "expected '$2' in $1, but got: $(cat "$1")"; exit 1; }
}

expect_exit 0 "$PROGRAM" "$examples/buck.json"
diff "$examples/buck.txt" out

sed 's/"peak_a": 5/"peak_a": 50/' "$examples/buck.json" > heavy.json
expect_exit 1 "$PROGRAM" - < heavy.json
expect_text out '0 of 5 cores'

expect_exit 2 "$PROGRAM" missing
expect_text err 'no such file or folder'

expect_exit 3 sh -c '"$PROGRAM" "$1" > /dev/full' sh "$examples/buck.json"
expect_text err 'the output is incomplete'

# The pipe is opened for writing, and then its only reader is closed.
mkfifo pipe
expect_exit 141 sh -c '"$PROGRAM" "$1" 3<> pipe > pipe 3<&-' sh "$examples/buck.json"

expect_exit 0 "$PROGRAM" --help
expect_text out usage
