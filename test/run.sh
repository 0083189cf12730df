#!/bin/sh
# Tests the output and exit codes of the built program, $PROGRAM.
set -eu

examples=$(cd "$(dirname "$0")/../examples" && pwd)
scratch=$(mktemp -d)
trap 'rm -rf "$scratch"' EXIT
cd "$scratch"

# Runs a command, saves what it prints in the files out and err, and checks its exit code.
expect_exit() {
  expected_code=$1
  shift
  code=0
  "$@" > out 2> err || code=$?
  if [ "$code" != "$expected_code" ]; then
    echo "$*: expected exit code $expected_code, but got $code: $(cat err)"
    exit 1
  fi
}

expect_text() {
  grep -qF -- "$2" "$1" || { echo "expected '$2' in $1, but got: $(cat "$1")"; exit 1; }
}

expect_exit 0 "$PROGRAM" "$examples/rates.json" "$examples/library.json"
diff "$examples/library.txt" out

expect_exit 0 "$PROGRAM" "$examples/yard_rates.json" "$examples/underpass.json"
diff "$examples/underpass_at_yard_rates.txt" out

sed 's/"height": 28/"height": 99/' "$examples/library.json" > tall.json
expect_exit 1 "$PROGRAM" "$examples/rates.json" tall.json
expect_text err 'strip 2: no equipment reaches 99 ft'

expect_exit 2 "$PROGRAM" "$examples/rates.json" missing
expect_text err 'no such file or folder'

# A budget that was cut short mustn't pass for a whole one.
if [ -c /dev/full ]; then
  expect_exit 3 sh -c '"$@" > /dev/full' sh "$PROGRAM" "$examples/rates.json" "$examples/library.json"
  expect_text err 'the output is incomplete'
fi

expect_exit 0 "$PROGRAM" --help
expect_text out usage
