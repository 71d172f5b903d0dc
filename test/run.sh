#!/bin/sh
# Tests the output and exit codes of the built program, $PROGRAM. It runs in an empty folder.
set -eu

# Runs a command, saves what it prints in the files out and err, and checks its exit code.
expect_exit() {
  expected_code=$1
  shift
  code=0
  "$@" > out 2> err || code=$?
  if [ "$code" != "$expected_code" ]; then
    echo "$*: expected exit code $expected_code, but got $code: $(cat err)"
    exit 1
  fi
}

expect_text() {
  grep -qF -- "$2" "$1" || { echo "expected '$2' in $1, but got: $(cat "$1")"; exit 1; }
}

expect_exit 0 "$PROGRAM" check "$(dirname "$0")/small.json"
expect_text out 'dropped stroke 2 "rope"'

# The README's example prints the report that's shown there.
expect_exit 0 "$PROGRAM" pack "$(dirname "$0")/../examples/regatta.json" -o regatta.ild
sed -n '/^    points are/,/^$/s/^    //p' "$(dirname "$0")/../README.md" | diff - out

expect_exit 2 "$PROGRAM" check missing
expect_text err 'no such file or folder'

expect_exit 0 "$PROGRAM" --help
expect_text out usage

# A full disk under standard output is a failure to write, like any other.
to_full_disk() { "$PROGRAM" "$@" > /dev/full; }
expect_exit 3 to_full_disk check "$(dirname "$0")/small.json"
expect_exit 3 to_full_disk --help
expect_exit 3 to_full_disk pack "$(dirname "$0")/small.json" -o small.ild
expect_text err 'mirror-bench: '
expect_text small.ild ILDA
