#!/bin/sh
# Tests the output and exit codes of the built program, $PROGRAM. It runs in an empty folder.
set -e
set -u

# Runs a command, saves what it prints in the files out and err, and checks its exit code.
expect_exit() {
  expected_code=$1
  shift
  code=0
  "$@" > out 2> err || code=$?
  if [ "$code" != "$expected_code" ]; then
    echo "$*: expected exit code $expected_code, but got $code: $(cat err)"
    exit 1
  fi
}

expect_text() {
  grep -qF -- "$2" "$1" || { echo "expected '$2' in $1, but got: $(cat "$1")"; exit 1; }
}

mkdir grid
"$PROGRAM" generate --width 3 --height 2 > grid/cells
expect_exit 1 "$PROGRAM" status grid
expect_text err 'run init first'
expect_exit 0 "$PROGRAM" init grid --width 3 --height 2
expect_exit 0 "$PROGRAM" status grid
expect_text out '3 x 2 cells at step 0'

# Cells spread, and their total stays the same.
total() { tr ' ' '\n' < "$1" | awk '{ sum += $1 } END { print sum }'; }
"$PROGRAM" show grid > before
expect_exit 0 "$PROGRAM" run grid --to 5 --memory 1K --scratch 1K
expect_text out '3 x 2 cells at step 5'
"$PROGRAM" show grid > after
[ "$(cat before)" != "$(cat after)" ]
[ "$(total before)" = "$(total after)" ]

expect_exit 2 "$PROGRAM" init grid
expect_exit 0 "$PROGRAM" --help
expect_text out usage
