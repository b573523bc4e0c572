#!/bin/sh
# Tests the output and exit codes of the built program, $PROGRAM. It runs in an empty folder.
set -e
set -u

# Runs a command, saves what it prints in the files out and err, and checks its exit code.
expect_exit() {
  expected_code=$1
  shift
  code=0
  "$@" > out 2> err || code=$?
  if [ "$code" != "$expected_code" ]; then
    echo "$*: expected exit code $expected_code, but got $code: $(cat err)"
    exit 1
  fi
}

expect_text() {
  grep -qF -- "$2" "$1" || { echo "expected '$2' in $1, but got: $(cat "$1")"; exit 1; }
}

mkdir grid
"$PROGRAM" generate --width 3 --height 2 > grid/cells
expect_exit 1 "$PROGRAM" status grid
expect_text err 'run init first'
expect_exit 0 "$PROGRAM" init grid --width 3 --height 2
expect_exit 0 "$PROGRAM" status grid
expect_text out '3 x 2 cells at step 0'

# Cells spread, and their total stays the same.
total() { tr ' ' '\n' < "$1" | awk '{ sum += $1 } END { print sum }'; }
"$PROGRAM" show grid > before
expect_exit 0 "$PROGRAM" run grid --to 5 --memory 1K --scratch 1K
expect_text out '3 x 2 cells at step 5'
"$PROGRAM" show grid > after
[ "$(cat before)" != "$(cat after)" ]
[ "$(total before)" = "$(total after)" ]

# A run finishes though nobody reads its lines, as after `| head`, or there's no room for them.
mkfifo unread
exec 3<> unread 4> unread 3<&-
unread() { "$@" >&4; }
no_room() { "$@" > /dev/full; }
passes='--memory 1K --scratch 1K --max-steps-per-pass 1'
expect_exit 0 unread "$PROGRAM" run grid --to 8 $passes
expect_exit 0 "$PROGRAM" status grid
expect_text out '3 x 2 cells at step 8'
expect_exit 0 no_room "$PROGRAM" run grid --to 11 $passes
expect_exit 0 "$PROGRAM" status grid
expect_text out '3 x 2 cells at step 11'

# What the other commands print is their result, so losing it is a failure.
for command in 'status grid' 'show grid' 'readings grid' "plan grid --to 12 $passes" \
  'generate --width 3 --height 2'
do
  expect_exit 141 unread "$PROGRAM" $command
  expect_exit 1 no_room "$PROGRAM" $command
  expect_text err 'the disk is full'
done

expect_exit 2 "$PROGRAM" init grid
expect_exit 0 "$PROGRAM" --help
expect_text out usage
expect_text out 'NAME X Y EVERY'
