#!/bin/sh
# Tests the output and exit codes of the built program, $PROGRAM. It runs in an empty folder.
set -eu

# Runs a command, saves what it prints in the files out and err, and checks its exit code.
expect_exit() {
  expected_code=$1
  shift
  code=0
  "$@" > out 2> err || code=$?
  if [ "$code" != "$expected_code" ]; then
    echo "$*: expected exit code $expected_code, but got $code: $(cat err)"
    exit 1
  fi
}

expect_text() {
  grep -qF -- "$2" "$1" || { echo "expected '$2' in $1, but got: $(cat "$1")"; exit 1; }
}

movements=$(dirname "$0")/../movements

expect_exit 0 "$PROGRAM" chime "$movements/perfect.txt" 12:59:59
expect_text out '12 hours, 3 quarters and 14 minutes, which is right'

expect_exit 0 "$PROGRAM" sweep "$movements/perfect.txt"

expect_exit 1 "$PROGRAM" sweep "$movements/worn.txt"
expect_text out 'In 824 of those seconds, for 747.500 s in all.'
expect_text out 'The minute rack, on step 37 of the minute cam, strikes 8 minutes for 7 minutes.'
expect_text out 'It can be 560 ms from tooth 9 to tooth 8 of the hour rack.'

# Less play in the minute rack cures the worn step, as README.md shows.
expect_exit 1 "$PROGRAM" sweep "$movements/worn.txt" --play minute-rack=0.02
expect_text out 'The play of minute-rack is taken as 0.02°. The file has 0.1°.'
expect_text out 'In 104 of those seconds, for 27.500 s in all.'

# The sound movement needs both its grace and its pieces.
expect_exit 0 "$PROGRAM" sweep "$movements/sound.txt" --grace 500
expect_exit 1 "$PROGRAM" sweep "$movements/sound.txt" --grace 499
grep -v '^surprise' "$movements/sound.txt" > no-pieces
expect_exit 1 "$PROGRAM" sweep no-pieces --grace 30000

expect_exit 0 "$PROGRAM" chime "$movements/sound.txt" 4:59:59.7 --slack hour-cam=-0.05 --grace 500
expect_text out 'The hands show 4:59, but 5:00 is within the grace.'
expect_text out 'minute rack falls 2° onto step 0, on its surprise piece'

expect_exit 2 "$PROGRAM" chime missing 1:00
expect_text err 'no such file or folder'

expect_exit 0 "$PROGRAM" --help
expect_text out usage
