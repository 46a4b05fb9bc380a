#!/bin/sh
# Tests the output and exit codes of the built program, $PROGRAM. It runs in an empty folder.
set -eu

# Runs a command, saves what it prints in the files out and err, and checks its exit code.
expect_exit() {
  expected_code=$1
  shift
  code=0
  "$@" > out 2> err || code=$?
  if [ "$code" != "$expected_code" ]; then
    echo "$*: expected exit code $expected_code, but got $code: $(cat err)"
    exit 1
  fi
}

expect_text() {
  grep -qF -- "$2" "$1" || { echo "expected '$2' in $1, but got: $(cat "$1")"; exit 1; }
}

# Zone 7 reads 50% at 20 °C, and then NaN at 20 °C.
printf '\007\000\001\000\100\122\000\115\300' > clean
printf '\007\000\001\000\000\176\000\115\300' | cat clean - > faulty

expect_exit 0 "$PROGRAM" clean --pressure 1013.25 --csv
expect_text out '7,1,0,0,50.0,20.00,9.27,7.260,1013.25,no'

expect_exit 1 "$PROGRAM" - --pressure 1013.25 --csv < faulty
expect_text out '7,1,1,0,50.0,20.00,9.27,7.260,1013.25,no'
expect_text err "frame 2, zone 7: pair 1's humidity is NaN"

expect_exit 2 "$PROGRAM" missing --pressure 1000
expect_text err 'no such file or folder'

expect_exit 0 "$PROGRAM" --help
expect_text out usage

# Zone 7 is too damp for these limits.
printf 'zone,humidity_min,humidity_max,temperature_min,temperature_max,dew_margin_min\n7,,45,,,\n' > limits
expect_exit 4 "$PROGRAM" clean --pressure 1000 --csv --limits limits --excursions
expect_text out '7,humidity_max,1,1,1,1,50.0'

# Losing either the results or the list of problems is a failure.
if [ -w /dev/full ]; then
  expect_exit 3 sh -c '"$0" faulty --pressure 1000 2> /dev/full' "$PROGRAM"
  expect_exit 3 sh -c '"$0" clean --pressure 1000 > /dev/full' "$PROGRAM"
  expect_exit 3 sh -c '"$0" clean --pressure 1000 --limits limits --excursions > /dev/full' "$PROGRAM"

  # So is losing a reason for exit 4, but only if there's one to give on standard error.
  head -n 1 limits > headings
  expect_exit 3 sh -c '"$0" clean --pressure 1000 --limits headings 2> /dev/full' "$PROGRAM"
  printf '8,,45,,,\n' | cat headings - > silent
  expect_exit 3 sh -c '"$0" clean --pressure 1000 --limits silent --excursions 2> /dev/full' "$PROGRAM"
  expect_exit 4 sh -c '"$0" clean --pressure 1000 --limits limits 2> /dev/full' "$PROGRAM"
fi
