#!/bin/sh
# Plays the gate logs in test/logs, and compares whole reports with those beside them.
set -eu

logs=$(dirname "$0")/logs

expect_report() {
  name=$1
  shift
  "$PROGRAM" --log "$logs/$name.csv" "$@" > out
  diff "$logs/$name.txt" out
}

expect_refusal() {
  name=$1 words=$2 code=0
  shift 2
  "$PROGRAM" --log "$logs/$name.csv" "$@" > out 2> err || code=$?
  test "$code" = 2
  test ! -s out
  grep -q "$words" err
}

expect_report one-bay --stacks 3 --tiers 3
expect_report spreadsheet --stacks 2 --tiers 2 --rule high:height=-1 --replay high
expect_report thirty-bays --stacks 2 --tiers 3
expect_report tuned --stacks 3 --tiers 3 --tune
expect_report one-stay --stacks 4 --tiers 2
expect_report unbooked --stacks 3 --tiers 3
expect_report unbooked-seconds --stacks 2 --tiers 3 --replay leftmost
expect_report unbooked-long --stacks 2 --tiers 2 --replay leftmost
expect_report unbooked-one-stay --stacks 4 --tiers 2
expect_report unbooked-tuned --stacks 3 --tiers 3 --tune
expect_report one-ship --stacks 2 --tiers 3
expect_report name-order --stacks 2 --tiers 2 --tune --replay leftmost
expect_report near-misses --stacks 2 --tiers 2 --rule high:height=-1 --rule wide:empty=-1 \
  --replay high

expect_refusal overfull 'line 3:' --stacks 2 --tiers 2
expect_refusal still-there 'line 4:'
expect_refusal no-such-day 'line 4:'
expect_refusal booked-none 'line 3:'
expect_refusal no-booked-column 'no column named booked'
expect_refusal trailing-space 'line 4: .*"7 ".*"7"'
expect_refusal leading-zeros 'line 3: .*"7A".*" 007a"'
expect_refusal ditto-marks 'line 3: a quote may be hiding rows'
expect_refusal missing 'no such file'

# Only ranked bays count toward the 30 that +/- needs.
"$PROGRAM" --log "$logs/thirty-bays.csv" --stacks 2 --tiers 3 --tune > out
test "$(grep -c '^ *[1-7]  .*  -  *[0-9]*$' out)" = 7
