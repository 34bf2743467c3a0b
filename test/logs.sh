#!/bin/sh
# Plays the gate logs in test/logs, and compares whole reports with those beside them.
set -eu
. "$(dirname "$0")/helpers.sh"

logs=$tests/logs

expect_log_report() {
  name=$1
  shift
  expect_report "logs/$name" --log "$logs/$name.csv" "$@"
}

expect_log_report one-bay --stacks 3 --tiers 3
expect_log_report spreadsheet --stacks 2 --tiers 2 --rule high:height=-1 --replay high
expect_log_report thirty-bays --stacks 2 --tiers 3
expect_log_report tuned --stacks 3 --tiers 3 --tune
expect_log_report one-stay --stacks 4 --tiers 2
expect_log_report unbooked --stacks 3 --tiers 3
expect_log_report unbooked-seconds --stacks 2 --tiers 3 --replay leftmost
expect_log_report unbooked-long --stacks 2 --tiers 2 --replay leftmost
expect_log_report unbooked-one-stay --stacks 4 --tiers 2
expect_log_report unbooked-tuned --stacks 3 --tiers 3 --tune
expect_log_report one-ship --stacks 2 --tiers 3
expect_log_report name-order --stacks 2 --tiers 2 --tune --replay leftmost
expect_log_report near-misses --stacks 2 --tiers 2 --rule high:height=-1 --rule wide:empty=-1 \
  --replay high

# With bookings over 10,000 hours apart, min-max passes over a safe stack.
expect_log_report far-bookings --stacks 2 --tiers 2 --replay min-max

expect_refusal 'line 3:' --log "$logs/overfull.csv" --stacks 2 --tiers 2
expect_refusal 'line 4:' --log "$logs/still-there.csv"
expect_refusal 'line 4:' --log "$logs/no-such-day.csv"
expect_refusal 'line 3:' --log "$logs/booked-none.csv"
expect_refusal 'no column named booked' --log "$logs/no-booked-column.csv"
expect_refusal 'line 4: .*"7 ".*"7"' --log "$logs/trailing-space.csv"
expect_refusal 'line 3: .*"7A".*" 007a"' --log "$logs/leading-zeros.csv"
expect_refusal 'line 3: a quote may be hiding rows' --log "$logs/ditto-marks.csv"
expect_refusal 'over 1,000 days' --log "$logs/too-long.csv" --stacks 2 --tiers 2 --replay min-max
expect_refusal 'no such file' --log "$logs/missing.csv"

# Only ranked bays count toward the 30 that +/- needs.
"$PROGRAM" --log "$logs/thirty-bays.csv" --stacks 2 --tiers 3 --tune > out
test "$(grep -c '^ *[1-7]  .*  -  *[0-9]*$' out)" = 7
