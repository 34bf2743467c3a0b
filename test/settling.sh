#!/bin/sh
# Compares whole reports, with and without a "Not settled" line, with those in test/reports.
set -eu
. "$(dirname "$0")/helpers.sh"

prompt="--spread 2h --missed 0"

expect_report reports/one-stay --stays 7d $prompt --fullness 80

# Each level is judged by itself. At the last, two rules tie for the largest drift.
expect_report reports/three-levels --stays 7d $prompt --fullness 10,60,80 --days 21 --trials 300 \
  --rule again:height=1,buried=100

expect_report reports/thirty-trials --stays 7d $prompt --fullness 60 --days 21 --trials 30 --seed 3
expect_report reports/too-few-trials --stays 7d $prompt --fullness 60 --days 21 --trials 29 --seed 3
expect_report reports/one-day --stays 7d $prompt --fullness 80 --days 1 --trials 300
expect_report reports/a-year --stays 60d $prompt --fullness 80 --days 365 --trials 300
expect_report reports/small-drift --stays 3d-5d --spread 2h --fullness 40 --trials 8000

# A day short of a year has the same first part, but there are still more days to try.
"$PROGRAM" --stays 60d $prompt --fullness 80 --days 364 --trials 300 > out
grep -q '^Not settled: lowest goes from 139\.4 to 114\.4 .* after day 182\. Try --days 365\.$' out

# A planner's rule and the tuned one are judged too.
"$PROGRAM" --stays 7d $prompt --fullness 60 --days 21 --trials 30 --seed 3 --rule mine:slack=1 > out
grep -q '^Not settled: mine goes from 99\.5 to 78\.5 ' out
"$PROGRAM" --stays 7d $prompt --fullness 50 --days 10 --trials 100 --tune > out
grep -q '^Not settled: tuned goes from 41\.1 to 64\.6 ' out
