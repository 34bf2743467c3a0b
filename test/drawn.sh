#!/bin/sh
# Compares whole reports of drawn trials with those in test/reports.
set -eu
. "$(dirname "$0")/helpers.sh"

expect_report reports/tuned-replay --stacks 3 --tiers 3 --fullness 45,70 --stays 1d-2d --trials 6 \
  --days 3 --seed 5 --tune --replay tuned

# The default level of 80% would leave this bay no room to dig.
expect_report reports/two-stacks --stacks 2 --tiers 5 --trials 30 --days 3

# Two of these levels come to the same number of containers.
expect_report reports/largest-margin --stacks 4 --tiers 3 --fullness 75,52,50 --stays 2d-4d:3,9d \
  --trials 5 --days 4 --rule far:empty=-30000,overrun=30000,margin=8760 --replay far
expect_refusal 'a margin from 0 to 8760' --rule far:overrun=1,margin=8761

expect_report reports/no-pickups --stays 365d --days 1 --trials 1 --fullness 5
expect_report reports/crowded --stacks 2 --tiers 2 --fullness 75 --stays 4h-8h --spread 0 \
  --missed 0 --days 365 --trials 2
