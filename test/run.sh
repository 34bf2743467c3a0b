#!/bin/sh
# Runs the built program, $PROGRAM. In an optimized build its lanes are real vector instructions,
# where the other tests run them one at a time.
set -eu
. "$(dirname "$0")/helpers.sh"

"$PROGRAM" --help | grep -q usage
"$PROGRAM" --help | grep -q -e '--missed .* a stay drawn afresh'

expect_refusal 'room to dig' --fullness 100

# The same options give the same report, however the cores share the work.
"$PROGRAM" > first
"$PROGRAM" > second
cmp first second
grep -q '^   1  min-max  *1,042,957  *144.4  *0.3  *35$' first

# The table comes from the lanes and the replay from the plain simulation. In a trial of one day,
# the two have to agree on the whole count.
for weights in $weights_for_each_lane; do
  for tiers in 2 3 4 5 6 7 8 9 10; do
    for stacks in 3 24; do
      "$PROGRAM" --stacks $stacks --tiers $tiers --fullness 70 --stays 1h-9h --spread 3h \
        --days 1 --trials 1 --rule odd:$weights --replay odd > out
      counted=$(awk '$2 == "odd" { gsub(",", "", $3); print $3 }' out)
      test "$counted" = "$(grep -c ' moves from ' out)"
    done
  done
done

# A planner's study, whose counts are those from before the lanes drew the trials.
"$PROGRAM" --stacks 10 --tiers 6 --fullness 90 --stays 1d-3d:50,3d-7d:35,7d-21d:15 --spread 8h \
  --missed 10 --days 90 --trials 200 --rule steep:height=5,buries=400,overrun=900,slack=70 \
  --rule far:buried=1,margin=5000 | sed -n '/^90% full/,/leftmost/p' > out
cmp out - <<'END'
90% full: 54 containers, 182,016 pickups
rank  rule           extra moves  per 100 pickups  +/-  worst day
   1  fewest-buried      402,102            220.9  0.8         58
   2  nearest-time       405,106            222.6  0.8         61
   3  steep              410,452            225.5  0.8         61
   4  min-max            412,935            226.9  0.8         64
   5  cautious           413,824            227.4  0.8         61
   6  lowest             425,072            233.5  0.7         62
   6  far                425,072            233.5  0.7         62
   8  leftmost           439,675            241.6  0.8         61
END

# The largest bay, as full as it can be, for the most days.
"$PROGRAM" --stacks 24 --tiers 10 --fullness 96 --days 365 --trials 16 > out
grep -q 'The day ends' out

# The longest times.
"$PROGRAM" --stays 365d --spread 365d --missed 100 --days 365 > out
grep -q 'The day ends' out

# Tuning beats every built-in rule in the fullest bay, with the rule that the plain search finds.
"$PROGRAM" --fullness 80 --tune --trials 64 --days 10 > out
grep -q '^   1  tuned ' out
grep -q ' tuned:height=-30,empty=50,buries=-20,buried=100,slack=2,margin=1$' out
