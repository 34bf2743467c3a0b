#!/bin/sh
# Runs the built program, $PROGRAM. In an optimized build its lanes are real vector instructions,
# where the other tests run them one at a time.
set -eu

"$PROGRAM" --help | grep -q usage

code=0
"$PROGRAM" --fullness 100 > out 2> err || code=$?
test "$code" = 2
test ! -s out
grep -q 'room to dig' err

# The same options give the same report, however the cores share the work.
"$PROGRAM" > first
"$PROGRAM" > second
cmp first second
grep -q '^   1  min-max  *1,042,957  *144.4  *0.3  *35$' first

# The table comes from the lanes and the replay from the plain simulation. In a trial of one day,
# the two have to agree on the whole count.
rule=odd:height=-7,empty=40,buries=90,buried=25,overrun=2,slack=-1,margin=3
for tiers in 2 3 4 5 6 7 8 9 10; do
  for stacks in 3 24; do
    "$PROGRAM" --stacks $stacks --tiers $tiers --fullness 70 --stays 1h-9h --spread 3h \
      --days 1 --trials 1 --rule $rule --replay odd > out
    counted=$(awk '$2 == "odd" { gsub(",", "", $3); print $3 }' out)
    test "$counted" = "$(grep -c ' moves from ' out)"
  done
done

# The largest bay, as full as it can be, for the most days.
"$PROGRAM" --stacks 24 --tiers 10 --fullness 96 --days 365 --trials 16 > out
grep -q 'The day ends' out

# The longest times.
"$PROGRAM" --stays 365d --spread 365d --missed 100 --days 365 > out
grep -q 'The day ends' out

# Tuning beats every built-in rule in the fullest bay.
"$PROGRAM" --fullness 80 --tune --trials 64 --days 10 > out
grep -q '^   1  tuned ' out
