#!/bin/sh
# A small edit to the lanes can make the compiler give up on optimizing them. The answers stay
# right, so no other check notices, but they take about 100 times as long.
#
# This makes its own build, since $PROGRAM isn't optimized without --thorough, and since only a
# build prints the compiler's notes.
set -eu
. "$(dirname "$0")/helpers.sh"

here=$(pwd)
(cd "$tests/.." && stet build -v -o "$here/optimized") > notes 2>&1 || { cat notes; exit 1; }

# The notes cover every width of lane and every height limit, on any machine.
if grep -E '^(less optimized code|no version for|not vectorized|one item at a time: (run|sort),)' notes
then
  exit 1
fi

if [ "$(uname -m)" = x86_64 ]; then
  for name in run sort Sheet.draw Sheet.put_in_order Tape.add_columns; do
    grep '^a version for AVX-512:' notes | grep -q " $name (" || { echo "$name lost AVX-512"; exit 1; }
  done
fi

# In case the compiler slows down without saying so, each width of lane also has a limit on its
# processor time, which a busy machine doesn't change. These take about 0.1 s with AVX-512, 0.5 s
# with AVX2, and over 10 s when they aren't optimized.
for weights in $weights_for_each_lane; do
  rules=$(for name in a b c d e f; do echo "--rule $name:$weights"; done)
  (ulimit -t 3 && ./optimized --fullness 80 $rules > out) || { echo "$weights is slow"; exit 1; }
done

# A year of 100 default bays, each of which a ship fills up again every two days.
awk 'function below(n) { seed = seed * 16807 % 2147483647; return seed % n }
  function stamp(minute) {
    return sprintf("%s %02d:%02d", date[int(minute / 1440)], int(minute % 1440 / 60), minute % 60)
  }
  BEGIN {
    seed = 1
    split("31 28 31 30 31 30 31 31 30 31 30 31 31", month_days)
    for (month = 0; month < 13; month++) for (day = 1; day <= month_days[month + 1]; day++)
      date[days++] = sprintf("%d-%02d-%02d", 2027 + int(month / 12), month % 12 + 1, day)
    print "bay,container,arrived,booked,left"
    for (bay = 0; bay < 100; bay++) for (day = 0; day < 365; day += 2) for (k = 0; k < 26; k++) {
      if (left[bay, k] > day * 1440) continue
      booked = (day + 1 + below(8)) * 1440 + (6 + below(12)) * 60
      left[bay, k] = booked - 180 + below(420) + (below(12) == 0) * below(5) * 1440
      print bay ",C" bay "-" k "," stamp(day * 1440 + k) "," stamp(booked) "," stamp(left[bay, k])
    }
  }' > year.csv

# It has to take under 2 s, or a minute with --tune. These are limits on the processor time of all
# four cores, and the runs take about 0.4 s and 40 s of it.
(ulimit -t 2 && ./optimized --log year.csv > out) || { echo "a year's log is slow"; exit 1; }
grep -q '^Log     15[0-9],[0-9]* stays in 100 bays' out
(ulimit -t 200 && ./optimized --log year.csv --tune > out) || { echo "tuning is slow"; exit 1; }
grep -q '^   1  tuned ' out

# So does the same year with no bookings at all.
awk -F, -v OFS=, 'NR > 1 { $4 = "" } 1' year.csv > unbooked.csv
(ulimit -t 2 && ./optimized --log unbooked.csv > out) || { echo "estimates are slow"; exit 1; }
grep -q '^Log     \(15[0-9],[0-9]*\) stays (\1 unbooked) in 100 bays' out

# And so does one where each ship's containers arrive together, with its rows sorted by left either
# way. Both get the same report.
for way in "" -r; do
  { head -n 1 year.csv; sed '1d; s/ 00:..,/ 00:00,/' year.csv | sort $way -t, -k5; } > ships.csv
  (ulimit -t 2 && ./optimized --log ships.csv > "ships$way") || { echo "ties are slow"; exit 1; }
done
cmp ships ships-r
