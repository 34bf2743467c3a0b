#!/bin/sh
# A small edit to the lanes can make the compiler give up on optimizing them. The answers stay
# right, so no other check notices, but they take about 100 times as long.
#
# This makes its own build, since $PROGRAM isn't optimized without --thorough, and since only a
# build prints the compiler's notes.
set -eu

here=$(pwd)
(cd "$(dirname "$0")/.." && stet build -v -o "$here/optimized") > notes 2>&1 || { cat notes; exit 1; }

# The notes cover every width of lane and every height limit, on any machine.
if grep -E '^(less optimized code|no version for|not vectorized|one item at a time: (run|sort),)' notes
then
  exit 1
fi

if [ "$(uname -m)" = x86_64 ]; then
  for name in run sort Drawn.draw Drawn.put_in_order Tape.add_columns; do
    grep '^a version for AVX-512:' notes | grep -q " $name (" || { echo "$name lost AVX-512"; exit 1; }
  done
fi

# In case the compiler slows down without saying so, each width of lane also has a limit on its
# processor time, which a busy machine doesn't change. These take about 0.1 s with AVX-512, 0.5 s
# with AVX2, and over 10 s when they aren't optimized.
for weights in height=-7,empty=-20 \
  height=-7,empty=40,buries=90,buried=25,overrun=2,slack=-1,margin=3 \
  height=-7,empty=40,buries=90,buried=25,overrun=9000,slack=-5000,margin=3 \
  height=-30000,empty=30000,buries=-30000,buried=25000,overrun=9000,slack=-5000,margin=3; do
  rules=$(for name in a b c d e f; do echo "--rule $name:$weights"; done)
  (ulimit -t 3 && ./optimized --fullness 80 $rules > out) || { echo "$weights is slow"; exit 1; }
done
