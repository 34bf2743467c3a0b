Bay     3 stacks, 3 high
Stays   1d-2d
Trucks  up to 12h early or late, and 5% miss their appointment
Trials  6 trials of 3 days at each level, from seed 5
Rules   leftmost:
        lowest:height=1
        fewest-buried:height=1,buried=100
        nearest-time:overrun=1,slack=1
        min-max:empty=10000,buries=20000,overrun=1,slack=1
        cautious:empty=10000,buries=20000,overrun=1,slack=1,margin=6
        tuned:height=-2,buries=10,buried=-2,overrun=1,slack=1,margin=3

45% full: 4 containers, 50 pickups
rank  rule           extra moves  per 100 pickups  +/-  worst day
   1  min-max                  9             18.0    -          1
   1  cautious                 9             18.0    -          1
   3  nearest-time            13             26.0    -          2
   3  tuned                   13             26.0    -          2
   5  fewest-buried           15             30.0    -          2
   6  lowest                  18             36.0    -          2
   7  leftmost                46             92.0    -          5

70% full: 6 containers, 75 pickups
rank  rule           extra moves  per 100 pickups  +/-  worst day
   1  min-max                 34             45.3    -          6
   2  tuned                   42             56.0    -          6
   3  cautious                43             57.3    -          5
   4  nearest-time            46             61.3    -          6
   5  fewest-buried           47             62.7    -          5
   6  lowest                  49             65.3    -          5
   7  leftmost                73             97.3    -          7

The worst day for tuned at 70% full was day 3 of trial 2.
Containers are numbered in the order of their bookings, so 1 is due first.

03:34  A truck comes for 2, booked for 04:00 today
    .   4   .    4 moves from B to C
    . [ 2]  6    2 leaves from B
    1   5   3    7 arrives on B, booked for 11:00 tomorrow
    A   B   C

09:57  A truck comes for 3, booked for 11:00 today
    .   .   4    4 moves from C to B
    .   7   6    6 moves from C to A
    1   5 [ 3]   3 leaves from C
    A   B   C    8 arrives on C, booked for 18:00 tomorrow

14:16  A truck comes for 4, booked for 13:00 today
    . [ 4]  .    4 leaves from B
    6   7   .    9 arrives on C, booked for 05:00 in 2 days
    1   5   8
    A   B   C

14:37  A truck comes for 1, booked for 16:00 2 days ago
    .   .   .    6 moves from A to B
    6   7   9    1 leaves from A
  [ 1]  5   8    10 arrives on A, booked for 06:00 in 2 days
    A   B   C

19:15  A truck comes for 5, booked for 18:00 today
    .   6   .    6 moves from B to C
    .   7   9    7 moves from B to A
   10 [ 5]  8    5 leaves from B
    A   B   C    11 arrives on B, booked for 09:00 in 2 days

20:20  A truck comes for 6, booked for 22:00 today
    .   . [ 6]   6 leaves from C
    7   .   9    12 arrives on B, booked for 16:00 in 2 days
   10  11   8
    A   B   C

24:00  The day ends, after 6 extra moves for 6 pickups
    .   .   .
    7  12   9
   10  11   8
    A   B   C
