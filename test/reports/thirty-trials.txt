Bay     6 stacks, 5 high
Stays   7d
Trucks  up to 2h early or late, and 0% miss their appointment
Trials  30 trials of 21 days at each level, from seed 3
Rules   leftmost:
        lowest:height=1
        fewest-buried:height=1,buried=100
        nearest-time:overrun=1,slack=1
        min-max:empty=10000,buries=20000,overrun=1,slack=1
        cautious:empty=10000,buries=20000,overrun=1,slack=1,margin=6

60% full: 18 containers, 1,620 pickups
rank  rule           extra moves  per 100 pickups  +/-  worst day
   1  cautious             1,070             66.0  1.0         11
   2  min-max              1,093             67.5  1.4         10
   3  nearest-time         1,125             69.4  1.2         10
   4  fewest-buried        1,312             81.0  3.1          9
   5  lowest               1,538             94.9  4.2         12
   6  leftmost             2,552            157.5  7.8         18
Not settled: cautious goes from 61.7 to 70.0 per 100 pickups after day 10. Try --days 365.

The worst day for cautious at 60% full was day 14 of trial 12.
Containers are numbered in the order of their bookings, so 1 is due first.

09:41  A truck comes for 1, booked for 09:00 today
    7   .   .   .  11   .    14 moves from B to D
    6  14   .   .  10   .    13 moves from B to D
    5  13   .   .   9   .    12 moves from B to C
    4  12  17   .   8   .    1 leaves from B
    2 [ 1] 16  15   3  18    19 arrives on B, booked for 09:00 in 7 days
    A   B   C   D   E   F

13:28  A truck comes for 2, booked for 15:00 today
    7   .   .   .  11   .    7 moves from A to C
    6   .   .   .  10   .    6 moves from A to C
    5   .  12  13   9   .    5 moves from A to D
    4   .  17  14   8   .    4 moves from A to D
  [ 2] 19  16  15   3  18    2 leaves from A
    A   B   C   D   E   F    20 arrives on A, booked for 13:00 in 7 days

15:51  A truck comes for 3, booked for 15:00 today
    .   .   6   4  11   .    11 moves from E to F
    .   .   7   5  10   .    10 moves from E to F
    .   .  12  13   9   .    9 moves from E to F
    .   .  17  14   8   .    8 moves from E to B
   20  19  16  15 [ 3] 18    3 leaves from E
    A   B   C   D   E   F    21 arrives on E, booked for 15:00 in 7 days

24:00  The day ends, after 11 extra moves for 3 pickups
    .   .   6   4   .   .
    .   .   7   5   .   9
    .   .  12  13   .  10
    .   8  17  14   .  11
   20  19  16  15  21  18
    A   B   C   D   E   F
