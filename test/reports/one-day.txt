Bay     6 stacks, 5 high
Stays   7d
Trucks  up to 2h early or late, and 0% miss their appointment
Trials  300 trials of 1 day at each level, from seed 1
Rules   leftmost:
        lowest:height=1
        fewest-buried:height=1,buried=100
        nearest-time:overrun=1,slack=1
        min-max:empty=10000,buries=20000,overrun=1,slack=1
        cautious:empty=10000,buries=20000,overrun=1,slack=1,margin=6

80% full: 24 containers, 1,052 pickups
rank  rule           extra moves  per 100 pickups  +/-  worst day
   1  min-max                918             87.3  6.2         10
   2  cautious               983             93.4  6.3         13
   3  nearest-time         1,053            100.1  8.5         13
   4  fewest-buried        1,650            156.8  8.0         17
   5  lowest               1,784            169.6  8.0         18
   6  leftmost             1,888            179.5  7.6         18

The worst day for min-max at 80% full was day 1 of trial 45.
Containers are numbered in the order of their bookings, so 1 is due first.

09:53  A truck comes for 1, booked for 09:00 today
    8  13   9  22   .   .    9 moves from C to E
    7  12  16  17   .   .    16 moves from C to F
    3   2 [ 1] 18  20   .    1 leaves from C
    6  11  15   4  19   .    25 arrives on F, booked for 09:00 in 7 days
    5  10  14  21  23  24
    A   B   C   D   E   F

10:32  A truck comes for 2, booked for 11:00 today
    8  13   .  22   .   .    13 moves from B to C
    7  12   .  17   9   .    12 moves from B to C
    3 [ 2]  .  18  20  25    2 leaves from B
    6  11  15   4  19  16    26 arrives on F, booked for 10:00 in 7 days
    5  10  14  21  23  24
    A   B   C   D   E   F

14:27  A truck comes for 3, booked for 15:00 today
    8   .   .  22   .   .    8 moves from A to E
    7   .  12  17   9  26    7 moves from A to B
  [ 3]  .  13  18  20  25    3 leaves from A
    6  11  15   4  19  16    27 arrives on F, booked for 14:00 in 7 days
    5  10  14  21  23  24
    A   B   C   D   E   F

18:32  A truck comes for 4, booked for 18:00 today
    .   .   .  22   8  27    22 moves from D to C
    .   .  12  17   9  26    17 moves from D to B
    .   7  13  18  20  25    18 moves from D to B
    6  11  15 [ 4] 19  16    4 leaves from D
    5  10  14  21  23  24    28 arrives on D, booked for 18:00 in 7 days
    A   B   C   D   E   F

19:59  A truck comes for 5, booked for 19:00 today
    .  18  22   .   8  27    6 moves from A to D
    .  17  12   .   9  26    5 leaves from A
    .   7  13   .  20  25    29 arrives on A, booked for 19:00 in 7 days
    6  11  15  28  19  16
  [ 5] 10  14  21  23  24
    A   B   C   D   E   F

24:00  The day ends, after 10 extra moves for 5 pickups
    .  18  22   .   8  27
    .  17  12   .   9  26
    .   7  13   6  20  25
    .  11  15  28  19  16
   29  10  14  21  23  24
    A   B   C   D   E   F
