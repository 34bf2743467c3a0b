Bay     6 stacks, 5 high
Stays   7d
Trucks  up to 2h early or late, and 0% miss their appointment
Trials  300 trials of 21 days at each level, from seed 1
Rules   leftmost:
        lowest:height=1
        fewest-buried:height=1,buried=100
        nearest-time:overrun=1,slack=1
        min-max:empty=10000,buries=20000,overrun=1,slack=1
        cautious:empty=10000,buries=20000,overrun=1,slack=1,margin=6
        again:height=1,buried=100

10% full: 3 containers, 2,701 pickups
rank  rule           extra moves  per 100 pickups  +/-  worst day
   1  lowest                   0              0.0  0.0          0
   1  fewest-buried            0              0.0  0.0          0
   1  cautious                 0              0.0  0.0          0
   1  again                    0              0.0  0.0          0
   5  nearest-time             3              0.1  0.2          1
   6  min-max                  6              0.2  0.2          1
   7  leftmost             2,300             85.2  1.9          4

60% full: 18 containers, 16,199 pickups
rank  rule           extra moves  per 100 pickups  +/-  worst day
   1  cautious            10,686             66.0  0.5         12
   2  min-max             10,908             67.3  0.4         12
   3  nearest-time        11,320             69.9  0.5         14
   4  fewest-buried       13,248             81.8  0.9         12
   4  again               13,248             81.8  0.9         12
   6  lowest              15,436             95.3  1.3         13
   7  leftmost            25,984            160.4  2.2         21
Not settled: cautious goes from 59.0 to 72.3 per 100 pickups after day 10. Try --days 365.

80% full: 24 containers, 21,602 pickups
rank  rule           extra moves  per 100 pickups  +/-  worst day
   1  nearest-time        18,115             83.9  0.8         17
   2  min-max             21,142             97.9  1.5         20
   3  cautious            22,022            101.9  1.7         21
   4  fewest-buried       26,164            121.1  1.6         19
   4  again               26,164            121.1  1.6         19
   6  lowest              29,991            138.8  1.9         21
   7  leftmost            36,551            169.2  1.8         22
Not settled: fewest-buried goes from 130.5 to 112.5 per 100 pickups after day 10. Try --days 365.

The worst day for nearest-time at 80% full was day 19 of trial 157.
Containers are numbered in the order of their bookings, so 1 is due first.

00:49  A truck comes for 2, booked for 00:00 today
    3  15  12   .  22   .    15 moves from B to F
    8  14  11   .  20   .    14 moves from B to F
    7  13  10  24  19   .    13 moves from B to F
    6 [ 2]  9  23  18   .    2 leaves from B
    1   5   4  21  17  16    25 arrives on D, booked for 00:00 in 7 days
    A   B   C   D   E   F

01:03  A truck comes for 1, booked for 00:00 today
    3   .  12   .  22   .    3 moves from A to B
    8   .  11  25  20  13    8 moves from A to B
    7   .  10  24  19  14    7 moves from A to B
    6   .   9  23  18  15    6 moves from A to B
  [ 1]  5   4  21  17  16    1 leaves from A
    A   B   C   D   E   F    26 arrives on A, booked for 01:00 in 7 days

01:28  A truck comes for 3, booked for 01:00 today
    .   6  12   .  22   .    6 moves from B to F
    .   7  11  25  20  13    7 moves from B to D
    .   8  10  24  19  14    8 moves from B to A
    . [ 3]  9  23  18  15    3 leaves from B
   26   5   4  21  17  16    27 arrives on A, booked for 01:00 in 7 days
    A   B   C   D   E   F

01:55  A truck comes for 5, booked for 02:00 today
    .   .  12   7  22   6    5 leaves from B
    .   .  11  25  20  13    28 arrives on B, booked for 01:00 in 7 days
   27   .  10  24  19  14
    8   .   9  23  18  15
   26 [ 5]  4  21  17  16
    A   B   C   D   E   F

02:00  A truck comes for 4, booked for 01:00 today
    .   .  12   7  22   6    12 moves from C to A
    .   .  11  25  20  13    11 moves from C to A
   27   .  10  24  19  14    10 moves from C to B
    8   .   9  23  18  15    9 moves from C to B
   26  28 [ 4] 21  17  16    4 leaves from C
    A   B   C   D   E   F    29 arrives on C, booked for 02:00 in 7 days

15:52  A truck comes for 6, booked for 15:00 today
   11   .   .   7  22 [ 6]   6 leaves from F
   12   .   .  25  20  13    30 arrives on C, booked for 15:00 in 7 days
   27   9   .  24  19  14
    8  10   .  23  18  15
   26  28  29  21  17  16
    A   B   C   D   E   F

18:38  A truck comes for 7, booked for 18:00 today
   11   .   . [ 7] 22   .    7 leaves from D
   12   .   .  25  20  13    31 arrives on C, booked for 18:00 in 7 days
   27   9   .  24  19  14
    8  10  30  23  18  15
   26  28  29  21  17  16
    A   B   C   D   E   F

22:38  A truck comes for 8, booked for 21:00 today
   11   .   .   .  22   .    11 moves from A to B
   12   .   .  25  20  13    12 moves from A to F
   27   9  31  24  19  14    27 moves from A to C
  [ 8] 10  30  23  18  15    8 leaves from A
   26  28  29  21  17  16    32 arrives on A, booked for 22:00 in 7 days
    A   B   C   D   E   F

24:00  The day ends, after 17 extra moves for 8 pickups
    .   .   .   .  22  12
    .  11  27  25  20  13
    .   9  31  24  19  14
   32  10  30  23  18  15
   26  28  29  21  17  16
    A   B   C   D   E   F
