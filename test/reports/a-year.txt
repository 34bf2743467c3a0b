Bay     6 stacks, 5 high
Stays   60d
Trucks  up to 2h early or late, and 0% miss their appointment
Trials  300 trials of 365 days at each level, from seed 1
Rules   leftmost:
        lowest:height=1
        fewest-buried:height=1,buried=100
        nearest-time:overrun=1,slack=1
        min-max:empty=10000,buries=20000,overrun=1,slack=1
        cautious:empty=10000,buries=20000,overrun=1,slack=1,margin=6

80% full: 24 containers, 43,774 pickups
rank  rule           extra moves  per 100 pickups  +/-  worst day
   1  nearest-time        34,636             79.1  0.6          9
   2  min-max             38,736             88.5  1.1         12
   3  cautious            38,807             88.7  1.1         13
   4  fewest-buried       48,576            111.0  1.5         11
   5  lowest              55,579            127.0  1.7         11
   6  leftmost            71,006            162.2  1.8         15
Not settled: lowest goes from 139.2 to 114.8 per 100 pickups after day 182.

The worst day for nearest-time at 80% full was day 38 of trial 100.
Containers are numbered in the order of their bookings, so 1 is due first.

04:18  A truck comes for 1, booked for 03:00 today
    .  21  22   7  13   .    9 moves from A to F
    .  20  16   6  12   .    1 leaves from A
    9  19  15   5   8   .    25 arrives on A, booked for 04:00 in 60 days
  [ 1] 18  14   4  11   .
   23  17   3   2  10  24
    A   B   C   D   E   F

16:24  A truck comes for 2, booked for 17:00 today
    .  21  22   7  13   .    7 moves from D to F
    .  20  16   6  12   .    6 moves from D to F
    .  19  15   5   8   .    5 moves from D to F
   25  18  14   4  11   9    4 moves from D to A
   23  17   3 [ 2] 10  24    2 leaves from D
    A   B   C   D   E   F    26 arrives on D, booked for 16:00 in 60 days

19:35  A truck comes for 3, booked for 19:00 today
    .  21  22   .  13   5    22 moves from C to D
    .  20  16   .  12   6    16 moves from C to A
    4  19  15   .   8   7    15 moves from C to A
   25  18  14   .  11   9    14 moves from C to D
   23  17 [ 3] 26  10  24    3 leaves from C
    A   B   C   D   E   F    27 arrives on C, booked for 19:00 in 60 days

24:00  The day ends, after 9 extra moves for 3 pickups
   15  21   .   .  13   5
   16  20   .   .  12   6
    4  19   .  14   8   7
   25  18   .  22  11   9
   23  17  27  26  10  24
    A   B   C   D   E   F
