Bay     6 stacks, 5 high
Stays   3d-5d
Trucks  up to 2h early or late, and 5% miss their appointment
Trials  8,000 trials of 30 days at each level, from seed 1
Rules   leftmost:
        lowest:height=1
        fewest-buried:height=1,buried=100
        nearest-time:overrun=1,slack=1
        min-max:empty=10000,buries=20000,overrun=1,slack=1
        cautious:empty=10000,buries=20000,overrun=1,slack=1,margin=6

40% full: 12 containers, 686,196 pickups
rank  rule           extra moves  per 100 pickups  +/-  worst day
   1  min-max            283,539             41.3  0.2         12
   2  cautious           302,819             44.1  0.2         12
   3  fewest-buried      344,069             50.1  0.1          8
   4  lowest             425,692             62.0  0.1          9
   5  nearest-time       434,465             63.3  0.2         18
   6  leftmost         1,127,692            164.3  0.3         23

The worst day for min-max at 40% full was day 14 of trial 5,949.
Containers are numbered in the order of their bookings, so 1 is due first.

04:44  A truck comes for 3, booked for 02:00 today
    .   .   .   .   .   .    1 moves from F to D
    .   .   .   .   .   1    2 moves from F to E
    .   .   .   .   .   2    5 moves from F to C
    .   .  11   7   9   5    3 leaves from F
   10  13   8   4   6 [ 3]   12 arrives on B, booked for 04:00 in 3 days
    A   B   C   D   E   F

12:27  A truck comes for 4, booked for 11:00 today
    .   .   .   .   .   .    1 moves from D to E
    .   .   .   .   .   .    7 moves from D to A
    .   .   5   1   2   .    4 leaves from D
    .  12  11   7   9   .    16 arrives on D, booked for 05:00 in 4 days
   10  13   8 [ 4]  6   .
    A   B   C   D   E   F

17:27  A truck comes for 5, booked for 16:00 today
    .   .   .   .   .   .    5 leaves from C
    .   .   .   .   1   .    15 arrives on D, booked for 01:00 in 4 days
    .   . [ 5]  .   2   .
    7  12  11   .   9   .
   10  13   8  16   6   .
    A   B   C   D   E   F

21:11  A truck comes for 6, booked for 19:00 today
    .   .   .   .   .   .    1 moves from E to A
    .   .   .   .   1   .    2 moves from E to C
    .   .   .   .   2   .    9 moves from E to B
    7  12  11  15   9   .    6 leaves from E
   10  13   8  16 [ 6]  .    17 arrives on E, booked for 06:00 in 5 days
    A   B   C   D   E   F

21:15  A truck comes for 7, booked for 20:00 today
    .   .   .   .   .   .    1 moves from A to C
    .   .   .   .   .   .    7 leaves from A
    1   9   2   .   .   .    14 arrives on D, booked for 21:00 in 3 days
  [ 7] 12  11  15   .   .
   10  13   8  16  17   .
    A   B   C   D   E   F

23:02  A truck comes for 8, booked for 23:00 today
    .   .   .   .   .   .    1 moves from C to B
    .   .   1   .   .   .    2 moves from C to A
    .   9   2  14   .   .    11 moves from C to D
    .  12  11  15   .   .    8 leaves from C
   10  13 [ 8] 16  17   .    18 arrives on C, booked for 08:00 in 5 days
    A   B   C   D   E   F

24:00  The day ends, after 12 extra moves for 6 pickups
    .   .   .   .   .   .
    .   1   .  11   .   .
    .   9   .  14   .   .
    2  12   .  15   .   .
   10  13  18  16  17   .
    A   B   C   D   E   F
