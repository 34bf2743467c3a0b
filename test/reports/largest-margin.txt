Bay     4 stacks, 3 high
Stays   2d-4d:3,9d:1
Trucks  up to 12h early or late, and 5% miss their appointment
Trials  5 trials of 4 days at each level, from seed 1
Rules   leftmost:
        lowest:height=1
        fewest-buried:height=1,buried=100
        nearest-time:overrun=1,slack=1
        min-max:empty=10000,buries=20000,overrun=1,slack=1
        cautious:empty=10000,buries=20000,overrun=1,slack=1,margin=6
        far:empty=-30000,overrun=30000,margin=8760

50% full: 6 containers, 24 pickups
rank  rule           extra moves  per 100 pickups  +/-  worst day
   1  fewest-buried            7             29.2    -          3
   1  min-max                  7             29.2    -          2
   3  cautious                 8             33.3    -          2
   4  lowest                   9             37.5    -          2
   4  far                      9             37.5    -          2
   6  nearest-time            13             54.2    -          3
   7  leftmost                21             87.5    -          3

75% full: 9 containers, 37 pickups
rank  rule           extra moves  per 100 pickups  +/-  worst day
   1  nearest-time            23             62.2    -          4
   1  far                     23             62.2    -          4
   3  fewest-buried           24             64.9    -          4
   4  lowest                  26             70.3    -          4
   5  min-max                 28             75.7    -          5
   5  cautious                28             75.7    -          5
   7  leftmost                31             83.8    -          4

The worst day for far at 75% full was day 4 of trial 1.
Containers are numbered in the order of their bookings, so 1 is due first.

02:20  A truck comes for 3, booked for 04:00 today
    .   .  13  11    11 moves from D to A
    .   1   5   4    4 moves from D to A
    6   2  12 [ 3]   3 leaves from D
    A   B   C   D    14 arrives on D, booked for 02:00 in 9 days

04:56  A truck comes for 2, booked for 04:00 today
    4   .  13   .    1 moves from B to D
   11   1   5   .    2 leaves from B
    6 [ 2] 12  14    7 arrives on B, booked for 13:00 in 2 days
    A   B   C   D

13:49  A truck comes for 4, booked for 19:00 today
  [ 4]  .  13   .    4 leaves from A
   11   .   5   1    8 arrives on B, booked for 13:00 in 3 days
    6   7  12  14
    A   B   C   D

21:50  A truck comes for 1, booked for 16:00 3 days ago
    .   .  13   .    1 leaves from D
   11   8   5 [ 1]   10 arrives on D, booked for 02:00 in 4 days
    6   7  12  14
    A   B   C   D

23:15  A truck comes for 5, booked for 02:00 tomorrow
    .   .  13   .    13 moves from C to D
   11   8 [ 5] 10    5 leaves from C
    6   7  12  14    9 arrives on C, booked for 16:00 in 3 days
    A   B   C   D

24:00  The day ends, after 4 extra moves for 5 pickups
    .   .   .  13
   11   8   9  10
    6   7  12  14
    A   B   C   D
