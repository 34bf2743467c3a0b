Bay     2 stacks, 5 high
Stays   1d-3d:60,3d-10d:40
Trucks  up to 12h early or late, and 5% miss their appointment
Trials  30 trials of 3 days at each level, from seed 1
Rules   leftmost:
        lowest:height=1
        fewest-buried:height=1,buried=100
        nearest-time:overrun=1,slack=1
        min-max:empty=10000,buries=20000,overrun=1,slack=1
        cautious:empty=10000,buries=20000,overrun=1,slack=1,margin=6

40% full: 4 containers, 78 pickups
rank  rule           extra moves  per 100 pickups   +/-  worst day
   1  cautious                46             59.0  15.4          4
   2  min-max                 50             64.1  16.3          4
   3  fewest-buried           52             66.7  17.0          4
   4  nearest-time            53             67.9  17.1          4
   5  lowest                  55             70.5  16.7          4
   6  leftmost                72             92.3  18.0          5

60% full: 6 containers, 126 pickups
rank  rule           extra moves  per 100 pickups   +/-  worst day
   1  cautious               147            116.7  20.6          9
   2  min-max                164            130.2  19.7          9
   3  fewest-buried          169            134.1  17.9         10
   4  nearest-time           172            136.5  22.8          9
   5  lowest                 174            138.1  20.3         10
   6  leftmost               181            143.7  21.5          8

The worst day for cautious at 60% full was day 1 of trial 25.
Containers are numbered in the order of their bookings, so 1 is due first.

01:22  A truck comes for 3, booked for 01:00 today
   10   .    10 moves from A to B
    1   .    1 moves from A to B
    2   .    2 moves from A to B
  [ 3]  .    3 leaves from A
    5   4    7 arrives on A, booked for 00:00 in 2 days
    A   B

01:25  A truck comes for 2, booked for 19:00 yesterday
    .   .    2 leaves from B
    . [ 2]   6 arrives on A, booked for 16:00 tomorrow
    .   1
    7  10
    5   4
    A   B

11:43  A truck comes for 4, booked for 04:00 today
    .   .    1 moves from B to A
    .   .    10 moves from B to A
    6   1    4 leaves from B
    7  10    9 arrives on B, booked for 04:00 in 3 days
    5 [ 4]
    A   B

22:32  A truck comes for 5, booked for 17:00 today
   10   .    10 moves from A to B
    1   .    1 moves from A to B
    6   .    6 moves from A to B
    7   .    7 moves from A to B
  [ 5]  9    5 leaves from A
    A   B    8 arrives on A, booked for 04:00 in 2 days

24:00  The day ends, after 9 extra moves for 4 pickups
    .   7
    .   6
    .   1
    .  10
    8   9
    A   B
