Bay     6 stacks, 5 high
Stays   7d
Trucks  up to 2h early or late, and 0% miss their appointment
Trials  4,000 trials of 30 days at each level, from seed 1
Rules   leftmost:
        lowest:height=1
        fewest-buried:height=1,buried=100
        nearest-time:overrun=1,slack=1
        min-max:empty=10000,buries=20000,overrun=1,slack=1
        cautious:empty=10000,buries=20000,overrun=1,slack=1,margin=6

80% full: 24 containers, 411,282 pickups
rank  rule           extra moves  per 100 pickups  +/-  worst day
   1  nearest-time       343,863             83.6  0.2         21
   2  min-max            375,354             91.3  0.3         23
   3  cautious           390,254             94.9  0.4         22
   4  fewest-buried      475,340            115.6  0.4         26
   5  lowest             556,023            135.2  0.5         26
   6  leftmost           689,069            167.5  0.5         27
Not settled: lowest goes from 145.1 to 125.3 per 100 pickups after day 15. Try --days 365.

The worst day for nearest-time at 80% full was day 7 of trial 1,796.
Containers are numbered in the order of their bookings, so 1 is due first.

00:56  A truck comes for 1, booked for 01:00 today
    .  11  24  18   .  12    12 moves from F to E
    .  10  23  17   .  19    19 moves from F to E
    .   9  22  16   7  14    14 moves from F to A
    .   8  21  15   6  13    13 moves from F to A
    2   4  20   3   5 [ 1]   1 leaves from F
    A   B   C   D   E   F    25 arrives on F, booked for 00:00 in 7 days

00:59  A truck comes for 2, booked for 02:00 today
    .  11  24  18  19   .    13 moves from A to F
    .  10  23  17  12   .    14 moves from A to F
   13   9  22  16   7   .    2 leaves from A
   14   8  21  15   6   .    26 arrives on A, booked for 00:00 in 7 days
  [ 2]  4  20   3   5  25
    A   B   C   D   E   F

08:53  A truck comes for 3, booked for 10:00 today
    .  11  24  18  19   .    18 moves from D to F
    .  10  23  17  12   .    17 moves from D to F
    .   9  22  16   7  14    16 moves from D to A
    .   8  21  15   6  13    15 moves from D to A
   26   4  20 [ 3]  5  25    3 leaves from D
    A   B   C   D   E   F    27 arrives on D, booked for 08:00 in 7 days

11:38  A truck comes for 5, booked for 12:00 today
    .  11  24   .  19  17    19 moves from E to A
    .  10  23   .  12  18    12 moves from E to A
   15   9  22   .   7  14    7 moves from E to D
   16   8  21   .   6  13    6 moves from E to D
   26   4  20  27 [ 5] 25    5 leaves from E
    A   B   C   D   E   F    28 arrives on E, booked for 11:00 in 7 days

12:47  A truck comes for 4, booked for 12:00 today
   12  11  24   .   .  17    11 moves from B to D
   19  10  23   .   .  18    10 moves from B to D
   15   9  22   6   .  14    9 moves from B to E
   16   8  21   7   .  13    8 moves from B to E
   26 [ 4] 20  27  28  25    4 leaves from B
    A   B   C   D   E   F    29 arrives on B, booked for 12:00 in 7 days

15:39  A truck comes for 7, booked for 15:00 today
   12   .  24  10   .  17    10 moves from D to E
   19   .  23  11   .  18    11 moves from D to E
   15   .  22   6   8  14    6 moves from D to B
   16   .  21 [ 7]  9  13    7 leaves from D
   26  29  20  27  28  25    30 arrives on D, booked for 15:00 in 7 days
    A   B   C   D   E   F

15:55  A truck comes for 6, booked for 14:00 today
   12   .  24   .  11  17    6 leaves from B
   19   .  23   .  10  18    31 arrives on B, booked for 15:00 in 7 days
   15   .  22   .   8  14
   16 [ 6] 21  30   9  13
   26  29  20  27  28  25
    A   B   C   D   E   F

24:00  The day ends, after 21 extra moves for 7 pickups
   12   .  24   .  11  17
   19   .  23   .  10  18
   15   .  22   .   8  14
   16  31  21  30   9  13
   26  29  20  27  28  25
    A   B   C   D   E   F
