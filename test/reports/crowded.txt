Bay     2 stacks, 2 high
Stays   4h-8h
Trucks  up to 0h early or late, and 0% miss their appointment
Trials  2 trials of 365 days at each level, from seed 1
Rules   leftmost:
        lowest:height=1
        fewest-buried:height=1,buried=100
        nearest-time:overrun=1,slack=1
        min-max:empty=10000,buries=20000,overrun=1,slack=1
        cautious:empty=10000,buries=20000,overrun=1,slack=1,margin=6

75% full: 3 containers, 8,747 pickups
rank  rule           extra moves  per 100 pickups  +/-  worst day
   1  min-max              3,009             34.4    -          7
   2  cautious             3,039             34.7    -          8
   3  nearest-time         3,175             36.3    -          8
   4  fewest-buried        3,895             44.5    -         10
   5  leftmost             4,199             48.0    -          9
   6  lowest               4,234             48.4    -         10

The worst day for min-max at 75% full was day 36 of trial 1.
Containers are numbered in the order of their bookings, so 1 is due first.

01:51  A truck comes for 1, booked for 01:00 today
    4   .    1 leaves from B
    2 [ 1]   3 arrives on B, booked for 05:00 today
    A   B

03:12  A truck comes for 2, booked for 03:00 today
    4   .    4 moves from A to B
  [ 2]  3    2 leaves from A
    A   B    5 arrives on A, booked for 09:00 today

05:21  A truck comes for 3, booked for 05:00 today
    .   4    4 moves from B to A
    5 [ 3]   3 leaves from B
    A   B    6 arrives on B, booked for 09:00 today

06:33  A truck comes for 4, booked for 06:00 today
  [ 4]  .    4 leaves from A
    5   6    7 arrives on A, booked for 12:00 today
    A   B

09:17  A truck comes for 5, booked for 09:00 today
    7   .    7 moves from A to B
  [ 5]  6    5 leaves from A
    A   B    8 arrives on A, booked for 16:00 today

09:33  A truck comes for 6, booked for 09:00 today
    .   7    7 moves from B to A
    8 [ 6]   6 leaves from B
    A   B    9 arrives on B, booked for 17:00 today

12:41  A truck comes for 7, booked for 12:00 today
  [ 7]  .    7 leaves from A
    8   9    10 arrives on B, booked for 18:00 today
    A   B

16:55  A truck comes for 8, booked for 16:00 today
    .  10    8 leaves from A
  [ 8]  9    11 arrives on A, booked for 21:00 today
    A   B

17:16  A truck comes for 9, booked for 17:00 today
    .  10    10 moves from B to A
   11 [ 9]   9 leaves from B
    A   B    12 arrives on B, booked for 21:00 today

18:28  A truck comes for 10, booked for 18:00 today
  [10]  .    10 leaves from A
   11  12    13 arrives on A, booked for 22:00 today
    A   B

21:27  A truck comes for 11, booked for 21:00 today
   13   .    13 moves from A to B
  [11] 12    11 leaves from A
    A   B    16 arrives on A, booked for 04:00 tomorrow

21:41  A truck comes for 12, booked for 21:00 today
    .  13    13 moves from B to A
   16 [12]   12 leaves from B
    A   B    14 arrives on B, booked for 02:00 tomorrow

22:07  A truck comes for 13, booked for 22:00 today
  [13]  .    13 leaves from A
   16  14    15 arrives on B, booked for 02:00 tomorrow
    A   B

24:00  The day ends, after 7 extra moves for 13 pickups
    .  15
   16  14
    A   B
