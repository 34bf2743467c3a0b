Bay     2 stacks, 2 high
Log     4 stays in 1 bay, from 2027-01-04 to 2027-01-06
Rules   leftmost:
        lowest:height=1
        fewest-buried:height=1,buried=100
        nearest-time:overrun=1,slack=1
        min-max:empty=10000,buries=20000,overrun=1,slack=1
        cautious:empty=10000,buries=20000,overrun=1,slack=1,margin=6

Up to 75% full: 1 bay, 3 pickups
rank  rule           extra moves  per 100 pickups  +/-  worst day
   1  leftmost                 0              0.0    -          0
   1  lowest                   0              0.0    -          0
   1  fewest-buried            0              0.0    -          0
   4  nearest-time             1             33.3    -          1
   4  min-max                  1             33.3    -          1
   4  cautious                 1             33.3    -          1
Short log: each bay starts empty, so these rates may be too low. Try 60 days or more.

The worst day for min-max was 2027-01-05 in bay 1.
Containers are numbered in the order of their bookings, so 1 is due first.

09:10  A truck comes for 1 (C), booked for 09:00 today
   .  2    2 moves from B to A
   3 [1]   1 leaves from B
   A  B

24:00  The day ends, after 1 extra move for 1 pickup
   2  .
   3  .
   A  B
