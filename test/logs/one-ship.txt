Bay     2 stacks, 3 high
Log     4 stays (4 unbooked) in 1 bay, from 2027-01-04 to 2027-01-08
Rules   leftmost:
        lowest:height=1
        fewest-buried:height=1,buried=100
        nearest-time:overrun=1,slack=1
        min-max:empty=10000,buries=20000,overrun=1,slack=1
        cautious:empty=10000,buries=20000,overrun=1,slack=1,margin=6

Up to 67% full: 1 bay, 4 pickups
rank  rule           extra moves  per 100 pickups  +/-  worst day
   1  leftmost                 2             50.0    -          2
   1  nearest-time             2             50.0    -          2
   1  min-max                  2             50.0    -          2
   4  lowest                   4            100.0    -          2
   4  fewest-buried            4            100.0    -          2
   6  cautious                 5            125.0    -          2
Short log: each bay starts empty, so these rates may be too low. Try 60 days or more.

The worst day for leftmost was 2027-01-05 in bay 1.
Containers are numbered in the order of their bookings, so 1 is due first.

09:00  A truck comes for 1 (A), expected at 08:00 in 2 days
   3  .    3 moves from A to B
   2  .    2 moves from A to B
  [1] 4    1 leaves from A
   A  B

24:00  The day ends, after 2 extra moves for 1 pickup
   .  2
   .  3
   .  4
   A  B
