Bay     2 stacks, 3 high
Log     8 stays (2 unbooked) in 1 bay, from 2027-03-01 to 2027-03-12
Rules   leftmost:
        lowest:height=1
        fewest-buried:height=1,buried=100
        nearest-time:overrun=1,slack=1
        min-max:empty=10000,buries=20000,overrun=1,slack=1
        cautious:empty=10000,buries=20000,overrun=1,slack=1,margin=6

Up to 67% full: 1 bay, 6 pickups
rank  rule           extra moves  per 100 pickups  +/-  worst day
   1  min-max                  0              0.0    -          0
   1  cautious                 0              0.0    -          0
   3  leftmost                 1             16.7    -          1
   4  lowest                   3             50.0    -          2
   4  fewest-buried            3             50.0    -          2
   6  nearest-time             4             66.7    -          2
Short log: each bay starts empty, so these rates may be too low. Try 60 days or more.

The worst day for leftmost was 2027-03-10 in bay 1.
Containers are numbered in the order of their bookings, so 1 is due first.

07:00  1 (G) arrives on A, booked for 15:00 today
08:29  2 (E) arrives on A, expected at 08:00 tomorrow
08:29  3 (F) arrives on B, expected at 09:00 tomorrow

15:00  A truck comes for 1 (G), booked for 15:00 today
   2  .    2 moves from A to B
  [1] .    1 leaves from A
   4  3
   A  B

24:00  The day ends, after 1 extra move for 1 pickup
   .  .
   .  2
   4  3
   A  B
