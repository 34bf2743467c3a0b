Bay     2 stacks, 2 high
Log     6 stays in 2 bays, from 2028-02-28 to 2028-03-03
Rules   leftmost:
        lowest:height=1
        fewest-buried:height=1,buried=100
        nearest-time:overrun=1,slack=1
        min-max:empty=10000,buries=20000,overrun=1,slack=1
        cautious:empty=10000,buries=20000,overrun=1,slack=1,margin=6
        high:height=-1

Up to 75% full: 2 bays, 5 pickups
rank  rule           extra moves  per 100 pickups  +/-  worst day
   1  nearest-time             0              0.0    -          0
   2  lowest                   1             20.0    -          1
   2  fewest-buried            1             20.0    -          1
   4  min-max                  2             40.0    -          1
   4  cautious                 2             40.0    -          1
   6  leftmost                 3             60.0    -          1
   6  high                     3             60.0    -          1
Short log: each bay starts empty, so these rates may be too low. Try 60 days or more.

The worst day for high was 2028-03-01 in bay 1.
Containers are numbered in the order of their bookings, so 1 is due first.

07:00  A truck comes for 1 (E5), booked for 08:00 yesterday
   2  .    2 moves from A to B
  [1] .    1 leaves from A
   A  B

24:00  The day ends, after 1 extra move for 1 pickup
   .  .
   .  2
   A  B
