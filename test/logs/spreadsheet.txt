Bay     2 stacks, 2 high
Log     6 stays in 2 bays, from 2028-02-28 to 2028-03-03
Rules   leftmost:
        lowest:height=1
        fewest-buried:height=1,buried=100
        nearest-time:overrun=1,slack=1
        min-max:empty=10000,buries=20000,overrun=1,slack=1
        cautious:empty=10000,buries=20000,overrun=1,slack=1,margin=6
        high:height=-1

Up to 75% full: 2 bays, 5 pickups
rank  rule           extra moves  per 100 pickups  +/-  worst day
   1  nearest-time             1             20.0    -          1
   1  min-max                  1             20.0    -          1
   1  cautious                 1             20.0    -          1
   4  leftmost                 2             40.0    -          1
   4  lowest                   2             40.0    -          1
   4  fewest-buried            2             40.0    -          1
   4  high                     2             40.0    -          1

The worst day for high was 2028-02-29 in bay North 2.
Containers are numbered in the order of their bookings, so 1 is due first.

12:00  A truck comes for 4 (A1), booked for 08:00 in 3 days
   1  .    1 moves from A to B
  [4] 2    4 leaves from A
   A  B

12:00  3 (D4) arrives on A, booked for 10:00 in 2 days

24:00  The day ends, after 1 extra move for 1 pickup
   .  1
   3  2
   A  B
