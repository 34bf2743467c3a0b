Bay     2 stacks, 2 high
Log     9 stays in 4 bays, from 2027-01-04 to 2027-03-04, with 2 bays kept for tuning
Rules   leftmost:
        lowest:height=1
        fewest-buried:height=1,buried=100
        nearest-time:overrun=1,slack=1
        min-max:empty=10000,buries=20000,overrun=1,slack=1
        cautious:empty=10000,buries=20000,overrun=1,slack=1,margin=6
        tuned:height=1

Up to 75% full: 2 bays, 5 pickups
rank  rule           extra moves  per 100 pickups  +/-  worst day
   1  fewest-buried            0              0.0    -          0
   2  lowest                   1             20.0    -          1
   2  nearest-time             1             20.0    -          1
   2  min-max                  1             20.0    -          1
   2  cautious                 1             20.0    -          1
   2  tuned                    1             20.0    -          1
   7  leftmost                 3             60.0    -          1

The worst day for leftmost was 2027-01-06 in bay 9.
Containers are numbered in the order of their bookings, so 1 is due first.

09:00  A truck comes for 1 (Q1), booked for 09:00 today
   3  .    3 moves from A to B
  [1] 2    1 leaves from A
   A  B

24:00  The day ends, after 1 extra move for 1 pickup
   .  3
   .  2
   A  B
