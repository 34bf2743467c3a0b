Bay     3 stacks, 3 high
Log     8 stays in 1 bay, from 2027-01-04 to 2027-01-07
Rules   leftmost:
        lowest:height=1
        fewest-buried:height=1,buried=100
        nearest-time:overrun=1,slack=1
        min-max:empty=10000,buries=20000,overrun=1,slack=1
        cautious:empty=10000,buries=20000,overrun=1,slack=1,margin=6

Up to 67% full: 1 bay, 7 pickups
rank  rule           extra moves  per 100 pickups  +/-  worst day
   1  min-max                  1             14.3    -          1
   1  cautious                 1             14.3    -          1
   3  leftmost                 4             57.1    -          3
   4  lowest                   6             85.7    -          4
   4  fewest-buried            6             85.7    -          4
   6  nearest-time             7            100.0    -          5
Short log: each bay starts empty, so these rates may be too low. Try 60 days or more.

The worst day for min-max was 2027-01-06 in bay 07.
Containers are numbered in the order of their bookings, so 1 is due first.

07:45  A truck comes for 4 (MSKU2), booked for 14:00 today
   .  .  7    4 leaves from B
   .  .  3
   1 [4] 5
   A  B  C

09:00  6 (TGHU7) arrives on B, booked for 09:00 in 2 days
09:02  2 (TGHU8) arrives on B, booked for 06:00 today

10:10  A truck comes for 1 (MSKU1), booked for 09:00 yesterday
   .  .  7    1 leaves from A
   .  2  3
  [1] 6  5
   A  B  C

11:40  A truck comes for 3 (MSKU5), booked for 11:00 today
   .  .  7    7 moves from C to A
   .  2 [3]   3 leaves from C
   .  6  5
   A  B  C

24:00  The day ends, after 1 extra move for 3 pickups
   .  .  .
   .  2  .
   7  6  5
   A  B  C
