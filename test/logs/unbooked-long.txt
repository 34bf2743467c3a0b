Bay     2 stacks, 2 high
Log     9 stays (3 unbooked) in 2 bays, from 2027-01-04 to 2027-05-04
Rules   leftmost:
        lowest:height=1
        fewest-buried:height=1,buried=100
        nearest-time:overrun=1,slack=1
        min-max:empty=10000,buries=20000,overrun=1,slack=1
        cautious:empty=10000,buries=20000,overrun=1,slack=1,margin=6

Up to 50% full: 2 bays, 7 pickups
rank  rule           extra moves  per 100 pickups  +/-  worst day
   1  lowest                   0              0.0    -          0
   1  fewest-buried            0              0.0    -          0
   1  cautious                 0              0.0    -          0
   4  leftmost                 1             14.3    -          1
   4  nearest-time             1             14.3    -          1
   4  min-max                  1             14.3    -          1

The worst day for leftmost was 2027-05-04 in bay slow.
Containers are numbered in the order of their bookings, so 1 is due first.

08:00  A truck comes for 1 (S1), booked for 08:00 today
   2  .    2 moves from A to B
  [1] .    1 leaves from A
   A  B

08:05  A truck comes for 2 (S2), booked for 08:00 today
   .  .    2 leaves from B
   . [2]
   A  B

09:30  3 (S3) arrives on A, expected at 09:00 in 90 days

24:00  The day ends, after 1 extra move for 2 pickups
   .  .
   3  .
   A  B
