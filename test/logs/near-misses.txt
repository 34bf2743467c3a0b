Bay     2 stacks, 2 high
Log     6 stays in 5 bays, from 2027-01-04 to 2027-03-03
Rules   leftmost:
        lowest:height=1
        fewest-buried:height=1,buried=100
        nearest-time:overrun=1,slack=1
        min-max:empty=10000,buries=20000,overrun=1,slack=1
        cautious:empty=10000,buries=20000,overrun=1,slack=1,margin=6
        high:height=-1
        wide:empty=-1

Up to 50% full: 5 bays, 6 pickups
rank  rule           extra moves  per 100 pickups  +/-  worst day
   1  lowest                   0              0.0    -          0
   1  fewest-buried            0              0.0    -          0
   1  cautious                 0              0.0    -          0
   1  wide                     0              0.0    -          0
   5  leftmost                 1             16.7    -          1
   5  nearest-time             1             16.7    -          1
   5  min-max                  1             16.7    -          1
   5  high                     1             16.7    -          1
Short log: each bay starts empty, so these rates may be too low. Try 60 days or more.

The worst day for high was 2027-01-06 in bay 07 .
Containers are numbered in the order of their bookings, so 1 is due first.

09:00  A truck comes for 1 (E), booked for 09:00 today
   2  .    2 moves from A to B
  [1] .    1 leaves from A
   A  B

09:00  A truck comes for 2 (F), booked for 09:00 today
   .  .    2 leaves from B
   . [2]
   A  B

24:00  The day ends, after 1 extra move for 2 pickups
   .  .
   .  .
   A  B
