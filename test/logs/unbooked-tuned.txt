Bay     3 stacks, 3 high
Log     36 stays (6 unbooked) in 2 bays, from 2027-01-04 to 2027-01-23, with 1 bay kept for tuning
Rules   leftmost:
        lowest:height=1
        fewest-buried:height=1,buried=100
        nearest-time:overrun=1,slack=1
        min-max:empty=10000,buries=20000,overrun=1,slack=1
        cautious:empty=10000,buries=20000,overrun=1,slack=1,margin=6
        tuned:height=1,empty=1,buries=1

Up to 67% full: 1 bay, 18 pickups
rank  rule           extra moves  per 100 pickups  +/-  worst day
   1  tuned                    3             16.7    -          2
   2  min-max                  5             27.8    -          4
   3  cautious                 6             33.3    -          5
   4  fewest-buried            7             38.9    -          4
   4  nearest-time             7             38.9    -          4
   6  leftmost                 8             44.4    -          4
   6  lowest                   8             44.4    -          4
Short log: each bay starts empty, so these rates may be too low. Try 60 days or more.

The worst day for tuned was 2027-01-12 in bay 2.
Containers are numbered in the order of their bookings, so 1 is due first.

14:00  A truck comes for 3 (TRLU124), expected at 14:00 today
   .  .  .    4 moves from A to B
   4  1  2    3 leaves from A
  [3] 5  6
   A  B  C

14:02  A truck comes for 4 (TRLU125), expected at 14:00 today
   . [4] .    4 leaves from B
   .  1  2
   .  5  6
   A  B  C

14:06  A truck comes for 6 (TRLU127), booked for 21:00 today
   .  .  .    2 moves from C to A
   .  1  2    6 leaves from C
   .  5 [6]
   A  B  C

14:08  A truck comes for 1 (TRLU128), booked for 11:00 today
   .  .  .    1 leaves from B
   . [1] .
   2  5  .
   A  B  C

14:10  A truck comes for 2 (TRLU129), booked for 13:00 today
   .  .  .    2 leaves from A
   .  .  .
  [2] 5  .
   A  B  C

24:00  The day ends, after 2 extra moves for 5 pickups
   .  .  .
   .  .  .
   .  5  .
   A  B  C
