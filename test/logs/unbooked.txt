Bay     3 stacks, 3 high
Log     9 stays (2 unbooked) in 1 bay, from 2027-01-04 to 2027-01-15
Rules   leftmost:
        lowest:height=1
        fewest-buried:height=1,buried=100
        nearest-time:overrun=1,slack=1
        min-max:empty=10000,buries=20000,overrun=1,slack=1
        cautious:empty=10000,buries=20000,overrun=1,slack=1,margin=6

Up to 67% full: 1 bay, 7 pickups
rank  rule           extra moves  per 100 pickups  +/-  worst day
   1  lowest                   4             57.1    -          2
   1  fewest-buried            4             57.1    -          2
   1  min-max                  4             57.1    -          3
   4  leftmost                 5             71.4    -          3
   4  cautious                 5             71.4    -          3
   6  nearest-time             6             85.7    -          4
Short log: each bay starts empty, so these rates may be too low. Try 60 days or more.

The worst day for lowest was 2027-01-12 in bay 07.
Containers are numbered in the order of their bookings, so 1 is due first.

06:40  5 (TGHU9) arrives on C, expected at 06:00 in 2 days

07:30  A truck comes for 4 (TGHU4), expected at 09:00 tomorrow
   .  .  .    6 moves from A to B
   6  1  5    4 leaves from A
  [4] 2  3
   A  B  C

16:20  A truck comes for 3 (TGHU6), booked for 16:00 today
   .  6  .    5 moves from C to A
   .  1  5    3 leaves from C
   .  2 [3]
   A  B  C

24:00  The day ends, after 2 extra moves for 2 pickups
   .  6  .
   .  1  .
   5  2  .
   A  B  C
