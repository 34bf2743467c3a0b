Bay     2 stacks, 3 high
Log     167 stays in 30 bays, from 2027-01-04 to 2027-01-08
Rules   leftmost:
        lowest:height=1
        fewest-buried:height=1,buried=100
        nearest-time:overrun=1,slack=1
        min-max:empty=10000,buries=20000,overrun=1,slack=1
        cautious:empty=10000,buries=20000,overrun=1,slack=1,margin=6

Up to 67% full: 30 bays, 82 pickups
rank  rule           extra moves  per 100 pickups   +/-  worst day
   1  min-max                 18             22.0  11.6          2
   2  cautious                23             28.0  13.7          3
   3  fewest-buried           34             41.5  16.9          4
   4  nearest-time            35             42.7  12.4          3
   5  lowest                  43             52.4  18.0          4
   6  leftmost                52             63.4  20.1          5
Short log: each bay starts empty, so these rates may be too low. Try 60 days or more.

The worst day for min-max was 2027-01-05 in bay B05.
Containers are numbered in the order of their bookings, so 1 is due first.

09:02  A truck comes for 1 (TRLU1000016), booked for 08:00 today
   .  4    1 leaves from A
   .  3
  [1] 2
   A  B

09:10  A truck comes for 2 (TRLU1000017), booked for 09:00 today
   .  4    4 moves from B to A
   .  3    3 moves from B to A
   . [2]   2 leaves from B
   A  B

09:36  A truck comes for 3 (TRLU1000018), booked for 11:00 today
   .  .    3 leaves from A
  [3] .
   4  .
   A  B

24:00  The day ends, after 2 extra moves for 3 pickups
   .  .
   .  .
   4  .
   A  B
