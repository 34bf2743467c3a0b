Bay     3 stacks, 3 high
Log     68 stays in 3 bays, from 2027-01-04 to 2027-01-21, with 2 bays kept for tuning
Rules   leftmost:
        lowest:height=1
        fewest-buried:height=1,buried=100
        nearest-time:overrun=1,slack=1
        min-max:empty=10000,buries=20000,overrun=1,slack=1
        cautious:empty=10000,buries=20000,overrun=1,slack=1,margin=6
        tuned:empty=30,buries=20000,buried=200,overrun=1,slack=1

Up to 78% full: 1 bay, 17 pickups
rank  rule           extra moves  per 100 pickups  +/-  worst day
   1  min-max                  5             29.4    -          2
   2  cautious                 6             35.3    -          2
   2  tuned                    6             35.3    -          3
   4  nearest-time             9             52.9    -          2
   5  lowest                  10             58.8    -          4
   5  fewest-buried           10             58.8    -          4
   7  leftmost                15             88.2    -          4
Short log: each bay starts empty, so these rates may be too low. Try 60 days or more.

The worst day for min-max was 2027-01-15 in bay B02.
Containers are numbered in the order of their bookings, so 1 is due first.

08:07  A truck comes for 1 (TRLU1000009), booked for 07:00 today
   5  .  7    1 leaves from B
   3  .  6
   2 [1] 4
   A  B  C

15:11  A truck comes for 2 (TRLU1000026), booked for 16:00 today
   5  .  7    5 moves from A to B
   3  .  6    3 moves from A to B
  [2] .  4    2 leaves from A
   A  B  C

16:39  A truck comes for 3 (TRLU1000036), booked for 16:00 today
   .  .  7    3 leaves from B
   . [3] 6
   .  5  4
   A  B  C

24:00  The day ends, after 2 extra moves for 3 pickups
   .  .  7
   .  .  6
   .  5  4
   A  B  C
