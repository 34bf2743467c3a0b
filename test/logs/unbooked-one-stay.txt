Bay     4 stacks, 2 high
Log     1 stay (1 unbooked) in 1 bay, from 2027-01-04 to 2027-01-04
Rules   leftmost:
        lowest:height=1
        fewest-buried:height=1,buried=100
        nearest-time:overrun=1,slack=1
        min-max:empty=10000,buries=20000,overrun=1,slack=1
        cautious:empty=10000,buries=20000,overrun=1,slack=1,margin=6

Up to 13% full: 1 bay, 0 pickups
rank  rule           extra moves  per 100 pickups  +/-  worst day
   1  leftmost                 0                -    -          0
   1  lowest                   0                -    -          0
   1  fewest-buried            0                -    -          0
   1  nearest-time             0                -    -          0
   1  min-max                  0                -    -          0
   1  cautious                 0                -    -          0
Short log: each bay starts empty, so these rates may be too low. Try 60 days or more.

There's no bad day to replay: leftmost never had to dig.
