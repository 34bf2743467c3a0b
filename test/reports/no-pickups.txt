Bay     6 stacks, 5 high
Stays   365d
Trucks  up to 12h early or late, and 5% miss their appointment
Trials  1 trial of 1 day at each level, from seed 1
Rules   leftmost:
        lowest:height=1
        fewest-buried:height=1,buried=100
        nearest-time:overrun=1,slack=1
        min-max:empty=10000,buries=20000,overrun=1,slack=1
        cautious:empty=10000,buries=20000,overrun=1,slack=1,margin=6

5% full: 2 containers, 0 pickups
rank  rule           extra moves  per 100 pickups  +/-  worst day
   1  leftmost                 0                -    -          0
   1  lowest                   0                -    -          0
   1  fewest-buried            0                -    -          0
   1  nearest-time             0                -    -          0
   1  min-max                  0                -    -          0
   1  cautious                 0                -    -          0

There's no bad day to replay: leftmost at 5% full never had to dig.
