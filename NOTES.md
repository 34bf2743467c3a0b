# Notes

## Open questions
SPEC.md is a short brief, so these were decided here. Each changes the numbers.
- **Should the counts be those of a bay that has settled?** Today they start after a warm-up of one
  longest stay, which is enough for the default traffic but not for all. At 80% full,
  `--stays 1d:95,60d:5 --missed 20` has fewest-buried first over 30 days and nearest-time over 365,
  and with `--stays 10d` min-max goes from 123.8 to 110.2, where `+/-` is 0.5. A warm-up ten times as
  long would settle both. It would change every report, and triple the work of the default study.
- **How is a fullness level held?** A new container arrives as soon as one has been picked up, so
  the bay stays at exactly that level. A real bay drifts, and takes its arrivals in bursts.
- **What is a day?** 24 hours of a longer trial, since containers stay for days. The bad day is the
  one with the most extra moves in any trial.
- **May the crane tidy up?** No. It moves only what is above the wanted container, and only within
  the bay.
- **Is a missed appointment booked again?** No. The rule goes on seeing the old booking.
- **How late is a truck that missed its appointment?** By a stay that's drawn afresh from `--stays`,
  and not by its own container's. So with `1d:95,60d:5`, a one-day container can be 60 days overdue.

## Rules that must always hold
1. Only the top container of a stack ever moves.
2. No stack is ever higher than the height limit.
3. No container is lost or doubled, and a truck leaves with the one that it came for.
4. The move counts in the report are those of a plain simulation of one bay at a time.
5. A rule sees booked pickup times, and never when a truck will really come.
6. The comparison is fair: every rule meets the same trucks, and the same options give the same
   report.
7. On its practice trials, the tuned rule digs no more than any rule that it starts from.

## Other rules
- Fullness is a share of all the slots, rounded to the nearest container. Levels that come to the
  same number of containers are played once.
- A level has to leave `tiers - 1` slots free, or the bottom of a full stack couldn't be dug out. A
  fuller level that's asked for is refused, and a default one is left out.
- The limits on the bay and on times are there because the widest lanes keep a container in 32
  bits: 8 to tell it from the others, and 15 for its booked hour. Its score has to fit in 32 bits too.
- A trial begins with containers that are partway through their stays, and a warm-up of the longest
  stay, in whole days, which isn't counted.
- Bookings are for a whole hour, and even a reliable truck comes at any minute of it. A truck never
  comes before its container, so a spread that's longer than the stay makes trucks late on average.
- Trucks come at all hours, with no nights or weekends.
- A stay range with no share has a share of 1, and shares needn't add up to 100.
- Rules with equal counts share a rank. Of equally bad days, the first is replayed.
- `+/-` is shown as `-` with fewer than 30 trials, and so is the rate if there were no pickups.
