# Notes

## Rules that must always hold
These hold on a gate log too, where each bay is a trial.

1. Only the top container of a stack ever moves.
2. No stack is ever higher than the height limit.
3. No container is lost or doubled, and a truck leaves with the one that it came for.
4. The report's counts and rates are those of a plain simulation of one bay at a time. In a "Not
   settled" line, each counted move and pickup falls in exactly one of the two parts.
5. A rule sees booked pickup times, and never when a truck will really come. An estimate that stands
   for a booking owes nothing to any pickup after its container's arrival, and lasts the whole stay.
6. The comparison is fair: every rule meets the same trucks, bookings and estimates.
7. The same options give the same report. Reordering a log's rows never changes its report, even
   with `--tune`, nor whether it's refused.
8. On its practice trials, the tuned rule digs no more than any rule that it starts from.
9. The weights that are tuned on a log never depend on the stays in the bays that they're ranked on.
10. No value on the command line is dropped for a later one.

## Other rules
These are the ones that neither SPEC.md nor README.md gives.

- The crane doesn't tidy up. It moves only what is above the wanted container, and only within the
  bay.
- Rules with equal counts share a rank.
- The rate and its `+/-` are shown as `-` if there were no pickups.

### In drawn trials
- Fullness is a share of all the slots, rounded to the nearest container. Levels that come to the
  same number of containers are played once.
- A level has to leave `tiers - 1` slots free, or the bottom of a full stack couldn't be dug out. A
  fuller level that's asked for is refused, and a default one is left out.
- An arrival follows each pickup at once, so the bay stays at exactly its level.
- A trial begins with containers that are partway through their stays. Its warm-up is rounded up to
  whole days, and is no longer for a bay that's slow to settle.
- A stay range with no share has a share of 1, and shares needn't add up to 100.
- Bookings are for a whole hour, and even a reliable truck comes at any minute of it. A truck never
  comes before its container, so a spread that's longer than the stay makes trucks late on average.
- After a missed appointment, a rule goes on seeing the old booking.
- A day is 24 hours of a trial. Trucks come at all hours, with no nights or weekends.
- Of equally bad days, the first trial's earliest is replayed.
- `+/-` is shown as `-` with fewer than 30 trials.
- A drift can be up or down, and is judged before any rounding. If the largest drifts tie, the "Not
  settled" line names the rule that's first in the table.

### With `--log`
- Names of columns and containers are compared exactly, with their case and spaces. A column that's
  ignored may be repeated.
- A bay's name is shown and ordered as written. In looking for a second spelling, only plain spaces
  are dropped, so a tab or a no-break space makes another bay. `0` and `00` are two spellings of one.
- A line of only spaces is blank. Any other row has as many cells as the header, or is malformed.
- A time has every digit, from `00:00` to `23:59:59`, and every day has 24 hours. Seconds order the
  events, but the replay doesn't show them.
- The limit of 1,000 days is to the second, and covers bookings too.
- A `booked` of only spaces isn't empty, and is refused.
- A container may arrive in the second that it left, in any bay.
- Of several faults, the first bad row is named, or else the earliest impossible arrival. A row that
  takes up several lines is named by its first, but a stray quote by its own. Bays that are kept for
  tuning are checked too.
- A ranked bay with no pickups still counts toward the 30 that `+/-` needs.
- In the replay, arrivals that follow one another make one paragraph. A control character in a name
  is shown as U+FFFD.
