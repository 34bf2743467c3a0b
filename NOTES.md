# Notes

## Open questions
- **Should more be done about ditto marks in several columns?** If a mark is closed by one further
  left, their cell can have less than a row's worth of commas. Its row then has too many cells and is
  refused, unless other marks make up for that. So notes of `x,",x` in one row and `",","` in the
  next are read as one stay. The ticket lets other cells span lines, so such a log is played.

## Rules that must always hold
The first seven hold on a gate log too, where each bay is a trial.

1. Only the top container of a stack ever moves.
2. No stack is ever higher than the height limit.
3. No container is lost or doubled, and a truck leaves with the one that it came for.
4. The move counts in the report are those of a plain simulation of one bay at a time.
5. A rule sees booked pickup times, and never when a truck will really come. An estimate that stands
   for a booking owes nothing to any pickup after its container's arrival.
6. The comparison is fair: every rule meets the same trucks, and the same options give the same
   report.
7. On its practice trials, the tuned rule digs no more than any rule that it starts from.
8. The rates in a "Not settled" line are those of a plain simulation of the same trials. Each
   counted move and pickup falls in exactly one of the two parts.
9. Judging whether a level has settled changes nothing else in the report, not even the tuned rule
   or the replay.
10. The weights that are tuned on a log never depend on the stays in the bays that they're ranked on.
11. Without `--log`, nothing that's there for logs changes a report or slows it down.
12. A container with no booking keeps one estimate for its whole stay, and every rule sees the same
    one.
13. Nothing that's there for unbooked stays changes the report of a log that has none.
14. Reordering a log's rows never changes its report, even with `--tune`, nor whether it's refused.
15. No value on the command line is dropped for a later one.

## Other rules
- Fullness is a share of all the slots, rounded to the nearest container. Levels that come to the
  same number of containers are played once.
- An arrival follows each pickup at once, so the bay stays at exactly its level.
- The crane doesn't tidy up. It moves only what is above the wanted container, and only within the
  bay.
- A day is 24 hours of a trial. The bad day is the one with the most extra moves in any trial.
- A level has to leave `tiers - 1` slots free, or the bottom of a full stack couldn't be dug out. A
  fuller level that's asked for is refused, and a default one is left out.
- The limits on the bay and on times are there because the widest lanes keep a container in 32
  bits: 8 to tell it from the others, and 15 for its booked hour. Its score has to fit in 32 bits too.
- A trial begins with containers that are partway through their stays, and a warm-up of the longest
  stay, in whole days, which isn't counted. It's no longer for a bay that's slow to settle.
- Bookings are for a whole hour, and even a reliable truck comes at any minute of it. A truck never
  comes before its container, so a spread that's longer than the stay makes trucks late on average.
- A truck that misses its appointment is late by a stay that's drawn afresh from `--stays`, so with
  `1d:95,60d:5` a one-day container can be 60 days overdue. It isn't booked again, and a rule goes on
  seeing the old booking.
- Trucks come at all hours, with no nights or weekends.
- A stay range with no share has a share of 1, and shares needn't add up to 100.
- Rules with equal counts share a rank. Of equally bad days, the first is replayed.
- `+/-` is shown as `-` with fewer than 30 trials, and so is the rate if there were no pickups.
- The counted days have two parts: half of `--days`, rounded down, and the rest. A rule drifts if its
  rates in them differ, either way, by more than 2 per 100 pickups and by more than four times its
  `+/-`, all before rounding. A difference of exactly 2 isn't a drift.
- A level where any ranked rule drifts gets one "Not settled" line under its table, and the exit
  code stays 0. Of the rules that drift, it names the one whose rates differ most, or the first in
  the table in a tie. It suggests `--days 365`, unless that's what was played.
- A level isn't judged with fewer than 30 trials, or if either part has no pickups.

### With `--log`
The rules above about levels, the warm-up, drawn trucks and settling don't apply to a log.

- A log is UTF-8. Names of columns and containers are compared exactly, with their case and spaces.
  A column that's ignored may be repeated.
- A bay's name is shown and ordered as written. In looking for a second spelling, only plain spaces
  are dropped, so a tab or a no-break space makes another bay. `0` and `00` are two spellings of one.
- A line of only spaces is blank. Any other row has as many cells as the header, or is malformed.
- A time has every digit, from `00:00` to `23:59:59`, and every day has 24 hours. Seconds order the
  events, but the replay doesn't show them.
- The limit of 1,000 days is to the second, and covers bookings too, but not estimates. Exactly
  1,000 is allowed.
- A `booked` of only spaces isn't empty, and is refused.
- A container may arrive in the second that it left, in any bay.
- Of several faults, the first bad row is named, or else the earliest impossible arrival. A row that
  takes up several lines is named by its first, but a stray quote by its own. Bays that are kept for
  tuning are checked too.
- A ranked bay with no pickups still counts toward the 30 that `+/-` needs.
- `--tune` practices on every odd-numbered bay, however many there are.
- In the replay, arrivals that follow one another make one paragraph. A control character in a name
  is shown as U+FFFD.
