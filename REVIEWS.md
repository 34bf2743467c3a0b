# Reviews

## 2027-01-08, of 3d1fec3

**No bug found.**

### What was tried
- 3,000 random logs, whose whole reports matched a separate simulation's, with the replay. They had
  none to all of the stays unbooked, many ties, returning containers, spans of exactly 1,000 days,
  years from 1 to 9999, bays from 2 by 2 to 24 by 10, extreme weights and `--tune`. The search itself
  wasn't repeated, but the rule that it found was played.
- 400 drawn studies, whose counts, ranks, `+/-`, worst day and "Not settled" line matched a separate
  simulation of the same trials.
- 2,500 mixes of options, many at their limits. None panicked. Five with a year of very short stays
  were stopped after 25 s (see 4 below).
- Odd files: quotes, a byte order mark, line endings, control characters, impossible times, a log
  twice over, a log inside a cell, one cut short, a link, a pipe, and the program's own report.
- Large logs. A year of 100 bays with no bookings took 0.2 s, or 14 s with `--tune`. 100,000 bays took
  0.7 s, and 414,000 stays in 24 by 10 bays took 1.4 s.

### For the owner to decide
Each of these is what README.md or a ticket says, but could hurt a planner. The worst is first.

1. **The order of the rows can decide the winner, with no warning.** Arrivals at the same time go in
   row order. So if a ship's containers share one `arrived`, and the file is sorted by `left`, the
   real pickups set the order of stacking. The table is for one made-up year of 40 bays, with a ship
   a week. Should such ties be broken some other way, or be warned of?

   | The same 50,880 rows | Winner | min-max, per 100 pickups | lowest | leftmost |
   |-|-|-|-|-|
   | Shuffled | min-max | 46.9 | 83.4 | 117.2 |
   | By `left`, oldest first | min-max | 76.5 | 125.0 | 79.2 |
   | By `left`, newest first | lowest | 0.0 | 0.0 | 0.1 |

   To see it, play these with `--stacks 2 --tiers 3`. The rules make 2 to 5 extra moves, and with the
   four rows reversed they all make none.

   ```text
   bay,container,arrived,booked,left
   1,A,2027-01-04 08:00,,2027-01-05 09:00
   1,B,2027-01-04 08:00,,2027-01-06 09:00
   1,C,2027-01-04 08:00,,2027-01-07 09:00
   1,D,2027-01-04 08:00,,2027-01-08 09:00
   ```

2. **The open question in NOTES.md can change the winner of a short log.** Short stays finish first,
   so a bay's early estimates run short. With two weeks of arrivals in 100 bays, stays of 1 to 10
   days and a fifth unbooked, nearest-time won at 120.7, and min-max had 123.7. With each bay's median
   over the whole log, min-max won at 109.3. Over a year, it won either way, at 139.8 and 139.0. The
   program's reading is the one that keeps real future pickups from a rule, as SPEC.md asks.
3. **A level that isn't judged looks like one that has settled.** With `--stays 7d --spread 2h
   --missed 0 --fullness 80`, min-max wins with `--days 1`, and nearest-time with `--trials 29`.
   Neither report has a warning, and cautious wins with `--days 365`.
4. **`--tune` on crowded trials can take minutes, and prints nothing meanwhile.** It took 184 s with
   `--stacks 24 --tiers 10 --days 90`, and 96 s on just one core with `--tiers 7 --stays 2h
   --spread 0h --days 365 --trials 1`.
5. **A log that's cut short can pass as whole,** if it's cut at the end of a row or just after a row's
   last comma. Half of a shuffled year gave cautious the win at 41.0, where the whole gave it to
   min-max at 139.8. The count of stays is the sign to look for.
6. **A booking far ahead makes min-max and cautious avoid a safe stack.** Their weights assume that
   bookings are under 10,000 hours apart, as a comment in src/rule.stet says, but a log allows
   24,000. In a 2 by 2 bay with containers booked for 2029-06-01 and 2027-01-05, both put one that's
   booked for 2027-01-06 on the second, and have to dig.
