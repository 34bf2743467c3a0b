# Reviews

## 2027-01-08, of 3d1fec3

**No bug found.**

### What was tried
- 3,000 random logs, whose whole reports matched a separate simulation's, with the replay. They had
  none to all of the stays unbooked, many ties, returning containers, spans of exactly 1,000 days,
  years from 1 to 9999, bays from 2 by 2 to 24 by 10, extreme weights and `--tune`. The search itself
  wasn't repeated, but the rule that it found was played.
- 400 drawn studies, whose counts, ranks, `+/-`, worst day and "Not settled" line matched a separate
  simulation of the same trials.
- 2,500 mixes of options, many at their limits. None panicked. Five with a year of very short stays
  were stopped after 25 s (see 4 below).
- Odd files: quotes, a byte order mark, line endings, control characters, impossible times, a log
  twice over, a log inside a cell, one cut short, a link, a pipe, and the program's own report.
- Large logs. A year of 100 bays with no bookings took 0.2 s, or 14 s with `--tune`. 100,000 bays took
  0.7 s, and 414,000 stays in 24 by 10 bays took 1.4 s.

### For the owner to decide
Each of these is what README.md or a ticket says, but could hurt a planner. The worst is first.

1. **The order of the rows can decide the winner, with no warning.** Arrivals at the same time go in
   row order. So if a ship's containers share one `arrived`, and the file is sorted by `left`, the
   real pickups set the order of stacking. The table is for one made-up year of 40 bays, with a ship
   a week. Should such ties be broken some other way, or be warned of?

   | The same 50,880 rows | Winner | min-max, per 100 pickups | lowest | leftmost |
   |-|-|-|-|-|
   | Shuffled | min-max | 46.9 | 83.4 | 117.2 |
   | By `left`, oldest first | min-max | 76.5 | 125.0 | 79.2 |
   | By `left`, newest first | lowest | 0.0 | 0.0 | 0.1 |

   To see it, play these with `--stacks 2 --tiers 3`. The rules make 2 to 5 extra moves, and with the
   four rows reversed they all make none.

   ```text
   bay,container,arrived,booked,left
   1,A,2027-01-04 08:00,,2027-01-05 09:00
   1,B,2027-01-04 08:00,,2027-01-06 09:00
   1,C,2027-01-04 08:00,,2027-01-07 09:00
   1,D,2027-01-04 08:00,,2027-01-08 09:00
   ```

2. **The open question in NOTES.md can change the winner of a short log.** Short stays finish first,
   so a bay's early estimates run short. With two weeks of arrivals in 100 bays, stays of 1 to 10
   days and a fifth unbooked, nearest-time won at 120.7, and min-max had 123.7. With each bay's median
   over the whole log, min-max won at 109.3. Over a year, it won either way, at 139.8 and 139.0. The
   program's reading is the one that keeps real future pickups from a rule, as SPEC.md asks.
3. **A level that isn't judged looks like one that has settled.** With `--stays 7d --spread 2h
   --missed 0 --fullness 80`, min-max wins with `--days 1`, and nearest-time with `--trials 29`.
   Neither report has a warning, and cautious wins with `--days 365`.
4. **`--tune` on crowded trials can take minutes, and prints nothing meanwhile.** It took 184 s with
   `--stacks 24 --tiers 10 --days 90`, and 96 s on just one core with `--tiers 7 --stays 2h
   --spread 0h --days 365 --trials 1`.
5. **A log that's cut short can pass as whole,** if it's cut at the end of a row or just after a row's
   last comma. Half of a shuffled year gave cautious the win at 41.0, where the whole gave it to
   min-max at 139.8. The count of stays is the sign to look for.
6. **A booking far ahead makes min-max and cautious avoid a safe stack.** Their weights assume that
   bookings are under 10,000 hours apart, as a comment in src/rule.stet says, but a log allows
   24,000. In a 2 by 2 bay with containers booked for 2029-06-01 and 2027-01-05, both put one that's
   booked for 2027-01-06 on the second, and have to dig.

## 2027-01-08, of 1124292

**No bug found.** The code is the same as above, so this review looked where that one didn't.

### What was tried
- The search. A separate one with no shortcuts found the same tuned rule in 300 drawn studies, 104 of
  them with crowded practice trials, and on 300 logs. Changing the bookings in a log's ranked bays
  never changed the rule.
- The replay of drawn trials. In those 300 studies and 600 more, the tables and every move and
  picture matched a separate simulation's. They included trials of about 4,096 containers, bays
  holding 126 to 129, stays of a year, and shares that add up to over 32 bits.
- Other machines. All 900 reports were the same on one core, and in a build with `--no-avx512`.
- Whether `+/-` means 95%. In six studies of 30 or 200 trials, with 500 seeds each, it covered the
  rate from 200,000 trials 93 to 95 times in 100.
- Whether the tuned rule is luck. In eight studies of one level, with ten seeds each, its rate varied
  by at most 5.4 per 100 pickups, and was always below the best built-in rule's with seed 1.
- Repeated and misspelled options, times such as `08:15 PM` and `08:15+01`, escape codes and
  direction marks in a refusal's names, and a full disk for the report.
- Large jobs. 2,000 rules took 5 s, 3,000,000 trials 12 s, and `--tune` at every level 2 s. `--tune`
  on a year's log of 100 bays, each 10 by 6, took 43 s.

### For the owner to decide
These too follow README.md, NOTES.md or a ticket, and the worst is first. The logs in 1 to 3 come from
one made-up year of 100 default bays, where min-max makes 150.4 extra moves per 100 pickups.

1. **A bay that's spelled two ways is played as two emptier bays.** With a space after the bay's name
   in one row of 20, min-max got 127.0, and in half of the rows, 40.5. `07` and `7` are split too, as
   when one of two joined files has been through a spreadsheet. The sign to look for is the count of
   bays. Should names that differ only in spaces, case or leading zeros be warned of?
2. **A short log makes the best rules look too good,** if it leaves out the containers that were
   already there. A week of arrivals, with `left` empty for later pickups, gave min-max 79.8 +/- 8.1.
   Two weeks gave 134.3, and four 147.7, while leftmost stayed near 190. README.md says that a bay
   starts empty, but not how long a log should be.
3. **`--tune` doesn't say when its bays taught it nothing.** With 20 bays, and at most six containers
   in each odd-numbered one, `tuned` tied with lowest at 186.3, where min-max had 151.4. If the kept
   bays have no pickups at all, the report gives `tuned:` with no weights, which is leftmost.
4. **A level that's judged can be far off with no "Not settled" line.** `--stays 45d --spread 2d
   --missed 20 --fullness 60` gives min-max 73.5 +/- 0.9, and with `--days 365` it's 92.0. This is rare:
   of 500 studies chosen to settle slowly, 122 had no line, and only this one's winner was off by over 5.
5. **Two lone quotes in an ignored column hide the rows between them.** This is valid CSV, but someone
   could type them as ditto marks. The log below is played as 2 stays, with exit code 0.

   ```text
   bay,container,arrived,booked,left,note
   1,A,2027-01-04 08:00,,2027-01-05 09:00,reefer
   1,B,2027-01-04 08:01,,2027-01-06 09:00,"
   1,C,2027-01-04 08:02,,2027-01-07 09:00,dry
   1,D,2027-01-04 08:03,,2027-01-08 09:00,"
   ```

One more isn't written down anywhere, though many commands do the same. **Apart from `--rule`, an
option that's given twice keeps only its last value.** So `--log jan.csv --log feb.csv` plays just
February, and `--stays 1d-3d:60 --stays 3d-10d:40` just the long stays. The report's heading shows
what was played. Should a repeat be refused?
