# stacktrials

When a truck comes for a buried container, the crane has to move everything above it. This command
helps a terminal's planner to find the stacking rule that causes the least of that digging.

You describe a bay, how long containers stay and how unreliable the trucks are. The program draws
thousands of random sequences of arrivals and pickups, called *trials*, and plays every rule on the
same ones. It ranks the rules at each level of fullness, and replays the winner's worst day move by
move. It can also play your terminal's own [gate log](#playing-your-own-gate-log).

## Running a study

Build the program in this folder, and then try a bay of 5 stacks, 4 high, that's kept 75% full.

    stet build -o stacktrials
    ./stacktrials --stacks 5 --tiers 4 --fullness 75 --stays 2d-6d --spread 6h

The report has 120 lines. Only the first 29 are shown here, and the rest go on with the replay.

```text
Bay     5 stacks, 4 high
Stays   2d-6d
Trucks  up to 6h early or late, and 5% miss their appointment
Trials  4,000 trials of 30 days at each level, from seed 1
Rules   leftmost:
        lowest:height=1
        fewest-buried:height=1,buried=100
        nearest-time:overrun=1,slack=1
        min-max:empty=10000,buries=20000,overrun=1,slack=1
        cautious:empty=10000,buries=20000,overrun=1,slack=1,margin=6

75% full: 15 containers, 429,037 pickups
rank  rule           extra moves  per 100 pickups  +/-  worst day
   1  min-max            396,058             92.3  0.3         19
   2  cautious           405,505             94.5  0.3         19
   3  nearest-time       415,013             96.7  0.3         18
   4  fewest-buried      442,372            103.1  0.2         16
   5  lowest             506,395            118.0  0.2         18
   6  leftmost           577,646            134.6  0.2         20

The worst day for min-max at 75% full was day 13 of trial 3,473.
Containers are numbered in the order of their bookings, so 1 is due first.

00:03  A truck comes for 3, booked for 00:00 today
   13   .  18   .  10    13 moves from A to B
  [ 3]  .   5   .   4    3 leaves from A
    7  24   9   .   6    23 arrives on B, booked for 07:00 in 4 days
   12   8  11   1   2
    A   B   C   D   E
```

An *extra move* takes a container off the one that a truck has come for, and the rule with the fewest
wins. `+/-` is the 95% confidence interval of the rate beside it, and `worst day` is the most extra
moves in one day of any trial. Each picture shows the bay as a truck finds it, with the wanted
container in brackets and the crane's moves beside it.

The moves and their counts are proved, but the traffic and the report are only tested. The
[last section](#whats-proved-and-whats-tested) says how far you can rely on each.

## Options

None of these is required. A time is written in whole hours or days, such as `6h` or `2d`.

| Option | Default | Meaning |
|-|-|-|
| `--stacks N` | 6 | Stacks in the bay, from 2 to 24 |
| `--tiers N` | 5 | The height limit, from 2 to 10 |
| `--fullness LIST` | `40,60,80` | Percentages of the slots to keep filled |
| `--stays LIST` | `1d-3d:60,3d-10d:40` | Booked stays, from `1h` to `365d`. Here 60 in 100 are for 1 to 3 days |
| `--spread TIME` | `12h` | How early or late a truck can be. Small errors are likelier |
| `--missed N` | 5 | The percentage of trucks that miss their appointment. Each is late by a stay that's drawn afresh from `--stays`, not by its own container's, and isn't booked again |
| `--rule RULE` | | A rule of your own to rank as well. It can be repeated |
| `--tune` | | Search for better weights, and rank them as `tuned` |
| `--replay NAME` | the winner | The rule whose worst day is replayed, at the fullest level |
| `--trials N` | 4000 | Sequences to play at each level |
| `--days N` | 30 | Days in each sequence, up to 365 |
| `--seed N` | 1 | Chooses the sequences |
| `--log FILE` | | A gate log to play instead of drawn trials |

A mistake in the options exits with 2. So does giving any of them twice, apart from `--rule`.

## Stacking rules

A rule decides which stack a container goes on. It sees when each pickup is booked, but never when
the truck will really come. These six rules are always ranked.

| Rule | What it tries to do |
|-|-|
| `leftmost` | It takes the first stack that has room. This is the baseline, with no planning at all. |
| `lowest` | It takes the lowest stack, to keep the bay flat. |
| `fewest-buried` | It buries the fewest containers that are booked to leave sooner, and in a tie takes the lowest stack. |
| `nearest-time` | It takes an empty stack if it can, and otherwise the one whose soonest booking is nearest to the container's, before or after. |
| `min-max` | It buries nothing if it can, on the stack where the container fits most tightly in time. Failing that, it takes an empty stack, or else buries the one that's needed last. |
| `cautious` | It's min-max with 6 hours to spare, in case trucks come out of order. |

Both min-max and cautious assume that bookings are under 10,000 hours apart, which is about 14
months. Beyond that, they can pass over a safe stack and bury a container instead.

### Writing your own rule

Every rule is a set of weights. It scores each stack that has room, and the container goes on the
lowest score, or the leftmost in a tie. That holds both for an arrival and for a container that's dug
out. The container is *due* `margin` hours after its booking, and it *buries* those in the stack that
are booked before then.

| Weight | Is added |
|-|-|
| `height` | for each container in the stack |
| `empty` | if the stack is empty |
| `buries` | if it would bury any container |
| `buried` | for each container that it would bury |
| `overrun` | if it would bury any, for each hour that it's due after the stack's soonest booking |
| `slack` | if it would bury none, for each hour that it's due before the stack's soonest booking |

Weights are whole numbers from -30000 to 30000, and `margin` is a whole number of hours from
0 to 8760. Any that you leave out are 0. The report lists every rule in the form that `--rule` takes,
so you can start from one of them.

    ./stacktrials --rule mine:height=-5,buried=300,overrun=1,margin=2 --replay mine

### Searching for a better rule

    ./stacktrials --spread 3d --missed 20 --fullness 70 --tune

`--tune` looks for one rule with the fewest extra moves over all the levels, so give it one level to
get a rule for that level. It starts from each built-in rule and each of yours, and practices on
other trials than those that it's ranked on. It finds a good rule, which may not be the best.

The search learns little from nearly empty bays, where almost any rule avoids digging, and the report
doesn't say when that has happened. This matters most on a log, if the bays that it practices on are
much emptier than the rest.

## When a level hasn't settled

The rates are for the days that are played, after a warm-up of the longest stay. If the stays are
nearly all the same, or a few are far longer than the rest, the bay may not have settled by then.
`+/-` doesn't allow for that, and even the winner can change. So a level's table may be followed
by a warning.

    ./stacktrials --stays 7d --spread 2h --missed 0 --fullness 80

Of that report, only the warning is shown here.

```text
Not settled: lowest goes from 145.1 to 125.3 per 100 pickups after day 15. Try --days 365.
```

The counted days are split in two parts: half of `--days`, rounded down, and the rest. A rule
*drifts* if its rates in the two, over all the trials, differ by more than 2 and also by more than
four times its `+/-`. Of the rules that drift, the line names the one whose rates differ most, but
it puts the whole ranking in doubt. Counting more days is the remedy: here nearest-time wins over 30
days, and cautious over 365. The line can still appear with `--days 365`, without the advice. It
changes nothing else in the report, and the exit code is still 0.

The check compares only two parts, so it can miss a slow drift or a swing, and with few trials the
line now and then appears by chance. A level isn't judged at all with fewer than 30 trials, or if
either part has no pickups, as with `--days 1`.

## Playing your own gate log

A real bay fills from a ship and then drains, and trucks keep gate hours, so a rule can dig far more
than it does in drawn trials. `--log` plays your records instead. To try it, save this as gate.csv.

```text
bay,container,arrived,booked,left
07,MSKU1,2027-01-04 08:00,2027-01-05 09:00,2027-01-06 10:10
07,MSKU2,2027-01-04 08:02,2027-01-06 14:30,2027-01-06 07:45
07,MSKU3,2027-01-04 08:04,2027-01-05 15:00,2027-01-05 15:20
07,MSKU4,2027-01-04 08:06,2027-01-07 08:00,2027-01-07 08:05
07,MSKU5,2027-01-04 08:08,2027-01-06 11:00,2027-01-06 11:40
07,MSKU6,2027-01-04 08:10,2027-01-12 10:00,
07,TGHU7,2027-01-06 09:00,2027-01-08 09:00,2027-01-07 16:00
07,TGHU8,2027-01-06 09:02,2027-01-06 06:00,2027-01-07 06:30
```

This command then prints the whole report below.

    ./stacktrials --log gate.csv --stacks 3 --tiers 3

```text
Bay     3 stacks, 3 high
Log     8 stays in 1 bay, from 2027-01-04 to 2027-01-07
Rules   leftmost:
        lowest:height=1
        fewest-buried:height=1,buried=100
        nearest-time:overrun=1,slack=1
        min-max:empty=10000,buries=20000,overrun=1,slack=1
        cautious:empty=10000,buries=20000,overrun=1,slack=1,margin=6

Up to 67% full: 1 bay, 7 pickups
rank  rule           extra moves  per 100 pickups  +/-  worst day
   1  min-max                  1             14.3    -          1
   1  cautious                 1             14.3    -          1
   3  leftmost                 4             57.1    -          3
   4  lowest                   6             85.7    -          4
   4  fewest-buried            6             85.7    -          4
   6  nearest-time             7            100.0    -          5
Short log: each bay starts empty, so these rates may be too low. Try 60 days or more.

The worst day for min-max was 2027-01-06 in bay 07.
Containers are numbered in the order of their bookings, so 1 is due first.

07:45  A truck comes for 4 (MSKU2), booked for 14:00 today
   .  .  7    4 leaves from B
   .  .  3
   1 [4] 5
   A  B  C

09:00  6 (TGHU7) arrives on B, booked for 09:00 in 2 days
09:02  2 (TGHU8) arrives on B, booked for 06:00 today

10:10  A truck comes for 1 (MSKU1), booked for 09:00 yesterday
   .  .  7    1 leaves from A
   .  2  3
  [1] 6  5
   A  B  C

11:40  A truck comes for 3 (MSKU5), booked for 11:00 today
   .  .  7    7 moves from C to A
   .  2 [3]   3 leaves from C
   .  6  5
   A  B  C

24:00  The day ends, after 1 extra move for 3 pickups
   .  .  .
   .  2  .
   7  6  5
   A  B  C
```

The log is CSV in UTF-8. Its header names those five columns, in any order, and other columns are
ignored. Each row is one stay, and the order of the rows never changes the report. A time may have
seconds, but no time zone. An empty `booked` means that the truck has
[no appointment](#stays-with-no-booking). An empty `left` means that the container is still there,
and one that has left may come back, to any bay.

- Each bay is one trial of `--stacks` by `--tiers`, and bays are in the order of their names. A
  bay starts empty and every pickup counts, so there's no warm-up and no "Not settled" line.
- Events go in time order. At the same time, pickups go before arrivals, each in the order of their
  containers' names. That order is only a guess. To get the real one, give them distinct times.
- Names are compared character by character, by Unicode code point: `10`, `9`, `B`, `a`.
- A rule sees `booked` rounded down to the hour, which may be before the arrival.
- `--tune` practices on the first, third, fifth bay and so on. Every rule is then ranked and
  replayed on the other bays alone.
- The table is headed by the fullest that any ranked bay gets, and `+/-` needs 30 ranked bays. A day
  is a calendar date. Of equally bad days, the first bay's earliest is replayed.

These are refused, with exit code 2 and no report:
- `--log` with `--fullness`, `--stays`, `--spread`, `--missed`, `--trials`, `--days` or `--seed`.
- `--tune` with only one bay.
- A file that can't be read, one of the five columns missing or repeated, no stays, or any two times
  over 1,000 days apart.
- A malformed row, an impossible time, an empty `bay`, `container` or `arrived`, or `left` not after
  `arrived`. The message names the line.
- A cell, even in the header, with both a line feed and a row's worth of commas: at least the number
  of columns less one. Two lone `"` in one column, such as ditto marks, make such a cell of the rows
  between them. The message names its row's first line. Other cells may span lines.
- A bay that's spelled two ways. That's two names which become equal on dropping the spaces at both
  ends, then the zeros at the start, and ignoring the case of A to Z, as `07a` and `7A` do. The
  message gives both, and the first line with the second. `B7`, `B07` and `B 7` are three bays.
- The arrival of a container that's still in any bay, or one that leaves its bay fewer than
  `tiers - 1` free slots. These name the line too.

### Missing rows that go unnoticed

Check the number of stays in the `Log` line against your records, since two kinds of damage aren't
refused, and either can change the winner.

A log that's cut at the end of a row, or just after a row's last comma, passes as whole.

Ditto marks in several columns can still hide rows. If a mark is closed by one further left, their
cell can have less than a row's worth of commas, and other marks can make up the row's number of
cells. So notes of `x,",x` in one row and `",","` in the next are read as one stay.

### A short log

Each bay starts empty, so include the containers that were already there when your records begin.
Without them, the first weeks have too little digging, which flatters the best rules and can change
the winner.

If the `Log` line's dates span fewer than 60 days, counting both, the table is followed by the
"Short log" line above. The exit code is still 0. 60 is a rule of thumb, and a longer log can mislead
too: the dates are those of the whole log, so one old container is enough to take the line away.

### Stays with no booking

A stay with an empty `booked` is played as if it were booked for its arrival plus its bay's *typical
stay*, rounded down to the hour after adding.

The typical stay is the median time from `arrived` to `left`, to the second, of the bay's stays that
have finished by the time that the container arrives, booked or not. One that ends in that same
second counts. With an even number of them, it's the shorter of the middle two. With none it's 3
days, and it's never over 90 days. Stays that finish later are left out, since they would tell a
rule when trucks are really going to come.

So if stays of 1, 2 and 6 days have finished, a container that arrives on Monday at 09:10 is
expected on Wednesday at 09:00. It keeps that estimate for its whole stay, and every rule sees the
same one.

- The estimate stands for a booking in the scores, in `--tune` and in the replay's numbering. It
  doesn't count toward the limit of 1,000 days.
- The `Log` line counts these stays over the whole log: `12,000 stays (2,400 unbooked) in 8 bays`.
- The replay says `expected at 09:00 tomorrow` in place of `booked for 09:00 tomorrow`.

## Speed

A processor's vector (SIMD) instructions work on many numbers at once, each in its own *lane*. Here
each lane plays its own bay, on every core. These times are for four cores with AVX-512.

| Job | Time | Memory |
|-|-|-|
| The default study | 0.02 s | 3 MB |
| A 10 by 6 bay: ten rules, five levels, 20,000 trials of 90 days | 2 s | 4.6 MB |
| `--tune` in an 8 by 5 bay, at three levels | 0.65 s | 4.5 MB |
| A 24 by 10 bay at 96%: 64 trials of a year of one-hour stays | 5 s | 320 MB |

With only AVX2, the second and third take about five times as long.

- Trials are drawn and sorted 16 at a time (src/draws.stet), and packed once for all the rules
  (src/tape.stet).
- The lanes use the smallest words that will do: 64 bays at a time for a rule that ignores bookings,
  32 for most others, and 16 for the rest.
- A trial is *crowded* if it has over 4,096 containers in all, or too many booked for the same hour.
  The longer the trial, the fewer that takes. With the default stays, crowded trials begin at 151
  days in the default bay, and by 90 days in the largest. They're drawn singly and played 16 at a
  time, which is several times slower, and their memory grows with their length. So `--tune` in a 24
  by 10 bay takes 35 s for 60 days and 140 s for 90, and the last job above takes 1.2 GB with
  `--spread 0 --missed 0`.
- `--tune` keeps its practice trials, plays only one of the rules that would make the same moves, and
  stops playing a rule once it can't win (src/practice.stet). None of that changes what it finds.

A log isn't played in the lanes, which need an arrival after each pickup, but by the plain
simulation, with a rule on each core. A year of 100 default bays, or 155,000 stays, takes 0.2 s and
75 MB, with or without bookings, or about 10 s with `--tune`.

## What's proved and what's tested

*Proved* means that the compiler has shown it to hold for every input. *Tested* means that it held
in the cases that were tried.

It's proved that the crane moves only top containers, keeps to the height limit and loses nothing.
It's also proved that the only times a rule sees are booked or estimated ones, and that each trial's
extra moves are counted correctly. On the trials that it practices on, a tuned rule digs no more than
the rules that it starts from. That's proved too, unless one of those trials is [crowded](#speed).

What comes before and after the playing is, for the most part, only tested. That includes drawing
traffic that follows your options, reading your log, adding up the trials, and working out the rates,
the `+/-` and the ranking. Nothing here can show that drawn traffic is like your terminal's.

### In detail

There are two simulations. The SIMD lanes (src/lanes.stet) count the moves of drawn trials, which
are first packed on a *tape* for them to read. A plain simulation (src/crane.stet) plays the replay,
and all of a log. Both are proved to follow one *model* (src/model.stet and src/log_model.stet),
which never runs, and is the place to read what a move and a count are.

The proofs are about playing the arrivals and pickups that they're given. That those are the right
ones for your options or your log is only tested, and so is turning the counts into a report. Nor is
it proved that the program ends, or that it never stops at one of its own checks.

**Proved, of the moves,** in drawn trials and in logs:
- Only the top container of a stack ever moves, and no stack is higher than the limit.
- No container is lost or doubled. A truck leaves with the one that it came for, and the crane
  always has room to set a container down.
- A rule picks the leftmost of the lowest-scoring stacks that have room, apart from the one that's
  being dug. A score comes from the weights, the stack's height and booked or estimated hours alone.
- Where a rule puts containers depends only on those hours, and on the order of the arrivals and
  pickups so far. It isn't proved that these give away nothing of the later pickups. In a log, the
  order could, if containers that arrive together were named by when they left.

**Proved, of a log's order,** once its rows have been read and split into bays:
- Each of a bay's arrivals and pickups is put in time order. In the same second, pickups go before
  arrivals, and each go in the order of their containers' names.

**Proved, of the counts:**
- For each drawn trial, both simulations count the model's extra moves: in all, on the worst day, and
  in the second of the two parts that "Not settled" compares. That holds for every rule and size of
  bay.
- Each rule's totals, in all and in the second part, go up by those counts for every trial on a
  tape. The first part has the rest of the moves and pickups, so none is in both or neither.
- A trial that's drawn singly is the same trial once it's packed on a tape.
- On a log, each rule's total is the model's extra moves in all the ranked bays. If a bay's events
  are in time order, its worst day is the earliest with the most extra moves.

**Proved, of an estimate,** once a bay's arrivals and pickups have been put in order:
- A container arrives with the hour of its booking, or if it has none, of its arrival plus the
  [typical stay](#stays-with-no-booking). That comes from just the stays whose pickups came earlier
  in that order, so no later pickup has a part in it.

**Proved, of `--tune`:**
- None of the search's shortcuts changes a rule's count.
- In total over the trials or bays that it practices on, the tuned rule digs no more than any rule
  that it starts from. It can still lose in the report, which ranks it on other trials or bays.

If even one practice trial is [crowded](#speed), as with `--tune --days 180`, those two are only
tested, and the report doesn't say so. A log's bays never count as crowded.

**Proved, of the "Not settled" line:**
- No rule is found to drift with fewer than 30 trials, with a part that has no pickups, or with the
  same rate in both parts.
- If any rules are found to drift, one of them is picked for the line, and otherwise none is. That a
  rule which drifts is found is only tested.

**Checked on every run,** which stops with a panic if one fails:
- Every tape, before it's played (src/tape_check.stet). What leaves was in the bay, the containers in
  a bay can be told apart, and the bookings and counts fit the lanes. It's proved that a tape which
  passes has all that the lanes rely on. This takes about 4% of a large study's time.
- The trucks are in time order in the trials that are drawn 16 at a time.
- In a drawn trial that's replayed, the worst day has as many extra moves as the lanes counted.
- In a log, an arrival isn't in the bay already and leaves room to dig. A truck's container is in the
  bay, with the booked or estimated hour that it arrived with.

**Only tested:**
- A log is read rightly, and one that can't be played is refused before it could fail a check above.
- A bay's second spelling, a cell that may be hiding rows and a repeated option are refused.
- Reordering a log's rows changes neither its report nor whether it's refused, and its bays are in
  the order of their names.
- A log's rows become the right events: their bays, containers and days, that none is doubled or
  made up, and the midnight that their hours are counted from. The estimates, the counts and the
  worst day are compared with those of slow code that works from the stays. Another test moves the
  later pickups, and finds the earlier events unchanged.
- Which of a log's bays are kept for tuning, and that nothing of the ranked bays reaches the search.
- The drawn traffic follows the options, and the same options give the same report.
- The trials that are drawn 16 at a time, which are nearly all that aren't crowded, are the ones
  that plain code draws singly. Only their scaling of a random draw to a range is proved. A slip
  elsewhere could give other trials that pass the check, though every rule would still meet the same
  ones.
- Each trial, for ranking or for practice, is put on a tape once and stays there, and the totals of
  the tapes are added up.
- The number of pickups, and so the rates and the `+/-`. Which trial or bay had the worst day, and
  which day of a drawn trial that was.
- The first part is half of the days, and the trials that are drawn 16 at a time are split there.
- How far apart a rule's two rates are, the two limits on that, and which rule is named in a tie.
- The model's score is the one in the table of weights above.
- `--tune` practices at every level, starts from your rules too, and finds the rule that a search
  with no shortcuts finds.
- The ranking and the printed report, including when it has the "Short log" line. One test reads the
  replay back and follows its moves.
- The vector code stays optimized. test/speed.sh reads the compiler's notes, and limits the time
  that each width of lane takes. It would miss a slowdown of a few times that had no note.
