import ./crane
import ./rule { built_in }
import ./samples { crowded_traffic, traffic_of }
import ./trial { Pickups }

fn study_of(trials: TrialCount, spread: Int = 3, days: Int = 2) -> DrawnStudy {
  traffic = traffic_of("4h-20h", spread, days: days, seed: 9)
  DrawnStudy { shape: Shape { stacks: 4, tiers: 3 }, traffic, trials }
}

const two_thirds = Level { percent: 67, containers: 8 }

fn plain_tally(study: DrawnStudy, level: Level, rule: Rule) -> Tally {
  var tally = Tally {}
  for number in 0..study.trials {
    trial = study.traffic.trial(number, level.containers)
    second_part = trial.visits.count(visit => trial.day_of(visit) * 2 > study.traffic.days)
    cost = crane.drawn_outcome(study.shape, rule, trial).cost
    tally.add(Tally.of(number, Pickups { all: trial.pickups().all, second_part }, cost))
  }

  tally
}

test "a level is rounded to whole containers, and has to leave room to dig" {
  shape = Shape { stacks: 6, tiers: 5 }
  expect [1, 2, 45, 88, 89, 100].map(percent => Level.of(shape, percent)?.containers)
    == [none, 1, 14, 26, none, none]
}

test "the totals are those of the plain simulation, whether or not the last batch is full" {
  study = DrawnStudy { ..study_of(each(1, 16, 35)), first_trial: each(0, -50) }
  rules = [built_in[1].rule, built_in[4].rule]
  expected = rules.map(rule => {
    var tally = Tally {}
    for number in study.first_trial..study.first_trial + study.trials {
      trial = study.traffic.trial(number, 8)
      all = trial.visits.count(visit => visit.minute >= 1440)
      second_part = trial.visits.count(visit => visit.minute >= 2880)
      cost = crane.drawn_outcome(study.shape, rule, trial).cost
      tally.add(Tally.of(number, Pickups { all, second_part }, cost))
    }

    tally
  })

  expect study.tallies(two_thirds, rules) == expected
}

test "trials that are too crowded for a narrow tape count like the rest" {
  traffic = crowded_traffic()
  study = DrawnStudy { ..study_of(20), traffic }
  var narrow = draws.tape_for(traffic)
  for number in 0..20 { _ = narrow.add(number, traffic.trial(number, 8)) }
  expect 0 < narrow.tracks.size < 20
  rule = built_in[4].rule
  expect study.tallies(two_thirds, [rule]) == [plain_tally(study, two_thirds, rule)]
}

// The last of these has more batches than `tallies` has parts, so a part plays several.
test "a large study counts each trial once, whatever the size of its batches" {
  (trials, batch_size) = each((257, 32), (513, 64), (16_500, 64))
  study = DrawnStudy { ..study_of(trials, days: 1), shape: Shape { stacks: 2, tiers: 2 } }
  (level, rule) = (Level { percent: 75, containers: 3 }, built_in[4].rule)
  expect study.batch_size() == batch_size
  expect study.tallies(level, [rule]) == [plain_tally(study, level, rule)]
}

test "a batch that's too long for one wide tape counts each trial once" {
  traffic = traffic_of("1h-3h", days: 240)
  study = DrawnStudy { shape: Shape { stacks: 2, tiers: 2 }, traffic, trials: wide_lanes + 1 }
  (level, rule) = (Level { percent: 75, containers: 3 }, built_in[4].rule)
  var wide = Tape.wide(), totals = [Tally {}]
  for number in 0..wide_lanes {
    _ = wide.add(number, traffic.trial(number, level.containers))
  }

  expect wide.words.size > long_tape_words
  study.play_batch(level, 0, study.trials, [rule], edit totals)
  expect totals[0] == plain_tally(study, level, rule)
}

// Most days have no truck here, and a tape doesn't mark those.
test "what the second part leaves is what the trials cost if they stop after the first" {
  (days, first_part_days) = each((1, 0), (2, 1), (21, 10), (365, 182))
  traffic = traffic_of("20d-40d", spread: 2, missed: 5, days)
  study = DrawnStudy { ..study_of(20), traffic }
  stopped = List.filled_by(study.trials, number => {
    var trial = traffic.trial(number, two_thirds.containers)
    trial.visits.retain(visit => visit.minute < (40 + first_part_days) * 1440)
    trial
  })

  rules = built_in.map(entry => entry.rule)
  for at, tally in study.tallies(two_thirds, rules) {
    expect tally.pickups - tally.second_part_pickups == stopped.sum(trial => trial.pickups().all)
    expect tally.extra_moves - tally.second_part_moves
      == stopped.sum(trial => crane.drawn_outcome(study.shape, rules[at], trial).cost.extra_moves)
  }
}

test "fewer moves rank higher, and a tie shares a rank" {
  entries = [built_in[0], built_in[4], NamedRule { ..built_in[4], name: "twin" }]
  ranking = study_of(16).rank(two_thirds, entries)
  expect ranking.standings.map(standing => "{standing.rank} {standing.entry.name}")
    == ["1 min-max", "1 twin", "3 leftmost"]
}

// A rule that could see the future would keep its lead.
test "min-max loses its lead over the lowest stack when bookings say little" {
  rules = [built_in[1].rule, built_in[4].rule]
  reliable = study_of(16, spread: 0, days: 5).tallies(two_thirds, rules)
  erratic = study_of(16, spread: 200, days: 30).tallies(two_thirds, rules)
  expect reliable[1].extra_moves * 10 < reliable[0].extra_moves * 7
  expect erratic[1].extra_moves > erratic[0].extra_moves
}
