import ./bay { Shape }
import ./crane
import ./rule { built_in }
import ./samples { crowded_traffic, planners_traffic }

// Only the fullest level is too crowded for the tape.
fn mixed_practice() -> Practice {
  traffic = crowded_traffic()
  study = DrawnStudy { shape: Shape { stacks: 5, tiers: 3 }, traffic, trials: 4, first_trial: -4 }
  Practice.drawn(study, levels)
}

fn Practice.drawn_trials(self) -> read DrawnTrials {
  :drawn(drawn) = @trials else panic("it's a log")
  drawn
}

const levels: List<Level> = [
  Level { percent: 13, containers: 2 },
  Level { percent: 87, containers: 13 },
  Level { percent: 20, containers: 3 },
]

fn plain_moves(study: DrawnStudy, rule: Rule, played: [Level] = levels) -> Int {
  var total = 0
  for level in played {
    for number in -4..0 {
      total += crane.drawn_outcome(
        study.shape,
        rule,
        study.traffic.trial(number, level.containers),
      ).cost.extra_moves
    }
  }

  total
}

test "a rule's moves are the plain simulation's, whether or not a level is kept on tape" {
  var practice = mixed_practice()
  expect practice.drawn_trials().other_levels == [levels[1]]
    and practice.drawn_trials().tape.tracks.size == 8
  rules = [built_in[0].rule, built_in[4].rule, built_in[0].rule]
  expected = rules.map(rule => some(plain_moves(practice.drawn_trials().study, rule)))
  questions = rules.map(rule => Question { rule })
  expect practice.answers(questions[..1]) == expected[..1]
  expect practice.answers(questions) == expected
}

test "levels that fit the tape only in part are each counted once" {
  study = mixed_practice().drawn_trials().study
  crowded = [Level { percent: 33, containers: 5 }, Level { percent: 40, containers: 6 }]
  for level in crowded {
    var tape = draws.tape_for(study.traffic)
    draws.add_trials(edit tape, study.traffic, -4, 4, level.containers, (_, _) => {})
    expect 0 < tape.tracks.size < 4
  }

  var practice = Practice.drawn(study, crowded)
  rule = built_in[4].rule
  expect practice.answers([Question { rule }]) == [some(plain_moves(study, rule, crowded))]
}

test "a planner's levels all fit the tape, which is the case that's proved" {
  traffic = planners_traffic()
  study = DrawnStudy { shape: Shape { stacks: 8, tiers: 5 }, traffic, trials: 16 }
  expect Practice.drawn(study, [Level { percent: 85, containers: 34 }])
    .drawn_trials().other_levels
    .is_empty()
}

test "an answer depends on its limit, and not on what else is asked" {
  var practice = mixed_practice()
  rule = built_in[1].rule
  moves = plain_moves(practice.drawn_trials().study, rule)
  limits: List<Int> = each([1, moves, moves + 1], [moves + 1, moves, 1], [moves, moves + 1, moves])
  questions = limits.map(limit => Question { rule, limit })
  expected = limits.map(limit => if limit > moves { some(moves) } else { none })
  if each(true, false) {
    expect practice.answers(questions) == expected
  } else {
    for at, question in questions { expect practice.answers([question]) == [expected[at]] }
  }
}
