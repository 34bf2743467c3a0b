import ./bay { Shape }
import ./crane
import ./draws
import ./history
import ./log_samples { any_log }
import ./rule { built_in }
import ./samples { any_rule, crowded_traffic, traffic_of }

test "tuning the leftmost rule makes it dig far less, on trials that the search never saw" {
  traffic = traffic_of("4h-20h", spread: 1, days: 1, seed: 3)
  study = DrawnStudy { shape: Shape { stacks: 4, tiers: 3 }, traffic, trials: 16 }
  level = Level { percent: 50, containers: 6 }
  tallies = study.tallies(level, [Rule {}, drawn_search(study, [level], [Rule {}])])
  expect tallies[1].extra_moves * 2 < tallies[0].extra_moves
}

// Returns the first of the rules with the fewest extra moves.
fn best_of(rules: [Rule], play: fn([Rule]) -> List<Int>) -> Found {
  moves = play(rules)
  found = List.filled_by(rules.size, at => Found { rule: rules[at], extra_moves: moves[at] })
  found.min_by(each => each.extra_moves) else panic("there's at least one rule")
}

// Changes one term at a time, for as long as that helps.
fn improved(start: Rule, play: fn([Rule]) -> List<Int>) -> Found {
  numbers = [0] + ladder + ladder.map(number => -number)
  var best = best_of([start], play)
  loop {
    before = best.extra_moves
    for term in Term.all {
      found = best_of(numbers.filter_map(number => terms.changed(best.rule, term, number)), play)
      if found.extra_moves < best.extra_moves { best = found }
    }

    if best.extra_moves == before { return best }
  }
}

// The search with no shortcuts, which plays every rule to the end whenever it comes up.
fn plain_search(starts: [Rule], play: fn([Rule]) -> List<Int>) -> Rule {
  results = starts.map(start => improved(start, play))
  best = results.min_by(found => found.extra_moves) else panic("there's at least one rule")
  best.rule
}

fn plain_tuned(study: DrawnStudy, levels: [Level], starts: [Rule]) -> Rule {
  plain_search(starts, rules => {
    by_level = levels.map(level => practice_for(study).tallies(level, rules))
    List.filled_by(rules.size, at => by_level.sum(tallies => tallies[at].extra_moves))
  })
}

test "the search ends where the plain one does" {
  (stays, missed, seed) = each(("4h-20h", 0, 3), ("2h-5h:3,1d", 30, 4))
  traffic = traffic_of(stays, spread: 2, missed, days: 1, seed: u64(seed))
  study = DrawnStudy { shape: Shape { stacks: 3, tiers: 3 }, traffic, trials: 4 }
  levels = [Level { percent: 44, containers: 4 }, Level { percent: 67, containers: 6 }]
  starts = [built_in[0].rule, built_in[2].rule, built_in[5].rule]
  expect drawn_search(study, levels, starts) == plain_tuned(study, levels, starts)
}

// The proof of this leaves out a level that's too crowded for the tape, as the fuller one here is.
test "the tuned rule digs no more on its practice trials than any that it started from" {
  traffic = crowded_traffic("3d-4d")
  study = DrawnStudy { shape: Shape { stacks: 5, tiers: 2 }, traffic, trials: 2 }
  levels = [Level { percent: 20, containers: 2 }, Level { percent: 90, containers: 9 }]
  starts = [built_in[1].rule, built_in[4].rule]
  trials = [-2, -1].flat_map(number => levels.map(level => traffic.trial(number, level.containers)))
  var tape = draws.tape_for(traffic)
  expect not trials.all(trial => tape.add(0, trial))
  moves = [drawn_search(study, levels, starts), starts[0], starts[1]].map(
    rule => trials.sum(trial => crane.drawn_outcome(study.shape, rule, trial).cost.extra_moves)
  )
  expect moves.min() == moves[0]
}

test "on a log too, the search ends where the plain one does" (_run: u8) {
  shape = Shape { stacks: 3, tiers: 3 }
  (bays, starts) = (history.by_bay(any_log(shape, 2)), [any_rule()])
  expect log_search(shape, bays, starts) == plain_search(starts, rules => {
    rules.map(rule => bays.sum(bay => crane.log_outcome(shape, rule, bay.events).cost.extra_moves))
  })
}
