// Searches for the weights that dig least in this bay.
import ./rule { Rule }
import ./study { Level, Study }
import ./terms { Term }

// Each term is tried at 0, and at these values with either sign.
const ladder: List<Int> = [1, 2, 3, 5, 10, 20, 30, 50, 100, 200, 500, 1000, 3000, 10_000, 30_000]

// The search practices on trials of its own, so that it can't earn its rank by learning the ones
// that it's ranked on. A few hundred are enough to tell its steps apart.
fn practice_for(study: Study) -> Study {
  claim result.first_trial + result.trials <= study.first_trial

  trials = min(study.trials, 256)
  Study { ..study, trials, first_trial: study.first_trial - trials }
}

data Found { rule: Rule, extra_moves: Int }

// Returns the first of the rules with the fewest extra moves, over all the levels.
fn best_of(practice: Study, levels: [Level], rules: [Rule]) -> Found {
  var found = rules.map(rule => Found { rule, extra_moves: 0 })
  for level in levels {
    for at, tally in practice.tallies(level, rules) { found[at].extra_moves += tally.extra_moves }
  }

  found.min_by(each => each.extra_moves) else panic("there's at least one rule")
}

// Changes one term at a time, for as long as that helps.
fn improved(practice: Study, levels: [Level], start: Rule) -> Found {
  numbers = [0] + ladder + ladder.map(number => -number)
  var best = best_of(practice, levels, [start])
  loop {
    before = best.extra_moves
    for term in Term.all {
      found = best_of(
        practice,
        levels,
        numbers.filter_map(number => terms.changed(best.rule, term, number)),
      )
      if found.extra_moves < best.extra_moves { best = found }
    }

    if best.extra_moves == before { return best }
  }
}

// A search can get stuck near where it started, so it starts once from each of the rules.
pub fn tuned(study: Study, levels: [Level], starts: [Rule]) -> Rule {
  practice = practice_for(study)
  results = starts.map(start => improved(practice, levels, start))
  best = results.min_by(found => found.extra_moves) else panic("there's at least one rule")
  best.rule
}
