// Searches for the weights that dig least in this bay.
import ./practice { Practice, Question }
import ./rule { Rule }
import ./study { Level, Study }
import ./terms { Term }

// Each term is tried at 0, and at these values with either sign.
const ladder: List<Int> = [1, 2, 3, 5, 10, 20, 30, 50, 100, 200, 500, 1000, 3000, 10_000, 30_000]

// The search practices on trials of its own, so that it can't earn its rank by learning the ones
// that it's ranked on. A few hundred are enough to tell its steps apart.
fn practice_for(study: Study) -> Study {
  claim result.first_trial + result.trials <= study.first_trial

  trials = min(study.trials, 256)
  Study { ..study, trials, first_trial: study.first_trial - trials }
}

data Found { rule: Rule, extra_moves: Int }

// Tries each number for one term of each rule. A rule moves to the first that has the fewest extra
// moves, if that's fewer than it had. They're all played together, to keep every core busy.
fn improve(edit practice: Practice, edit bests: [Found], term: Term) {
  numbers = [0] + ladder + ladder.map(number => -number)
  var questions = List<Question>(), askers = List<Size>()
  for at, best in bests {
    for rule in numbers.filter_map(number => terms.changed(best.rule, term, number)) {
      questions.push(Question { rule, limit: best.extra_moves })
      askers.push(at)
    }
  }

  for at, answer in practice.answers(questions) {
    edit best = bests[askers[at]]
    if answer is some(extra_moves) and extra_moves < best.extra_moves {
      best = Found { rule: questions[at].rule, extra_moves }
    }
  }
}

// Changes one term at a time, for as long as that helps. A search can get stuck near where it
// started, so it starts once from each of the rules.
pub fn tuned(study: Study, levels: [Level], starts: [Rule]) -> Rule {
  var practice = Practice(practice_for(study), levels)
  moves = practice.answers(starts.map(rule => Question { rule }))
  var bests = List.filled_by(starts.size, at => Found {
    rule: starts[at],
    extra_moves: moves[at] else panic("there was no limit"),
  })

  loop {
    // A search that has ended asks only what it asked in its last pass, which is remembered.
    before = copy bests
    for term in Term.all { improve(edit practice, edit bests, term) }
    if bests == before { break }
  }

  best = bests.min_by(found => found.extra_moves) else panic("there's at least one rule")
  best.rule
}
