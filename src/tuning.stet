// Searches for the weights that dig least in this bay.
import ./bay { Shape }
import ./drawn_study { DrawnStudy, Level }
import ./history { History }
import ./model { Game }
import ./practice { Practice, Question }
import ./rule { Rule }
import ./terms { Term }

// Each term is tried at 0, and at these values with either sign.
const ladder: List<Int> = [1, 2, 3, 5, 10, 20, 30, 50, 100, 200, 500, 1000, 3000, 10_000, 30_000]

// The search practices on trials of its own, so that it can't earn its rank by learning the ones
// that it's ranked on. A few hundred are enough to tell its steps apart.
fn practice_for(study: DrawnStudy) -> DrawnStudy {
  claim result.first_trial + result.trials <= study.first_trial

  trials = min(study.trials, 256)
  DrawnStudy { ..study, trials, first_trial: study.first_trial - trials }
}

data Found { rule: Rule, extra_moves: Int }

spec fn are_true(bests: [Found], practice: Practice) -> Bool {
  every best in bests { best.extra_moves == practice.moves(best.rule) }
}

spec fn is_progress(bests: [Found], starts: [Rule], practice: Practice) -> Bool {
  bests.size == starts.size
    and if practice.is_modeled() {
      are_true(bests, practice)
        and every at, best in bests { best.extra_moves <= practice.moves(starts[at]) }
    }
}

// Tries each number for one term of each rule. A rule moves to the first that has the fewest extra
// moves, if that's fewer than it had. They're all played together, to keep every core busy.
fn improve(edit practice: Practice, edit bests: [Found], term: Term) {
  claim practice.is_same_as(old practice)
  claim every at, best in bests { best.extra_moves <= (old bests)[at].extra_moves }
  claim if practice.is_modeled() and are_true(old bests, practice) { are_true(bests, practice) }

  numbers = [0] + ladder + ladder.map(number => -number)
  var questions = List<Question>(), askers = List<Size>()
  for at, best in bests {
    for rule in numbers.filter_map(number => terms.changed(best.rule, term, number)) {
      questions.push(Question { rule, limit: best.extra_moves })
      askers.push(at)
    }
  }

  for at, answer in practice.answers(questions) {
    edit best = bests[askers[at]]
    if answer is some(extra_moves) and extra_moves < best.extra_moves {
      best = Found { rule: questions[at].rule, extra_moves }
    }
  }
}

// Changes one term at a time, for as long as that helps. A search can get stuck near where it
// started, so it starts once from each of the rules.
fn search(edit practice: Practice, starts: [Rule]) -> Rule {
  // On the practice trials, it does at least as well as each rule that it starts from.
  claim if (old practice).is_modeled() {
    every start in starts { (old practice).moves(result) <= (old practice).moves(start) }
  }

  moves = practice.answers(starts.map(rule => Question { rule }))
  var bests = List.filled_by(starts.size, at => Found {
    rule: starts[at],
    extra_moves: moves[at] else panic("there was no limit"),
  })

  spec first = old practice
  loop {
    invariant practice.is_same_as(first) and is_progress(bests, starts, first)

    // A search that has ended asks only what it asked in its last pass, which is remembered.
    before = copy bests
    for term in Term.all { improve(edit practice, edit bests, term) }

    if bests == before { break }
  }

  best = bests.min_by(found => found.extra_moves) else panic("there's at least one rule")
  best.rule
}

pub fn drawn_search(study: DrawnStudy, levels: [Level], starts: [Rule]) -> Rule {
  var practice = Practice.drawn(practice_for(study), levels)
  search(edit practice, starts)
}

// It's given only the bays that are kept for it, so it can't learn from those that it's ranked on.
pub fn log_search(shape: Shape, bays: [History], starts: [Rule]) -> Rule {
  claim every start in starts {
    Game { shape, rule: result }.moves_in(bays) <= Game { shape, rule: start }.moves_in(bays)
  }

  var practice = Practice.log(shape, copy bays)
  search(edit practice, starts)
}
