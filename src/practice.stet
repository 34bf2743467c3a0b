// The trials that a search tries its rules on. They're drawn once, what each rule cost is
// remembered, and a rule is given up as soon as it can't win.
import parallel
import ./draws
import ./lanes
import ./rule { Rule }
import ./scores { Signature }
import ./study { Level, Study }
import ./tape { Tape }

// What's known of a rule's extra moves over all the levels.
type Moves = exactly(Int) | at_least(Int)

// Asks for a rule's extra moves, but only if they're below `limit`.
pub data Question { rule: Rule, limit: Int = Int.max_value() }

pub type Practice {
  study: Study,
  tape: Tape,                 // The trials of every level that fits a narrow tape.
  other_levels: List<Level>,  // These could take far more memory, so they're drawn for each use.
  known: Map<Signature, Moves> = Map(),
}
  claim @tape.is_sound()

pub fn Practice.new(study: Study, levels: [Level]) -> Practice {
  require levels.size > 0

  mean_containers = levels.sum(level => level.containers).ceil_div(levels.size)
  var tape = draws.tape_for(study.traffic, levels.size * study.trials, mean_containers)
  var other_levels = List<Level>()
  for level in levels {
    var fits = true
    before = tape.tracks.size
    draws.add_trials(
      edit tape,
      study.traffic,
      study.first_trial,
      study.trials,
      level.containers,
      (_, _) => { fits = false },
    )

    if not fits {
      tape.keep_first(before)
      other_levels.push(level)
    }
  }

  tape.put_longest_first()
  tape.check()
  Practice { study, tape, other_levels }
}

fn Practice.play(self, questions: [Question]) -> List<Moves> {
  var untaped = List.filled(questions.size, 0)
  for level in @other_levels {
    tallies = @study.tallies(level, questions.map(question => question.rule))
    for at, tally in tallies { untaped[at] += tally.extra_moves }
  }

  parallel.filled_by(questions.size, at => {
    Question { rule, limit } = questions[at]
    costs = lanes.play_below(@tape, @study.shape, rule, limit - untaped[at])
    match costs {
      some(all) => Moves.exactly(untaped[at] + all.sum(cost => cost.extra_moves))
      none => Moves.at_least(limit)
    }
  })
}

fn Practice.can_answer(self, signature: Signature, limit: Int) -> Bool {
  match @known.get(signature) {
    some(:exactly(_)) => true
    some(:at_least(moves)) => moves >= limit
    none => false
  }
}

// Returns each rule's extra moves, or none if they aren't below its limit. Of the rules that make
// the same moves, only the first is played.
pub fn Practice.answers(edit self, questions: [Question]) -> List<Int?> {
  signatures = questions.map(each => scores.signature(each.rule, @study.shape.tiers, @tape.span))
  var open = Map<Signature, Question>()
  for at, question in questions {
    if @can_answer(signatures[at], question.limit) { continue }
    edit asked = open.get_or_insert(signatures[at], question)
    asked.limit = max(asked.limit, question.limit)
  }

  played = @play(open.values())
  for at, signature in open.keys() { @known[signature] = played[at] }
  List.filled_by(questions.size, at => match @known.get(signatures[at]) {
    some(:exactly(moves)) if moves < questions[at].limit => some(moves)
    else => none
  })
}
