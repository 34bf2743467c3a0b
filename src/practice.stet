// The trials that a search tries its rules on. They're drawn once, what each rule cost is
// remembered, and a rule is given up as soon as it can't win.
import parallel
import ./draws
import ./lanes
import ./model { Game }
import ./rule { Rule }
import ./same_moves
import ./scores { Signature, describes }
import ./study { Level, Study }
import ./tape { Tape }

// What's known of a rule's extra moves over all the levels.
type Moves = exactly(Int) | at_least(Int)

spec fn Moves.is_true_of(self, moves: Int) -> Bool {
  match self {
    :exactly(count) => moves == count
    :at_least(count) => moves >= count
  }
}

// Whether this tells if the moves are below a limit.
fn Moves.settles(self, limit: Int) -> Bool {
  match self {
    :exactly(_) => true
    :at_least(moves) => moves >= limit
  }
}

// Asks for a rule's extra moves, but only if they're below `limit`.
pub data Question { rule: Rule, limit: Int = Int.max_value() }

pub type Practice {
  study: Study,
  tape: Tape,                 // The trials of every level that fits a narrow tape.
  other_levels: List<Level>,  // These could take far more memory, so they're drawn for each use.
  known: Map<Signature, Moves> = Map(),
}
  claim @tape.is_sound()

  // What's remembered under a signature is true of every rule that has it.
  claim if @is_taped() {
    every signature, moves in @known { holds_for_all(@study, @tape, signature, moves) }
  }

spec fn holds_for_all(study: Study, tape: Tape, signature: Signature, moves: Moves) -> Bool {
  every rule: Rule {
    if describes(signature, rule, study.shape.tiers, tape.span) {
      moves.is_true_of(study.moves(rule, tape))
    }
  }
}

// Whether every level fits the tape. The claims say nothing of a practice that has other levels.
pub spec fn Practice.is_taped(self) -> Bool {
  @other_levels.is_empty() and @tape.most_containers <= @study.shape.capacity()
}

// A rule's extra moves on the tape, in the model.
pub spec fn Practice.moves(self, rule: Rule) -> Int { @study.moves(rule, @tape) }

// The two differ only in what they remember.
pub spec fn Practice.is_same_as(self, other: Practice) -> Bool {
  @study == other.study and @tape == other.tape and @other_levels == other.other_levels
}

proof fn one_rule_speaks_for_all(
  study: Study,
  tape: Tape,
  signature: Signature,
  rule: Rule,
  moves: Moves,
) {
  require tape.is_sound() and tape.most_containers <= study.shape.capacity()
  require describes(signature, rule, study.shape.tiers, tape.span)
    and moves.is_true_of(study.moves(rule, tape))
  claim holds_for_all(study, tape, signature, moves)

  prove every other: Rule {
    if describes(signature, other, study.shape.tiers, tape.span) {
      study.moves(other, tape) == study.moves(rule, tape)
    }
  } by {
    (a, b) = (Game { shape: study.shape, rule }, Game { shape: study.shape, rule: other })
    prove every track in tape.tracks {
      a.extra_moves(tape.steps(track)) == b.extra_moves(tape.steps(track))
    } by {
      same_moves.order_decides(a, b, tape, track)
    }
  }
}

pub fn Practice.new(study: Study, levels: [Level]) -> Practice {
  require levels.size > 0

  mean_containers = levels.sum(level => level.containers).ceil_div(levels.size)
  var tape = draws.tape_for(study.traffic, levels.size * study.trials, mean_containers)
  var other_levels = List<Level>()
  for level in levels {
    var fits = true
    before = tape.tracks.size
    draws.add_trials(
      edit tape,
      study.traffic,
      study.first_trial,
      study.trials,
      level.containers,
      (_, _) => { fits = false },
    )

    if not fits {
      tape.keep_first(before)
      other_levels.push(level)
    }
  }

  tape.put_longest_first()
  tape.check()
  Practice { study, tape, other_levels }
}

fn Practice.play(self, questions: [Question]) -> List<Moves> {
  claim result.size == questions.size
  claim every at, question in questions { result[at].settles(question.limit) }
  claim if @is_taped() {
    every at, question in questions { result[at].is_true_of(@moves(question.rule)) }
  }

  var untaped = List.filled(questions.size, 0)
  for level in @other_levels {
    invariant not @other_levels.is_empty() or every moves in untaped { moves == 0 }

    tallies = @study.tallies(level, questions.map(question => question.rule))
    for at, tally in tallies { untaped[at] += tally.extra_moves }
  }

  parallel.filled_by(questions.size, at => @play_tape(questions[at], untaped[at]))
}

// Adds the tape's moves to those of the other levels.
fn Practice.play_tape(self, question: Question, untaped: Int) -> Moves {
  claim result.settles(question.limit) and result.is_true_of(untaped + @moves(question.rule))

  Question { rule, limit } = question
  costs = lanes.play_below(@tape, @study.shape, rule, limit - untaped) else return :at_least(limit)
  :exactly(untaped + costs.sum(cost => cost.extra_moves))
}

fn Practice.can_answer(self, signature: Signature, limit: Int) -> Bool {
  @known.get(signature) is some(moves) and moves.settles(limit)
}

// Returns each rule's extra moves, or none if they aren't below its limit. Of the rules that make
// the same moves, only the first is played.
pub fn Practice.answers(edit self, questions: [Question]) -> List<Int?> {
  claim result.size == questions.size and @is_same_as(old self)

  // No shortcut changes an answer.
  claim if @is_taped() {
    every at, question in questions {
      moves = @moves(question.rule)
      if result[at] is some(answer) {
        answer == moves and moves < question.limit
      } else {
        moves >= question.limit
      }
    }
  }

  signatures = questions.map(each => scores.signature(each.rule, @study.shape.tiers, @tape.span))
  var open = Map<Signature, Question>()
  prove every at, question in questions {
    describes(signatures[at], question.rule, @study.shape.tiers, @tape.span)
  }

  for at, question in questions {
    invariant every signature, asked in open {
      describes(signature, asked.rule, @study.shape.tiers, @tape.span)
    }

    invariant every done in 0..at {
      @can_answer(signatures[done], questions[done].limit)
        or (open.get(signatures[done]) is some(asked) and asked.limit >= questions[done].limit)
    }

    invariant every signature, asked in open { not @can_answer(signature, asked.limit) }

    if @can_answer(signatures[at], question.limit) { continue }
    edit asked = open.get_or_insert(signatures[at], question)
    asked.limit = max(asked.limit, question.limit)
  }

  played = @play(open.values())
  for at, signature in open.keys() {
    invariant if @is_taped() {
      every known, moves in @known { holds_for_all(@study, @tape, known, moves) }
    }

    invariant every other: Signature {
      if open.keys()[..at].has(other) {
        open.get(other) is some(asked) and @can_answer(other, asked.limit)
      } else {
        @known.get(other) == (old @known).get(other)
      }
    }

    proof if @is_taped() {
      one_rule_speaks_for_all(@study, @tape, signature, open.values()[at].rule, played[at])
    }

    @known[signature] = played[at]
  }

  prove every at, question in questions { @can_answer(signatures[at], question.limit) }
  List.filled_by(questions.size, at => match @known.get(signatures[at]) {
    some(:exactly(moves)) if moves < questions[at].limit => some(moves)
    else => none
  })
}
