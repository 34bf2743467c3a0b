// The trials that a search tries its rules on, which are drawn once or come from a log. What each
// rule cost is remembered, and a rule is given up as soon as it can't win.
import parallel
import ./bay { Hour, Shape }
import ./crane
import ./drawn_study { DrawnStudy, Level }
import ./draws
import ./history { History }
import ./lanes
import ./model { Game }
import ./rule { Rule }
import ./same_moves { are_booked_by }
import ./signatures { Signature, describes, one_signature_one_order, order_alike, signature_of }
import ./tape { Tape }

// What's known of a rule's extra moves over all the levels.
type Moves = exactly(Int) | at_least(Int)

spec fn Moves.is_true_of(self, moves: Int) -> Bool {
  match self {
    :exactly(count) => moves == count
    :at_least(count) => moves >= count
  }
}

// Whether this tells if the moves are below a limit.
fn Moves.settles(self, limit: Int) -> Bool {
  match self {
    :exactly(_) => true
    :at_least(moves) => moves >= limit
  }
}

// Asks for a rule's extra moves, but only if they're below `limit`.
pub data Question { rule: Rule, limit: Int = Int.max_value() }

type DrawnTrials {
  study: DrawnStudy,
  tape: Tape,                 // The trials of every level that fits a narrow tape.
  other_levels: List<Level>,  // These could take far more memory, so they're drawn for each use.
}
  claim @tape.is_sound()

// Whether every level fits the tape.
spec fn DrawnTrials.is_taped(self) -> Bool {
  @other_levels.is_empty() and @tape.most_containers <= @study.shape.capacity()
}

type LogTrials { shape: Shape, bays: List<History>, span: Hour }
  claim every each in @bays { are_booked_by(each.events, @span) }

type Trials = drawn(DrawnTrials) | log(LogTrials)

fn Trials.shape(self) -> Shape {
  match self {
    :drawn(drawn) => drawn.study.shape
    :log(log) => log.shape
  }
}

// No two bookings that are in a bay together are further apart.
fn Trials.span(self) -> Hour {
  match self {
    :drawn(drawn) => drawn.tape.span
    :log(log) => log.span
  }
}

spec fn Trials.are_modeled(self) -> Bool {
  match self {
    :drawn(drawn) => drawn.is_taped()
    :log(_) => true
  }
}

spec fn Trials.moves(self, rule: Rule) -> Int {
  match self {
    :drawn(drawn) => drawn.study.moves(rule, drawn.tape)
    :log(log) => Game { shape: log.shape, rule }.moves_in(log.bays)
  }
}

pub type Practice { trials: Trials, known: Map<Signature, Moves> = Map() }
  // What's remembered under a signature is true of every rule that has it.
  claim if @is_modeled() {
    every signature, moves in @known { holds_for_all(@trials, signature, moves) }
  }

spec fn holds_for_all(trials: Trials, signature: Signature, moves: Moves) -> Bool {
  every rule: Rule {
    if describes(signature, rule, trials.shape().tiers, trials.span()) {
      moves.is_true_of(trials.moves(rule))
    }
  }
}

// Whether `moves` counts every trial. The claims say nothing of a practice for which it doesn't.
pub spec fn Practice.is_modeled(self) -> Bool { @trials.are_modeled() }

// A rule's extra moves in the model.
pub spec fn Practice.moves(self, rule: Rule) -> Int { @trials.moves(rule) }

// The two differ only in what they remember.
pub spec fn Practice.is_same_as(self, other: Practice) -> Bool { @trials == other.trials }

proof fn one_rule_speaks_for_all(trials: Trials, signature: Signature, rule: Rule, moves: Moves) {
  spec (shape, span) = (trials.shape(), trials.span())

  require trials.are_modeled()
  require describes(signature, rule, shape.tiers, span) and moves.is_true_of(trials.moves(rule))

  claim holds_for_all(trials, signature, moves)

  prove every other: Rule {
    if describes(signature, other, shape.tiers, span) { trials.moves(other) == trials.moves(rule) }
  } by {
    (a, b) = (Game { shape, rule }, Game { shape, rule: other })

    // The prover can find this step by itself, but it's the link from signatures to moves.
    one_signature_one_order(signature, rule, other, shape.tiers, span)
    match trials {
      :drawn(drawn) => drawn.order_decides(a, b)
      :log(log) => same_moves.order_decides_logs(a, b, log.bays, span)
    }
  }
}

proof fn DrawnTrials.order_decides(self, a: Game, b: Game) {
  require @is_taped() and a.shape == @study.shape and b.shape == @study.shape
  require order_alike(a.rule, b.rule, a.shape.tiers, @tape.span)
  claim @study.moves(a.rule, @tape) == @study.moves(b.rule, @tape)

  prove every track in @tape.tracks {
    a.extra_moves(@tape.steps(track)) == b.extra_moves(@tape.steps(track))
  } by {
    same_moves.order_decides(a, b, @tape, track)
  }
}

pub fn Practice.drawn(study: DrawnStudy, levels: [Level]) -> Practice {
  require levels.size > 0

  mean_containers = levels.sum(level => level.containers).ceil_div(levels.size)
  var tape = draws.tape_for(study.traffic, levels.size * study.trials, mean_containers)
  var other_levels = List<Level>()
  for level in levels {
    var fits = true
    before = tape.tracks.size
    draws.add_trials(
      edit tape,
      study.traffic,
      study.first_trial,
      study.trials,
      level.containers,
      (_, _) => { fits = false },
    )

    if not fits {
      tape.keep_first(before)
      other_levels.push(level)
    }
  }

  tape.put_longest_first()
  tape.check()
  Practice { trials: :drawn(DrawnTrials { study, tape, other_levels }) }
}

pub fn Practice.log(shape: Shape, take bays: List<History>) -> Practice {
  claim result.is_modeled()
  claim every rule: Rule { result.moves(rule) == Game { shape, rule }.moves_in(bays) }

  // Each bay's hours run from 0, so no two bookings are further apart than the latest is from that.
  var span: Hour = 0
  for each in bays {
    for event in each.events { span = max(span, event.container.booked) }
  }

  Practice { trials: :log(LogTrials { shape, bays, span }) }
}

fn DrawnTrials.play(self, questions: [Question]) -> List<Moves> {
  claim result.size == questions.size
  claim every at, question in questions { result[at].settles(question.limit) }
  claim if @is_taped() {
    every at, question in questions { result[at].is_true_of(@study.moves(question.rule, @tape)) }
  }

  var untaped = List.filled(questions.size, 0)
  for level in @other_levels {
    invariant not @other_levels.is_empty() or every moves in untaped { moves == 0 }

    tallies = @study.tallies(level, questions.map(question => question.rule))
    for at, tally in tallies { untaped[at] += tally.extra_moves }
  }

  parallel.filled_by(questions.size, at => @play_tape(questions[at], untaped[at]))
}

// Adds the tape's moves to those of the other levels.
fn DrawnTrials.play_tape(self, question: Question, untaped: Int) -> Moves {
  claim result.settles(question.limit)
    and result.is_true_of(untaped + @study.moves(question.rule, @tape))

  Question { rule, limit } = question
  costs = lanes.play_below(@tape, @study.shape, rule, limit - untaped) else return :at_least(limit)
  :exactly(untaped + costs.sum(cost => cost.extra_moves))
}

fn LogTrials.play(self, question: Question) -> Moves {
  spec game = Game { shape: @shape, rule: question.rule }
  claim result.settles(question.limit) and result.is_true_of(game.moves_in(@bays))

  var moves = 0
  for at, each in @bays {
    invariant moves == game.moves_in(@bays[..at])

    if moves >= question.limit { return :at_least(moves) }
    moves += crane.log_outcome(@shape, question.rule, each.events).cost.extra_moves
  }

  :exactly(moves)
}

fn Trials.play(self, questions: [Question]) -> List<Moves> {
  claim result.size == questions.size
  claim every at, question in questions { result[at].settles(question.limit) }
  claim if @are_modeled() {
    every at, question in questions { result[at].is_true_of(@moves(question.rule)) }
  }

  match self {
    :drawn(drawn) => drawn.play(questions)
    :log(log) => parallel.filled_by(questions.size, at => log.play(questions[at]))
  }
}

fn Practice.can_answer(self, signature: Signature, limit: Int) -> Bool {
  @known.get(signature) is some(moves) and moves.settles(limit)
}

// Returns each rule's extra moves, or none if they aren't below its limit. Of the rules that make
// the same moves, only the first is played.
pub fn Practice.answers(edit self, questions: [Question]) -> List<Int?> {
  claim result.size == questions.size and @is_same_as(old self)

  // No shortcut changes an answer.
  claim if @is_modeled() {
    every at, question in questions {
      moves = @moves(question.rule)
      if result[at] is some(answer) {
        answer == moves and moves < question.limit
      } else {
        moves >= question.limit
      }
    }
  }

  (tiers, span) = (@trials.shape().tiers, @trials.span())
  signatures = questions.map(each => signature_of(each.rule, tiers, span))
  var open = Map<Signature, Question>()
  prove every at, question in questions { describes(signatures[at], question.rule, tiers, span) }

  for at, question in questions {
    invariant every signature, asked in open { describes(signature, asked.rule, tiers, span) }

    invariant every done in 0..at {
      @can_answer(signatures[done], questions[done].limit)
        or (open.get(signatures[done]) is some(asked) and asked.limit >= questions[done].limit)
    }

    invariant every signature, asked in open { not @can_answer(signature, asked.limit) }

    if @can_answer(signatures[at], question.limit) { continue }
    edit asked = open.get_or_insert(signatures[at], question)
    asked.limit = max(asked.limit, question.limit)
  }

  played = @trials.play(open.values())
  for at, signature in open.keys() {
    invariant if @is_modeled() {
      every known, moves in @known { holds_for_all(@trials, known, moves) }
    }

    invariant every other: Signature {
      if open.keys()[..at].has(other) {
        open.get(other) is some(asked) and @can_answer(other, asked.limit)
      } else {
        @known.get(other) == (old @known).get(other)
      }
    }

    proof if @is_modeled() {
      one_rule_speaks_for_all(@trials, signature, open.values()[at].rule, played[at])
    }

    @known[signature] = played[at]
  }

  prove every at, question in questions { @can_answer(signatures[at], question.limit) }
  List.filled_by(questions.size, at => match @known.get(signatures[at]) {
    some(:exactly(moves)) if moves < questions[at].limit => some(moves)
    else => none
  })
}
