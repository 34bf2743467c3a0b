// A rule in the lanes' words, and the sums that make up a score.
part of lanes

// A rule as the lanes use it.
data Weights<W: Word> {
  base: W,
  height: W,
  empty: W,
  buries: W,
  buried: W,
  per_hour_buried: W,  // This and `slack` are both for each hour from due to soonest.
  slack: W,
  margin: W,
  tie_bits: Shift,

  // The work for a weight of 0 is skipped.
  needs_height: Bool,
  needs_count: Bool,
  needs_soonest: Bool,

  // The hours can take a score beyond its word, so it has a signed one above that. It's a quarter
  // more work, where lanes that are twice as wide would be double.
  needs_high_word: Bool,

  game: ProofOnly<Game>,
  tape: ProofOnly<Tape>,
  lowest: ProofOnly<Int>,  // The score that a word of 0 stands for.
}

// Returns none unless words can hold every score and due time, below the one that means "vacant".
fn weights_for<W: Word>(rule: Rule, shape: Shape, tape: Tape) -> Weights<W>? {
  claim if result is some(weights) {
    tape.width.trial_ends() <= W.most.number()
      and (W.most.number() == 0xffff or not weights.needs_high_word)
      and (weights.needs_count or weights.needs_soonest) != ignores_bookings(rule)
  }

  claim if result is some(weights) {
    weights.fit() and weights.game == Game { shape, rule } and weights.tape == tape
  }

  claim if tape.width.key_mask + (rule.margin << tape.tie_bits) < W.most.number()
      and 2 * scores.reach(rule) < W.most.number() {
    result is not none
  }

  most = W.most.number()
  if tape.width.key_mask + (rule.margin << tape.tie_bits) >= most { return none }
  (lowest, highest) = scores.range(rule, shape.tiers, tape.span)
  needs_high_word = highest - lowest >= most
  in_low_word = if needs_high_word { Rule { ..rule, overrun: 0, slack: 0 } } else { rule }
  (low, high) = scores.range(in_low_word, shape.tiers, tape.span)
  if high - low >= most { return none }
  if needs_high_word and (most != u16.max_value() or tape.span + rule.margin > i16.max_value()) {
    return none
  }

  Weights {
    base: W.modulo(-low),
    height: W.modulo(rule.height),
    empty: W.modulo(rule.empty - low),
    buries: W.modulo(rule.buries),
    buried: W.modulo(rule.buried),
    per_hour_buried: W.modulo(-rule.overrun),
    slack: W.modulo(rule.slack),
    margin: W.modulo(rule.margin),
    tie_bits: tape.tie_bits,
    needs_height: rule.height != 0,
    needs_count: rule.buried != 0,
    needs_soonest: rule.buries != 0 or rule.overrun != 0 or rule.slack != 0,
    needs_high_word,
    game: proof_only(Game { shape, rule }),
    tape: proof_only(tape),
    lowest: proof_only(low),
  }
}

// Returns the hour that a container is due, and the first key of that hour.
inline fn Weights.due(self, container: W) -> (W, W) {
  hour = container.shifted_down(@tie_bits).plus(@margin)
  (hour, hour.shifted_up(@tie_bits))
}

// Adds what one tier scores, in the lanes where its container would be buried.
inline fn Weights.with_buried<W: Word, n>(
  self,
  score: [W; n],
  tier: [W; n],
  due_key: [W; n],
) -> [W; n] {
  claim every k in 0..n {
    result[k] == if tier[k] < due_key[k] { score[k].plus(@buried) } else { score[k] }
  }

  var sum = copy score
  for k in 0..n {
    sum[k] = if tier[k] < due_key[k] { score[k].plus(@buried) } else { score[k] }
  }

  sum
}

inline fn lesser<W: Word, n>(a: [W; n], b: [W; n]) -> [W; n] {
  claim every k in 0..n { result[k] == min(a[k], b[k]) }

  var row = copy a
  for k in 0..n { row[k] = min(a[k], b[k]) }
  row
}

// Adds what a stack's soonest key scores. Returns the sum, and the word above it.
inline fn Weights.with_timing(self, score: W, soonest: W, due: W, due_key: W) -> (W, W) {
  buries = soonest < due_key
  hours = soonest.shifted_down(@tie_bits).minus(due)
  per_hour = if buries { @per_hour_buried } else { @slack }
  timing = hours.times(per_hour)
  sum = (if buries { score.plus(@buries) } else { score }).plus(timing)
  above = hours.high_times(per_hour)
  (sum, if sum < timing { above.plus(W.modulo(1)) } else { above })
}

// A score in each lane. `high` is 0 unless the weights need it.
data Scores<W: Word, n> { low: [W; n], high: [W; n] }

// When the lanes' containers are due.
data Dues<W: Word, n> { hour: [W; n], key: [W; n] }

inline fn Weights.dues<W: Word, n>(self, container: [W; n]) -> Dues<W, n> {
  claim every k in 0..n { (result.hour[k], result.key[k]) == @due(container[k]) }

  var hour = [W.most; n], key = [W.most; n]
  for k in 0..n { (hour[k], key[k]) = @due(container[k]) }
  Dues { hour, key }
}

inline fn Weights.with_timings<W: Word, n>(
  self,
  score: [W; n],
  soonest: [W; n],
  due: Dues<W, n>,
  needs_high_word: Bool,
) -> Scores<W, n> {
  claim every k in 0..n {
    (low, high) = @with_timing(score[k], soonest[k], due.hour[k], due.key[k])
    result.low[k] == low and result.high[k] == if needs_high_word { high } else { W.modulo(0) }
  }

  var low = copy score, high = [W.modulo(0); n]
  for k in 0..n {
    (sum, above) = @with_timing(score[k], soonest[k], due.hour[k], due.key[k])
    (low[k], high[k]) = (sum, if needs_high_word { above } else { W.modulo(0) })
  }

  Scores { low, high }
}

// An empty stack has a score of its own.
inline fn Weights.unless_empty<W: Word, n>(self, score: Scores<W, n>, top: [W; n]) -> Scores<W, n> {
  claim every k in 0..n {
    (result.low[k], result.high[k])
      == if top[k] == W.most { (@empty, W.modulo(0)) } else { (score.low[k], score.high[k]) }
  }

  var low = copy score.low, high = copy score.high
  for k in 0..n {
    low[k] = if top[k] == W.most { @empty } else { score.low[k] }
    high[k] = if top[k] == W.most { W.modulo(0) } else { score.high[k] }
  }

  Scores { low, high }
}
