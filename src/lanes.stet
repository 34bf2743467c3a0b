// Plays trials side by side, with a bay in each SIMD lane.
//
// In each round, every lane lifts one container and stacks one. If it lifted the wanted container,
// it stacks the arrival and goes on to its next truck. Otherwise it stacks the one that it lifted,
// which is an extra move. When its trial ends, it takes the tape's next. So no lane waits for
// another.
//
// A round takes as long as its vector instructions do, and nearly all of those are in the two loops
// over the stacks. Scores are worked out modulo the size of a word, from a base that keeps every
// finished score within it.
import masks
import cpu/simd
import cpu/simd512
import ./bay { Container, Shape, StackCount, max_stacks }
import ./mask { blend, has, lanes_where }
import ./model { Count, Game, Lift, Stacks, Step, has_exactly, lift, nowhere, spot_of }
import ./rule { Outlook, Rule, outlook }
import ./same_moves
import ./scores { is_possible }
import ./tape { Tape, Track }
import ./trial { Cost }
import ./word { Shift, Word }

part proofs/lane_scores, proofs/lane_moves, proofs/lane_progress, proofs/lane_ledger

// The lanes fill a vector of 64 bytes, with the smallest words that will do.
const ticket_lanes = 64
const narrow_lanes = 32
pub const wide_lanes = 16

// A rule as the lanes use it.
data Weights<W: Word> {
  base: W,
  height: W,
  empty: W,
  buries: W,
  buried: W,
  per_hour_buried: W,  // This and `slack` are both for each hour from due to soonest.
  slack: W,
  margin: W,
  tie_bits: Shift,

  // The work for a weight of 0 is skipped.
  needs_height: Bool,
  needs_count: Bool,
  needs_soonest: Bool,

  // The hours can take a score beyond its word, so it has a signed one above that. It's a quarter
  // more work, where lanes that are twice as wide would be double.
  needs_high_word: Bool,

  game: ProofOnly<Game>,
  tape: ProofOnly<Tape>,
  lowest: ProofOnly<Int>,  // The score that a word of 0 stands for.
}

// Returns none unless words can hold every score and due time, below the one that means "vacant".
fn weights_for<W: Word>(rule: Rule, shape: Shape, tape: Tape) -> Weights<W>? {
  claim if result is some(weights) {
    tape.width.trial_ends() <= W.most.number()
      and (W.most.number() == 0xffff or not weights.needs_high_word)
      and (weights.needs_count or weights.needs_soonest) != scores.ignores_bookings(rule)
  }

  claim if result is some(weights) {
    weights.fit() and weights.game == Game { shape, rule } and weights.tape == tape
  }

  claim if tape.width.key_mask + (rule.margin << tape.tie_bits) < W.most.number()
      and 2 * scores.reach(rule) < W.most.number() {
    result is not none
  }

  most = W.most.number()
  if tape.width.key_mask + (rule.margin << tape.tie_bits) >= most { return none }
  (lowest, highest) = scores.range(rule, shape.tiers, tape.span)
  needs_high_word = highest - lowest >= most
  in_low_word = if needs_high_word { Rule { ..rule, overrun: 0, slack: 0 } } else { rule }
  (low, high) = scores.range(in_low_word, shape.tiers, tape.span)
  if high - low >= most { return none }
  if needs_high_word and (most != u16.max_value() or tape.span + rule.margin > i16.max_value()) {
    return none
  }

  Weights {
    base: W.modulo(-low),
    height: W.modulo(rule.height),
    empty: W.modulo(rule.empty - low),
    buries: W.modulo(rule.buries),
    buried: W.modulo(rule.buried),
    per_hour_buried: W.modulo(-rule.overrun),
    slack: W.modulo(rule.slack),
    margin: W.modulo(rule.margin),
    tie_bits: tape.tie_bits,
    needs_height: rule.height != 0,
    needs_count: rule.buried != 0,
    needs_soonest: rule.buries != 0 or rule.overrun != 0 or rule.slack != 0,
    needs_high_word,
    game: proof_only(Game { shape, rule }),
    tape: proof_only(tape),
    lowest: proof_only(low),
  }
}

// Returns the hour that a container is due, and the first key of that hour.
inline fn Weights.due(self, container: W) -> (W, W) {
  hour = container.shifted_down(@tie_bits).plus(@margin)
  (hour, hour.shifted_up(@tie_bits))
}

// Adds what one tier scores, in the lanes where its container would be buried.
inline fn Weights.with_buried<W: Word, n>(
  self,
  score: [W; n],
  tier: [W; n],
  due_key: [W; n],
) -> [W; n] {
  claim every k in 0..n {
    result[k] == if tier[k] < due_key[k] { score[k].plus(@buried) } else { score[k] }
  }

  var sum = copy score
  for k in 0..n {
    sum[k] = if tier[k] < due_key[k] { score[k].plus(@buried) } else { score[k] }
  }

  sum
}

inline fn lesser<W: Word, n>(a: [W; n], b: [W; n]) -> [W; n] {
  claim every k in 0..n { result[k] == min(a[k], b[k]) }

  var row = copy a
  for k in 0..n { row[k] = min(a[k], b[k]) }
  row
}

// Adds what a stack's soonest key scores. Returns the sum, and the word above it.
inline fn Weights.with_timing(self, score: W, soonest: W, due: W, due_key: W) -> (W, W) {
  buries = soonest < due_key
  hours = soonest.shifted_down(@tie_bits).minus(due)
  per_hour = if buries { @per_hour_buried } else { @slack }
  timing = hours.times(per_hour)
  sum = (if buries { score.plus(@buries) } else { score }).plus(timing)
  above = hours.high_times(per_hour)
  (sum, if sum < timing { above.plus(W.modulo(1)) } else { above })
}

// A stack is kept from its top down, so that the top is in the same row in every lane, and the
// vacant slots come last. Those hold `W.most`, which is later than any container. With `tiers`
// known to the compiler, the loops over them are unrolled.
data Stack<W: Word, tiers, n> {
  slots: [[W; n]; tiers],
  height_score: [W; n],  // The base, and what its height adds.
  number: [W; n],        // Loading this is cheaper than broadcasting the loop's counter.
}

// This is an array and not a List, whose rows wouldn't be aligned with cache lines.
type Bays<W: Word, tiers, n> {
  stacks: [Stack<W, tiers, n>; max_stacks],
  undisturbed: [u64; max_stacks],  // For each stack, the lanes that aren't digging in it.
}

// The container that each lane's crane holds, and the stack that it's going to.
data Cranes<W: Word, n> { holding: [W; n], to: [W; n] }

// Not gaining a container is one tier less than gaining it, and keeping the top is one more than
// losing it. That way round, each is one masked instruction.
inline fn Weights.after_move<W: Word, n>(
  self,
  height_score: [W; n],
  passed_over: u64,
  keeps: u64,
) -> [W; n] {
  claim every k in 0..n {
    score = if has(passed_over, k) { height_score[k].minus(@height) } else { height_score[k] }
    result[k] == if has(keeps, k) { score.plus(@height) } else { score }
  }

  var row = copy height_score
  for k in 0..n {
    score = if has(passed_over, k) { height_score[k].minus(@height) } else { height_score[k] }
    row[k] = if has(keeps, k) { score.plus(@height) } else { score }
  }

  row
}

// Sets down the containers that are coming to this stack, and then lifts its top in the lanes where
// it has the wanted one. Returns the lanes where that one isn't in it afterward.
inline fn Stack.put_and_lift(
  edit self,
  weights: Weights<W>,
  cranes: Cranes<W, n>,
  wanted: [W; n],
  edit lifted: [W; n],
  needs_height: Bool,
) -> u64 {
  claim @number == old @number

  // Only the top container moves.
  claim every k in 0..n {
    every pile: Pile {
      key = wanted[k].number()
      if (old self).will_show(k, weights, cranes, pile)
          and wanted[k] != W.most
          and weights.can_skip_height(needs_height) {
        @shows(k, weights, pile.dug_for(key))
          and has(result, k) == not pile.dug_for(key).keys.has(key)
          and lifted[k].number()
            == if pile.keys.has(key) { pile.slot(0, 0) } else { (old lifted)[k].number() }
      }
    }
  }

  spec before = self
  passed_over = lanes_where<n>(k => cranes.to[k] != @number[k])
  var slots = [[W.most; n]; tiers + 1], above = cranes.holding
  for tier in 0..tiers {
    invariant above == if tier == 0 { cranes.holding } else { @slots[tier - 1] }
    invariant every row in 0..tiers + 1 {
      every k in 0..n {
        slots[row][k] == if row < tier { before.loaded(cranes, k, row) } else { W.most }
      }
    }

    was = @slots[tier]
    slots[tier] = blend(passed_over, was, above)
    above = was
  }

  undisturbed = lanes_where<n>(k => {
    var is_elsewhere = true
    for tier in 1..tiers { is_elsewhere = is_elsewhere & (slots[tier][k] != wanted[k]) }
    is_elsewhere
  })

  keeps = lanes_where<n>(k => has(undisturbed, k) & (slots[0][k] != wanted[k]))
  for tier in 0..tiers {
    invariant every row in 0..tier {
      every k in 0..n { @slots[row][k] == slots[row + Int(not has(keeps, k))][k] }
    }

    @slots[tier] = blend(keeps, slots[tier], slots[tier + 1])
  }

  lifted = blend(keeps, lifted, slots[0])
  if needs_height {
    @height_score = weights.after_move(@height_score, passed_over, keeps)
  }

  prove every k in 0..n {
    every pile: Pile {
      key = wanted[k].number()
      if before.will_show(k, weights, cranes, pile)
          and wanted[k] != W.most
          and weights.can_skip_height(needs_height) {
        @shows(k, weights, pile.dug_for(key))
          and has(undisturbed, k) == not pile.dug_for(key).keys.has(key)
          and lifted[k].number()
            == if pile.keys.has(key) { pile.slot(0, 0) } else { (old lifted)[k].number() }
      }
    }
  } by {
    prove every row in 0..tiers + 1 { slots[row][k].number() == pile.slot(row, W.most.number()) }
    finds_the_key(pile, wanted[k].number(), W.most.number())
    prove has(undisturbed, k) == not pile.below_top().keys.has(wanted[k].number())
    prove has(keeps, k) == not pile.keys.has(wanted[k].number())
    prove @height_score[k]
        == added(weights.base, weights.height, pile.dug_for(wanted[k].number()).keys.size) by {
      heights_step(weights.base, weights.height, pile.keys.size)
    }
  }

  undisturbed
}

// Sets down the cranes' containers, and then lifts the top off the stack that has the wanted one.
// Returns what was lifted, which is `wanted` if that isn't in the bay.
inline fn Bays.put_and_lift(
  edit self,
  count: StackCount,
  weights: Weights<W>,
  cranes: Cranes<W, n>,
  wanted: [W; n],
  needs_height: Bool,
) -> [W; n] {
  claim every at in 0..max_stacks { @stacks[at].number == (old self).stacks[at].number }
  claim every k in 0..n {
    every plan: Plan {
      if (old self).will_show(k, count, weights, cranes, plan.before)
          and plan.lifts(wanted[k])
          and weights.can_skip_height(needs_height) {
        @shows(k, count, weights, plan) and result[k].number() == plan.lifted
      }
    }
  }

  var lifted = copy wanted
  for at in 0..count {
    invariant every k in 0..n {
      every plan: Plan {
        if (old self).will_show(k, count, weights, cranes, plan.before)
            and plan.lifts(wanted[k])
            and weights.can_skip_height(needs_height) {
          @shows(k, at, weights, plan)
            and lifted[k].number()
              == if 0 <= plan.from < at { plan.lifted } else { wanted[k].number() }
        }
      }
    }

    @undisturbed[at] = @stacks[at].put_and_lift(weights, cranes, wanted, edit lifted, needs_height)
  }

  lifted
}

// A score in each lane. `high` is 0 unless the weights need it.
data Scores<W: Word, n> { low: [W; n], high: [W; n] }

// When the lanes' containers are due.
data Dues<W: Word, n> { hour: [W; n], key: [W; n] }

inline fn Weights.dues<W: Word, n>(self, container: [W; n]) -> Dues<W, n> {
  claim every k in 0..n { (result.hour[k], result.key[k]) == @due(container[k]) }

  var hour = [W.most; n], key = [W.most; n]
  for k in 0..n { (hour[k], key[k]) = @due(container[k]) }
  Dues { hour, key }
}

inline fn Weights.with_timings<W: Word, n>(
  self,
  score: [W; n],
  soonest: [W; n],
  due: Dues<W, n>,
  needs_high_word: Bool,
) -> Scores<W, n> {
  claim every k in 0..n {
    (low, high) = @with_timing(score[k], soonest[k], due.hour[k], due.key[k])
    result.low[k] == low and result.high[k] == if needs_high_word { high } else { W.modulo(0) }
  }

  var low = copy score, high = [W.modulo(0); n]
  for k in 0..n {
    (sum, above) = @with_timing(score[k], soonest[k], due.hour[k], due.key[k])
    (low[k], high[k]) = (sum, if needs_high_word { above } else { W.modulo(0) })
  }

  Scores { low, high }
}

// An empty stack has a score of its own.
inline fn Weights.unless_empty<W: Word, n>(self, score: Scores<W, n>, top: [W; n]) -> Scores<W, n> {
  claim every k in 0..n {
    (result.low[k], result.high[k])
      == if top[k] == W.most { (@empty, W.modulo(0)) } else { (score.low[k], score.high[k]) }
  }

  var low = copy score.low, high = copy score.high
  for k in 0..n {
    low[k] = if top[k] == W.most { @empty } else { score.low[k] }
    high[k] = if top[k] == W.most { W.modulo(0) } else { score.high[k] }
  }

  Scores { low, high }
}

// Scores the stack in each lane. Where it's full, the score means nothing.
inline fn Stack.scores(
  self,
  weights: Weights<W>,
  due: Dues<W, n>,
  needs_count: Bool,
  needs_soonest: Bool,
  needs_high_word: Bool,
) -> Scores<W, n> {
  spec can_score = weights.game.shape.tiers == tiers
    and weights.can_do_with(needs_count, needs_soonest, needs_high_word)
  claim every k in 0..n {
    every pile: Pile {
      if can_score
          and @shows(k, weights, pile)
          and weights.can_weigh(pile, due.hour[k], due.key[k]) {
        weights.is_score(
          result.low[k],
          result.high[k],
          outlook(pile.containers, due.hour[k].number()),
        )
      }
    }
  }

  var score = copy @height_score

  // The last tier is vacant in any stack that can be chosen, so these two leave it out.
  if needs_count {
    for tier in 0..tiers - 1 {
      invariant every k in 0..n {
        score[k] == added(
          @height_score[k],
          weights.buried,
          buried_in_top(@column(k), tier, due.key[k].number()),
        )
      }

      score = weights.with_buried(score, @slots[tier], due.key)
    }
  }

  var timed = Scores { low: score, high: [W.modulo(0); n] }
  if needs_soonest {
    var soonest = copy @slots[0]
    for tier in 1..tiers - 1 {
      invariant every k in 0..n { soonest[k].number() == soonest_in_top(@column(k), tier) }

      soonest = lesser(soonest, @slots[tier])
    }

    timed = weights.with_timings(score, soonest, due, needs_high_word)
  }

  total = weights.unless_empty(timed, @slots[0])

  prove every k in 0..n {
    every pile: Pile {
      if can_score
          and @shows(k, weights, pile)
          and weights.can_weigh(pile, due.hour[k], due.key[k]) {
        weights.is_score(
          total.low[k],
          total.high[k],
          outlook(pile.containers, due.hour[k].number()),
        )
      }
    }
  } by {
    scores_exactly(weights, pile, @column(k), due.hour[k], due.key[k], needs_count, needs_soonest)
  }

  total
}

// Each lane's best stack so far.
data Best<W: Word, n> { stack: [W; n], score: Scores<W, n> }

// Takes the candidate in each lane where it's open and scores lower.
inline fn Best.consider(
  edit self,
  weights: Weights<W>,
  candidate: Best<W, n>,
  last_tier: [W; n],
  undisturbed: u64,
  needs_high_word: Bool,
) {
  claim every k in 0..n {
    was = (old self).worth(k, weights)
    if weights.fit() and needs_high_word == weights.needs_high_word and was <= weights.ceiling() {
      is_open = has(undisturbed, k) and last_tier[k] == W.most
      @lane(k)
        == if is_open and candidate.worth(k, weights) < was {
          candidate.lane(k)
        } else {
          (old self).lane(k)
        }
    }
  }

  for k in 0..n {
    (low, high) = (candidate.score.low[k], candidate.score.high[k])
    (best_low, best_high) = (@score.low[k], @score.high[k])
    var is_lower = low < best_low
    if needs_high_word {
      // This is a subtraction with a borrow.
      is_lower =
        high.is_below_signed(if is_lower { best_high.plus(W.modulo(1)) } else { best_high })
    }

    is_better = has(undisturbed, k) & (last_tier[k] == W.most) & is_lower
    @stack[k] = if is_better { candidate.stack[k] } else { @stack[k] }
    @score.low[k] = if is_better { low } else { best_low }
    @score.high[k] = if is_better { high } else { best_high }
  }
}

// Scores every stack, and returns each lane's best. This is all of the rule, and it can't see the
// tape, which holds the future.
inline fn Bays.choose(
  self,
  count: StackCount,
  weights: Weights<W>,
  container: [W; n],
  needs_count: Bool,
  needs_soonest: Bool,
  needs_high_word: Bool = false,
) -> [W; n] {
  spec can_choose = @is_numbered()
    and weights.fit()
    and weights.game.shape.tiers == tiers
    and weights.can_do_with(needs_count, needs_soonest, needs_high_word)

  // It's the model's choice, which comes from the bookings alone.
  claim every k in 0..n {
    every plan: Plan {
      if can_choose
          and @shows(k, count, weights, plan)
          and plan.places(container[k], count, weights) {
        is_stack(result[k], weights.game.destination(plan.lift))
      }
    }
  }

  due = weights.dues(container)
  high = W.most.shifted_down(1).minus(W.modulo(1))
  var best = Best { stack: [W.most; n], score: Scores { low: [W.most; n], high: [high; n] } }
  for at in 0..count {
    invariant every k in 0..n {
      every plan: Plan {
        if can_choose
            and @shows(k, count, weights, plan)
            and plan.places(container[k], count, weights) {
          weights.is_best(best.lane(k), plan.lift, at)
        }
      }
    }

    spec before = best
    stack = @stacks[at]
    score = stack.scores(weights, due, needs_count, needs_soonest, needs_high_word)
    best.consider(
      weights,
      Best { stack: stack.number, score },
      stack.slots[tiers - 1],
      @undisturbed[at],
      needs_high_word,
    )
    prove every k in 0..n {
      every plan: Plan {
        if can_choose
            and @shows(k, count, weights, plan)
            and plan.places(container[k], count, weights) {
          weights.is_best(best.lane(k), plan.lift, at + 1)
        }
      }
    } by {
      is_weighable(weights, plan, container[k], count, at)
      prove stack.shows(k, weights, plan.rest[at])
      prove (stack.slots[tiers - 1][k] == W.most) == (plan.rest[at].keys.size < tiers)
      best_goes_on(
        weights,
        plan.lift,
        at,
        before.lane(k),
        (stack.number[k], score.low[k], score.high[k]),
      )
    }
  }

  best.stack
}

// Each lane's step. The one after it is read a round early, to hide the time that reading takes.
data Reader<W: Word, n> {
  wanted: [W; n],
  arriving: [W; n],
  next_at: [i32; n],
  next_wanted: [W; n],
  next_arriving: [W; n],
}

inline fn step_at<W: Word>(tape: Tape, at: Size) -> (W, W) {
  (leaving, arriving) = tape.step(at)
  (W.low_bits_of(leaving), W.low_bits_of(arriving))
}

inline fn Reader.read_ahead(edit self, tape: Tape) {
  claim @wanted == old @wanted and @arriving == old @arriving and @next_at == old @next_at
  claim every k in 0..n {
    if (n == wide_lanes or tape.width is not :wide) and 0 <= @next_at[k] <= 1 << 29 {
      @has_read_ahead(k, tape)
    }
  }

  if n == wide_lanes and tape.width is :wide {
    for k in 0..n {
      at = @next_at[k] *% 2
      @next_wanted[k] = W.low_bits_of(tape.words[at])
      @next_arriving[k] = W.low_bits_of(tape.words[at +% 1])
    }
  } else {
    var words = [u32(0); n]
    for k in 0..n { words[k] = tape.words[@next_at[k]] }
    for k in 0..n {
      @next_wanted[k] = W.low_bits_of(words[k] & 0xffff)
      @next_arriving[k] = W.low_bits_of(words[k] >> 16)
    }
  }
}

inline fn Reader.advance(edit self, tape: Tape, reached: u64) {
  claim every k in 0..n {
    at = (old self).next_at[k] - 1
    if (n == wide_lanes or tape.width is not :wide)
        and (old self).is_at(k, tape, at)
        and 0 <= at < (1 << 29) - 1 {
      @is_at(k, tape, at + Int(has(reached, k)))
    }
  }

  for k in 0..n {
    @wanted[k] = if has(reached, k) { @next_wanted[k] } else { @wanted[k] }
    @arriving[k] = if has(reached, k) { @next_arriving[k] } else { @arriving[k] }
  }

  for k in 0..n {
    @next_at[k] = if has(reached, k) { @next_at[k] +% 1 } else { @next_at[k] }
  }

  @read_ahead(tape)
}

// `per_move` is 0 until a lane's warm-up ends, and then 1.
data Counts<C: Word, n> { per_move: [C; n], extra_moves: [C; n], today: [C; n], worst_day: [C; n] }

inline fn Counts.add(edit self, digging: u64, day_ends: u64) {
  // No count wraps while there's room for one more.
  claim every k in 0..n {
    was = (old self).of(k)
    count = was.plus(Int(has(digging, k)))
    if (old self).show(k, was)
        and was.today <= was.worst_day <= was.extra_moves
        and count.extra_moves <= C.most.number() {
      @show(k, if has(day_ends, k) { count.next_day() } else { count })
    }
  }

  for k in 0..n {
    (moves, today) = (@extra_moves[k], @today[k])
    @extra_moves[k] = if has(digging, k) { moves.plus(@per_move[k]) } else { moves }
    so_far = if has(digging, k) { today.plus(@per_move[k]) } else { today }
    @worst_day[k] = max(@worst_day[k], so_far)
    @today[k] = if has(day_ends, k) { C.low_bits_of(0) } else { so_far }
    @per_move[k] = if has(day_ends, k) { C.low_bits_of(1) } else { @per_move[k] }
  }
}

inline fn Counts.cost(self, lane: Size) -> Cost {
  Cost { extra_moves: @extra_moves[lane].number(), worst_day_moves: @worst_day[lane].number() }
}

inline fn Counts.all_moves(self) -> Int {
  claim result == @moves().sum()

  var total = 0
  for k in 0..n { total += @extra_moves[k].number() }

  total
}

type Lanes<W: Word, C: Word, tiers, n> {
  bays: Bays<W, tiers, n>,
  cranes: Cranes<W, n>,
  reader: Reader<W, n>,
  counts: Counts<C, n>,
  key_mask: W,
  trial_ends: W,
}

// `begin` sets each lane's values. They mustn't start as a constant, or the compiler (Stet 55)
// gives up on optimizing `run`, which is then 100 times slower.
inline fn new_lanes<W: Word, C: Word, tiers, n>(tape: Tape) -> Lanes<W, C, tiers, n> {
  claim result.are_set_up(tape)

  (unset, uncounted) = ([W.modulo(tape.span); n], [C.modulo(tape.span); n])
  stack = Stack<W, tiers, n> { slots: [unset; tiers], height_score: unset, number: unset }
  var lanes = Lanes<W, C, tiers, n> {
    bays: Bays { stacks: [stack; max_stacks], undisturbed: [0; max_stacks] },
    cranes: Cranes { holding: unset, to: unset },
    reader: Reader {
      wanted: unset,
      arriving: unset,
      next_at: [0; n],
      next_wanted: unset,
      next_arriving: unset,
    },
    counts: Counts {
      per_move: uncounted,
      extra_moves: uncounted,
      today: uncounted,
      worst_day: uncounted,
    },
    key_mask: W.low_bits_of(tape.width.key_mask),
    trial_ends: W.low_bits_of(tape.width.trial_ends()),
  }

  for at in 0..max_stacks { lanes.bays.stacks[at].number = [W.modulo(at); n] }

  lanes
}

inline fn Stack.empty_lane(edit self, weights: Weights<W>, lane: Size) {
  require lane < n
  claim @number == old @number and @is_empty_in(lane, weights) and @differs_only_in(lane, old self)

  for tier in 0..tiers { @slots[tier][lane] = W.most }

  @height_score[lane] = weights.base
}

// Empties a lane's bay, and gives it the trial that begins at the step `start`.
inline fn Lanes.begin(
  edit self,
  count: StackCount,
  weights: Weights<W>,
  tape: Tape,
  lane: Size,
  start: Size,
) {
  require lane < n
  proved require @are_set_up(tape) and weights.tape == tape and weights.game.shape.stacks == count
  claim @are_set_up(tape)
  claim every now: Progress {
    if now.is_start(weights.game, tape, start) { @is_at(lane, weights, now) }
  }

  // The other lanes go on as they were.
  claim every k in 0..n {
    every now: Progress {
      if k != lane and (old self).is_at(k, weights, now) { @is_at(k, weights, now) }
    }
  }

  for at in 0..count {
    invariant every other in 0..max_stacks {
      (stack, was) = (@bays.stacks[other], (old self).bays.stacks[other])
      stack.number == was.number
        and stack.differs_only_in(lane, was)
        and (other >= at or stack.is_empty_in(lane, weights))
    }

    @bays.stacks[at].empty_lane(weights, lane)
  }

  edit counts = @counts
  zero = C.modulo(0)
  (counts.per_move[lane], counts.extra_moves[lane]) = (zero, zero)
  (counts.today[lane], counts.worst_day[lane]) = (zero, zero)
  @cranes.to[lane] = W.most
  edit reader = @reader
  (reader.wanted[lane], reader.arriving[lane]) = step_at<W>(tape, start)
  (reader.next_wanted[lane], reader.next_arriving[lane]) = step_at<W>(tape, start + 1)
  reader.next_at[lane] = i32(start + 1)
  prove every now: Progress {
    if now.is_start(weights.game, tape, start) { @is_at(lane, weights, now) }
  } by {
    begins_empty(now)
  }

  prove every k in 0..n {
    every now: Progress {
      if k != lane and (old self).is_at(k, weights, now) { @is_at(k, weights, now) }
    }
  } by {
    prove every at in 0..count {
      @bays.stacks[at].will_show(k, weights, @cranes, now.piles()[at])
    } by {
      prove (old self).bays.stacks[at].will_show(k, weights, (old self).cranes, now.piles()[at])
      prove @bays.stacks[at].differs_only_in(lane, (old self).bays.stacks[at])
    }
  }
}

// A crane that has lifted the wanted container swaps it for the arrival.
inline fn loads<W: Word, n>(
  lifted: [W; n],
  wanted: [W; n],
  arriving: [W; n],
  key_mask: W,
) -> [W; n] {
  claim every k in 0..n {
    result[k] == if lifted[k] == wanted[k] { arriving[k].masked(key_mask) } else { lifted[k] }
  }

  var row = [W.most; n]
  for k in 0..n {
    row[k] = if lifted[k] == wanted[k] { arriving[k].masked(key_mask) } else { lifted[k] }
  }

  row
}

// Plays a round, and returns the lanes whose trials it ended. The branches on the weights are out
// here so that each gets a loop over the stacks with no branch in it.
inline fn Lanes.round(edit self, count: StackCount, weights: Weights<W>, tape: Tape) -> u64 {
  proved require @are_set_up(tape)
    and weights.tape == tape
    and suits<W, C, n>(weights)
    and weights.game.shape == Shape { stacks: count, tiers }
  claim @are_set_up(tape) and every k in n..64 { not has(result, k) }

  // Each lane makes the model's next move.
  claim every k in 0..n {
    every now: Progress {
      if (old self).is_at(k, weights, now) and not now.is_over() {
        @is_at(k, weights, now.next()) and has(result, k) == now.next().is_over()
      }
    }
  }

  (wanted, arriving) = (@reader.wanted, @reader.arriving)
  (key_mask, trial_ends) = (@key_mask, @trial_ends)
  lifted = if weights.needs_height {
    @bays.put_and_lift(count, weights, @cranes, wanted, true)
  } else {
    @bays.put_and_lift(count, weights, @cranes, wanted, false)
  }

  holding = loads(lifted, wanted, arriving, key_mask)
  has_bookings = n != ticket_lanes
  to = match (has_bookings and weights.needs_count, has_bookings and weights.needs_soonest) {
    _ if n == narrow_lanes and weights.needs_high_word =>
      @bays.choose(count, weights, holding, true, true, true)
    (true, true) => @bays.choose(count, weights, holding, true, true)
    (true, false) => @bays.choose(count, weights, holding, true, false)
    (false, true) => @bays.choose(count, weights, holding, false, true)
    (false, false) => @bays.choose(count, weights, holding, false, false)
  }

  // The rest comes last so that it can run while the choice is still being worked out.
  @cranes = Cranes { holding, to }
  reached = lanes_where<n>(k => lifted[k] == wanted[k])
  day_ends = lanes_where<n>(k => has(reached, k) & (arriving[k] > key_mask))
  @counts.add(lanes_where<n>(k => lifted[k] != wanted[k]), day_ends)
  @reader.advance(tape, reached)
  ended = lanes_where<n>(k => @reader.arriving[k] == trial_ends)
  prove every k in 0..n {
    every now: Progress {
      if (old self).is_at(k, weights, now) and not now.is_over() {
        @is_at(k, weights, now.next()) and has(ended, k) == now.next().is_over()
      }
    }
  } by {
    (plan, next) = (now.plan(), now.next())
    (wanted_key, arriving_key) = ((old self).reader.wanted[k], (old self).reader.arriving[k])
    heights_are_known(weights)
    plan_is_right(now)
    progress_goes_on(now)
    count_is_bounded(now)
    count_is_bounded(next)
    prove wanted_key.number() == tape.leaving(now.at())
      and arriving_key.number() == tape.arriving(now.at())
    prove plan.lifts(wanted_key)
      and (old self).bays.will_show(k, count, weights, (old self).cranes, plan.before)
    prove @bays.shows(k, count, weights, plan) and lifted[k].number() == plan.lifted
    prove has(reached, k) == not now.is_digging()
    prove plan.places(holding[k], count, weights)
    prove is_stack(to[k], weights.game.destination(plan.lift))
    prove @bays.will_show(k, count, weights, @cranes, next.piles())
    prove @counts.show(k, next.count())
    prove @reader.is_at(k, tape, next.at())
  }

  ended
}

// Each track's extra moves in the model.
pub spec fn moves_by_track(game: Game, tape: Tape) -> [Int] {
  claim every moves in result { moves >= 0 }

  tape.tracks.map(track => game.extra_moves(tape.steps(track)))
}

// Each track has the model's cost, or else there's no answer, because their total reaches the
// limit.
pub spec fn is_answer(game: Game, tape: Tape, limit: Int, answer: List<Cost>?) -> Bool {
  total = moves_by_track(game, tape).sum()
  costs = answer else return total >= limit
  costs.size == tape.tracks.size
    and (total < limit or costs.is_empty())
    and every at, track in tape.tracks { game.costs(tape.steps(track), costs[at]) }
}

simd fn run<W: Word, C: Word, tiers, n>(
  count: StackCount,
  weights: Weights<W>,
  tape: Tape,
  limit: Int,
) -> List<Cost>? {
  proved require weights.tape == tape
    and suits<W, C, n>(weights)
    and weights.game.shape == Shape { stacks: count, tiers }
    and is_playable(weights.game, tape)
  claim is_answer(weights.game, tape, limit, result)

  simd512.enable()
  simd.enable_gathers()
  var lanes = new_lanes<W, C, tiers, n>(tape), costs = List.filled(tape.tracks.size, Cost {})
  var playing = [costs.size; n], begun = 0, finished = 0, finished_moves = 0
  var free = lanes_where<n>(_ => true)
  spec game = weights.game
  spec var ledger = Ledger {
    is_finished: tape.tracks.map(_ => false),
    left: moves_by_track(game, tape),
  }

  spec var progress = range_list(0, n)
    .map(_ => Progress { game, tape, track: Track { number: 0, start: 0, steps: 0, pickups: 0 } })
  while finished < costs.size {
    invariant free != 0
      and begun >= 0
      and lanes.are_set_up(tape)
      and (finished == 0 or finished_moves < limit)
    invariant ledger.is_kept(game, tape, costs, finished, finished_moves)
      and ledger.allows(playing, begun)
    invariant lanes.are_playing(weights, progress, playing, begun, free)

    lane = masks.first_set_bit(free)
    prove lane < n and has(free, lane) and (begun >= n or lane == begun)
    if playing[lane] < costs.size {
      cost = lanes.counts.cost(lane)
      costs[playing[lane]] = cost
      moves_in_lanes = if begun <= costs.size { lanes.counts.all_moves() } else { cost.extra_moves }
      prove lane < begun and n <= begun and lanes.is_at(lane, weights, progress[lane])
      proof count_is_bounded(progress[lane])
      prove game.costs(tape.steps(tape.tracks[playing[lane]]), cost)
      prove cost.extra_moves == ledger.left[playing[lane]]
      prove every moves in ledger.left { moves >= 0 }
      prove if begun <= costs.size { cost.extra_moves <= moves_in_lanes <= ledger.left.sum() } by {
        prove every k in 0..n {
          0 <= playing[k] < costs.size and 0 <= lanes.counts.moves()[k] <= ledger.left[playing[k]]
        } by {
          prove lanes.is_at(k, weights, progress[k])
          count_is_bounded(progress[k])
        }

        prove cost.extra_moves == lanes.counts.moves()[lane]
        parts_are_within(ledger.left, playing, lanes.counts.moves())
      }

      prove cost.extra_moves <= moves_in_lanes <= ledger.left.sum()
      if finished_moves + moves_in_lanes >= limit { return none }
      spec ledger = Ledger {
        is_finished: ledger.is_finished.with_item_at(playing[lane], true),
        left: ledger.left.with_item_at(playing[lane], 0),
      }

      finished_moves += cost.extra_moves
      finished += 1
      prove ledger.is_kept(game, tape, costs, finished, finished_moves)
      if finished == costs.size { break }
    }

    // Once the trials run out, a lane plays the first one again, and nobody reads its counts. That
    // spares every round a test for idle lanes.
    playing[lane] = begun
    track = tape.tracks[if begun < costs.size { begun } else { 0 }]
    lanes.begin(count, weights, tape, lane, track.start)
    spec progress = progress.with_item_at(lane, Progress { game, tape, track })
    prove progress[lane].is_start(game, tape, track.start)
    begun += 1
    free = masks.clear_first_set_bit(free)
    while free == 0 {
      invariant lanes.are_set_up(tape)
        and lanes.are_playing(weights, progress, playing, begun, free)

      prove begun >= n by { prove not has(free, n - 1) }
      prove every k in 0..n {
        not has(free, k) and lanes.is_at(k, weights, progress[k]) and not progress[k].is_over()
      }

      free = lanes.round(count, weights, tape)
      spec progress = progress.map(now => now.next())
    }
  }

  proof ledger_is_closed(ledger, game, tape, costs, finished_moves)
  costs
}

fn play_in<W: Word, C: Word, n>(
  tape: Tape,
  shape: Shape,
  weights: Weights<W>,
  limit: Int,
) -> List<Cost>? {
  proved require weights.tape == tape
    and weights.game.shape == shape
    and suits<W, C, n>(weights)
    and is_playable(weights.game, tape)
  claim is_answer(weights.game, tape, limit, result)

  match shape.tiers {
    2 => run<W, C, 2, n>(shape.stacks, weights, tape, limit)
    3 => run<W, C, 3, n>(shape.stacks, weights, tape, limit)
    4 => run<W, C, 4, n>(shape.stacks, weights, tape, limit)
    5 => run<W, C, 5, n>(shape.stacks, weights, tape, limit)
    6 => run<W, C, 6, n>(shape.stacks, weights, tape, limit)
    7 => run<W, C, 7, n>(shape.stacks, weights, tape, limit)
    8 => run<W, C, 8, n>(shape.stacks, weights, tape, limit)
    9 => run<W, C, 9, n>(shape.stacks, weights, tape, limit)
    10 => run<W, C, 10, n>(shape.stacks, weights, tape, limit)
    else => panic("every TierCount has an arm")
  }
}

// Returns the cost of each of the tape's tracks, or none as soon as their extra moves reach
// `limit`.
pub fn play_below(tape: Tape, shape: Shape, rule: Rule, limit: Int) -> List<Cost>? {
  require tape.most_containers <= shape.capacity()
  require tape.width is not :tickets or scores.ignores_bookings(rule)
  proved require tape.is_sound()
  claim is_answer(Game { shape, rule }, tape, limit, result)

  if tape.width is :tickets {
    small = scores.with_small_weights(rule)
    found = weights_for<u8>(small, shape, tape)

    // The panic below can't happen.
    prove found is not none
    weights = found else panic("they're small")
    proof small_weights_cost_the_same(Game { shape, rule: small }, Game { shape, rule }, tape)
    return play_in<u8, u16, ticket_lanes>(tape, shape, weights, limit)
  }

  if weights_for<u16>(rule, shape, tape) is some(weights) {
    return play_in<u16, u16, narrow_lanes>(tape, shape, weights, limit)
  }

  found = weights_for<u32>(rule, shape, tape)

  // Nor can this one, so every rule has lanes that can play it.
  prove found is not none
  weights = found else panic("the ranges of Weight and Hour fit")
  play_in<u32, u32, wide_lanes>(tape, shape, weights, limit)
}

pub fn play(tape: Tape, shape: Shape, rule: Rule) -> List<Cost> {
  proved require tape.is_sound()
  claim result.size == tape.tracks.size
  claim every at, track in tape.tracks { Game { shape, rule }.costs(tape.steps(track), result[at]) }

  play_below(tape, shape, rule, Int.max_value()) else panic("there can't be that many moves")
}
