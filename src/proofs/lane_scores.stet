// Why a lane's wrapping arithmetic gives each stack its exact score.
part of lanes

// A stack of the model, with its containers' keys. Both are listed from the ground up.
spec data Pile { containers: List<Container>, keys: List<Int> }

// The key in a slot, counting down from the top.
spec fn Pile.slot(self, tier: Int, vacant: Int) -> Int {
  if 0 <= tier < @keys.size { @keys[@keys.size - 1 - tier] } else { vacant }
}

// The keys have the containers' bookings.
spec fn Pile.is_keyed(self, tape: Tape) -> Bool {
  @keys.size == @containers.size and every at, key in @keys {
    0 <= key <= tape.width.key_mask and key >> tape.tie_bits == @containers[at].booked
  }
}

// One lane's slots, from the top down.
spec fn Stack.column(self, k: Int) -> [Int] {
  require 0 <= k < n

  range_list(0, tiers).map(tier => @slots[tier][k].number())
}

// In lane `k`, the stack has just these keys.
spec fn Stack.shows(self, k: Int, weights: Weights<W>, pile: Pile) -> Bool {
  0 <= k < n
    and pile.keys.size <= tiers
    and (every tier in 0..tiers { @slots[tier][k].number() == pile.slot(tier, W.most.number()) })
    and @height_score[k] == added(weights.base, weights.height, pile.keys.size)
}

spec fn buried_in_top(column: [Int], among: Int, due_key: Int) -> Int {
  claim result >= 0

  if among <= 0 or among > column.size { return 0 }
  buried_in_top(column, among - 1, due_key) + Int(column[among - 1] < due_key)
}

spec fn soonest_in_top(column: [Int], among: Int) -> Int {
  require 1 <= among <= column.size
  claim every tier in 0..among { result <= column[tier] }
  claim any tier in 0..among { result == column[tier] }

  if among == 1 { column[0] } else { min(soonest_in_top(column, among - 1), column[among - 1]) }
}

// A key is below an hour's first just when it's booked earlier.
proof fn keys_keep_order(key: Int, hour: Int, tie_bits: Shift) {
  require key >= 0 and hour >= 0
  claim (key < hour << tie_bits) == (key >> tie_bits < hour)
}

proof fn counts_the_buried(pile: Pile, column: [Int], among: Int, due_key: Int, vacant: Int) {
  require due_key <= vacant and 0 <= among <= column.size
  require every tier, key in column { key == pile.slot(tier, vacant) }
  claim buried_in_top(column, among, due_key)
    == pile.keys[max(pile.keys.size - among, 0)..].count(key => key < due_key)

  if among > 0 { counts_the_buried(pile, column, among - 1, due_key, vacant) }
}

proof fn keys_give_the_outlook(pile: Pile, tape: Tape, due: Int) {
  require pile.is_keyed(tape) and due >= 0
  decreases pile.keys.size
  claim pile.keys.count(key => key < due << tape.tie_bits) == outlook(pile.containers, due).buried
  claim every soonest in pile.keys {
    if every key in pile.keys { soonest <= key } {
      soonest >> tape.tie_bits == due + outlook(pile.containers, due).hours
    }
  }

  if pile.keys.size > 0 {
    top = pile.keys.size - 1
    keys_give_the_outlook(
      Pile { containers: pile.containers[..top], keys: pile.keys[..top] },
      tape,
      due,
    )
    keys_keep_order(pile.keys[top], due, tape.tie_bits)
  }
}

// The word is equal to this number, modulo the word's size.
spec fn wraps<W: Word>(word: W, number: Int) -> Bool {
  word.number() == number.floor_mod(W.most.number() + 1)
}

spec fn signed<W: Word>(word: W) -> Int {
  if 2 * word.number() > W.most.number() {
    word.number() - W.most.number() - 1
  } else {
    word.number()
  }
}

proof fn sums_wrap<W: Word>(x: W, y: W, a: Int, b: Int) {
  require wraps(x, a) and wraps(y, b)
  claim wraps(x.plus(y), a + b)
}

proof fn products_wrap<W: Word>(x: W, y: W, a: Int, b: Int) {
  require wraps(x, a) and wraps(y, b)
  claim wraps(x.times(y), a * b)
}

// `high_times` and `times` are the two halves of a signed product.
proof fn products_are_whole<W: Word>(x: W, y: W, a: Int, b: Int) {
  require wraps(x, a) and wraps(y, b) and a.abs() <= 0x7fff and b.abs() <= max_weight
  claim (a * b).abs() <= 0x7fff * max_weight
  claim W.most.number() != 0xffff
    or signed(x.high_times(y)) * 0x1_0000 + x.times(y).number() == a * b
}

spec fn added<W: Word>(start: W, each: W, times: Int) -> W {
  if times <= 0 { start } else { added(start, each, times - 1).plus(each) }
}

proof fn additions_wrap<W: Word>(start: W, each: W, a: Int, b: Int, times: Int) {
  require wraps(start, a) and wraps(each, b) and times >= 0
  claim wraps(added(start, each, times), a + b * times)

  if times > 0 { additions_wrap(start, each, a, b, times - 1) }
}

// The number that a score's words stand for.
spec fn Weights.worth(self, low: W, high: W) -> Int {
  low.number() + if @needs_high_word { signed(high) * 0x1_0000 } else { 0 }
}

// What a lane's best score starts as.
spec fn Weights.ceiling(self) -> Int {
  if @needs_high_word { 0x7ffe_ffff } else { W.most.number() }
}

// The words hold the rule's own score for this outlook, less a constant.
spec fn Weights.is_score(self, low: W, high: W, seen: Outlook) -> Bool {
  @worth(low, high) == @game.rule.weighed(seen) - @lowest and @worth(low, high) < @ceiling()
}

// The part of a score that has to fit in its low word.
spec fn Weights.in_low_word(self) -> Rule {
  if @needs_high_word { Rule { ..@game.rule, overrun: 0, slack: 0 } } else { @game.rule }
}

// These are the game's weights, and the words can hold every key, due time and score of the tape.
spec fn Weights.fit(self) -> Bool {
  opaque

  (rule, most) = (@game.rule, W.most.number())
  @tie_bits == @tape.tie_bits
    and @tape.width.key_mask + (rule.margin << @tie_bits) < most
    and (not @needs_high_word or (most == 0xffff and @tape.span + rule.margin <= 0x7fff))
    and (every seen: Outlook {
      if is_possible(seen, rule.margin, @game.shape.tiers, @tape.span) {
        0 <= @in_low_word().weighed(seen) - @lowest < most
      }
    })
    and wraps(@base, -@lowest)
    and wraps(@height, rule.height)
    and wraps(@empty, rule.empty - @lowest)
    and wraps(@buries, rule.buries)
    and wraps(@buried, rule.buried)
    and wraps(@per_hour_buried, -rule.overrun)
    and wraps(@slack, rule.slack)
    and wraps(@margin, rule.margin)
    and @needs_height == (rule.height != 0)
    and @needs_count == (rule.buried != 0)
    and @needs_soonest == (rule.buries != 0 or rule.overrun != 0 or rule.slack != 0)
}

// No work is skipped that these weights need.
spec fn Weights.can_do_with(
  self,
  needs_count: Bool,
  needs_soonest: Bool,
  needs_high_word: Bool,
) -> Bool {
  (needs_count or not @needs_count)
    and (needs_soonest or not (@needs_soonest or @needs_high_word))
    and needs_high_word == @needs_high_word
}

// The stack has room, and its bookings are within the tape's span of the container's.
spec fn Weights.can_weigh(self, pile: Pile, due: W, due_key: W) -> Bool {
  opaque

  @fit()
    and pile.is_keyed(@tape)
    and due_key.number() == due.number() << @tape.tie_bits
    and is_possible(
      outlook(pile.containers, due.number()),
      @game.rule.margin,
      @game.shape.tiers,
      @tape.span,
    )
}

// What `Stack.scores` works out in one lane.
spec fn Weights.lane_score(
  self,
  column: [Int],
  height_score: W,
  due: W,
  due_key: W,
  needs_count: Bool,
  needs_soonest: Bool,
) -> (W, W) {
  (among, zero) = (column.size - 1, W.modulo(0))
  if among < 1 or column[0] == W.most.number() { return (@empty, zero) }
  score = added(
    height_score,
    @buried,
    if needs_count { buried_in_top(column, among, due_key.number()) } else { 0 },
  )
  if not needs_soonest { return (score, zero) }
  soonest = W.modulo(soonest_in_top(column, among).clamp(0, W.most.number()))
  (low, high) = @with_timing(score, soonest, due, due_key)
  (low, if @needs_high_word { high } else { zero })
}

proof fn timing_is_exact<W: Word>(
  weights: Weights<W>,
  seen: Outlook,
  score: W,
  soonest: W,
  due: W,
  due_key: W,
) {
  spec rule = weights.game.rule
  spec counted = rule.height * seen.height + rule.buried * seen.buried - weights.lowest

  require weights.fit() and seen.height > 0 and wraps(score, counted)
  require is_possible(seen, rule.margin, weights.game.shape.tiers, weights.tape.span)
  require (soonest.number() >> weights.tie_bits) - due.number() == seen.hours
  require (soonest < due_key) == (seen.hours < 0)

  spec words = weights.with_timing(score, soonest, due, due_key)
  claim weights.is_score(words.0, words.1, seen)

  unfold weights.fit()
  flat = counted + if seen.hours < 0 { rule.buries } else { 0 }
  rate = if seen.hours < 0 { -rule.overrun } else { rule.slack }
  hours = soonest.shifted_down(weights.tie_bits).minus(due)
  per_hour = if seen.hours < 0 { weights.per_hour_buried } else { weights.slack }
  partial = if seen.hours < 0 { score.plus(weights.buries) } else { score }
  products_wrap(hours, per_hour, seen.hours, rate)
  sums_wrap(partial, hours.times(per_hour), flat, seen.hours * rate)
  prove flat + seen.hours * rate == rule.weighed(seen) - weights.lowest
  if weights.needs_high_word {
    prove flat == weights.in_low_word().weighed(seen) - weights.lowest

    // The two words together hold the whole product of the hours and their weight.
    products_are_whole(hours, per_hour, seen.hours, rate)
  }
}

proof fn scores_exactly<W: Word>(
  weights: Weights<W>,
  pile: Pile,
  column: [Int],
  due: W,
  due_key: W,
  needs_count: Bool,
  needs_soonest: Bool,
) {
  spec vacant = W.most.number()
  spec by_height = added(weights.base, weights.height, pile.keys.size)
  spec seen = outlook(pile.containers, due.number())

  require weights.can_weigh(pile, due, due_key)
  require weights.can_do_with(needs_count, needs_soonest, weights.needs_high_word)
  require column.size == weights.game.shape.tiers
  require every tier, key in column { key == pile.slot(tier, vacant) }

  spec words = weights.lane_score(column, by_height, due, due_key, needs_count, needs_soonest)
  claim weights.is_score(words.0, words.1, seen)

  unfold weights.can_weigh(pile, due, due_key)
  unfold weights.fit()
  (rule, keys, among) = (weights.game.rule, pile.keys, column.size - 1)
  prove 0 <= weights.in_low_word().weighed(seen) - weights.lowest < vacant
  prove (column[0] == vacant) == keys.is_empty()
  if keys.size > 0 {
    counts_the_buried(pile, column, among, due_key.number(), vacant)
    keys_give_the_outlook(pile, weights.tape, due.number())
    prove buried_in_top(column, among, due_key.number()) == seen.buried
    buried = if needs_count { seen.buried } else { 0 }
    score = added(by_height, weights.buried, buried)
    additions_wrap(weights.base, weights.height, -weights.lowest, rule.height, keys.size)
    additions_wrap(
      by_height,
      weights.buried,
      rule.height * keys.size - weights.lowest,
      rule.buried,
      buried,
    )
    prove wraps(score, rule.height * seen.height + rule.buried * seen.buried - weights.lowest)
    soonest = soonest_in_top(column, among)
    prove every at in 0..keys.size {
      soonest <= column[keys.size - 1 - at] and soonest <= keys[at]
    }

    prove keys.has(soonest)
    prove soonest >> weights.tie_bits == due.number() + seen.hours
    keys_keep_order(soonest, due.number(), weights.tie_bits)
    timing_is_exact(weights, seen, score, W.modulo(soonest), due, due_key)
  }
}
