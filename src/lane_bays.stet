// The lanes' stacks, and the two loops over them: one lifts a container, and one chooses its place.
part of lanes

// A stack is kept from its top down, so that the top is in the same row in every lane, and the
// vacant slots come last. Those hold `W.most`, which is later than any container. With `tiers`
// known to the compiler, the loops over them are unrolled.
data Stack<W: Word, tiers, n> {
  slots: [[W; n]; tiers],
  height_score: [W; n],  // The base, and what its height adds.
  number: [W; n],        // Loading this is cheaper than broadcasting the loop's counter.
}

// This is an array and not a List, whose rows wouldn't be aligned with cache lines.
type Bays<W: Word, tiers, n> {
  stacks: [Stack<W, tiers, n>; max_stacks],
  undisturbed: [u64; max_stacks],  // For each stack, the lanes that aren't digging in it.
}

// The container that each lane's crane holds, and the stack that it's going to.
data Cranes<W: Word, n> { holding: [W; n], to: [W; n] }

// Not gaining a container is one tier less than gaining it, and keeping the top is one more than
// losing it. That way round, each is one masked instruction.
inline fn Weights.after_move<W: Word, n>(
  self,
  height_score: [W; n],
  passed_over: u64,
  keeps: u64,
) -> [W; n] {
  claim every k in 0..n {
    score = if has(passed_over, k) { height_score[k].minus(@height) } else { height_score[k] }
    result[k] == if has(keeps, k) { score.plus(@height) } else { score }
  }

  var row = copy height_score
  for k in 0..n {
    score = if has(passed_over, k) { height_score[k].minus(@height) } else { height_score[k] }
    row[k] = if has(keeps, k) { score.plus(@height) } else { score }
  }

  row
}

// Sets down the containers that are coming to this stack, and then lifts its top in the lanes where
// it has the wanted one. Returns the lanes where that one isn't in it afterward.
inline fn Stack.put_and_lift(
  edit self,
  weights: Weights<W>,
  cranes: Cranes<W, n>,
  wanted: [W; n],
  edit lifted: [W; n],
  needs_height: Bool,
) -> u64 {
  claim @number == old @number

  // Only the top container moves.
  claim every k in 0..n {
    every pile: Pile {
      key = wanted[k].number()
      if (old self).will_show(k, weights, cranes, pile)
          and wanted[k] != W.most
          and weights.can_skip_height(needs_height) {
        @shows(k, weights, pile.dug_for(key))
          and has(result, k) == not pile.dug_for(key).keys.has(key)
          and lifted[k].number()
            == if pile.keys.has(key) { pile.slot(0, 0) } else { (old lifted)[k].number() }
      }
    }
  }

  spec before = self
  passed_over = lanes_where<n>(k => cranes.to[k] != @number[k])
  var slots = [[W.most; n]; tiers + 1], above = cranes.holding
  for tier in 0..tiers {
    invariant above == if tier == 0 { cranes.holding } else { @slots[tier - 1] }
    invariant every row in 0..tiers + 1 {
      every k in 0..n {
        slots[row][k] == if row < tier { before.loaded(cranes, k, row) } else { W.most }
      }
    }

    was = @slots[tier]
    slots[tier] = blend(passed_over, was, above)
    above = was
  }

  undisturbed = lanes_where<n>(k => {
    var is_elsewhere = true
    for tier in 1..tiers { is_elsewhere = is_elsewhere & (slots[tier][k] != wanted[k]) }
    is_elsewhere
  })

  keeps = lanes_where<n>(k => has(undisturbed, k) & (slots[0][k] != wanted[k]))
  for tier in 0..tiers {
    invariant every row in 0..tier {
      every k in 0..n { @slots[row][k] == slots[row + Int(not has(keeps, k))][k] }
    }

    @slots[tier] = blend(keeps, slots[tier], slots[tier + 1])
  }

  lifted = blend(keeps, lifted, slots[0])
  if needs_height {
    @height_score = weights.after_move(@height_score, passed_over, keeps)
  }

  prove every k in 0..n {
    every pile: Pile {
      key = wanted[k].number()
      if before.will_show(k, weights, cranes, pile)
          and wanted[k] != W.most
          and weights.can_skip_height(needs_height) {
        @shows(k, weights, pile.dug_for(key))
          and has(undisturbed, k) == not pile.dug_for(key).keys.has(key)
          and lifted[k].number()
            == if pile.keys.has(key) { pile.slot(0, 0) } else { (old lifted)[k].number() }
      }
    }
  } by {
    prove every row in 0..tiers + 1 { slots[row][k].number() == pile.slot(row, W.most.number()) }
    finds_the_key(pile, wanted[k].number(), W.most.number())
    prove has(undisturbed, k) == not pile.below_top().keys.has(wanted[k].number())
    prove has(keeps, k) == not pile.keys.has(wanted[k].number())
    prove @height_score[k]
        == added(weights.base, weights.height, pile.dug_for(wanted[k].number()).keys.size) by {
      heights_step(weights.base, weights.height, pile.keys.size)
    }
  }

  undisturbed
}

// Sets down the cranes' containers, and then lifts the top off the stack that has the wanted one.
// Returns what was lifted, which is `wanted` if that isn't in the bay.
inline fn Bays.put_and_lift(
  edit self,
  count: StackCount,
  weights: Weights<W>,
  cranes: Cranes<W, n>,
  wanted: [W; n],
  needs_height: Bool,
) -> [W; n] {
  claim every at in 0..max_stacks { @stacks[at].number == (old self).stacks[at].number }
  claim every k in 0..n {
    every plan: Plan {
      if (old self).will_show(k, count, weights, cranes, plan.before)
          and plan.lifts(wanted[k])
          and weights.can_skip_height(needs_height) {
        @shows(k, count, weights, plan) and result[k].number() == plan.lifted
      }
    }
  }

  var lifted = copy wanted
  for at in 0..count {
    invariant every k in 0..n {
      every plan: Plan {
        if (old self).will_show(k, count, weights, cranes, plan.before)
            and plan.lifts(wanted[k])
            and weights.can_skip_height(needs_height) {
          @shows(k, at, weights, plan)
            and lifted[k].number()
              == if 0 <= plan.from < at { plan.lifted } else { wanted[k].number() }
        }
      }
    }

    @undisturbed[at] = @stacks[at].put_and_lift(weights, cranes, wanted, edit lifted, needs_height)
  }

  lifted
}

// Scores the stack in each lane. Where it's full, the score means nothing.
inline fn Stack.scores(
  self,
  weights: Weights<W>,
  due: Dues<W, n>,
  needs_count: Bool,
  needs_soonest: Bool,
  needs_high_word: Bool,
) -> Scores<W, n> {
  spec can_score = weights.game.shape.tiers == tiers
    and weights.can_do_with(needs_count, needs_soonest, needs_high_word)
  claim every k in 0..n {
    every pile: Pile {
      if can_score
          and @shows(k, weights, pile)
          and weights.can_weigh(pile, due.hour[k], due.key[k]) {
        weights.is_score(
          result.low[k],
          result.high[k],
          outlook(pile.containers, due.hour[k].number()),
        )
      }
    }
  }

  var score = copy @height_score

  // The last tier is vacant in any stack that can be chosen, so these two leave it out.
  if needs_count {
    for tier in 0..tiers - 1 {
      invariant every k in 0..n {
        score[k] == added(
          @height_score[k],
          weights.buried,
          buried_in_top(@column(k), tier, due.key[k].number()),
        )
      }

      score = weights.with_buried(score, @slots[tier], due.key)
    }
  }

  var timed = Scores { low: score, high: [W.modulo(0); n] }
  if needs_soonest {
    var soonest = copy @slots[0]
    for tier in 1..tiers - 1 {
      invariant every k in 0..n { soonest[k].number() == soonest_in_top(@column(k), tier) }

      soonest = lesser(soonest, @slots[tier])
    }

    timed = weights.with_timings(score, soonest, due, needs_high_word)
  }

  total = weights.unless_empty(timed, @slots[0])

  prove every k in 0..n {
    every pile: Pile {
      if can_score
          and @shows(k, weights, pile)
          and weights.can_weigh(pile, due.hour[k], due.key[k]) {
        weights.is_score(
          total.low[k],
          total.high[k],
          outlook(pile.containers, due.hour[k].number()),
        )
      }
    }
  } by {
    scores_exactly(weights, pile, @column(k), due.hour[k], due.key[k], needs_count, needs_soonest)
  }

  total
}

// Each lane's best stack so far.
data Best<W: Word, n> { stack: [W; n], score: Scores<W, n> }

// Takes the candidate in each lane where it's open and scores lower.
inline fn Best.consider(
  edit self,
  weights: Weights<W>,
  candidate: Best<W, n>,
  last_tier: [W; n],
  undisturbed: u64,
  needs_high_word: Bool,
) {
  claim every k in 0..n {
    was = (old self).worth(k, weights)
    if weights.fit() and needs_high_word == weights.needs_high_word and was <= weights.ceiling() {
      is_open = has(undisturbed, k) and last_tier[k] == W.most
      @lane(k)
        == if is_open and candidate.worth(k, weights) < was {
          candidate.lane(k)
        } else {
          (old self).lane(k)
        }
    }
  }

  for k in 0..n {
    (low, high) = (candidate.score.low[k], candidate.score.high[k])
    (best_low, best_high) = (@score.low[k], @score.high[k])
    var is_lower = low < best_low
    if needs_high_word {
      // This is a subtraction with a borrow.
      is_lower =
        high.is_below_signed(if is_lower { best_high.plus(W.modulo(1)) } else { best_high })
    }

    is_better = has(undisturbed, k) & (last_tier[k] == W.most) & is_lower
    @stack[k] = if is_better { candidate.stack[k] } else { @stack[k] }
    @score.low[k] = if is_better { low } else { best_low }
    @score.high[k] = if is_better { high } else { best_high }
  }
}

// Scores every stack, and returns each lane's best. This is all of the rule, and it can't see the
// tape, which holds the future.
inline fn Bays.choose(
  self,
  count: StackCount,
  weights: Weights<W>,
  container: [W; n],
  needs_count: Bool,
  needs_soonest: Bool,
  needs_high_word: Bool = false,
) -> [W; n] {
  spec can_choose = @is_numbered()
    and weights.fit()
    and weights.game.shape.tiers == tiers
    and weights.can_do_with(needs_count, needs_soonest, needs_high_word)

  // It's the model's choice, which comes from the bookings alone.
  claim every k in 0..n {
    every plan: Plan {
      if can_choose
          and @shows(k, count, weights, plan)
          and plan.places(container[k], count, weights) {
        is_stack(result[k], weights.game.destination(plan.lift))
      }
    }
  }

  due = weights.dues(container)

  // The best score starts above any real one. Its high word is one below the largest signed word,
  // since `consider` adds a borrow to it, which would wrap the largest around to the lowest.
  high = W.most.shifted_down(1).minus(W.modulo(1))
  var best = Best { stack: [W.most; n], score: Scores { low: [W.most; n], high: [high; n] } }
  for at in 0..count {
    invariant every k in 0..n {
      every plan: Plan {
        if can_choose
            and @shows(k, count, weights, plan)
            and plan.places(container[k], count, weights) {
          weights.is_best(best.lane(k), plan.lift, at)
        }
      }
    }

    spec before = best
    stack = @stacks[at]
    score = stack.scores(weights, due, needs_count, needs_soonest, needs_high_word)
    best.consider(
      weights,
      Best { stack: stack.number, score },
      stack.slots[tiers - 1],
      @undisturbed[at],
      needs_high_word,
    )
    prove every k in 0..n {
      every plan: Plan {
        if can_choose
            and @shows(k, count, weights, plan)
            and plan.places(container[k], count, weights) {
          weights.is_best(best.lane(k), plan.lift, at + 1)
        }
      }
    } by {
      is_weighable(weights, plan, container[k], count, at)
      prove stack.shows(k, weights, plan.rest[at])
      prove (stack.slots[tiers - 1][k] == W.most) == (plan.rest[at].keys.size < tiers)
      best_goes_on(
        weights,
        plan.lift,
        at,
        before.lane(k),
        (stack.number[k], score.low[k], score.high[k]),
      )
    }
  }

  best.stack
}
