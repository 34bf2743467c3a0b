// Why a lane lifts the container that the model does, and chooses the same stack for its load.
part of lanes

spec fn Pile.below_top(self) -> Pile {
  Pile {
    containers: @containers[..max(@containers.size - 1, 0)],
    keys: @keys[..max(@keys.size - 1, 0)],
  }
}

spec fn Pile.dug_for(self, wanted: Int) -> Pile {
  if @keys.has(wanted) { @below_top() } else { self }
}

// What a slot holds once the lane's crane has set down its load.
spec fn Stack.loaded(self, cranes: Cranes<W, n>, k: Int, tier: Int) -> W {
  require 0 <= k < n and 0 <= tier < tiers

  if cranes.to[k] != @number[k] { return @slots[tier][k] }
  if tier == 0 { cranes.holding[k] } else { @slots[tier - 1][k] }
}

// In lane `k`, the stack has just these keys once the crane has set down its load.
spec fn Stack.will_show(
  self,
  k: Int,
  weights: Weights<W>,
  cranes: Cranes<W, n>,
  pile: Pile,
) -> Bool {
  0 <= k < n
    and pile.keys.size <= tiers
    and if cranes.to[k] == @number[k] {
      pile.keys.last() == cranes.holding[k].number() and @shows(k, weights, pile.below_top())
    } else {
      @shows(k, weights, pile)
    }
}

spec fn Weights.can_skip_height(self, needs_height: Bool) -> Bool {
  needs_height or @height == W.modulo(0)
}

proof fn finds_the_key(pile: Pile, key: Int, vacant: Int) {
  require key != vacant
  claim pile.below_top().keys.has(key)
    == any tier in 1..pile.keys.size { pile.slot(tier, vacant) == key }
  claim pile.keys.has(key) == (pile.slot(0, vacant) == key or pile.below_top().keys.has(key))
}

proof fn heights_step<W: Word>(base: W, each: W, height: Int) {
  claim if height > 0 {
    added(base, each, height) == added(base, each, height - 1).plus(each)
      and added(base, each, height).minus(each) == added(base, each, height - 1)
  }

  claim added(base, each, height).minus(each).plus(each) == added(base, each, height)
}

// A move of the model, with the keys that a lane has for it.
spec data Plan {
  before: List<Pile>,
  from: Int,    // The stack that has the wanted key.
  lifted: Int,  // Its top key, or the wanted one if there's no such stack.
  rest: List<Pile>,
  load: Int,
  lift: Lift,
}

// The plan's first half is the digging for this key.
spec fn Plan.lifts<W: Word>(self, wanted: W) -> Bool {
  wanted != W.most and @digs_for(wanted.number())
}

spec fn Plan.digs_for(self, key: Int) -> Bool {
  @rest.size == @before.size
    and @lifted == (if 0 <= @from < @before.size { @before[@from].slot(0, 0) } else { key })
    and every at, pile in @before {
      pile.keys.has(key) == (at == @from)
        and @rest[at] == pile.dug_for(key)
        and @rest[at].keys.has(key) == (at == @lift.barred)
    }
}

// Its second half is the placing of this key.
spec fn Plan.places<W: Word>(self, load: W, count: Int, weights: Weights<W>) -> Bool {
  load.number() == @load and @rest.size == count and @can_place(weights.game, weights.tape)
}

spec fn Plan.can_place(self, game: Game, tape: Tape) -> Bool {
  opaque

  claim if result { @lift.stacks.size == @rest.size }

  due = @lift.load.booked + game.rule.margin
  0 <= @load <= tape.width.key_mask
    and @load >> tape.tie_bits == @lift.load.booked
    and @lift.stacks.size == @rest.size
    and every at, pile in @rest {
      pile.containers == @lift.stacks[at]
        and pile.is_keyed(tape)
        and (pile.keys.size >= game.shape.tiers
          or is_possible(
            outlook(pile.containers, due),
            game.rule.margin,
            game.shape.tiers,
            tape.span,
          ))
    }
}

spec fn Bays.is_numbered(self) -> Bool {
  every at in 0..max_stacks {
    every k in 0..n { @stacks[at].number[k].number() == at }
  }
}

spec fn Bays.will_show(
  self,
  k: Int,
  count: StackCount,
  weights: Weights<W>,
  cranes: Cranes<W, n>,
  piles: [Pile],
) -> Bool {
  piles.size == count
    and every at in 0..count { @stacks[at].will_show(k, weights, cranes, piles[at]) }
}

// In lane `k`, the first `among` stacks are as the plan's lift leaves them.
spec fn Bays.shows(self, k: Int, among: Int, weights: Weights<W>, plan: Plan) -> Bool {
  0 <= k < n and among <= min(plan.rest.size, max_stacks) and every at in 0..among {
    @stacks[at].shows(k, weights, plan.rest[at])
      and has(@undisturbed[at], k) == (at != plan.lift.barred)
  }
}

spec fn Best.lane(self, k: Int) -> (W, W, W) {
  require 0 <= k < n

  (@stack[k], @score.low[k], @score.high[k])
}

spec fn Best.worth(self, k: Int, weights: Weights<W>) -> Int {
  require 0 <= k < n

  weights.worth(@score.low[k], @score.high[k])
}

spec fn is_stack<W: Word>(word: W, at: Int) -> Bool {
  if at == nowhere { word == W.most } else { word.number() == at }
}

// The model's choice out of the first `among` stacks, and its score.
spec fn Weights.is_best(self, best: (W, W, W), lift: Lift, among: Int) -> Bool {
  at = @game.choice(lift.stacks, lift.load.booked, lift.barred, among)
  is_stack(best.0, at)
    and if at == nowhere {
      @worth(best.1, best.2) == @ceiling()
    } else {
      @is_score(best.1, best.2, outlook(lift.stacks[at], lift.load.booked + @game.rule.margin))
    }
}

proof fn is_weighable<W: Word>(weights: Weights<W>, plan: Plan, load: W, count: Int, at: Int) {
  require weights.fit() and plan.places(load, count, weights) and 0 <= at < count

  spec due = weights.due(load)
  spec pile = plan.rest[at]
  claim due.0.number() == plan.lift.load.booked + weights.game.rule.margin
  claim pile.containers == plan.lift.stacks[at] and pile.keys.size == pile.containers.size
  claim every key in pile.keys { key < W.most.number() }
  claim pile.keys.size >= weights.game.shape.tiers or weights.can_weigh(pile, due.0, due.1)
}

proof fn best_goes_on<W: Word>(
  weights: Weights<W>,
  lift: Lift,
  at: Int,
  best: (W, W, W),
  candidate: (W, W, W),
) {
  spec is_open = weights.game.is_open(lift.stacks, at, lift.barred)

  require 0 <= at < lift.stacks.size
    and weights.is_best(best, lift, at)
    and candidate.0.number() == at
  require not is_open
    or weights.is_score(
      candidate.1,
      candidate.2,
      outlook(lift.stacks[at], lift.load.booked + weights.game.rule.margin),
    )

  spec is_better =
    is_open and weights.worth(candidate.1, candidate.2) < weights.worth(best.1, best.2)
  claim weights.is_best(if is_better { candidate } else { best }, lift, at + 1)
}
