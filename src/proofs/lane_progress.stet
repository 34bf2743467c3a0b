// How far a lane has got in the model's play of a track, and what its next round has to do.
part of lanes

// A lane has played `done` steps, and made `moves` extra moves for the next.
spec data Progress { game: Game, tape: Tape, track: Track, done: Int = 0, moves: Int = 0 }

spec fn Progress.steps(self) -> [Step] { @tape.steps(@track) }
spec fn Progress.at(self) -> Int { @track.start + @done }
spec fn Progress.keys(self) -> [Int] { @tape.keys_after(@track, @done) }

// The extra moves that the next step takes in all.
spec fn Progress.depth(self) -> Int {
  step = @steps().get(@done) else return 0
  spot_of(@game.stacks(@steps(), @done), step.arrival.ticket).depth
}

spec fn Progress.is_valid(self) -> Bool {
  @tape.is_sound_track(@track)
    and @tape.most_containers <= @game.shape.capacity()
    and 0 <= @done <= @track.steps
    and 0 <= @moves <= @depth()
}

spec fn Progress.is_over(self) -> Bool { @done == @track.steps }
spec fn Progress.is_digging(self) -> Bool { @moves < @depth() }
spec fn Progress.in_second_part(self) -> Bool { @done >= @track.split() }

spec fn Progress.next(self) -> Progress {
  if @is_digging() {
    Progress { ..self, moves: @moves + 1 }
  } else {
    Progress { ..self, done: @done + 1, moves: 0 }
  }
}

spec fn Progress.count(self) -> Count {
  opaque

  @game.count(@steps(), @done).plus(@moves, @in_second_part())
}

spec fn Progress.stacks(self) -> Stacks {
  before = @game.stacks(@steps(), @done)
  step = @steps().get(@done) else return before
  @game.moved(before, step.arrival, @moves)
}

spec fn pile_of(stack: [Container], keys: [Int]) -> Pile {
  Pile { containers: stack, keys: stack.map(each => keys.get(each.ticket) else 0) }
}

spec fn piles_of(stacks: Stacks, keys: [Int]) -> [Pile] {
  stacks.map(stack => pile_of(stack, keys))
}

spec fn Progress.piles(self) -> [Pile] {
  opaque

  piles_of(@stacks(), @keys())
}

spec fn plan_for(
  stacks: Stacks,
  arrival: Container,
  keys: [Int],
  next_keys: [Int],
  wanted: Int,
) -> Plan {
  (before, lifted) = (piles_of(stacks, keys), lift(stacks, arrival))
  from = spot_of(stacks, arrival.ticket).stack
  Plan {
    before,
    from,
    lifted: if from == nowhere { wanted } else { before[from].slot(0, 0) },
    rest: piles_of(lifted.stacks, next_keys),
    load: next_keys.get(lifted.load.ticket) else 0,
    lift: lifted,
  }
}

spec fn Progress.plan(self) -> Plan {
  opaque

  arrival = @steps().get(@done)?.arrival else Container { ticket: 0, booked: 0 }
  plan_for(@stacks(), arrival, @keys(), @next().keys(), @tape.leaving(@at()))
}

// These piles are the plan's, with its load on top of the stack `to`.
spec fn Plan.leads_to(self, piles: [Pile], to: Int, tiers: Int) -> Bool {
  0 <= to < piles.size and piles.size == @rest.size and every at, pile in piles {
    pile.keys.size <= tiers
      and if at == to {
        pile.keys.last() == @load and pile.below_top() == @rest[at]
      } else {
        pile == @rest[at]
      }
  }
}

// The keys find the same container as the tickets do.
proof fn keys_find_it(
  shape: Shape,
  stacks: Stacks,
  containers: [Container],
  keys: [Int],
  ticket: Int,
  wanted: Int,
  at: Int,
) {
  require has_exactly(shape, stacks, containers, nowhere) and 0 <= at < stacks.size
  require keys.size == containers.size and tape.are_distinct(keys)
  require if 0 <= ticket < keys.size { keys[ticket] == wanted } else { not keys.has(wanted) }

  spec spot = spot_of(stacks, ticket)
  claim every tier, key in pile_of(stacks[at], keys).keys {
    (key == wanted) == (at == spot.stack and tier == stacks[at].size - 1 - spot.depth)
  }

  prove every tier, each in stacks[at] {
    (each.ticket == ticket) == (at == spot.stack and tier == stacks[at].size - 1 - spot.depth)
  } by {
    model.is_found(stacks, at, tier)
  }
}

proof fn plan_digs(
  shape: Shape,
  stacks: Stacks,
  containers: [Container],
  arrival: Container,
  keys: [Int],
  next_keys: [Int],
  wanted: Int,
) {
  spec depth = spot_of(stacks, arrival.ticket).depth

  require has_exactly(shape, stacks, containers, nowhere)
    and model.can_admit(shape, containers, arrival)
  require keys.size == containers.size and tape.are_distinct(keys)
  require if arrival.ticket < keys.size {
    keys[arrival.ticket] == wanted
  } else {
    not keys.has(wanted)
  }

  require every ticket, key in keys {
    (depth == 0 and ticket == arrival.ticket) or next_keys.get(ticket) == key
  }

  spec plan = plan_for(stacks, arrival, keys, next_keys, wanted)
  claim plan.digs_for(wanted) and (plan.lifted == wanted) == (depth == 0)
  claim depth == 0 or plan.load == plan.lifted

  prove every at in 0..stacks.size {
    plan.before[at].keys.has(wanted) == (at == plan.from)
      and plan.rest[at] == plan.before[at].dug_for(wanted)
      and plan.rest[at].keys.has(wanted) == (at == plan.lift.barred)
  } by {
    keys_find_it(shape, stacks, containers, keys, arrival.ticket, wanted, at)
    prove every each in plan.lift.stacks[at] {
      each.ticket < keys.size and (depth > 0 or each.ticket != arrival.ticket)
    }

    prove plan.rest[at].keys == pile_of(plan.lift.stacks[at], keys).keys
  }

  if plan.from != nowhere {
    keys_find_it(shape, stacks, containers, keys, arrival.ticket, wanted, plan.from)
  }
}

proof fn plan_places(game: Game, tape: Tape, plan: Plan, containers: [Container], keys: [Int]) {
  spec load = plan.lift.load

  require has_exactly(game.shape, plan.lift.stacks, containers, load.ticket)
    and containers.get(load.ticket) == load
  require keys.size == containers.size and tape.are_within_span(keys)
  require every ticket, key in keys {
    0 <= key <= tape.width.key_mask and containers[ticket].booked == key >> tape.tie_bits
  }

  require plan.rest == piles_of(plan.lift.stacks, keys) and plan.load == keys[load.ticket]

  claim plan.can_place(game, tape)

  prove every stack in plan.lift.stacks {
    every each in stack {
      each.ticket < keys.size
        and each.booked == keys[each.ticket] >> tape.tie_bits
        and (each.booked - load.booked).abs() <= tape.span
    }
  }
}

proof fn plan_leads_on(game: Game, plan: Plan, keys: [Int]) {
  spec to = game.destination(plan.lift)

  require to != nowhere and every stack in plan.lift.stacks { stack.size <= game.shape.tiers }
  require plan.rest == piles_of(plan.lift.stacks, keys)
    and keys.get(plan.lift.load.ticket) == plan.load

  claim plan.leads_to(
    piles_of(model.with_top(plan.lift.stacks, to, plan.lift.load), keys),
    to,
    game.shape.tiers,
  )
}

// The bay of a lane that's partway through a sound track has all that it should.
proof fn stacks_are_whole(now: Progress) {
  require now.is_valid() and not now.is_over()

  spec arrival = now.steps()[now.done].arrival
  spec containers = model.present(now.steps(), now.done)
  spec lifted = lift(now.stacks(), arrival)
  claim has_exactly(now.game.shape, now.stacks(), containers, nowhere)
  claim model.can_admit(now.game.shape, containers, arrival)
  claim spot_of(now.stacks(), arrival.ticket).depth == now.depth() - now.moves
  claim model.after_lift(now.stacks(), containers, arrival)
    == model.present(now.steps(), now.next().done)
  claim now.next().stacks()
    == model.with_top(lifted.stacks, now.game.destination(lifted), lifted.load)

  tape.has_its_tickets(now.tape, now.track, now.game.shape.capacity())
  model.steps_keep_all(now.game, now.steps(), now.done)
  model.digging_keeps_all(
    now.game,
    now.game.stacks(now.steps(), now.done),
    containers,
    arrival,
    now.moves,
  )
  prove now.next().stacks()
    == now.game.moved(now.game.stacks(now.steps(), now.done), arrival, now.moves + 1)
}

proof fn plan_is_right(now: Progress) {
  require now.is_valid() and not now.is_over()

  spec plan = now.plan()
  spec wanted = now.tape.leaving(now.at())
  claim plan.before == now.piles() and plan.digs_for(wanted) and plan.can_place(now.game, now.tape)
  claim (plan.lifted == wanted) == not now.is_digging()
  claim plan.load == if now.is_digging() { plan.lifted } else { now.tape.key(now.at()) }
  claim plan.leads_to(now.next().piles(), now.game.destination(plan.lift), now.game.shape.tiers)

  stacks_are_whole(now)
  (arrival, containers) = (now.steps()[now.done].arrival, model.present(now.steps(), now.done))
  tape.keys_match(now.tape, now.track, now.done)
  tape.keys_match(now.tape, now.track, now.next().done)
  tape.step_is_read(now.tape, now.track, now.done)
  model.lifting_keeps_all(now.game.shape, now.stacks(), containers, arrival)
  model.a_move_keeps_all(now.game, now.stacks(), containers, arrival)
  plan_digs(
    now.game.shape,
    now.stacks(),
    containers,
    arrival,
    now.keys(),
    now.next().keys(),
    wanted,
  )
  plan_places(
    now.game,
    now.tape,
    plan,
    model.present(now.steps(), now.next().done),
    now.next().keys(),
  )
  plan_leads_on(now.game, plan, now.next().keys())
}

// A count never passes the trial's own, nor `max_depth` for each step.
proof fn count_is_bounded(now: Progress) {
  require now.is_valid()

  spec count = now.count()
  claim 0
    <= count.today
    <= count.worst_day
    <= count.extra_moves
    <= now.game.extra_moves(now.steps())
  claim 0 <= count.second_part <= count.extra_moves <= max_depth * now.track.steps
  claim not now.is_over() or count == now.game.count(now.steps(), now.track.steps)

  tape.has_its_tickets(now.tape, now.track, now.game.shape.capacity())
  model.counts_are_bounded(now.game, now.steps(), now.track.steps)
  if not now.is_over() {
    model.counts_grow(now.game, now.steps(), now.done + 1, now.track.steps)
  }
}

proof fn progress_goes_on(now: Progress) {
  require now.is_valid() and not now.is_over()

  spec next = now.next()
  spec arriving = now.tape.arriving(now.at())
  claim next.is_valid()
    and now.tape.leaving(now.at()) <= now.tape.width.mark()
    and arriving < now.tape.width.trial_ends()
  claim next.tape.arriving(next.at()) <= now.tape.width.trial_ends()
  claim next.is_over() == (next.tape.arriving(next.at()) == now.tape.width.trial_ends())
  claim next.count()
    == if now.is_digging() {
      now.count().plus(1, now.in_second_part())
    } else if arriving > now.tape.width.key_mask {
      now.count().next_day()
    } else {
      now.count()
    }

  tape.step_is_read(now.tape, now.track, now.done)
  if not next.is_over() { tape.step_is_read(now.tape, now.track, next.done) }
}

spec fn Reader.has_read_ahead(self, k: Int, tape: Tape) -> Bool {
  0 <= k < n
    and @next_wanted[k] == W.low_bits_of(tape.leaving(@next_at[k]))
    and @next_arriving[k] == W.low_bits_of(tape.arriving(@next_at[k]))
}

spec fn Reader.is_at(self, k: Int, tape: Tape, at: Int) -> Bool {
  @has_read_ahead(k, tape)
    and @next_at[k] == at + 1
    and @wanted[k] == W.low_bits_of(tape.leaving(at))
    and @arriving[k] == W.low_bits_of(tape.arriving(at))
}

spec fn Counts.of(self, k: Int) -> Count {
  require 0 <= k < n

  Count {
    is_counting: @per_move[k].number() == 1,
    extra_moves: @extra_moves[k].number(),
    second_part: @second_part[k].number(),
    today: @today[k].number(),
    worst_day: @worst_day[k].number(),
  }
}

spec fn Counts.show(self, k: Int, count: Count) -> Bool {
  0 <= k < n and @per_move[k].number() <= 1 and @of(k) == count
}

// These lanes are wide enough for the weights' tape and its counts, and have code for the weights.
spec fn suits<W: Word, C: Word, n>(weights: Weights<W>) -> Bool {
  weights.fit()
    and max_depth * weights.tape.width.max_steps <= C.most.number()
    and weights.tape.width.trial_ends() <= W.most.number()
    and (n == wide_lanes or weights.tape.width is not :wide)
    and (n == narrow_lanes or not weights.needs_high_word)
    and (n != ticket_lanes or not (weights.needs_count or weights.needs_soonest))
}

spec fn Lanes.are_set_up(self, tape: Tape) -> Bool {
  @bays.is_numbered()
    and @key_mask == W.low_bits_of(tape.width.key_mask)
    and @trial_ends == W.low_bits_of(tape.width.trial_ends())
}

// Lane `k` has the model's bay and count at this point of a track.
spec fn Lanes.is_at(self, k: Int, weights: Weights<W>, now: Progress) -> Bool {
  opaque

  claim if result {
    now.is_valid()
      and now.game == weights.game
      and now.tape == weights.tape
      and @counts.show(k, now.count())
  }

  now.is_valid()
    and now.game == weights.game
    and now.tape == weights.tape
    and @bays.will_show(k, now.game.shape.stacks, weights, @cranes, now.piles())
    and @reader.is_at(k, now.tape, now.at())
    and @split_at[k] == now.track.start + now.track.split()
    and @counts.show(k, now.count())
}

spec fn Progress.is_start(self, game: Game, tape: Tape, track: Track) -> Bool {
  self == Progress { game, tape, track } and @is_valid()
}

spec fn Stack.is_empty_in(self, k: Int, weights: Weights<W>) -> Bool {
  0 <= k < n
    and @height_score[k] == weights.base
    and every tier in 0..tiers { @slots[tier][k] == W.most }
}

spec fn Stack.differs_only_in(self, lane: Int, other: Stack<W, tiers, n>) -> Bool {
  (every k in 0..n { k == lane or @height_score[k] == other.height_score[k] })
    and every tier in 0..tiers {
      every k in 0..n { k == lane or @slots[tier][k] == other.slots[tier][k] }
    }
}

proof fn begins_empty(now: Progress) {
  require now.done == 0 and now.moves == 0
  claim now.count() == Count {} and now.piles().size == now.game.shape.stacks and now.depth() >= 0
  claim every pile in now.piles() { pile.keys.is_empty() }
}

// The weights' own rules, out of all that `fit` says.
proof fn heights_are_known<W: Word>(weights: Weights<W>) {
  require weights.fit()
  claim weights.can_skip_height(weights.needs_height)
}
