// Why the model keeps every container.
part of model

pub spec fn has_distinct_tickets(stacks: Stacks) -> Bool {
  every ticket: Ticket { holders_in(stacks, ticket) <= 1 }
}

// With distinct tickets, the search for a container finds it where it is.
pub proof fn is_found(stacks: Stacks, at: Int, tier: Int) {
  require has_distinct_tickets(stacks) and 0 <= at < stacks.size and 0 <= tier < stacks[at].size
  claim spot_of(stacks, stacks[at][tier].ticket)
    == Spot { stack: at, depth: stacks[at].size - 1 - tier }

  ticket = stacks[at][tier].ticket
  prove holders_in(stacks, ticket) <= 1
}

// The containers that belong in the bay once the crane has set down what it lifts.
pub spec fn after_lift(stacks: Stacks, containers: [Container], arrival: Container) -> [Container] {
  if spot_of(stacks, arrival.ticket).depth > 0 { containers } else { admitted(containers, arrival) }
}

pub spec fn can_admit(shape: Shape, containers: [Container], arrival: Container) -> Bool {
  arrival.ticket <= containers.size <= shape.capacity() and arrival.ticket < shape.capacity()
}

pub proof fn lifting_keeps_all(
  shape: Shape,
  stacks: Stacks,
  containers: [Container],
  arrival: Container,
) {
  require has_exactly(shape, stacks, containers, nowhere) and can_admit(shape, containers, arrival)

  spec lifted = lift(stacks, arrival)
  spec next = after_lift(stacks, containers, arrival)
  claim (spot_of(stacks, arrival.ticket).stack == nowhere) == (arrival.ticket == containers.size)
  claim next.get(lifted.load.ticket) == lifted.load
  claim has_exactly(shape, lifted.stacks, next, lifted.load.ticket)

  prove every ticket: Ticket {
    holders_in(lifted.stacks, ticket) == Int(ticket < next.size and ticket != lifted.load.ticket)
  }

  prove holders_in(lifted.stacks, lifted.load.ticket) == 0
}

proof fn has_room(game: Game, lifted: Lift) {
  require lifted.stacks.size == game.shape.stacks
  require lifted.stacks.sum(stack => stack.size) < game.shape.capacity()
  require lifted.barred == nowhere
    or (0 <= lifted.barred < lifted.stacks.size and lifted.stacks[lifted.barred].size > 0)
  claim game.destination(lifted) != nowhere

  // If all the other stacks were full, they alone would hold `capacity - 1` containers.
  sum_without(lifted.stacks, max(lifted.barred, 0), stack => stack.size)
  prove any at in 0..lifted.stacks.size { game.is_open(lifted.stacks, at, lifted.barred) }
}

proof fn putting_keeps_all(
  shape: Shape,
  stacks: Stacks,
  containers: [Container],
  load: Container,
  to: Int,
) {
  require has_exactly(shape, stacks, containers, load.ticket)
    and containers.get(load.ticket) == load
  require 0 <= to < stacks.size and stacks[to].size < shape.tiers
  claim has_exactly(shape, with_top(stacks, to, load), containers, nowhere)
}

// An extra move leaves the wanted container one nearer the top.
pub proof fn digging_gets_closer(game: Game, stacks: Stacks, arrival: Container) {
  spec spot = spot_of(stacks, arrival.ticket)
  spec lifted = lift(stacks, arrival)
  spec next = with_top(lifted.stacks, game.destination(lifted), lifted.load)

  require spot.depth > 0 and has_distinct_tickets(next)

  claim spot_of(next, arrival.ticket) == Spot { stack: spot.stack, depth: spot.depth - 1 }

  is_found(next, spot.stack, stacks[spot.stack].size - 1 - spot.depth)
}

pub proof fn a_move_keeps_all(
  game: Game,
  stacks: Stacks,
  containers: [Container],
  arrival: Container,
) {
  require has_exactly(game.shape, stacks, containers, nowhere)
    and can_admit(game.shape, containers, arrival)

  spec lifted = lift(stacks, arrival)
  spec to = game.destination(lifted)
  claim to != nowhere
  claim has_exactly(
    game.shape,
    with_top(lifted.stacks, to, lifted.load),
    after_lift(stacks, containers, arrival),
    nowhere,
  )

  lifting_keeps_all(game.shape, stacks, containers, arrival)
  has_room(game, lifted)
  putting_keeps_all(
    game.shape,
    lifted.stacks,
    after_lift(stacks, containers, arrival),
    lifted.load,
    to,
  )
}

pub proof fn digging_keeps_all(
  game: Game,
  stacks: Stacks,
  containers: [Container],
  arrival: Container,
  moves: Int,
) {
  require has_exactly(game.shape, stacks, containers, nowhere)
    and can_admit(game.shape, containers, arrival)
  require 0 <= moves <= spot_of(stacks, arrival.ticket).depth
  claim has_exactly(game.shape, game.moved(stacks, arrival, moves), containers, nowhere)
  claim spot_of(game.moved(stacks, arrival, moves), arrival.ticket).depth
    == spot_of(stacks, arrival.ticket).depth - moves

  if moves > 0 {
    digging_keeps_all(game, stacks, containers, arrival, moves - 1)
    a_move_keeps_all(game, game.moved(stacks, arrival, moves - 1), containers, arrival)
    digging_gets_closer(game, game.moved(stacks, arrival, moves - 1), arrival)
  }
}

pub proof fn steps_keep_all(game: Game, steps: [Step], done: Int) {
  require has_tickets(steps, game.shape.capacity()) and 0 <= done <= steps.size
  claim has_exactly(game.shape, game.stacks(steps, done), present(steps, done), nowhere)
  claim present(steps, done).size <= game.shape.capacity()

  if done > 0 {
    steps_keep_all(game, steps, done - 1)
    (stacks, containers) = (game.stacks(steps, done - 1), present(steps, done - 1))
    arrival = steps[done - 1].arrival
    depth = spot_of(stacks, arrival.ticket).depth
    digging_keeps_all(game, stacks, containers, arrival, depth)
    a_move_keeps_all(game, game.moved(stacks, arrival, depth), containers, arrival)
  }
}

// Stacking the opening containers takes no extra moves.
pub proof fn opening_is_free(game: Game, trial: Trial, done: Int) {
  require 0 <= done <= trial.opening.size <= ticket_count
  claim game.count(steps_of(trial), done)
    == Count { is_counting: done > 0 and day_at(trial, done) > 0 }

  if done > 0 { opening_is_free(game, trial, done - 1) }
}

// A truck takes at most `max_depth` extra moves, and none is ever taken off the count.
pub proof fn counts_are_bounded(game: Game, steps: [Step], done: Int) {
  require has_tickets(steps, game.shape.capacity()) and 0 <= done <= steps.size
  claim game.count(steps, done).extra_moves <= max_depth * done

  if done > 0 {
    counts_are_bounded(game, steps, done - 1)
    steps_keep_all(game, steps, done - 1)
  }
}

pub proof fn counts_grow(game: Game, steps: [Step], done: Int, later: Int) {
  require 0 <= done <= later <= steps.size
  claim game.count(steps, done).extra_moves <= game.count(steps, later).extra_moves

  if done < later { counts_grow(game, steps, done, later - 1) }
}
