// What it means to play one bay of a gate log, where a pickup and an arrival are separate events.
// The crane's moves are the same as in a drawn trial. The plain simulation is proved to follow it.
part of model

pub spec fn Game.handled(self, stacks: Stacks, event: Event) -> Stacks {
  container = event.container
  match event.kind {
    :pickup => @dug_out(stacks, container).stacks
    :arrival => with_top(stacks, @choice(stacks, container.booked, nowhere, stacks.size), container)
  }
}

pub spec fn extra_moves_for(stacks: Stacks, event: Event) -> Int {
  if event.kind is :pickup { spot_of(stacks, event.container.ticket).depth } else { 0 }
}

// The stacks after the first `done` events.
pub spec fn Game.log_stacks(self, events: [Event], done: Int) -> Stacks {
  if done <= 0 or done > events.size { return range_list(0, @shape.stacks).map(_ => []) }
  @handled(@log_stacks(events, done - 1), events[done - 1])
}

// The extra moves for the first `done` events.
pub spec fn Game.log_moves(self, events: [Event], done: Int) -> Int {
  claim result >= 0

  if done <= 0 or done > events.size { return 0 }
  @log_moves(events, done - 1) + extra_moves_for(@log_stacks(events, done - 1), events[done - 1])
}

// Those of them that were on one day.
pub spec fn Game.moves_on(self, day: Int, events: [Event], done: Int) -> Int {
  claim result >= 0

  if done <= 0 or done > events.size { return 0 }
  event = events[done - 1]
  moves = if event.day() == day { extra_moves_for(@log_stacks(events, done - 1), event) } else { 0 }
  @moves_on(day, events, done - 1) + moves
}

// The extra moves in some bays, from start to end.
pub spec fn Game.moves_in(self, bays: [History]) -> Int {
  bays.sum(each => @log_moves(each.events, each.events.size))
}

// No day has more extra moves than `worst`, which has `moves`, and no earlier day has as many.
pub spec fn Game.is_worst_day(self, worst: Int, moves: Int, events: [Event], done: Int) -> Bool {
  @moves_on(worst, events, done) == moves
    and every day: Size { @moves_on(day, events, done) + Int(day < worst) <= moves }
}

pub spec fn are_in_order(events: [Event]) -> Bool {
  every at in 1..events.size { events[at - 1].minute <= events[at].minute }
}

// How many more times a container has arrived than its truck has come.
pub spec fn balance(container: Container, events: [Event]) -> Int {
  events.count(event => event.container == container and event.kind is :arrival)
    - events.count(event => event.container == container and event.kind is :pickup)
}

// The moves so far depend neither on the trucks to come, nor on when the earlier ones came.
pub proof fn a_logs_future_is_hidden(game: Game, a: [Event], b: [Event], done: Int) {
  require 0 <= done <= min(a.size, b.size)
  require every at in 0..done {
    a[at].kind == b[at].kind and a[at].container == b[at].container
  }

  claim game.log_stacks(a, done) == game.log_stacks(b, done)

  if done > 0 { a_logs_future_is_hidden(game, a, b, done - 1) }
}
