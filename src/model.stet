// What it means to play a trial, one move of the crane at a time. Nothing here runs. The plain
// simulation and the lanes are each proved to follow it.
import ./bay { Container, Shape, Ticket, holders_in, max_depth, ticket_count }
import ./history { Event, History }
import ./rule { Rule }
import ./trial { Cost, Trial, minutes_per_day }

part log_model, proofs/model

pub spec data Game { shape: Shape, rule: Rule }

// Each stack is listed from the ground up.
pub type Stacks = List<List<Container>>

// Stands for a stack's number where there's no such stack.
pub const nowhere = -1

pub spec fn Game.is_open(self, stacks: Stacks, at: Int, barred: Int) -> Bool {
  0 <= at < stacks.size and stacks[at].size < @shape.tiers and at != barred
}

// The first of the lowest-scoring open stacks, out of the leftmost `among`. A rule is told nothing
// of a container but its booking.
pub spec fn Game.choice(self, stacks: Stacks, booked: Int, barred: Int, among: Int) -> Int {
  claim result == nowhere or (result < among and @is_open(stacks, result, barred))
  claim every at in 0..among {
    if @is_open(stacks, at, barred) {
      result != nowhere
        and @rule.score_for(stacks[result], booked) + Int(at < result)
          <= @rule.score_for(stacks[at], booked)
    }
  }

  if among <= 0 { return nowhere }
  (best, at) = (@choice(stacks, booked, barred, among - 1), among - 1)
  if not @is_open(stacks, at, barred) { return best }
  if best == nowhere { return at }
  if @rule.score_for(stacks[at], booked) < @rule.score_for(stacks[best], booked) {
    at
  } else {
    best
  }
}

pub spec fn with_top(stacks: Stacks, at: Int, container: Container) -> Stacks {
  if 0 <= at < stacks.size { stacks.with_item_at(at, stacks[at] + [container]) } else { stacks }
}

pub spec fn without_top(stacks: Stacks, at: Int) -> Stacks {
  if not (0 <= at < stacks.size) or stacks[at].is_empty() { return stacks }
  stacks.with_item_at(at, stacks[at][..stacks[at].size - 1])
}

// Where a container is, and how many are above it.
pub spec data Spot { stack: Int, depth: Int }

pub spec fn spot_of(stacks: Stacks, ticket: Int) -> Spot {
  opaque

  claim if result.stack == nowhere {
    result.depth == 0 and every stack in stacks {
      every each in stack { each.ticket != ticket }
    }
  } else {
    0 <= result.stack < stacks.size
      and 0 <= result.depth < stacks[result.stack].size
      and stacks[result.stack][stacks[result.stack].size - 1 - result.depth].ticket == ticket
  }

  stack = stacks.find_where(all => all.any(each => each.ticket == ticket))
    else return Spot { stack: nowhere, depth: 0 }
  tier = stacks[stack].find_where(each => each.ticket == ticket) else never
  Spot { stack, depth: stacks[stack].size - 1 - tier }
}

// Halfway through a move: the stacks, what the crane is about to set down, and where it may not.
pub spec data Lift { stacks: Stacks, load: Container, barred: Int }

// The crane lifts the top off the stack that has the arrival's ticket. That's either in the way, or
// else it leaves and the arrival takes its place. An opening container's ticket isn't in the bay.
pub spec fn lift(stacks: Stacks, arrival: Container) -> Lift {
  spot = spot_of(stacks, arrival.ticket)
  rest = without_top(stacks, spot.stack)
  if spot.depth == 0 { return Lift { stacks: rest, load: arrival, barred: nowhere } }
  from = stacks[spot.stack]
  Lift { stacks: rest, load: from[from.size - 1], barred: spot.stack }
}

pub spec fn Game.destination(self, lifted: Lift) -> Int {
  @choice(lifted.stacks, lifted.load.booked, lifted.barred, lifted.stacks.size)
}

// The stacks after some of the moves for one truck. A move takes off at most one top container, and
// sets one down on top of a stack.
pub spec fn Game.moved(self, stacks: Stacks, arrival: Container, moves: Int) -> Stacks {
  if moves <= 0 { return stacks }
  lifted = lift(@moved(stacks, arrival, moves - 1), arrival)
  with_top(lifted.stacks, @destination(lifted), lifted.load)
}

// A truck takes an extra move for each container above its own, and then one more.
pub spec fn Game.served(self, stacks: Stacks, arrival: Container) -> Stacks {
  @moved(stacks, arrival, spot_of(stacks, arrival.ticket).depth + 1)
}

// Halfway through a truck's last move: its container has left, and the arrival isn't yet stacked.
pub spec fn Game.dug_out(self, stacks: Stacks, arrival: Container) -> Lift {
  lift(@moved(stacks, arrival, spot_of(stacks, arrival.ticket).depth), arrival)
}

// A container arrives, once any that had its ticket has left. A day that counts may begin after it.
pub spec data Step { arrival: Container, day_ends: Bool, in_second_part: Bool }

// The two differ in nothing but their bookings.
pub spec fn have_same_trucks(a: [Step], b: [Step]) -> Bool {
  a.size == b.size and every at, step in a {
    step.arrival.ticket == b[at].arrival.ticket
      and step.day_ends == b[at].day_ends
      and step.in_second_part == b[at].in_second_part
  }
}

// The stacks after the first `done` steps.
pub spec fn Game.stacks(self, steps: [Step], done: Int) -> Stacks {
  if done <= 0 or done > steps.size { return range_list(0, @shape.stacks).map(_ => []) }
  @served(@stacks(steps, done - 1), steps[done - 1].arrival)
}

// Extra moves are counted once the warm-up has ended.
pub spec data Count {
  is_counting: Bool = false,
  extra_moves: Int = 0,
  second_part: Int = 0,  // Those of the extra moves that were for the second part's trucks.
  today: Int = 0,
  worst_day: Int = 0,
}

pub spec fn Count.plus(self, moves: Int, in_second_part: Bool) -> Count {
  if not @is_counting { return self }
  today = @today + moves
  second_part = @second_part + if in_second_part { moves } else { 0 }
  Count {
    ..self,
    extra_moves: @extra_moves + moves,
    second_part,
    today,
    worst_day: max(@worst_day, today),
  }
}

pub spec fn Count.next_day(self) -> Count { Count { ..self, is_counting: true, today: 0 } }

// The count after the first `done` steps.
pub spec fn Game.count(self, steps: [Step], done: Int) -> Count {
  claim 0 <= result.today <= result.worst_day <= result.extra_moves
  claim 0 <= result.second_part <= result.extra_moves

  if done <= 0 or done > steps.size { return Count {} }
  step = steps[done - 1]
  moves = spot_of(@stacks(steps, done - 1), step.arrival.ticket).depth
  count = @count(steps, done - 1).plus(moves, step.in_second_part)
  if step.day_ends { count.next_day() } else { count }
}

pub spec fn Game.extra_moves(self, steps: [Step]) -> Int { @count(steps, steps.size).extra_moves }

pub spec fn Game.costs(self, steps: [Step], cost: Cost) -> Bool {
  count = @count(steps, steps.size)
  cost.extra_moves == count.extra_moves
    and cost.second_part_moves == count.second_part
    and cost.worst_day_moves == count.worst_day
}

// The day of a trial's step, which is 0 in the warm-up.
pub spec fn day_at(trial: Trial, at: Int) -> Int {
  visit = trial.visits.get(at - trial.opening.size) else return 0
  max(visit.minute / minutes_per_day + 1 - trial.warm_up_days, 0)
}

pub spec fn arrival_at(trial: Trial, at: Int) -> Container {
  require 0 <= at < trial.opening.size + trial.visits.size and trial.opening.size <= ticket_count

  if at < trial.opening.size { return Container { ticket: at, booked: trial.opening[at] } }
  visit = trial.visits[at - trial.opening.size]
  Container { ticket: visit.ticket, booked: visit.next_booked }
}

// A trial's opening containers, and then its visits. All that's left of the trucks' real times is
// their order, and where the days and the first part end.
pub spec fn steps_of(trial: Trial) -> [Step] {
  require trial.opening.size <= ticket_count

  range_list(0, trial.opening.size + trial.visits.size).map(at => Step {
    arrival: arrival_at(trial, at),
    day_ends: day_at(trial, at + 1) > day_at(trial, at),
    in_second_part: day_at(trial, at) > trial.first_part_days,
  })
}

// The containers that should be in the bay, by ticket, once this one has come in.
pub spec fn admitted(containers: [Container], arrival: Container) -> [Container] {
  if arrival.ticket >= containers.size { return containers + [arrival] }
  containers.with_item_at(arrival.ticket, arrival)
}

// The containers that have arrived and not left, by ticket, after the first `done` steps.
pub spec fn present(steps: [Step], done: Int) -> [Container] {
  if done <= 0 or done > steps.size { return [] }
  admitted(present(steps, done - 1), steps[done - 1].arrival)
}

// No two of their bookings are further apart than `span`.
pub spec fn are_within(containers: [Container], span: Int) -> Bool {
  every a in containers {
    every b in containers { a.booked - b.booked <= span }
  }
}

// Tickets are given out in order, and to no more than `most` containers.
pub spec fn has_tickets(steps: [Step], most: Int) -> Bool {
  every at, step in steps {
    step.arrival.ticket <= present(steps, at).size and step.arrival.ticket < most
  }
}

// The bay has each of these containers once and no others, and no stack is above the limit. It
// lacks only the one whose ticket is `out`, if any.
pub spec fn has_exactly(shape: Shape, stacks: Stacks, containers: [Container], out: Int) -> Bool {
  stacks.size == shape.stacks
    and (every stack in stacks { stack.size <= shape.tiers })
    and (every stack in stacks {
      every each in stack { containers.get(each.ticket) == each }
    })
    and (every ticket: Ticket {
      holders_in(stacks, ticket) == Int(ticket < containers.size and ticket != out)
    })
    and stacks.sum(stack => stack.size) == containers.size - Int(out != nowhere)
}

// After any truck, and after each extra move for the next, no container is lost or doubled, and no
// stack is too high.
pub proof fn nothing_is_lost(game: Game, steps: [Step], done: Int, moves: Int) {
  require has_tickets(steps, game.shape.capacity()) and 0 <= done <= steps.size
  claim has_exactly(game.shape, game.stacks(steps, done), present(steps, done), nowhere)
  claim if done < steps.size {
    (stacks, arrival) = (game.stacks(steps, done), steps[done].arrival)
    if 0 <= moves <= spot_of(stacks, arrival.ticket).depth {
      has_exactly(game.shape, game.moved(stacks, arrival, moves), present(steps, done), nowhere)
    }
  }

  steps_keep_all(game, steps, done)
  if done < steps.size
      and 0 <= moves <= spot_of(game.stacks(steps, done), steps[done].arrival.ticket).depth {
    digging_keeps_all(
      game,
      game.stacks(steps, done),
      present(steps, done),
      steps[done].arrival,
      moves,
    )
  }
}

// The moves so far don't depend on the trucks to come.
pub proof fn the_future_is_hidden(game: Game, a: [Step], b: [Step], done: Int) {
  require 0 <= done <= min(a.size, b.size)
  require every at in 0..done { a[at].arrival == b[at].arrival }
  claim game.stacks(a, done) == game.stacks(b, done)

  if done > 0 { the_future_is_hidden(game, a, b, done - 1) }
}
