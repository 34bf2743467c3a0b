// The plain simulation, which plays one bay a move at a time. It gives all of a log's counts, and
// the moves of every replay. The lanes, which count drawn trials, are checked against it, so it
// must share no logic with them.
import ./bay { Bay, Container, Shape, Ticket, has_room_somewhere }
import ./history { Event }
import ./model { Game, Lift, arrival_at, day_at, nowhere, spot_of, steps_of, with_top }
import ./rule { Rule }
import ./trial { Cost, Outcome, Trial }

// An extra move takes a container off the one that a truck has come for.
pub data ExtraMove { container: Container, to: Size }

// All that the crane did to hand over one container, in order. It was all from stack `from`.
pub data Pickup { from: Size, extra_moves: List<ExtraMove>, container: Container }

// A pickup, and where the arrival that followed it was stacked.
pub data Service { pickup: Pickup, arrival_to: Size }

fn place(edit bay: Bay, rule: Rule, container: Container, barred: Size?) -> Size {
  proved require bay.size() < bay.shape.capacity() and bay.holders(container.ticket) == 0
  proved require if barred is some(stack) {
    stack < bay.stacks.size and not bay.stacks[stack].is_empty()
  }

  claim bay.shape == (old bay).shape and bay.size() == (old bay).size() + 1
  claim result == Game { shape: bay.shape, rule }.choice(
    (old bay).stacks,
    container.booked,
    barred else nowhere,
    bay.stacks.size,
  )
  claim bay.stacks == with_top((old bay).stacks, result, container)
  claim if barred is some(stack) { bay.stacks[stack] == (old bay).stacks[stack] }
  claim every each: Container {
    bay.copies(each) == (old bay).copies(each) + Int(each == container)
  }

  claim every ticket: Ticket {
    bay.holders(ticket) == (old bay).holders(ticket) + Int(ticket == container.ticket)
  }

  choice = rule.choose(bay, container, barred)

  // The crane is never left holding a container, so the panic below can't happen.
  prove choice is not none by { has_room_somewhere(bay, barred) }
  stack = choice else panic("it's proved that there's room")
  bay.put(stack, container)
  stack
}

// Digs out the container that has `ticket`, and hands it over. It isn't told the time, or anything
// of the trucks to come.
pub fn pick_up(edit bay: Bay, rule: Rule, ticket: Ticket) -> Pickup {
  require bay.size() <= bay.shape.capacity()
  claim bay.shape == (old bay).shape and bay.size() == (old bay).size() - 1

  // It makes the model's moves, which are the same whatever arrives next.
  spec game = Game { shape: (old bay).shape, rule }
  spec spot = spot_of((old bay).stacks, ticket)
  claim result.extra_moves.size == spot.depth
  claim every next: Container {
    if next.ticket == ticket {
      game.dug_out((old bay).stacks, next)
        == Lift { stacks: bay.stacks, load: next, barred: nowhere }
    }
  }

  // The truck leaves with the only container that has its ticket.
  claim result.container.ticket == ticket and (old bay).holders(ticket) == 1
  claim every each: Ticket {
    bay.holders(each) == (old bay).holders(each) - Int(each == ticket)
  }

  // No other is lost or doubled.
  claim every each: Container {
    bay.copies(each) == (old bay).copies(each) - Int(each == result.container)
  }

  from = bay.stack_of(ticket) else panic("a truck comes only for a container that's in the bay")

  var extra_moves = List<ExtraMove>()
  loop {
    invariant every each: Container { bay.copies(each) == (old bay).copies(each) }
    invariant every each: Ticket { bay.holders(each) == (old bay).holders(each) }
    invariant every next: Container {
      if next.ticket == ticket {
        bay.stacks == game.moved((old bay).stacks, next, extra_moves.size)
      }
    }

    invariant spot_of(bay.stacks, ticket).stack == from
      and spot_of(bay.stacks, ticket).depth == spot.depth - extra_moves.size
    decreases bay.stacks[from].size

    spec before = bay.stacks
    proof model.is_found(before, from, before[from].size - 1)
    container = bay.lift(from)
    prove bay.stacks == model.without_top(before, from)
    if container.ticket == ticket { return Pickup { from, extra_moves, container } }
    extra_moves.push(ExtraMove { container, to: place(edit bay, rule, container, from) })
    proof model.digging_gets_closer(game, before, Container { ticket, booked: 0 })
  }
}

// Hands over the container that has `ticket`, and stacks the one that arrives in its place.
pub fn serve(edit bay: Bay, rule: Rule, ticket: Ticket, arrival: Container) -> Service {
  proved require arrival.ticket == ticket
  claim bay.shape == (old bay).shape and bay.size() == (old bay).size()

  // It makes the model's moves.
  spec game = Game { shape: (old bay).shape, rule }
  spec spot = spot_of((old bay).stacks, ticket)
  claim bay.stacks == game.served((old bay).stacks, arrival)
    and result.pickup.extra_moves.size == spot.depth

  // The truck leaves with the only container that has its ticket.
  claim result.pickup.container.ticket == ticket and (old bay).holders(ticket) == 1
  claim every each: Ticket { bay.holders(each) == (old bay).holders(each) }

  // That container leaves, the new one comes in, and no other is lost or doubled.
  claim every each: Container {
    bay.copies(each)
      == (old bay).copies(each) - Int(each == result.pickup.container) + Int(each == arrival)
  }

  pickup = pick_up(edit bay, rule, ticket)
  Service { pickup, arrival_to: place(edit bay, rule, arrival, none) }
}

// Returns the bay as it stands after the opening containers and the first `visit_count` trucks.
pub fn drawn_bay_after(shape: Shape, rule: Rule, trial: Trial, visit_count: Size) -> Bay {
  require trial.opening.size <= shape.capacity(), visit_count <= trial.visits.size

  spec game = Game { shape, rule }
  claim result.shape == shape and result.size() == trial.opening.size
  claim result.stacks == game.stacks(steps_of(trial), trial.opening.size + visit_count)

  // It has one container for each of the trial's tickets, and no other.
  claim every ticket: Ticket { result.holders(ticket) == Int(ticket < trial.opening.size) }

  var bay = Bay.new(shape)
  for ticket, booked in trial.opening {
    invariant bay.stacks == game.stacks(steps_of(trial), ticket)

    prove bay.holders(ticket) == 0
    prove spot_of(bay.stacks, ticket).stack == nowhere
    proof unfold game.moved(bay.stacks, Container { ticket, booked }, 1) 2
    _ = place(edit bay, rule, Container { ticket, booked }, none)
  }

  for at, visit in trial.visits[..visit_count] {
    invariant bay.stacks == game.stacks(steps_of(trial), trial.opening.size + at)

    _ = serve(edit bay, rule, visit.ticket, visit.arrival())
  }

  bay
}

pub fn drawn_outcome(shape: Shape, rule: Rule, trial: Trial) -> Outcome {
  require trial.opening.size <= shape.capacity()
  spec game = Game { shape, rule }
  spec steps = steps_of(trial)
  spec is_in_order = trial.is_in_order()

  claim if is_in_order { game.costs(steps, result.cost) }

  var bay = drawn_bay_after(shape, rule, trial, 0)
  var moves_by_day = Map<Int, Int>()
  var second_part_moves = 0
  proof model.opening_is_free(game, trial, trial.opening.size)
  for at, visit in trial.visits {
    spec count = game.count(steps, trial.opening.size + at)
    spec today = day_at(trial, trial.opening.size + at)

    invariant bay.shape == shape and bay.stacks == game.stacks(steps, trial.opening.size + at)
    invariant if is_in_order { moves_by_day.values().sum() == count.extra_moves }
    invariant if is_in_order { second_part_moves == count.second_part }
    invariant if is_in_order {
      every _, moves in moves_by_day { 0 <= moves <= count.worst_day }
    }

    invariant if is_in_order {
      count.worst_day == 0 or any _, moves in moves_by_day { moves == count.worst_day }
    }

    invariant if is_in_order and at < trial.visits.size {
      count.is_counting == (today > 0)
        and count.today == (moves_by_day.get(today) else 0)
        and every day, _ in moves_by_day { 0 < day <= today }
    }

    service = serve(edit bay, rule, visit.ticket, visit.arrival())
    day = trial.day_of(visit)
    if day >= 1 {
      moves_by_day.get_or_insert(day, 0) += service.pickup.extra_moves.size
    }

    if day > trial.first_part_days { second_part_moves += service.pickup.extra_moves.size }
  }

  var cost = Cost { second_part_moves }, worst_day = 0
  for day, moves in moves_by_day {
    invariant every each, moves_then in moves_by_day {
      _rest.has(each) or moves_then <= cost.worst_day_moves
    }

    invariant cost.worst_day_moves == 0
      or any _, moves_then in moves_by_day { moves_then == cost.worst_day_moves }

    cost.extra_moves += moves
    if moves > cost.worst_day_moves { (worst_day, cost.worst_day_moves) = (day, moves) }
  }

  prove cost.extra_moves == moves_by_day.values().sum()

  Outcome { cost, worst_day }
}

// Stacks a log's arrival, which takes no other container's place.
// allow(slow-guard): looking through the bay costs less than scoring its stacks.
pub fn admit(edit bay: Bay, rule: Rule, container: Container) -> Size {
  require bay.size() < bay.shape.capacity(), bay.stack_of(container.ticket) is none

  place(edit bay, rule, container, none)
}

// Returns the extra moves that the event took.
fn handle(edit bay: Bay, rule: Rule, event: Event) -> Size {
  claim bay.shape == (old bay).shape
  claim bay.stacks == Game { shape: bay.shape, rule }.handled((old bay).stacks, event)
  claim result == model.extra_moves_for((old bay).stacks, event)

  // The event's container comes or goes, and no other.
  claim every each: Container {
    change = if event.kind is :arrival { 1 } else { -1 }
    bay.copies(each) == (old bay).copies(each) + if each == event.container { change } else { 0 }
  }

  match event.kind {
    :pickup => {
      pickup = pick_up(edit bay, rule, event.container.ticket)
      if pickup.container != event.container {
        panic("a container keeps its ticket until it leaves")
      }

      pickup.extra_moves.size
    }
    :arrival => {
      _ = admit(edit bay, rule, event.container)
      0
    }
  }
}

// Returns the bay as it stands after the first `count` events of a log.
pub fn log_bay_after(shape: Shape, rule: Rule, events: [Event], count: Size) -> Bay {
  require count <= events.size

  spec game = Game { shape, rule }
  claim result.shape == shape and result.stacks == game.log_stacks(events, count)

  // It has the containers that have arrived and not left, and no others.
  claim every each: Container { result.copies(each) == model.balance(each, events[..count]) }

  var bay = Bay.new(shape)
  for event in events[..count] { _ = handle(edit bay, rule, event) }

  bay
}

// Plays a log's events in a bay that starts empty. Every pickup counts.
pub fn log_outcome(shape: Shape, rule: Rule, events: [Event]) -> Outcome {
  spec game = Game { shape, rule }
  spec is_in_order = model.are_in_order(events)

  claim result.cost.extra_moves == game.log_moves(events, events.size)
  claim if is_in_order {
    game.is_worst_day(result.worst_day, result.cost.worst_day_moves, events, events.size)
  }

  var bay = Bay.new(shape), cost = Cost {}, worst_day = 0, day = 0, today = 0
  for at, event in events {
    invariant bay.shape == shape and bay.stacks == game.log_stacks(events, at)
    invariant day == if at == 0 { 0 } else { events[at - 1].day() }
    invariant if is_in_order {
      today == game.moves_on(day, events, at)
        and worst_day <= day
        and every later: Int { later <= day or game.moves_on(later, events, at) == 0 }
    }

    if event.day() != day { (day, today) = (event.day(), 0) }
    moves = handle(edit bay, rule, event)
    cost.extra_moves += moves
    today += moves
    if today > cost.worst_day_moves { (worst_day, cost.worst_day_moves) = (day, today) }
  }

  Outcome { cost, worst_day }
}
