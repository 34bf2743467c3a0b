// When two rules make the same moves, which is what the shortcuts of the lanes and the search rest
// on.
import ./bay { Container }
import ./history { Event, History }
import ./model {
  Game, Lift, Stacks, Step, are_within, has_exactly, have_same_trucks, lift, nowhere, present,
  spot_of,
}
import ./rule { outlook }
import ./scores { is_possible }
import ./signatures { order_alike }
import ./small_weights { at_height, order_heights_alike }
import ./tape { Tape, Track, has_its_tickets, keys_match }

// Rules that order alike all the stacks within a tape's span cost the same on each of its tracks.
pub proof fn order_decides(a: Game, b: Game, tape: Tape, track: Track) {
  require a.shape == b.shape and order_alike(a.rule, b.rule, a.shape.tiers, tape.span)
  require tape.is_sound_track(track) and tape.most_containers <= a.shape.capacity()
  claim a.count(tape.steps(track), track.steps) == b.count(tape.steps(track), track.steps)

  stacks_stay_alike(a, b, tape, track, track.steps)
}

// Rules that ignore bookings, and order heights alike, cost the same whatever was booked.
pub proof fn heights_decide(a: Game, b: Game, steps_a: [Step], steps_b: [Step]) {
  require a.shape == b.shape
    and order_heights_alike(a.rule, b.rule)
    and have_same_trucks(steps_a, steps_b)
  claim a.count(steps_a, steps_a.size) == b.count(steps_b, steps_b.size)

  tickets_stay_alike(a, b, steps_a, steps_b, steps_a.size)
}

spec fn have_same_tickets(a: Stacks, b: Stacks) -> Bool {
  a.size == b.size and every at in 0..a.size {
    a[at].size == b[at].size
      and every tier in 0..a[at].size { a[at][tier].ticket == b[at][tier].ticket }
  }
}

proof fn spots_are_alike(a: Stacks, b: Stacks, ticket: Int) {
  require have_same_tickets(a, b)
  claim spot_of(a, ticket) == spot_of(b, ticket)
}

proof fn heights_choose_alike(a: Game, b: Game, lift_a: Lift, lift_b: Lift, among: Int) {
  require a.shape == b.shape and order_heights_alike(a.rule, b.rule)
  require have_same_tickets(lift_a.stacks, lift_b.stacks) and lift_a.barred == lift_b.barred
  claim a.choice(lift_a.stacks, lift_a.load.booked, lift_a.barred, among)
    == b.choice(lift_b.stacks, lift_b.load.booked, lift_b.barred, among)

  if among > 0 { heights_choose_alike(a, b, lift_a, lift_b, among - 1) }
  prove every stack in lift_a.stacks {
    a.rule.score_for(stack, lift_a.load.booked) == at_height(a.rule, stack.size)
  }

  prove every stack in lift_b.stacks {
    b.rule.score_for(stack, lift_b.load.booked) == at_height(b.rule, stack.size)
  }
}

proof fn tickets_move_alike(
  a: Game,
  b: Game,
  stacks_a: Stacks,
  stacks_b: Stacks,
  arrival_a: Container,
  arrival_b: Container,
  moves: Int,
) {
  require a.shape == b.shape and order_heights_alike(a.rule, b.rule)
  require have_same_tickets(stacks_a, stacks_b) and arrival_a.ticket == arrival_b.ticket
  claim have_same_tickets(a.moved(stacks_a, arrival_a, moves), b.moved(stacks_b, arrival_b, moves))

  if moves > 0 {
    tickets_move_alike(a, b, stacks_a, stacks_b, arrival_a, arrival_b, moves - 1)
    (before_a, before_b) =
      (a.moved(stacks_a, arrival_a, moves - 1), b.moved(stacks_b, arrival_b, moves - 1))
    spots_are_alike(before_a, before_b, arrival_a.ticket)
    (lift_a, lift_b) = (lift(before_a, arrival_a), lift(before_b, arrival_b))
    heights_choose_alike(a, b, lift_a, lift_b, lift_a.stacks.size)
  }
}

proof fn tickets_stay_alike(a: Game, b: Game, steps_a: [Step], steps_b: [Step], done: Int) {
  require a.shape == b.shape
    and order_heights_alike(a.rule, b.rule)
    and have_same_trucks(steps_a, steps_b)
  require 0 <= done <= steps_a.size
  claim have_same_tickets(a.stacks(steps_a, done), b.stacks(steps_b, done))
  claim a.count(steps_a, done) == b.count(steps_b, done)

  if done > 0 {
    tickets_stay_alike(a, b, steps_a, steps_b, done - 1)
    (stacks_a, stacks_b) = (a.stacks(steps_a, done - 1), b.stacks(steps_b, done - 1))
    (arrival_a, arrival_b) = (steps_a[done - 1].arrival, steps_b[done - 1].arrival)
    spots_are_alike(stacks_a, stacks_b, arrival_a.ticket)
    tickets_move_alike(
      a,
      b,
      stacks_a,
      stacks_b,
      arrival_a,
      arrival_b,
      spot_of(stacks_a, arrival_a.ticket).depth + 1,
    )
  }
}

proof fn track_is_within_span(tape: Tape, track: Track, done: Int) {
  require tape.is_sound_track(track) and 0 <= done <= track.steps
  claim are_within(present(tape.steps(track), done), tape.span)

  keys_match(tape, track, done)
}

proof fn orders_choose_alike(a: Game, b: Game, lifted: Lift, span: Int, among: Int) {
  require a.shape == b.shape and order_alike(a.rule, b.rule, a.shape.tiers, span)
  require every stack in lifted.stacks {
    stack.size >= a.shape.tiers
      or is_possible(
        outlook(stack, lifted.load.booked + a.rule.margin),
        a.rule.margin,
        a.shape.tiers,
        span,
      )
  }

  claim a.choice(lifted.stacks, lifted.load.booked, lifted.barred, among)
    == b.choice(lifted.stacks, lifted.load.booked, lifted.barred, among)

  if among > 0 { orders_choose_alike(a, b, lifted, span, among - 1) }
}

proof fn stacks_move_alike(
  a: Game,
  b: Game,
  stacks: Stacks,
  containers: [Container],
  arrival: Container,
  span: Int,
  moves: Int,
) {
  require a.shape == b.shape and order_alike(a.rule, b.rule, a.shape.tiers, span)
  require has_exactly(a.shape, stacks, containers, nowhere)
    and model.can_admit(a.shape, containers, arrival)
  require are_within(containers, span) and are_within(model.admitted(containers, arrival), span)
  require moves <= spot_of(stacks, arrival.ticket).depth + 1
  claim a.moved(stacks, arrival, moves) == b.moved(stacks, arrival, moves)

  if moves > 0 {
    stacks_move_alike(a, b, stacks, containers, arrival, span, moves - 1)
    model.digging_keeps_all(a, stacks, containers, arrival, moves - 1)
    before = a.moved(stacks, arrival, moves - 1)
    model.lifting_keeps_all(a.shape, before, containers, arrival)
    (lifted, next) = (lift(before, arrival), model.after_lift(before, containers, arrival))

    orders_choose_alike(a, b, lifted, span, lifted.stacks.size)
  }
}

proof fn stacks_stay_alike(a: Game, b: Game, tape: Tape, track: Track, done: Int) {
  spec steps = tape.steps(track)

  require a.shape == b.shape and order_alike(a.rule, b.rule, a.shape.tiers, tape.span)
  require tape.is_sound_track(track)
    and tape.most_containers <= a.shape.capacity()
    and 0 <= done <= track.steps

  claim a.stacks(steps, done) == b.stacks(steps, done)
    and a.count(steps, done) == b.count(steps, done)

  if done > 0 {
    stacks_stay_alike(a, b, tape, track, done - 1)
    has_its_tickets(tape, track, a.shape.capacity())
    model.steps_keep_all(a, steps, done - 1)
    track_is_within_span(tape, track, done)
    (stacks, arrival) = (a.stacks(steps, done - 1), steps[done - 1].arrival)
    stacks_move_alike(
      a,
      b,
      stacks,
      present(steps, done - 1),
      arrival,
      tape.span,
      spot_of(stacks, arrival.ticket).depth + 1,
    )
  }
}

// No booking is for an hour after `last`.
pub spec fn are_booked_by(events: [Event], last: Int) -> Bool {
  every event in events { event.container.booked <= last }
}

spec fn are_stacked_by(stacks: Stacks, last: Int) -> Bool {
  every stack in stacks {
    every each in stack { each.booked <= last }
  }
}

// Rules that order alike all the stacks within a log's hours cost the same in its bays.
pub proof fn order_decides_logs(a: Game, b: Game, bays: [History], last: Int) {
  require a.shape == b.shape and order_alike(a.rule, b.rule, a.shape.tiers, last)
  require every each in bays { are_booked_by(each.events, last) }
  claim a.moves_in(bays) == b.moves_in(bays)

  prove every each in bays {
    a.log_moves(each.events, each.events.size) == b.log_moves(each.events, each.events.size)
  } by {
    logs_stay_alike(a, b, each.events, last, each.events.size)
  }
}

proof fn logs_choose_alike(a: Game, b: Game, lifted: Lift, last: Int) {
  require a.shape == b.shape and order_alike(a.rule, b.rule, a.shape.tiers, last)
  require are_stacked_by(lifted.stacks, last) and lifted.load.booked <= last
  claim a.destination(lifted) == b.destination(lifted)

  // Hours run from 0, so `last` is a span for these bookings.
  orders_choose_alike(a, b, lifted, last, lifted.stacks.size)
}

proof fn logs_move_alike(
  a: Game,
  b: Game,
  stacks: Stacks,
  wanted: Container,
  last: Int,
  moves: Int,
) {
  require a.shape == b.shape and order_alike(a.rule, b.rule, a.shape.tiers, last)
  require are_stacked_by(stacks, last) and wanted.booked <= last
  claim a.moved(stacks, wanted, moves) == b.moved(stacks, wanted, moves)
  claim are_stacked_by(a.moved(stacks, wanted, moves), last)

  if moves > 0 {
    logs_move_alike(a, b, stacks, wanted, last, moves - 1)
    logs_choose_alike(a, b, lift(a.moved(stacks, wanted, moves - 1), wanted), last)
  }
}

proof fn logs_stay_alike(a: Game, b: Game, events: [Event], last: Int, done: Int) {
  require a.shape == b.shape and order_alike(a.rule, b.rule, a.shape.tiers, last)
  require are_booked_by(events, last) and 0 <= done <= events.size
  claim a.log_stacks(events, done) == b.log_stacks(events, done)
  claim a.log_moves(events, done) == b.log_moves(events, done)
  claim are_stacked_by(a.log_stacks(events, done), last)

  if done > 0 {
    logs_stay_alike(a, b, events, last, done - 1)
    (stacks, container) = (a.log_stacks(events, done - 1), events[done - 1].container)
    logs_move_alike(a, b, stacks, container, last, spot_of(stacks, container.ticket).depth)
    logs_choose_alike(a, b, Lift { stacks, load: container, barred: nowhere }, last)
  }
}
