// When two rules make the same moves, which is what the shortcuts of the lanes and the search rest
// on.
import ./bay { Container }
import ./model { Game, Lift, Stacks, Step, have_same_trucks, lift, spot_of }
import ./scores { at_height, order_heights_alike }

// Rules that ignore bookings, and order heights alike, cost the same whatever was booked.
pub proof fn heights_decide(a: Game, b: Game, steps_a: [Step], steps_b: [Step]) {
  require a.shape == b.shape
    and order_heights_alike(a.rule, b.rule)
    and have_same_trucks(steps_a, steps_b)
  claim a.count(steps_a, steps_a.size) == b.count(steps_b, steps_b.size)

  tickets_stay_alike(a, b, steps_a, steps_b, steps_a.size)
}

spec fn have_same_tickets(a: Stacks, b: Stacks) -> Bool {
  a.size == b.size and every at in 0..a.size {
    a[at].size == b[at].size
      and every tier in 0..a[at].size { a[at][tier].ticket == b[at][tier].ticket }
  }
}

proof fn spots_are_alike(a: Stacks, b: Stacks, ticket: Int) {
  require have_same_tickets(a, b)
  claim spot_of(a, ticket) == spot_of(b, ticket)

  unfold spot_of(a, ticket)
  unfold spot_of(b, ticket)
  prove every at in 0..a.size {
    a[at].any(each => each.ticket == ticket) == b[at].any(each => each.ticket == ticket)
  }
}

proof fn heights_choose_alike(a: Game, b: Game, lift_a: Lift, lift_b: Lift, among: Int) {
  require a.shape == b.shape and order_heights_alike(a.rule, b.rule)
  require have_same_tickets(lift_a.stacks, lift_b.stacks) and lift_a.barred == lift_b.barred
  claim a.choice(lift_a.stacks, lift_a.load.booked, lift_a.barred, among)
    == b.choice(lift_b.stacks, lift_b.load.booked, lift_b.barred, among)

  if among > 0 { heights_choose_alike(a, b, lift_a, lift_b, among - 1) }
  prove every stack in lift_a.stacks {
    a.rule.score_for(stack, lift_a.load.booked) == at_height(a.rule, stack.size)
  }

  prove every stack in lift_b.stacks {
    b.rule.score_for(stack, lift_b.load.booked) == at_height(b.rule, stack.size)
  }
}

proof fn tickets_move_alike(
  a: Game,
  b: Game,
  stacks_a: Stacks,
  stacks_b: Stacks,
  arrival_a: Container,
  arrival_b: Container,
  moves: Int,
) {
  require a.shape == b.shape and order_heights_alike(a.rule, b.rule)
  require have_same_tickets(stacks_a, stacks_b) and arrival_a.ticket == arrival_b.ticket
  claim have_same_tickets(a.moved(stacks_a, arrival_a, moves), b.moved(stacks_b, arrival_b, moves))

  if moves > 0 {
    tickets_move_alike(a, b, stacks_a, stacks_b, arrival_a, arrival_b, moves - 1)
    (before_a, before_b) =
      (a.moved(stacks_a, arrival_a, moves - 1), b.moved(stacks_b, arrival_b, moves - 1))
    spots_are_alike(before_a, before_b, arrival_a.ticket)
    (lift_a, lift_b) = (lift(before_a, arrival_a), lift(before_b, arrival_b))
    prove have_same_tickets(lift_a.stacks, lift_b.stacks)
      and lift_a.load.ticket == lift_b.load.ticket
    heights_choose_alike(a, b, lift_a, lift_b, lift_a.stacks.size)
  }
}

proof fn tickets_stay_alike(a: Game, b: Game, steps_a: [Step], steps_b: [Step], done: Int) {
  require a.shape == b.shape
    and order_heights_alike(a.rule, b.rule)
    and have_same_trucks(steps_a, steps_b)
  require 0 <= done <= steps_a.size
  claim have_same_tickets(a.stacks(steps_a, done), b.stacks(steps_b, done))
  claim a.count(steps_a, done) == b.count(steps_b, done)

  if done > 0 {
    tickets_stay_alike(a, b, steps_a, steps_b, done - 1)
    (stacks_a, stacks_b) = (a.stacks(steps_a, done - 1), b.stacks(steps_b, done - 1))
    (arrival_a, arrival_b) = (steps_a[done - 1].arrival, steps_b[done - 1].arrival)
    spots_are_alike(stacks_a, stacks_b, arrival_a.ticket)
    tickets_move_alike(
      a,
      b,
      stacks_a,
      stacks_b,
      arrival_a,
      arrival_b,
      spot_of(stacks_a, arrival_a.ticket).depth + 1,
    )
  }
}
