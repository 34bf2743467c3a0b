import ./samples { any_rule, any_shape, any_trial }
import ./trial { Visit }

const small = Shape { stacks: 2, tiers: 3 }

// Under the leftmost rule, all three containers start in one stack, with ticket 0 at the bottom.
fn three_visits(warm_up_days: Size, first_part_days: Size = 2) -> Trial {
  visits: List<Visit> = [
    Visit { minute: 1439, ticket: 0, next_booked: 50 },  // Tickets 2 and 1 move to the right.
    Visit { minute: 1440, ticket: 2, next_booked: 60 },  // Ticket 1 moves back, onto the new 0.
    Visit { minute: 2879, ticket: 1, next_booked: 70 },  // The new 2 moves off it.
  ]

  Trial { opening: [10, 20, 30], visits, warm_up_days, first_part_days }
}

test "the containers above the wanted one move to other stacks, top first" {
  var bay = drawn_bay_after(small, Rule {}, three_visits(0), 0)
  service = serve(edit bay, Rule {}, 0, Container { ticket: 0, booked: 50 })
  expect service.pickup.extra_moves.map(move => (move.container.ticket, move.to))
    == [(2, 1), (1, 1)]
  expect (service.pickup.from, service.pickup.container.booked, service.arrival_to) == (0, 10, 0)
  expect bay.stacks.map(stack => stack.map(container => container.booked)) == [[50], [30, 20]]
}

test "the first of two equally bad days is the worst, and the warm-up isn't counted" {
  expect drawn_outcome(small, Rule {}, three_visits(0))
    == Outcome { cost: Cost { extra_moves: 4, worst_day_moves: 2 }, worst_day: 1 }
  expect drawn_outcome(small, Rule {}, three_visits(1))
    == Outcome { cost: Cost { extra_moves: 2, worst_day_moves: 2 }, worst_day: 1 }
  expect drawn_outcome(small, Rule {}, three_visits(2)) == Outcome { cost: Cost {}, worst_day: 0 }
}

test "the second part begins at the midnight after the first part's last day" {
  (warm_up_days, first_part_days, pickups, moves) =
    each((0, 0, 3, 4), (0, 1, 2, 2), (0, 2, 0, 0), (1, 0, 2, 2), (1, 1, 0, 0))
  trial = three_visits(warm_up_days, first_part_days)
  expect trial.pickups().second_part == pickups
  expect drawn_outcome(small, Rule {}, trial).cost.second_part_moves == moves
}

test "the moves that are reported are legal, and are all that happened" (_run: u8) {
  shape = any_shape()
  rule = any_rule()
  trial = any_trial(shape)
  var bay = drawn_bay_after(shape, rule, trial, 0), audit = copy bay.stacks
  for visit in trial.visits {
    service = serve(edit bay, rule, visit.ticket, visit.arrival())
    for move in service.pickup.extra_moves {
      expect audit[service.pickup.from].pop() == move.container
      expect move.to != service.pickup.from and audit[move.to].size < shape.tiers
      audit[move.to].push(move.container)
    }

    expect audit[service.pickup.from].pop() == service.pickup.container
    expect audit[service.arrival_to].size < shape.tiers
    audit[service.arrival_to].push(visit.arrival())
    expect audit == bay.stacks
  }

  tickets = audit.flat_map(stack => stack.map(container => Int(container.ticket)))
  expect tickets.sorted() == List.filled_by(trial.opening.size, ticket => ticket)
}
