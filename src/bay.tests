test "containers come off in the opposite order to the one that they went on in" {
  var bay = Bay.new(Shape { stacks: 2, tiers: 2 })
  lower = Container { ticket: 0, booked: 5 }
  upper = Container { ticket: 1, booked: 9 }
  bay.put(1, lower)
  bay.put(1, upper)
  expect bay.has_room(0) and not bay.has_room(1) and not bay.has_room(2)
  expect bay.stack_of(0) == 1
  expect bay.lift(1) == upper
  expect bay.stack_of(1) is none
  expect bay.lift(1) == lower
}

expect Shape { stacks: 6, tiers: 5 }.capacity() == 26
expect Shape { stacks: 2, tiers: 2 }.capacity() == 3
expect Ticket.of(Shape { stacks: max_stacks, tiers: max_tiers }.capacity()) is not none
