import ./bay { Hour, Shape }

fn booked_at(hour: Hour) -> Container { Container { ticket: 0, booked: hour } }

// Each stack is given as its booked hours, from the ground up.
fn bay_of(stacks: [List<Hour>]) -> Bay {
  var bay = Bay.new(Shape { stacks: stacks.size, tiers: 3 })
  for at, stack in stacks {
    for hour in stack {
      if not bay.has_room(at) { panic("the stack is too high") }
      bay.put(at, Container { ticket: bay.size(), booked: hour })
    }
  }

  bay
}

fn named(name: Str) -> Rule {
  entry = built_in.first_where(each => each.name == name) else panic("no such rule")
  entry.rule
}

test "each weight counts what it says" {
  stack = [booked_at(30), booked_at(10), booked_at(20)]
  expect Rule { height: 2, empty: 7 }.score(stack, booked_at(25)) == 6
  expect Rule { height: 2, empty: 7, slack: 1 }.score([], booked_at(25)) == 7
  expect Rule { buries: 5, slack: 1 }.score(stack, booked_at(25)) == 5
  expect Rule { buried: 5 }.score(stack, booked_at(25)) == 10
  expect Rule { overrun: -2 }.score(stack, booked_at(25)) == -30
  expect Rule { slack: 3, buries: 5, overrun: 1 }.score(stack, booked_at(6)) == 12
}

test "a container buries nothing that's booked for its own hour, unless there's a margin" {
  expect Rule { buries: 1 }.score([booked_at(10)], booked_at(10)) == 0
  expect Rule { buries: 1, margin: 1 }.score([booked_at(10)], booked_at(10)) == 1
}

test "the built-in rules choose as their names say" {
  bay = bay_of([[5, 6], [90], [19], [40, 30], [60, 22]])
  container = booked_at(20)
  expect named("leftmost").choose(bay, container, none) == 0
  expect named("lowest").choose(bay, container, none) == 1
  expect named("fewest-buried").choose(bay, container, 1) == 3
  expect named("nearest-time").choose(bay, container, none) == 2
  expect named("min-max").choose(bay, container, none) == 4
  expect named("cautious").choose(bay, container, none) == 3
}

test "min-max takes an empty stack only to avoid burying, and else buries the latest" {
  expect named("min-max").choose(bay_of([[], [900]]), booked_at(20), none) == 1
  expect named("min-max").choose(bay_of([[19], []]), booked_at(20), none) == 1
  expect named("min-max").choose(bay_of([[5], [15]]), booked_at(20), none) == 1
}

test "a full or barred stack is never chosen" {
  bay = bay_of([[1, 2, 3], [4]])
  expect Rule {}.choose(bay, booked_at(0), none) == 1
  expect Rule {}.choose(bay, booked_at(0), 1) is none
}
