import sim
import ./log_samples { any_log, stays_of }
import ./samples { any_shape }

fn histories(rows: Str) -> List<History> { by_bay(stays_of(rows)) }

test "bays are in the order of their names, and each has only its own stays" {
  rows = """
    7,A,2027-01-09 08:00,2027-01-10 09:00,
    10,B,2027-01-04 08:00,2027-01-10 09:00,2027-01-05 08:00
    7,C,2027-01-06 08:00,2027-01-10 09:00,
    """

  expect histories(rows)
      .map(each => "{each.bay} {each.date(0)} {each.fullest} {each.pickups().all}")
    == ["10 2027-01-04 1 1", "7 2027-01-06 2 0"]
}

test "the names of bays and of containers are compared by code point" {
  names: List<Text> = [" z", "1", "10", "9", "B", "a", "é", "\u{ff21}", "\u{1f6a2}"]
  bays = histories(names.reversed().map(name => "{name},{name},2027-01-04 08:00,,\n").join(""))
  expect bays.map(each => each.bay) == names

  ship = histories(names.reversed().map(name => "1,{name},2027-01-04 08:00,,\n").join(""))[0]
  expect ship.events.map(event => event.name) == names
}

test "times run from a midnight, bookings are rounded down, and tickets are used again" {
  rows = """
    1,A,1970-01-01 08:00:59,1969-12-31 22:59:59,1970-01-02 00:00
    1,B,1970-01-01 09:00,1970-01-02 01:00,
    1,A,1970-01-02 00:00,1970-01-02 01:30,
    """

  history = histories(rows)[0]
  expect "{history.date(2)}" == "1970-01-02" and history.fullest == 2
  expect history.events.map(event => (event.minute, event.kind, event.name[..]))
    == [(1920, :arrival, "A"), (1980, :arrival, "B"), (2880, :pickup, "A"), (2880, :arrival, "A")]
  expect history.events.map(event => (event.container.ticket, event.container.booked))
    == [(0, 22), (1, 49), (0, 22), (0, 49)]
}

test "the longest log fits" {
  history = histories("1,A,2027-01-04 23:59:59,2029-09-30 23:59:59,2029-09-30 23:59:59")[0]
  expect (history.events[1].day(), history.events[1].container.booked) == (1000, 24_023)
}

// The hours that a rule sees for a container at each of its events, in any bay.
fn hours_of(name: Str, rows: Str) -> List<Int> {
  events = histories(rows).flat_map(each => copy each.events)
  events.filter(event => event.name == name).map(event => event.container.booked)
}

test "an estimate is rounded down after the typical stay is added" {
  (arrived, hour) = each(("08:29:29", 32), ("08:29:30", 33))
  rows = """
    1,A,2027-01-04 00:00,,2027-01-04 00:30:30
    1,B,2027-01-05 {arrived},,
    """

  expect hours_of("B", rows) == [hour]
}

test "an estimate gives away neither its own pickup nor a later one, and never changes" {
  rows = """
    1,A,2027-01-04 00:00,,{each("2027-01-04 05:00", "2027-02-01 00:00")}
    1,B,2027-01-04 00:00,2027-01-04 01:00,{each("2027-01-04 00:00:01", "2027-01-20 00:00", "")}
    """

  expect hours_of("A", rows) == [72, 72]
}

test "a stay counts from the second that it ends, and only in its own bay" {
  (bay, left, hour) = each(("1", "10:00:00", 20), ("1", "10:00:01", 82), ("2", "10:00:00", 82))
  rows = """
    1,A,2027-01-04 10:00,,
    {bay},B,2027-01-04 00:00,2027-01-09 00:00,2027-01-04 {left}
    """

  expect hours_of("A", rows) == [hour]
}

test "the latest estimate fits" {
  rows = """
    1,A,2027-01-04 23:59:59,,2029-09-30 23:59:59
    1,B,2029-09-30 23:59:59,,
    """

  expect hours_of("B", rows) == [24_023 + 90 * 24]
}

test "the events so far are the same whenever the later trucks come, if they ever do" (_run: u8) {
  stays = any_log(any_shape(), 1)
  now = stays[Sim.below(stays.size)].arrived
  changed = stays.map(stay => {
    if stay.left is some(left) and left <= now { return copy stay }
    later = max(now, stay.arrived) + sim.one_of([1s, 5h, 2400h])
    Stay { ..stay, left: if Sim.below(4) == 0 { none } else { later } }
  })

  so_far = log_order.passages(stays).count(passage => passage.time <= now)
  expect by_bay(changed)[0].events[..so_far] == by_bay(stays)[0].events[..so_far]
}
