// The gate logs that the tests share.
import sim
import time
import ./bay { Shape }
import ./gate_log { Stay }
import ./log_check
import ./log_csv

pub const header = "bay,container,arrived,booked,left\n"
pub const good_row = "1,A,2027-01-04 08:00,2027-01-05 09:00,\n"

// Reads rows that have no header.
pub fn stays_of(rows: Str) -> List<Stay> { log_csv.parse(header + rows) }

// Why the log can't be played in bays of 2 by 2, or "none" if it can.
pub fn fault_in(file: [u8]) -> Text {
  log_check.check(log_csv.parse(file), Shape { stacks: 2, tiers: 2 }) catch fault {
    return fault.message
  }

  "none"
}

// One bay's stays, which often come and go in the same second, and around midnight. None, some or
// all of them are unbooked.
pub fn any_stays(shape: Shape, bay: Str) -> List<Stay> {
  var stays = List<Stay>(), inside = List<Size>()
  var now = time.parse("2028-02-27T23:59:59Z") else panic("refused")
  unbooked_thirds = sim.one_of([0, 1, 1, 3])
  for number in 0..1 + Sim.below(20) {
    while not inside.is_empty() and (inside.size == shape.capacity() or Sim.below(3) == 0) {
      edit stay = stays[inside.swap_remove(Sim.below(inside.size))]
      now = max(now + sim.one_of([0s, 1s, 6h, 24h]), stay.arrived + 1s)
      stay.left = now
    }

    now += sim.one_of([0s, 0s, 1s, 6h])
    lead = sim.one_of([-300 * 24h, -1s, 0s, 30m * Sim.below(200), 600 * 24h])
    booked: Moment? = if Sim.below(3) < unbooked_thirds { none } else { now + lead }
    inside.push(number)
    stays.push(Stay { line: 0, bay, container: "{bay}-{number}", arrived: now, booked, left: none })
  }

  stays
}

pub fn shuffled<T>(take items: List<T>) -> List<T> {
  for at in 1..items.size { items.swap(at, Sim.below(at + 1)) }
  items
}

// The rows of all the bays are mixed up.
pub fn any_log(shape: Shape, bays: Size) -> List<Stay> {
  shuffled(List.filled_by(bays, bay => any_stays(shape, "{bay}")).flat_map(own => copy own))
}

fn cell_of(moment: Moment?) -> Text {
  known = moment else return ""
  "{time.date(known)} {time.time_of_day(known)}"
}

// The cells are in the order of `header`.
pub fn row_of(stay: Stay) -> Text {
  times = "{cell_of(stay.arrived)},{cell_of(stay.booked)},{cell_of(stay.left)}"
  "{stay.bay},{stay.container},{times}\n"
}
