// Refuses a log whose rows can each be read, but can't be played together.
import time
import ./bay { Shape }
import ./gate_log { Fault, Stay, fault_at }
import ./log_order { passages }

// This keeps a bay's times within the range of an Hour, with room to spare for an estimate.
const max_days = 1000

fn check_span(stays: [Stay]) {
  first = stays.min_by(stay => stay.earliest()) else return
  last = stays.max_by(stay => stay.latest()) else return
  if last.latest() - first.earliest() > 24h * max_days {
    (from, to) = (time.date(first.earliest()), time.date(last.latest()))
    times = "{from} on line {first.line} and {to} on line {last.line}"
    fail Fault { message: "{times} are over {max_days.with_commas()} days apart" }
  }
}

// Checks that the stays can all be played in bays of this shape.
pub fn check(stays: [Stay], shape: Shape) {
  check_span(stays)
  var bay_of = Map<Text, Text>(), containers_in = Map<Text, Int>()
  for passage in passages(stays) {
    stay = stays[passage.stay]
    edit containers = containers_in.get_or_insert(stay.bay, 0)
    match passage.kind {
      :pickup => {
        _ = bay_of.swap_remove(stay.container)
        containers -= 1
      }
      :arrival => {
        if bay_of.get(stay.container) is some(bay) {
          fail fault_at(stay.line, "{stay.container} arrives while it's still in bay {bay}")
        }

        if containers == shape.capacity() {
          limit = "with these --stacks and --tiers, a bay holds {containers} and has room to dig"
          fail fault_at(stay.line, "{stay.container} overfills bay {stay.bay}: {limit}")
        }

        bay_of[stay.container] = stay.bay
        containers += 1
      }
    }
  }
}
