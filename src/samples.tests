// The bays, rules, traffic and trials that the tests share. The generated ones favor ties, full
// bays and the ends of each range.
import sim
import ./bay { Hour, Shape, max_stacks, max_tiers }
import ./rule { Rule, Weight, built_in, max_weight }
import ./stays { HourCount, Span, Stays }
import ./traffic { DayCount, Percent, Traffic }
import ./trial { Trial, Visit }

pub fn any_shape() -> Shape {
  if Sim.below(12) == 0 {
    return Shape { stacks: 2 + Sim.below(max_stacks - 1), tiers: 2 + Sim.below(max_tiers - 1) }
  }

  Shape { stacks: 2 + Sim.below(4), tiers: 2 + Sim.below(4) }
}

fn any_weight() -> Weight {
  sim.one_of([0, 0, 1, -1, 3, 40, -700, max_weight, -max_weight])
}

pub fn any_rule() -> Rule {
  if Sim.below(3) == 0 { return built_in[Sim.below(built_in.size)].rule }
  Rule {
    height: any_weight(),
    empty: any_weight(),
    buries: any_weight(),
    buried: any_weight(),
    overrun: any_weight(),
    slack: any_weight(),
    margin: sim.one_of([0, 0, 1, 5, 365 * 24]),
  }
}

// `stays` is written as for --stays. By default the trucks are reliable.
pub fn traffic_of(
  stays: Str,
  spread: HourCount = 0,
  missed: Percent = 0,
  days: DayCount = 30,
  seed: u64 = 1,
) -> Traffic {
  parsed = Stays.read(stays) else panic("refused")
  Traffic { stays: parsed, spread: Span { hours: spread }, missed, days, seed }
}

// What a real terminal might see.
pub fn planners_traffic(days: DayCount = 30) -> Traffic {
  traffic_of("1d-3d:50,3d-7d:35,7d-21d:15", spread: 8, missed: 10, days)
}

// A rare long stay makes a long warm-up, which leaves a key one bit for ties. So the fuller the
// bay, the more of its trials are too crowded for a narrow tape.
pub fn crowded_traffic(usual_stays: Str = "2d-4d") -> Traffic {
  traffic_of("{usual_stays}:999,300d")
}

// An hour for all the bookings to come before. The first two suit a narrow tape.
pub fn any_end() -> Int { sim.one_of([100, 1023, 32_768]) }

fn any_hour(end: Int) -> Hour {
  sim.one_of([Sim.below(4), Sim.below(100), end - 1 - Sim.below(2)])
}

// The trucks come in any order at all, whatever was booked.
pub fn any_trial(shape: Shape, chosen_end: Int? = none) -> Trial {
  end = chosen_end else any_end()
  containers = sim.one_of([shape.capacity(), 1 + Sim.below(shape.capacity())])
  var visits = List<Visit>(), minute = 0
  for _ in 0..Sim.below(25) {
    minute += sim.one_of([0, 1, 360, 1440])
    visits.push(Visit { minute, ticket: Sim.below(containers), next_booked: any_hour(end) })
  }

  Trial {
    opening: List.filled_by(containers, _ => any_hour(end)),
    visits,
    warm_up_days: Sim.below(3),
    first_part_days: Sim.below(5),
  }
}
