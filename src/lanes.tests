import sim
import ./bay { Container, max_tiers }
import ./crane
import ./rule { max_weight }
import ./samples { any_rule, any_shape, any_trial }
import ./trial { Trial, Visit }

fn tape_of(trials: [Trial]) -> Tape {
  var tape = Tape.new()
  for number, trial in trials { tape.add(number, trial) }
  tape
}

// Unpacks a lane's stacks from the ground up, as they'll be once its crane has set its load down.
fn Lanes.stacks(self, count: StackCount, lane: Size) -> List<List<Container>> {
  List.filled_by(count, at => {
    slots = @bays.stacks[at].slots.map(row => row[lane])
    height = slots.count(slot => slot != vacant)
    expect slots[height..].all(slot => slot == vacant)
    var keys = slots[..height].reversed()
    if Int(@cranes.to[lane]) == at { keys.push(@cranes.holding[lane]) }
    keys.map(key => Container { ticket: key % 256, booked: key / 256 })
  })
}

// Gives each trial a lane, and returns its bay after each of its rounds.
fn bays_by_round<tiers>(shape: Shape, rule: Rule, trials: [Trial]) -> List<List<Bay>> {
  (count, weights, tape) = (shape.stacks, Weights.new(rule), tape_of(trials))
  var lanes = new_lanes<tiers>(), bays = trials.map(_ => List<Bay>()), ended: u64 = 0
  var free = lanes_where<n>(_ => true)
  while ended.count_ones() < trials.size {
    for lane in 0..n {
      start = tape.tracks[lane % trials.size].start
      if has(free, lane) { lanes.begin(count, weights, tape, lane, start) }
    }

    free = lanes.round(count, weights, tape)
    for lane, edit history in bays {
      if not has(ended, lane) { history.push(lanes.stacks(count, lane)) }
      if has(free, lane) { ended |= u64(1) << lane }
    }
  }

  bays
}

type Bay = List<List<Container>>

fn histories(shape: Shape, rule: Rule, trials: [Trial]) -> List<List<Bay>> {
  match shape.tiers {
    2 => bays_by_round<2>(shape, rule, trials)
    3 => bays_by_round<3>(shape, rule, trials)
    4 => bays_by_round<4>(shape, rule, trials)
    5 => bays_by_round<5>(shape, rule, trials)
    6 => bays_by_round<6>(shape, rule, trials)
    7 => bays_by_round<7>(shape, rule, trials)
    8 => bays_by_round<8>(shape, rule, trials)
    9 => bays_by_round<9>(shape, rule, trials)
    10 => bays_by_round<10>(shape, rule, trials)
    else => panic("every TierCount has an arm")
  }
}

fn expect_plain_costs(shape: Shape, rule: Rule, trials: [Trial]) {
  expect play(tape_of(trials), shape, rule)
    == trials.map(trial => crane.play(shape, rule, trial).cost())
}

fn expect_plain_results(shape: Shape, rule: Rule, trials: [Trial]) {
  expect_plain_costs(shape, rule, trials)
  for lane, history in histories(shape, rule, trials) {
    trial = trials[lane]
    expect history.last() == crane.bay_after(shape, rule, trial, trial.visits.size).stacks
  }
}

test "every height limit has its own code" {
  shape = Shape { stacks: 3, tiers: each(2..max_tiers + 1) }
  trial = Trial {
    opening: List.filled_by(shape.capacity(), ticket => ticket * 7 % 11),
    visits: List.filled_by(30, n => Visit { minute: n, ticket: n % 5, next_booked: n * 5 % 13 }),
    warm_up_days: 0,
  }

  expect_plain_results(shape, Rule { buried: 1 }, [trial])
}

test "each lane ends with the plain simulation's counts and bay" (_run: u8) {
  shape = any_shape()
  trials = List.filled_by(sim.one_of([lane_count, Sim.below(lane_count)]), _ => any_trial(shape))
  expect_plain_results(shape, any_rule(), trials)
}

test "a lane's next trial isn't affected by its last" (_run: u8) {
  shape = Shape { stacks: 2 + Sim.below(2), tiers: 2 + Sim.below(2) }
  trials = List.filled_by(lane_count + 1 + Sim.below(2 * lane_count), _ => any_trial(shape))
  expect_plain_costs(shape, any_rule(), trials)
}

test "the bays agree after every truck" (_run: u8) {
  shape = any_shape()
  trial = any_trial(shape)
  beginnings =
    List.filled_by(lane_count, n => Trial { ..trial, visits: copy trial.visits.first_items(n) })
  expect_plain_results(shape, any_rule(), beginnings)
}

test "the largest scores fit in a lane, in the largest bay" {
  shape = Shape { stacks: max_stacks, tiers: max_tiers }
  weight = each(max_weight, -max_weight)
  rule = Rule {
    height: weight,
    buries: weight,
    buried: weight,
    overrun: weight,
    slack: weight,
    margin: each(0, 365 * 24),
  }

  trial = Trial {
    opening: List.filled_by(shape.capacity(), ticket => if ticket % 3 == 0 { 0 } else { 32_767 }),
    visits: List.filled_by(20, n => Visit {
      minute: n,
      ticket: n * 12,
      next_booked: n % 2 * 32_767,
    }),
    warm_up_days: 0,
  }

  expect_plain_results(shape, rule, [trial])
}

test "the moves so far are the same whichever trucks come later" (_run: u8) {
  shape = any_shape()
  past = any_trial(shape)
  futures = List.filled_by(lane_count, length => {
    later = List.filled_by(length, _ => Visit {
      minute: past.visits.last()?.minute else 0,
      ticket: Sim.below(past.opening.size),
      next_booked: 9,
    })

    Trial { ..past, visits: past.visits + later }
  })

  // The first lane has no later trucks.
  by_lane = histories(shape, any_rule(), futures)
  expect by_lane.all(history => history.starts_with(by_lane[0]))
}
