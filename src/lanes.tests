import sim
import ./bay { max_stacks, max_tiers }
import ./crane
import ./rule { max_weight }
import ./samples { any_rule, any_shape, any_trial }
import ./trial { Visit }

// Unpacks one lane's stack, from the ground up.
fn Stack.containers(self, lane: Size) -> List<Container> {
  slots = @slots.map(row => row[lane])
  height = @height[lane]
  expect slots[height..].all(slot => slot == vacant)
  slots[..height].reversed().map(slot => Container { ticket: slot % 256, booked: slot / 256 })
}

fn batch_of(trials: [Trial]) -> Batch {
  var batch = Batch.new()
  for trial in trials { batch.add(trial) }
  batch
}

fn expect_plain_bays<tiers>(shape: Shape, rule: Rule, trials: [Trial]) {
  var bays = empty_bays<tiers>(shape.stacks)
  _ = bays.run(rule, batch_of(trials))
  for lane, trial in trials {
    expect bays.stacks.map(stack => stack.containers(lane))
      == crane.bay_after(shape, rule, trial, trial.visits.size).stacks
  }
}

fn expect_plain_results(shape: Shape, rule: Rule, trials: [Trial]) {
  expect batch_of(trials).play(shape, rule) == trials.map(trial => crane.play(shape, rule, trial))
  match shape.tiers {
    2 => expect_plain_bays<2>(shape, rule, trials)
    3 => expect_plain_bays<3>(shape, rule, trials)
    4 => expect_plain_bays<4>(shape, rule, trials)
    5 => expect_plain_bays<5>(shape, rule, trials)
    6 => expect_plain_bays<6>(shape, rule, trials)
    7 => expect_plain_bays<7>(shape, rule, trials)
    8 => expect_plain_bays<8>(shape, rule, trials)
    9 => expect_plain_bays<9>(shape, rule, trials)
    10 => expect_plain_bays<10>(shape, rule, trials)
    else => panic("every TierCount has an arm")
  }
}

test "every height limit has its own code" {
  shape = Shape { stacks: 3, tiers: each(2..max_tiers + 1) }
  trial = Trial {
    opening: List.filled_by(shape.capacity(), ticket => ticket * 7 % 11),
    visits: List.filled_by(30, n => Visit { minute: n, ticket: n % 5, next_booked: n * 5 % 13 }),
    warm_up_days: 0,
  }

  expect_plain_results(shape, Rule { buried: 1 }, [trial])
}

test "each lane ends with the plain simulation's counts and bay" (_run: u8) {
  shape = any_shape()
  trials = List.filled_by(sim.one_of([lane_count, Sim.below(lane_count)]), _ => any_trial(shape))
  expect_plain_results(shape, any_rule(), trials)
}

test "the bays agree after every truck" (_run: u8) {
  shape = any_shape()
  trial = any_trial(shape)
  beginnings =
    List.filled_by(lane_count, n => Trial { ..trial, visits: copy trial.visits.first_items(n) })
  expect_plain_results(shape, any_rule(), beginnings)
}

test "the largest scores fit in a lane, in the largest bay" {
  shape = Shape { stacks: max_stacks, tiers: max_tiers }
  weight = each(max_weight, -max_weight)
  rule = Rule {
    height: weight,
    buries: weight,
    buried: weight,
    overrun: weight,
    slack: weight,
    margin: each(0, 365 * 24),
  }

  trial = Trial {
    opening: List.filled_by(shape.capacity(), ticket => if ticket % 3 == 0 { 0 } else { 32_767 }),
    visits: List.filled_by(20, n => Visit {
      minute: n,
      ticket: n * 12,
      next_booked: n % 2 * 32_767,
    }),
    warm_up_days: 0,
  }

  expect_plain_results(shape, rule, [trial])
}

test "the moves so far are the same whichever trucks come later" (_run: u8) {
  shape = any_shape()
  past = Trial { ..any_trial(shape), warm_up_days: 1 }

  // The later trucks are dated in the warm-up, so that only the past is counted.
  futures = List.filled_by(lane_count, length => {
    later = List.filled_by(length, _ => Visit {
      minute: 0,
      ticket: Sim.below(past.opening.size),
      next_booked: 9,
    })

    Trial { ..past, visits: past.visits + later }
  })

  outcomes = batch_of(futures).play(shape, any_rule())
  expect outcomes.all(outcome => outcome == outcomes[0])
}
