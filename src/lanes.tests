import sim
import ./bay { max_stacks, max_tiers }
import ./crane
import ./rule { max_weight }
import ./samples { any_rule, any_shape, any_trial }
import ./trial { Visit }

// Unpacks one lane's bay, with each stack from the ground up.
fn Bays.stacks(self, lane: Size) -> List<List<Container>> {
  List.filled_by(@heights.size, stack => {
    slots = @slots[stack * @tiers..(stack + 1) * @tiers].map(row => row[lane])
    height = @heights[stack][lane]
    expect slots[height..].all(slot => slot == vacant)
    slots[..height].reversed().map(slot => Container { ticket: slot % 256, booked: slot / 256 })
  })
}

fn expect_plain_results(shape: Shape, rule: Rule, trials: [Trial]) {
  batch = Batch.new(trials)
  expect batch.play(shape, rule) == trials.map(trial => crane.play(shape, rule, trial))

  var bays = Bays.new(shape)
  _ = bays.run(rule, batch)
  for lane, trial in trials {
    expect bays.stacks(lane) == crane.bay_after(shape, rule, trial, trial.visits.size).stacks
  }
}

test "each lane ends with the plain simulation's counts and bay" (_run: u8) {
  shape = any_shape()
  trials = List.filled_by(sim.one_of([lane_count, Sim.below(lane_count)]), _ => any_trial(shape))
  expect_plain_results(shape, any_rule(), trials)
}

test "the bays agree after every truck" (_run: u8) {
  shape = any_shape()
  trial = any_trial(shape)
  beginnings =
    List.filled_by(lane_count, n => Trial { ..trial, visits: copy trial.visits.first_items(n) })
  expect_plain_results(shape, any_rule(), beginnings)
}

test "the largest scores fit in a lane, in the largest bay" {
  shape = Shape { stacks: max_stacks, tiers: max_tiers }
  weight = each(max_weight, -max_weight)
  rule = Rule {
    height: weight,
    buries: weight,
    buried: weight,
    overrun: weight,
    slack: weight,
    margin: each(0, 365 * 24),
  }

  trial = Trial {
    opening: List.filled_by(shape.capacity(), ticket => if ticket % 3 == 0 { 0 } else { 32_767 }),
    visits: List.filled_by(20, n => Visit {
      minute: n,
      ticket: n * 12,
      next_booked: n % 2 * 32_767,
    }),
    warm_up_days: 0,
  }

  expect_plain_results(shape, rule, [trial])
}
