import sim
import ./bay { Container, max_tiers }
import ./crane
import ./samples { any_end, any_rule, any_shape, any_trial }
import ./trial { Trial, Visit }

fn with_trials(take tape: Tape, trials: [Trial]) -> Tape? {
  for number, trial in trials {
    if not tape.add(number, trial) { return none }
  }

  tape.check()
  tape
}

// Returns the trials on a wide tape, and on the tightest narrow one if they fit it.
fn tapes_of(trials: [Trial]) -> List<Tape> {
  hours = trials.flat_map(trial => trial.opening + trial.visits.map(visit => visit.next_booked))
  (first, last) = (hours.min() else 0, hours.max() else 0)
  var tapes: List<Tape> = [Tape.wide()]
  if last < 32_767 { tapes.push(Tape.narrow(last + 1, last - first)) }
  tapes.filter_map(tape => with_trials(tape, trials))
}

// Unpacks a lane's stacks from the ground up, as they'll be once its crane has set its load down.
fn Lanes.stacks(self, count: StackCount, lane: Size, containers: Map<Int, Container>) -> Stacks {
  List.filled_by(count, at => {
    slots = @bays.stacks[at].slots.map(row => row[lane])
    height = slots.count(slot => slot != W.most)
    expect slots[height..].all(slot => slot == W.most)
    var keys = slots[..height].reversed()
    if @cranes.to[lane].number() == at { keys.push(@cranes.holding[lane]) }
    keys.map(key => containers.get(key.number()) else panic("no such container arrived"))
  })
}

fn containers_by_key(tape: Tape, track: Size, trial: Trial) -> Map<Int, Container> {
  opening = List.filled_by(trial.opening.size, ticket => Container {
    ticket,
    booked: trial.opening[ticket],
  })

  var containers = Map<Int, Container>()
  for at, container in opening + trial.visits.map(visit => visit.arrival()) {
    (_, arriving) = tape.step(tape.tracks[track].start + at)
    containers[arriving & tape.width.key_mask] = container
  }

  containers
}

// Gives each trial a lane, and returns its bay after each of its rounds.
fn bays_by_round<W: Word, C: Word, tiers, n>(
  count: StackCount,
  weights: Weights<W>,
  tape: Tape,
  trials: [Trial],
) -> List<List<Stacks>> {
  containers = List.filled_by(trials.size, track => containers_by_key(tape, track, trials[track]))
  var lanes = new_lanes<W, C, tiers, n>(tape)
  var bays = trials.map(_ => List<Stacks>())
  var ended: u64 = 0
  var free = lanes_where<n>(_ => true)
  while ended.count_ones() < trials.size {
    for lane in 0..n {
      track = tape.tracks[lane % trials.size]
      if has(free, lane) { lanes.begin(count, weights, tape, lane, track) }
    }

    free = lanes.round(count, weights, tape)
    for lane, edit history in bays {
      if not has(ended, lane) { history.push(lanes.stacks(count, lane, containers[lane])) }
      if has(free, lane) { ended |= u64(1) << lane }
    }
  }

  bays
}

fn histories_in<W: Word, C: Word, n>(
  shape: Shape,
  rule: Rule,
  tape: Tape,
  trials: [Trial],
) -> List<List<Stacks>>? {
  weights = try weights_for<W>(rule, shape, tape)
  match shape.tiers {
    2 => bays_by_round<W, C, 2, n>(shape.stacks, weights, tape, trials)
    3 => bays_by_round<W, C, 3, n>(shape.stacks, weights, tape, trials)
    4 => bays_by_round<W, C, 4, n>(shape.stacks, weights, tape, trials)
    5 => bays_by_round<W, C, 5, n>(shape.stacks, weights, tape, trials)
    6 => bays_by_round<W, C, 6, n>(shape.stacks, weights, tape, trials)
    7 => bays_by_round<W, C, 7, n>(shape.stacks, weights, tape, trials)
    8 => bays_by_round<W, C, 8, n>(shape.stacks, weights, tape, trials)
    9 => bays_by_round<W, C, 9, n>(shape.stacks, weights, tape, trials)
    10 => bays_by_round<W, C, 10, n>(shape.stacks, weights, tape, trials)
    else => panic("every TierCount has an arm")
  }
}

// Returns each trial's bay after each round, having checked that every kind of tape and of lane
// that can play the trials gives the same.
fn histories(shape: Shape, rule: Rule, trials: [Trial]) -> List<List<Stacks>> {
  var all = List<List<List<Stacks>>>()
  for tape in tapes_of(trials) {
    all.push(
      histories_in<u32, u32, wide_lanes>(shape, rule, tape, trials) else panic("any rule fits")
    )
    if histories_in<u16, u16, narrow_lanes>(shape, rule, tape, trials) is some(found) {
      all.push(found)
    }
  }

  expect all.all(each => each == all[0])
  all[0]
}

fn expect_plain_costs(shape: Shape, rule: Rule, trials: [Trial]) {
  expected = trials.map(trial => crane.drawn_outcome(shape, rule, trial).cost)
  moves = expected.sum(cost => cost.extra_moves)
  for tape in tapes_of(trials) {
    expect play_below(tape, shape, rule, moves + 1) == expected
    expect trials.is_empty() or play_below(tape, shape, rule, moves) is none
  }
}

fn expect_plain_results(shape: Shape, rule: Rule, trials: [Trial]) {
  expect_plain_costs(shape, rule, trials)
  for lane, history in histories(shape, rule, trials) {
    trial = trials[lane]
    expect history.last() == crane.drawn_bay_after(shape, rule, trial, trial.visits.size).stacks
  }
}

test "every height limit has its own code" {
  shape = Shape { stacks: 3, tiers: each(2..max_tiers + 1) }
  trial = Trial {
    opening: List.filled_by(shape.capacity(), ticket => ticket * 7 % 11),
    visits: List.filled_by(30, n => Visit { minute: n, ticket: n % 5, next_booked: n * 5 % 13 }),
    warm_up_days: 0,
    first_part_days: 0,
  }

  expect_plain_results(shape, Rule { buried: 1 }, [trial])
}

test "each lane ends with the plain simulation's counts and bay" (_run: u8) {
  shape = any_shape()
  end = any_end()
  trials =
    List.filled_by(sim.one_of([wide_lanes, Sim.below(wide_lanes)]), _ => any_trial(shape, end))
  expect_plain_results(shape, any_rule(), trials)
}

test "a lane's next trial isn't affected by its last" (_run: u8) {
  shape = Shape { stacks: 2 + Sim.below(2), tiers: 2 + Sim.below(2) }
  end = any_end()
  trials = List.filled_by(narrow_lanes + 1 + Sim.below(narrow_lanes), _ => any_trial(shape, end))
  expect_plain_costs(shape, any_rule(), trials)
}

test "a rule that ignores bookings makes the same moves with only tickets" (_run: u8) {
  (shape, weights) = (any_shape(), any_rule())
  rule = Rule { height: weights.height, empty: weights.empty, margin: weights.margin }
  trials = List.filled_by(sim.one_of([1, 5, ticket_lanes + 9]), _ => any_trial(shape, 100))
  var tape = with_trials(Tape.narrow(100, 99), trials) else panic("there's room for 128 ties")
  tape.forget_bookings()
  expect (tape.width is :tickets) == trials.all(trial => trial.opening.size <= 127)
  expect play(tape, shape, rule)
    == trials.map(trial => crane.drawn_outcome(shape, rule, trial).cost)
  if tape.width is not :tickets or trials.size > ticket_lanes { return }
  small = with_small_weights(rule)
  found = histories_in<u8, u16, ticket_lanes>(shape, small, tape, trials) else panic("it's small")
  expect found.map(tickets_in) == histories(shape, rule, trials).map(tickets_in)
}

fn tickets_in(history: List<Stacks>) -> List<List<List<Int>>> {
  history.map(bay => bay.map(stack => stack.map(container => Int(container.ticket))))
}

test "tickets are used for as many containers as a byte has room for" {
  (shape, containers) = (Shape { stacks: 14, tiers: 10 }, each(127, 128))
  trial = Trial {
    opening: List.filled_by(containers, ticket => ticket),
    visits: List.filled_by(9, day => Visit {
      minute: day * 1440,
      ticket: containers - 1 - day % 3 * 40,
      next_booked: 200,
    }),
    warm_up_days: 0,
    first_part_days: 0,
  }

  var tape = copy tapes_of([trial])[1]
  tape.forget_bookings()
  expect (tape.width is :tickets) == (containers == 127)
  rule = Rule { height: each(-1, 0, 1) }
  expect play(tape, shape, rule) == [crane.drawn_outcome(shape, rule, trial).cost]
}

test "the bays agree after every truck" (_run: u8) {
  shape = any_shape()
  trial = any_trial(shape)
  beginnings =
    List.filled_by(wide_lanes, n => Trial { ..trial, visits: copy trial.visits.first_items(n) })
  expect_plain_results(shape, any_rule(), beginnings)
}

test "the largest scores fit in a lane, in the largest bay" {
  shape = Shape { stacks: max_stacks, tiers: max_tiers }
  weight = each(max_weight, -max_weight)
  rule = Rule {
    height: weight,
    buries: weight,
    buried: weight,
    overrun: weight,
    slack: weight,
    margin: each(0, 365 * 24),
  }

  trial = Trial {
    opening: List.filled_by(shape.capacity(), ticket => if ticket % 3 == 0 { 0 } else { 32_767 }),
    visits: List.filled_by(20, n => Visit {
      minute: n,
      ticket: n * 12,
      next_booked: n % 2 * 32_767,
    }),
    warm_up_days: 0,
    first_part_days: 0,
  }

  expect_plain_results(shape, rule, [trial])
}

// Returns 0 if 16-bit lanes can't play the rule.
fn words_in_score(rule: Rule, shape: Shape, tape: Tape) -> Int {
  weights = weights_for<u16>(rule, shape, tape) else return 0
  1 + Int(weights.needs_high_word)
}

test "a score has two words only while its hours fit in a signed one" {
  shape = Shape { stacks: 3, tiers: 2 }
  trial = Trial {
    opening: [0, 32_000, 9, 1],
    visits: List.filled_by(9, at => Visit {
      minute: at,
      ticket: 1 + at % 3,
      next_booked: 31_999 - at,
    }),
    warm_up_days: 0,
    first_part_days: 0,
  }

  rule = Rule { overrun: each(max_weight, -max_weight), margin: each(767, 768, 2000) }
  expect words_in_score(rule, shape, tapes_of([trial])[1]) == if rule.margin == 767 { 2 } else { 0 }
  expect_plain_results(shape, rule, [trial])
}

test "a rule gets 16-bit lanes just when its scores and due times fit them" {
  shape = Shape { stacks: 3, tiers: 3 }
  trial = Trial {
    opening: [2000, 0, 2000, 1, 0, 1999, 2000],
    visits: List.filled_by(20, n => Visit {
      minute: n,
      ticket: n * 3 % 7,
      next_booked: n % 2 * 2000,
    }),
    warm_up_days: 0,
    first_part_days: 0,
  }

  // The scores run from `empty` to 2,000 hours' worth, and a key has 4 bits for ties.
  (rule, words) = each(
    (Rule { overrun: 30, empty: -5534 }, 1),
    (Rule { overrun: 30, empty: -5535 }, 2),
    (Rule { slack: -30, empty: 5534 }, 1),
    (Rule { slack: -30, empty: 5535 }, 2),
    (Rule { slack: max_weight, overrun: -max_weight, buried: 7, margin: 2047 }, 2),
    (Rule { slack: -max_weight, overrun: max_weight, height: max_weight, empty: -5534 }, 2),
    (Rule { slack: -max_weight, overrun: max_weight, height: max_weight, empty: -5535 }, 0),
    (Rule { buried: 1, margin: 2047 }, 1),
    (Rule { buried: 1, margin: 2048 }, 0),
  )

  expect words_in_score(rule, shape, tapes_of([trial])[1]) == words
  expect_plain_results(shape, rule, [trial])
}

test "the moves so far are the same whichever trucks come later" (_run: u8) {
  shape = any_shape()
  past = any_trial(shape)
  futures = List.filled_by(wide_lanes, length => {
    later = List.filled_by(length, _ => Visit {
      minute: past.visits.last()?.minute else 0,
      ticket: Sim.below(past.opening.size),
      next_booked: 9,
    })

    Trial { ..past, visits: past.visits + later }
  })

  // The first lane has no later trucks.
  by_lane = histories(shape, any_rule(), futures)
  expect by_lane.all(history => history.starts_with(by_lane[0]))
}
