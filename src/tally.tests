// Each trial is given as its pickups and extra moves, all on one day.
fn tally_of(trials: [(Int, Int)]) -> Tally {
  var tally = Tally {}
  for number, (pickups, moves) in trials {
    cost = Cost { extra_moves: moves, worst_day_moves: moves }
    tally.add(Tally.of(number, Pickups.unsplit(pickups), cost))
  }

  tally
}

test "the worst day is the first with the most moves" {
  expect tally_of([(5, 1), (5, 4), (5, 4), (5, 0)]).worst == BadDay { trial: 1, extra_moves: 4 }
  expect tally_of([(5, 0)]).worst is none
}

test "the worst day is the same whichever order the trials are added in" {
  var tally = Tally {}
  for number in [7, 3, 5] {
    tally.add(Tally.of(number, Pickups.unsplit(5), Cost { worst_day_moves: 4 }))
  }

  expect tally.worst?.trial == 3
}

test "the rate is over all pickups" {
  expect tally_of([(2, 3), (6, 1)]).rate() == 0.5
  expect tally_of([(0, 0)]).rate() is none
}

test "the uncertainty comes from how much the trials differ" {
  // Each trial's rate is 0.1 from the mean, so the standard error is 0.1 / sqrt(100 - 1).
  varied = tally_of(List.filled_by(100, n => (10, 4 + n % 2 * 2)))
  expect varied.uncertainty()?.to_fixed(5) == "0.01970"
  expect tally_of(List.filled_by(100, n => (4 * n, n))).uncertainty() == 0.0
  expect tally_of(List.filled(29, (10, 4))).uncertainty() is none
}
