import ./rule { NamedRule, Rule }
import ./trial { Cost, Pickups }

// Each pair is a trial's first part and its second. The trials are in turn `scatter` moves above
// that in each part, and as many below.
fn tally_of(
  moves: (Int, Int),
  pickups: (Int, Int) = (100, 100),
  scatter: Int = 0,
  trials: Int = 30,
) -> Tally {
  var tally = Tally {}
  for number in 0..trials {
    more = if number % 2 == 0 { scatter } else { -scatter }
    cost = Cost { extra_moves: moves.0 + moves.1 + 2 * more, second_part_moves: moves.1 + more }
    tally.add(
      Tally.of(number, Pickups { all: pickups.0 + pickups.1, second_part: pickups.1 }, cost)
    )
  }

  tally
}

// Returns the rank of the rule that's named, in a table of these tallies.
fn named(tallies: [Tally]) -> Int? {
  standings = List.filled_by(tallies.size, at => Standing {
    rank: at + 1,
    entry: NamedRule { name: "rule-{at}", rule: Rule {} },
    tally: tallies[at],
  })

  largest(Ranking { standings })?.rank
}

test "rates that differ by exactly 2 don't drift, and the least more does, either way" {
  low = each(0..150) * 100
  (high, is_drift) = each((low + 200, false), (low + 201, true))
  expect drifts(tally_of((low, 3 * high), (10_000, 30_000))) == is_drift
  expect drifts(tally_of((high, 3 * low), (10_000, 30_000))) == is_drift
}

test "a drift has to be over four times the uncertainty, before that's rounded" {
  // The uncertainty is 1.96 * 2 / sqrt(29) = 0.728 per 100, and four times that is 2.912.
  (moves, is_drift) = each((5291, false), (5292, true), (4709, false), (4708, true))
  expect drifts(tally_of((5000, moves), (10_000, 10_000), scatter: 200)) == is_drift
}

test "a rule isn't judged with fewer than 30 trials, or a part with no pickups" {
  expect drifts(tally_of((0, 90), trials: 30))
  expect not drifts(tally_of((0, 90), trials: 29))
  expect not drifts(tally_of((0, 90), (0, 100)))
  expect not drifts(tally_of((90, 0), (100, 0)))
  expect not drifts(tally_of((0, 0), (0, 0)))
}

test "the largest drift is named, and not a larger difference that may be chance" {
  (steady, erratic) = (tally_of((50, 51)), tally_of((50, 90), scatter: 40))
  expect named([steady, erratic]) is none
  expect named([steady, tally_of((50, 55)), tally_of((70, 60)), erratic, tally_of((90, 99))]) == 3
}

test "of equal drifts, the first in the table is named" {
  other = each(11..100)
  expect named([tally_of((10, 20)), tally_of((other, other + 10)), tally_of((other + 10, other))])
    == 1
}
