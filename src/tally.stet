// What one rule cost over many trials. The sums are exact, so their order doesn't matter.
import ./trial { Outcome }

pub data BadDay { trial: Int, day: Int, extra_moves: Int }

pub data Tally {
  trials: Int = 0,
  pickups: Int = 0,
  extra_moves: Int = 0,
  worst: BadDay? = none,  // The first of the worst days, or none if there was no digging.

  // These three give the uncertainty.
  pickups_squared: i128 = 0,
  moves_squared: i128 = 0,
  pickups_by_moves: i128 = 0,
}

pub fn Tally.of(trial: Int, pickups: Int, outcome: Outcome) -> Tally {
  worst = BadDay { trial, day: outcome.worst_day, extra_moves: outcome.worst_day_moves }
  Tally {
    trials: 1,
    pickups,
    extra_moves: outcome.extra_moves,
    worst: if worst.extra_moves > 0 { worst } else { none },
    pickups_squared: i128(pickups) * pickups,
    moves_squared: i128(outcome.extra_moves) * outcome.extra_moves,
    pickups_by_moves: i128(pickups) * outcome.extra_moves,
  }
}

pub fn Tally.worst_day_moves(self) -> Int { @worst?.extra_moves else 0 }

pub fn Tally.add(edit self, later: Tally) {
  @trials += later.trials
  @pickups += later.pickups
  @extra_moves += later.extra_moves
  if later.worst_day_moves() > @worst_day_moves() { @worst = later.worst }
  @pickups_squared += later.pickups_squared
  @moves_squared += later.moves_squared
  @pickups_by_moves += later.pickups_by_moves
}

// Extra moves per pickup, or none if there were no pickups.
pub fn Tally.rate(self) -> F64? {
  if @pickups == 0 { none } else { F64(@extra_moves) / F64(@pickups) }
}

// Half the width of the rate's 95% confidence interval. Pickups in one trial affect each other, so
// it treats each trial as one sample of a ratio. With few trials that would be too narrow to trust,
// so it's none.
pub fn Tally.uncertainty(self) -> F64? {
  if @trials < 30 { return none }
  rate = try @rate()
  trials = F64(@trials)

  // The sum of (moves - rate * pickups) squared, which rounding can leave just below 0.
  scatter =
    F64(@moves_squared) - 2.0 * rate * F64(@pickups_by_moves) + rate * rate * F64(@pickups_squared)
  1.96 * (max(scatter, 0.0) * trials / (trials - 1.0)).sqrt() / F64(@pickups)
}
