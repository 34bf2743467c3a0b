// What one rule cost over many trials. The sums are exact, so their order doesn't matter.
import ./trial { Cost, Pickups }

pub data BadDay { trial: Int, extra_moves: Int }

fn BadDay.is_worse_than(self, worst: BadDay?) -> Bool {
  other = worst else return true
  (@extra_moves, other.trial) > (other.extra_moves, @trial)
}

pub data Tally {
  trials: Int = 0,
  pickups: Int = 0,
  extra_moves: Int = 0,
  worst: BadDay? = none,  // The lowest trial with the worst day, or none if none had digging.

  // How many of those were in the second part of the days. The rest were in the first.
  second_part_pickups: Int = 0,
  second_part_moves: Int = 0,

  // These three give the uncertainty.
  pickups_squared: i128 = 0,
  moves_squared: i128 = 0,
  pickups_by_moves: i128 = 0,
}

pub fn Tally.of(trial: Int, pickups: Pickups, cost: Cost) -> Tally {
  worst = BadDay { trial, extra_moves: cost.worst_day_moves }
  Tally {
    trials: 1,
    pickups: pickups.all,
    extra_moves: cost.extra_moves,
    worst: if worst.extra_moves > 0 { worst } else { none },
    second_part_pickups: pickups.second_part,
    second_part_moves: cost.second_part_moves,
    pickups_squared: i128(pickups.all) * pickups.all,
    moves_squared: i128(cost.extra_moves) * cost.extra_moves,
    pickups_by_moves: i128(pickups.all) * cost.extra_moves,
  }
}

pub fn Tally.worst_day_moves(self) -> Int { @worst?.extra_moves else 0 }

pub fn Tally.add(edit self, other: Tally) {
  @trials += other.trials
  @pickups += other.pickups
  @extra_moves += other.extra_moves
  if other.worst is some(day) and day.is_worse_than(@worst) { @worst = day }
  @second_part_pickups += other.second_part_pickups
  @second_part_moves += other.second_part_moves
  @pickups_squared += other.pickups_squared
  @moves_squared += other.moves_squared
  @pickups_by_moves += other.pickups_by_moves
}

// What was counted over some of the days.
pub data Period { pickups: Size, extra_moves: Size }

// Extra moves per pickup, or none if there were no pickups.
pub fn Period.rate(self) -> F64? {
  if @pickups == 0 { none } else { F64(@extra_moves) / F64(@pickups) }
}

pub fn Tally.rate(self) -> F64? {
  Period { pickups: @pickups, extra_moves: @extra_moves }.rate()
}

// The first part of the counted days, and the second.
pub fn Tally.parts(self) -> (Period, Period) {
  claim result.0.pickups + result.1.pickups == @pickups
  claim result.0.extra_moves + result.1.extra_moves == @extra_moves

  second = Period { pickups: @second_part_pickups, extra_moves: @second_part_moves }
  first = Period {
    pickups: @pickups - second.pickups,
    extra_moves: @extra_moves - second.extra_moves,
  }

  (first, second)
}

// Half the width of the rate's 95% confidence interval. Pickups in one trial affect each other, so
// it treats each trial as one sample of a ratio. With few trials that would be too narrow to trust,
// so it's none.
pub fn Tally.uncertainty(self) -> F64? {
  if @trials < 30 { return none }
  rate = try @rate()
  trials = F64(@trials)

  // The sum of (moves - rate * pickups) squared, which rounding can leave just below 0.
  scatter =
    F64(@moves_squared) - 2.0 * rate * F64(@pickups_by_moves) + rate * rate * F64(@pickups_squared)
  1.96 * (max(scatter, 0.0) * trials / (trials - 1.0)).sqrt() / F64(@pickups)
}
