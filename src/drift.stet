// Judges whether a level has settled, by each rule's rates in the two parts of the counted days.
import ./ranking { Ranking, Standing }
import ./tally { Tally }

// How far apart a rule's two rates are, times the pickups of both parts. It's a whole number, so
// rounding can't break a tie or pass a limit. All the rules at a level have the same pickups, so
// their gaps can be compared.
fn gap(tally: Tally) -> i128 {
  (first, second) = tally.parts()
  (before, after) =
    (i128(first.extra_moves) * second.pickups, i128(second.extra_moves) * first.pickups)
  max(before, after) - min(before, after)
}

// The rates have to differ by more than 2 per 100 pickups, and by more than four times the
// uncertainty. There's none of that with too few trials.
fn drifts(tally: Tally) -> Bool {
  claim if result {
    tally.trials >= 30
      and tally.second_part_pickups != 0
      and tally.second_part_pickups != tally.pickups
  }

  // Nobody is warned of a rule that ends at the rate that the table gives it.
  claim if tally.second_part_moves * tally.pickups
      == tally.extra_moves * tally.second_part_pickups {
    not result
  }

  uncertainty = tally.uncertainty() else return false
  (first, second) = tally.parts()
  if first.pickups == 0 or second.pickups == 0 { return false }
  scale = i128(first.pickups) * second.pickups
  100 * gap(tally) > 2 * scale and F64(gap(tally)) / F64(scale) > 4.0 * uncertainty
}

// Of the rules that drift, returns the first of those whose rates differ most.
pub fn largest(ranking: Ranking) -> Standing? {
  claim if result is some(named) { drifts(named.tally) and ranking.standings.has(named) }

  // No drift goes without a warning, or is passed over for a smaller one.
  claim every each in ranking.standings {
    if drifts(each.tally) {
      result is some(named) and gap(named.tally) >= gap(each.tally)
    }
  }

  drifting = ranking.standings.filter(standing => drifts(standing.tally))
  drifting.max_by(standing => gap(standing.tally))
}
