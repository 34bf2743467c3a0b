// Every score that a rule can give to a stack that has room, worked out ahead of any trial.
import ./bay { Hour, TierCount }
import ./rule { Rule }

// The scores of the stacks that have one height and would bury one number of containers. They
// differ only in the hours between the container and their soonest, which add `step` each.
pub data Run { low: Int, high: Int, step: Int }

fn run_of(constant: Int, step: Int, least_hours: Int, most_hours: Int) -> Run {
  (first, last) = (constant + step * least_hours, constant + step * most_hours)
  Run { low: min(first, last), high: max(first, last), step }
}

// `span` is the most that two bookings can be apart, while both containers are in the bay.
pub fn runs(rule: Rule, tiers: TierCount, span: Hour) -> List<Run> {
  var all: List<Run> = [run_of(rule.empty, 0, 0, 0)]
  for height in 1..tiers {
    all.push(run_of(rule.height * height, rule.slack, 0, span))
    for buried in 1..=height {
      constant = rule.height * height + rule.buries + rule.buried * buried
      all.push(run_of(constant, rule.overrun, 1, max(1, span + rule.margin)))
    }
  }

  all
}

// Returns the lowest and the highest.
pub fn range(rule: Rule, tiers: TierCount, span: Hour) -> (Int, Int) {
  var low = Int.max_value(), high = Int.min_value()
  for run in runs(rule, tiers, span) { (low, high) = (min(low, run.low), max(high, run.high)) }
  (low, high)
}
