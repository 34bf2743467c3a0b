// Every score that a rule can give to a stack that has room, worked out ahead of any trial.
import ./bay { Hour, TierCount, max_depth, max_hour }
import ./rule { Outlook, Rule, max_margin }

part proofs/scores

// Whether a rule with this margin can meet such a stack, among those that have room. `span` is the
// most that two bookings can be apart, while both containers are in the bay.
pub spec fn is_possible(seen: Outlook, margin: Int, tiers: Int, span: Int) -> Bool {
  0 <= seen.buried <= seen.height < tiers
    and (seen.buried > 0) == (seen.hours < 0)
    and -(span + margin) <= seen.hours <= span
    and (seen.height > 0 or seen.hours == 0)
}

// The scores of the stacks that have one height and would bury one number of containers. They
// differ only in the hours between the container and their soonest, which add `step` each.
pub data Run { low: Int, high: Int, step: Int }

// No score of this rule is further from 0, whatever the bay and the span.
pub spec fn reach(rule: Rule) -> Int {
  rule.empty.abs()
    + rule.buries.abs()
    + max_depth * (rule.height.abs() + rule.buried.abs())
    + max(rule.overrun.abs(), rule.slack.abs()) * (max_hour + max_margin)
}

spec fn is_modest(run: Run, rule: Rule) -> Bool {
  -reach(rule) <= run.low <= run.high <= reach(rule)
}

fn run_of(constant: Int, step: Int, least_hours: Int, most_hours: Int) -> Run {
  (first, last) = (constant + step * least_hours, constant + step * most_hours)
  Run { low: min(first, last), high: max(first, last), step }
}

pub fn runs(rule: Rule, tiers: TierCount, span: Hour) -> List<Run> {
  claim every seen: Outlook {
    if is_possible(seen, rule.margin, tiers, span) { is_listed(result, rule, span, seen) }
  }

  claim result.size > 0 and every run in result { is_modest(run, rule) }

  var all: List<Run> = [run_of(rule.empty, 0, 0, 0)]
  for height in 1..tiers {
    invariant all.size == first_run(height)
    invariant all.size > 0 and every run in all { is_modest(run, rule) }
    invariant every seen: Outlook {
      if is_possible(seen, rule.margin, height, span) { is_listed(all, rule, span, seen) }
    }

    all.push(run_of(rule.height * height, rule.slack, 0, span))
    for buried in 1..height + 1 {
      invariant all.size == first_run(height) + buried
      invariant all.size > 0 and every run in all { is_modest(run, rule) }
      invariant every seen: Outlook {
        if is_possible(seen, rule.margin, height + 1, span)
            and (seen.height < height or seen.buried < buried) {
          is_listed(all, rule, span, seen)
        }
      }

      constant = rule.height * height + rule.buries + rule.buried * buried
      all.push(run_of(constant, rule.overrun, 1, max(1, span + rule.margin)))
    }
  }

  all
}

// Returns the lowest and the highest.
pub fn range(rule: Rule, tiers: TierCount, span: Hour) -> (Int, Int) {
  claim every seen: Outlook {
    if is_possible(seen, rule.margin, tiers, span) { result.0 <= rule.weighed(seen) <= result.1 }
  }

  claim -reach(rule) <= result.0 and result.1 <= reach(rule)

  var low = Int.max_value(), high = Int.min_value()
  all = runs(rule, tiers, span)
  for at, run in all {
    invariant -reach(rule) <= low and high <= reach(rule)
    invariant every done in all[..at] { low <= done.low and done.high <= high }

    (low, high) = (min(low, run.low), max(high, run.high))
  }

  (low, high)
}
