// Every score that a rule can give to a stack that has room, worked out ahead of any trial.
import leb128
import ./bay { Hour, TierCount, max_tiers }
import ./rule { Outlook, Rule }

// Whether a rule with this margin can meet such a stack, among those that have room. `span` is the
// most that two bookings can be apart, while both containers are in the bay.
pub spec fn is_possible(seen: Outlook, margin: Int, tiers: Int, span: Int) -> Bool {
  0 <= seen.buried <= seen.height < tiers
    and (seen.buried > 0) == (seen.hours < 0)
    and -(span + margin) <= seen.hours <= span
    and (seen.height > 0 or seen.hours == 0)
}

// The scores of the stacks that have one height and would bury one number of containers. They
// differ only in the hours between the container and their soonest, which add `step` each.
pub data Run { low: Int, high: Int, step: Int }

// Whether one of the runs reaches over this score.
spec fn is_covered(all: [Run], score: Int) -> Bool {
  any run in all { run.low <= score <= run.high }
}

// No score of this rule is further from 0, whatever the bay and the span.
pub spec fn reach(rule: Rule) -> Int {
  rule.empty.abs()
    + rule.buries.abs()
    + 9 * (rule.height.abs() + rule.buried.abs())
    + max(rule.overrun.abs(), rule.slack.abs()) * (32_767 + 8760)
}

spec fn is_modest(run: Run, rule: Rule) -> Bool {
  -reach(rule) <= run.low <= run.high <= reach(rule)
}

fn run_of(constant: Int, step: Int, least_hours: Int, most_hours: Int) -> Run {
  (first, last) = (constant + step * least_hours, constant + step * most_hours)
  Run { low: min(first, last), high: max(first, last), step }
}

pub fn runs(rule: Rule, tiers: TierCount, span: Hour) -> List<Run> {
  claim every seen: Outlook {
    if is_possible(seen, rule.margin, tiers, span) { is_covered(result, rule.weighed(seen)) }
  }

  claim result.size > 0 and every run in result { is_modest(run, rule) }

  var all: List<Run> = [run_of(rule.empty, 0, 0, 0)]
  for height in 1..tiers {
    invariant all.size > 0 and every run in all { is_modest(run, rule) }
    invariant every seen: Outlook {
      if is_possible(seen, rule.margin, height, span) { is_covered(all, rule.weighed(seen)) }
    }

    all.push(run_of(rule.height * height, rule.slack, 0, span))
    for buried in 1..height + 1 {
      invariant all.size > 0 and every run in all { is_modest(run, rule) }
      invariant every seen: Outlook {
        if is_possible(seen, rule.margin, height + 1, span)
            and (seen.height < height or seen.buried < buried) {
          is_covered(all, rule.weighed(seen))
        }
      }

      constant = rule.height * height + rule.buries + rule.buried * buried
      all.push(run_of(constant, rule.overrun, 1, max(1, span + rule.margin)))
    }
  }

  all
}

// Returns the lowest and the highest.
pub fn range(rule: Rule, tiers: TierCount, span: Hour) -> (Int, Int) {
  claim every seen: Outlook {
    if is_possible(seen, rule.margin, tiers, span) { result.0 <= rule.weighed(seen) <= result.1 }
  }

  claim -reach(rule) <= result.0 and result.1 <= reach(rule)

  var low = Int.max_value(), high = Int.min_value()
  all = runs(rule, tiers, span)
  for at, run in all {
    invariant -reach(rule) <= low and high <= reach(rule)
    invariant every done in all[..at] { low <= done.low and done.high <= high }

    (low, high) = (min(low, run.low), max(high, run.high))
  }

  (low, high)
}

// Rescales runs that overlap, keeping the order of their scores, to begin at `start`. If all their
// steps are multiples of a unit, a score is some units and a remainder, and only the remainders'
// order matters. Returns the first score after theirs.
fn rescale(edit all: [Run], group: [Int], start: Int) -> Int {
  var unit = 0, end = start
  for at in group { unit = unit.gcd(all[at].step) }
  unit = max(unit, 1)
  low = all[group[0]].low
  var remainders = group.map(at => (all[at].low - low) % unit)
  remainders.sort()
  remainders.dedup()
  for at in group {
    edit run = all[at]
    rank = remainders.partition_point(remainder => remainder < (run.low - low) % unit)
    run = Run {
      low: start + (run.low - low) / unit * remainders.size + rank,
      high: start + (run.high - low) / unit * remainders.size + rank,
      step: run.step / unit * remainders.size,
    }

    end = max(end, run.high + 1)
  }

  end
}

// The same runs, with the gaps between their scores closed up. Two scores compare as they did.
fn closed_up(take all: List<Run>) -> List<Run> {
  by_low = List.filled_by(all.size, at => at).sorted_by(at => all[at].low)
  var first = 0, start = 0, high = Int.min_value()
  for place, at in by_low {
    high = max(high, all[at].high)
    if by_low.get(place + 1) is some(next) and all[next].low <= high { continue }
    start = rescale(edit all, by_low[first..=place], start)
    first = place + 1
  }

  all
}

// Rules that have the same signature put all stacks in the same order, and so make the same moves.
// Once a weight outweighs the rest, for one, its size makes no difference.
pub type Signature = List<u8>

pub fn signature(rule: Rule, tiers: TierCount, span: Hour) -> Signature {
  var bytes = List<u8>()
  leb128.put_zigzag(edit bytes, rule.margin)
  for run in closed_up(runs(rule, tiers, span)) {
    leb128.put_zigzag(edit bytes, run.low)
    leb128.put_zigzag(edit bytes, run.step)
  }

  bytes
}

pub fn ignores_bookings(rule: Rule) -> Bool {
  rule.buries == 0 and rule.buried == 0 and rule.overrun == 0 and rule.slack == 0
}

// Neither rule looks at bookings, and they put every two heights in the same order.
pub spec fn order_heights_alike(a: Rule, b: Rule) -> Bool {
  ignores_bookings(a) and ignores_bookings(b) and every x in 0..max_tiers {
    every y in 0..max_tiers {
      (at_height(a, x) < at_height(a, y)) == (at_height(b, x) < at_height(b, y))
    }
  }
}

pub spec fn at_height(rule: Rule, height: Int) -> Int {
  rule.weighed(Outlook { height, buried: 0, hours: 0 })
}

// Returns a rule that makes the same moves, and whose scores fit in a byte. Each container counts
// 2, which leaves the odd numbers for an empty stack that falls between two heights.
pub fn with_small_weights(rule: Rule) -> Rule {
  require ignores_bookings(rule)
  claim result.margin == 0 and result.height.abs() <= 2 and result.empty.abs() <= 2 * max_tiers + 1
  claim order_heights_alike(result, rule)

  unit = max(rule.height.abs(), 1)
  containers = rule.empty.floor_div(unit).clamp(-max_tiers, max_tiers)
  Rule { height: 2 * rule.height.sign(), empty: 2 * containers + Int(rule.empty % unit != 0) }
}
