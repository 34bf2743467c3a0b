// Every score that a rule can give to a stack that has room, worked out ahead of any trial.
import leb128
import ./bay { Hour, TierCount, max_tiers }
import ./rule { Outlook, Rule }

part proofs/scores

// Whether a rule with this margin can meet such a stack, among those that have room. `span` is the
// most that two bookings can be apart, while both containers are in the bay.
pub spec fn is_possible(seen: Outlook, margin: Int, tiers: Int, span: Int) -> Bool {
  0 <= seen.buried <= seen.height < tiers
    and (seen.buried > 0) == (seen.hours < 0)
    and -(span + margin) <= seen.hours <= span
    and (seen.height > 0 or seen.hours == 0)
}

// The scores of the stacks that have one height and would bury one number of containers. They
// differ only in the hours between the container and their soonest, which add `step` each.
pub data Run { low: Int, high: Int, step: Int }

// No score of this rule is further from 0, whatever the bay and the span.
pub spec fn reach(rule: Rule) -> Int {
  rule.empty.abs()
    + rule.buries.abs()
    + 9 * (rule.height.abs() + rule.buried.abs())
    + max(rule.overrun.abs(), rule.slack.abs()) * (32_767 + 8760)
}

spec fn is_modest(run: Run, rule: Rule) -> Bool {
  -reach(rule) <= run.low <= run.high <= reach(rule)
}

fn run_of(constant: Int, step: Int, least_hours: Int, most_hours: Int) -> Run {
  (first, last) = (constant + step * least_hours, constant + step * most_hours)
  Run { low: min(first, last), high: max(first, last), step }
}

pub fn runs(rule: Rule, tiers: TierCount, span: Hour) -> List<Run> {
  claim every seen: Outlook {
    if is_possible(seen, rule.margin, tiers, span) { is_listed(result, rule, span, seen) }
  }

  claim result.size > 0 and every run in result { is_modest(run, rule) }

  var all: List<Run> = [run_of(rule.empty, 0, 0, 0)]
  for height in 1..tiers {
    invariant all.size == first_run(height)
    invariant all.size > 0 and every run in all { is_modest(run, rule) }
    invariant every seen: Outlook {
      if is_possible(seen, rule.margin, height, span) { is_listed(all, rule, span, seen) }
    }

    all.push(run_of(rule.height * height, rule.slack, 0, span))
    for buried in 1..height + 1 {
      invariant all.size == first_run(height) + buried
      invariant all.size > 0 and every run in all { is_modest(run, rule) }
      invariant every seen: Outlook {
        if is_possible(seen, rule.margin, height + 1, span)
            and (seen.height < height or seen.buried < buried) {
          is_listed(all, rule, span, seen)
        }
      }

      constant = rule.height * height + rule.buries + rule.buried * buried
      all.push(run_of(constant, rule.overrun, 1, max(1, span + rule.margin)))
    }
  }

  all
}

// Returns the lowest and the highest.
pub fn range(rule: Rule, tiers: TierCount, span: Hour) -> (Int, Int) {
  claim every seen: Outlook {
    if is_possible(seen, rule.margin, tiers, span) { result.0 <= rule.weighed(seen) <= result.1 }
  }

  claim -reach(rule) <= result.0 and result.1 <= reach(rule)

  var low = Int.max_value(), high = Int.min_value()
  all = runs(rule, tiers, span)
  for at, run in all {
    invariant -reach(rule) <= low and high <= reach(rule)
    invariant every done in all[..at] { low <= done.low and done.high <= high }

    (low, high) = (min(low, run.low), max(high, run.high))
  }

  (low, high)
}

// Rescales some runs that overlap, to begin at `start`. If all their steps are multiples of a unit,
// a score is some units and a remainder, and only the remainders' order matters.
data Scale { low: Int, unit: Int, remainders: List<Int>, start: Int }

fn Scale.of(all: [Run], group: [Int], start: Int) -> Scale {
  proved require every at in group { 0 <= at < all.size and all[group[0]].low <= all[at].low }
  claim result.start == start and result.is_valid()
  claim every at in group { result.suits(all[at]) }

  var unit = 0
  for done, at in group {
    invariant unit >= 0 and every each in group[..done] { divides(unit, all[each].step) }

    unit = unit.gcd(all[at].step)
  }

  unit = max(unit, 1)
  low = all[group[0]].low
  var remainders = group.map(at => (all[at].low - low) % unit)
  remainders.sort()
  remainders.dedup()
  Scale { low, unit, remainders, start }
}

fn Scale.applied(self, run: Run) -> Run {
  proved require @is_valid() and @suits(run)
  claim @turns(run, result)

  rank = @remainders.partition_point(remainder => remainder < (run.low - @low) % @unit)
  scaled = Run {
    low: @start + (run.low - @low) / @unit * @remainders.size + rank,
    high: @start + (run.high - @low) / @unit * @remainders.size + rank,
    step: run.step / @unit * @remainders.size,
  }

  scaled
}

// Rescales a group of runs, keeping the order of their scores. Returns the first score after
// theirs.
fn rescale(edit all: [Run], group: [Int], start: Int) -> Int {
  proved require every at in group { 0 <= at < all.size and all[group[0]].low <= all[at].low }
  proved require every b in 0..group.size {
    every a in 0..b { group[a] != group[b] }
  }

  claim result >= start and every at in 0..all.size { group.has(at) or all[at] == (old all)[at] }
  claim every at in group { lands_in((old all)[at], all[at], start, result) }
  claim every a in group {
    every b in group { keep_order((old all)[a], (old all)[b], all[a], all[b]) }
  }

  scale = Scale.of(all, group, start)
  var end = start
  for done, at in group {
    invariant end >= start
      and every other in 0..all.size { group[..done].has(other) or all[other] == (old all)[other] }
    invariant every each in group[..done] {
      scale.turns((old all)[each], all[each]) and all[each].high < end
    }

    all[at] = scale.applied(all[at])
    end = max(end, all[at].high + 1)
  }

  prove every a in group {
    every b in group { keep_order((old all)[a], (old all)[b], all[a], all[b]) }
  } by {
    scale_keeps_order(scale, (old all)[a], (old all)[b], all[a], all[b])
  }

  end
}

// The same runs, with the gaps between their scores closed up. Two scores compare as they did.
fn closed_up(take all: List<Run>) -> List<Run> {
  claim result.size == all.size
  claim every at, run in all { run.step.sign() == result[at].step.sign() }
  claim every a, x in all {
    every b, y in all { keep_order(x, y, result[a], result[b]) }
  }

  spec given = all
  numbers = List.filled_by(all.size, at => at)
  by_low = numbers.sorted_by(at => all[at].low)
  var first = 0, start = 0, high = Int.min_value()
  for place, at in by_low {
    invariant 0 <= first <= place
      and all.size == given.size
      and (place < by_low.size or first == place)
    invariant every done in 0..place { given[by_low[done]].high <= high }
    invariant is_closed_up_to(given, all, by_low, first, start)

    high = max(high, all[at].high)
    if by_low.get(place + 1) is some(next) and all[next].low <= high { continue }
    spec (before, from) = (all, start)
    start = rescale(edit all, by_low[first..=place], start)
    proof closing_goes_on(given, before, all, by_low, first, place + 1, from, start)
    first = place + 1
  }

  all
}

// Rules that have the same signature put all stacks in the same order, and so make the same moves.
// Once a weight outweighs the rest, for one, its size makes no difference.
pub type Signature = List<u8>

fn put(edit bytes: List<u8>, number: Int) {
  claim bytes == old bytes + spelled([number])

  prove leb128.zigzag(number) == code_of(number)
  leb128.put_zigzag(edit bytes, number)
}

pub fn signature(rule: Rule, tiers: TierCount, span: Hour) -> Signature {
  claim describes(result, rule, tiers, span)

  all = runs(rule, tiers, span)
  spec plain = all
  closed = closed_up(all)
  var bytes = List<u8>()
  put(edit bytes, rule.margin)
  spec var numbers: List<Int> = [rule.margin]
  for run in closed {
    invariant bytes == spelled(numbers) and every number in numbers { is_int(number) }

    put(edit bytes, run.low)
    put(edit bytes, run.step)
    spec numbers = numbers + [run.low] + [run.step]
  }

  proof spelling_reads_back(numbers)
  proof numbers_describe(numbers, rule, tiers, span, plain, closed)
  bytes
}

// The two rules put every two stacks that they can meet in the same order.
pub spec fn order_alike(a: Rule, b: Rule, tiers: Int, span: Int) -> Bool {
  a.margin == b.margin and every x: Outlook {
    every y: Outlook {
      if is_possible(x, a.margin, tiers, span) and is_possible(y, a.margin, tiers, span) {
        (a.weighed(x) < a.weighed(y)) == (b.weighed(x) < b.weighed(y))
      }
    }
  }
}

pub proof fn one_signature_one_order(bytes: [u8], a: Rule, b: Rule, tiers: Int, span: Int) {
  require describes(bytes, a, tiers, span) and describes(bytes, b, tiers, span)
  claim order_alike(a, b, tiers, span)
}

pub fn ignores_bookings(rule: Rule) -> Bool {
  rule.buries == 0 and rule.buried == 0 and rule.overrun == 0 and rule.slack == 0
}

// Neither rule looks at bookings, and they put every two heights in the same order.
pub spec fn order_heights_alike(a: Rule, b: Rule) -> Bool {
  ignores_bookings(a) and ignores_bookings(b) and every x in 0..max_tiers {
    every y in 0..max_tiers {
      (at_height(a, x) < at_height(a, y)) == (at_height(b, x) < at_height(b, y))
    }
  }
}

pub spec fn at_height(rule: Rule, height: Int) -> Int {
  rule.weighed(Outlook { height, buried: 0, hours: 0 })
}

// Returns a rule that makes the same moves, and whose scores fit in a byte. Each container counts
// 2, which leaves the odd numbers for an empty stack that falls between two heights.
pub fn with_small_weights(rule: Rule) -> Rule {
  require ignores_bookings(rule)
  claim result.margin == 0 and result.height.abs() <= 2 and result.empty.abs() <= 2 * max_tiers + 1
  claim order_heights_alike(result, rule)

  unit = max(rule.height.abs(), 1)
  containers = rule.empty.floor_div(unit).clamp(-max_tiers, max_tiers)
  Rule { height: 2 * rule.height.sign(), empty: 2 * containers + Int(rule.empty % unit != 0) }
}
