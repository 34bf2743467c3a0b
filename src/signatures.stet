// Finds the rules that would make the same moves, so that the search need play only one of them.
import leb128
import ./bay { Hour, TierCount }
import ./rule { Outlook, Rule }
import ./scores { Run, first_run, is_listed, is_possible, runs, steps_up }

part proofs/signatures

// Rescales some runs that overlap, to begin at `start`. If all their steps are multiples of a unit,
// a score is some units and a remainder, and only the remainders' order matters.
data Scale { low: Int, unit: Int, remainders: List<Int>, start: Int }

fn Scale.of(all: [Run], group: [Int], start: Int) -> Scale {
  proved require every at in group { 0 <= at < all.size and all[group[0]].low <= all[at].low }
  claim result.start == start and result.is_valid()
  claim every at in group { result.suits(all[at]) }

  var unit = 0
  for done, at in group {
    invariant unit >= 0 and every each in group[..done] { divides(unit, all[each].step) }

    unit = unit.gcd(all[at].step)
  }

  unit = max(unit, 1)
  low = all[group[0]].low
  var remainders = group.map(at => (all[at].low - low) % unit)
  remainders.sort()
  remainders.dedup()
  Scale { low, unit, remainders, start }
}

fn Scale.applied(self, run: Run) -> Run {
  proved require @is_valid() and @suits(run)
  claim @turns(run, result)

  rank = @remainders.partition_point(remainder => remainder < (run.low - @low) % @unit)
  scaled = Run {
    low: @start + (run.low - @low) / @unit * @remainders.size + rank,
    high: @start + (run.high - @low) / @unit * @remainders.size + rank,
    step: run.step / @unit * @remainders.size,
  }

  scaled
}

// Rescales a group of runs, keeping the order of their scores. Returns the first score after
// theirs.
fn rescale(edit all: [Run], group: [Int], start: Int) -> Int {
  proved require every at in group { 0 <= at < all.size and all[group[0]].low <= all[at].low }
  proved require every b in 0..group.size {
    every a in 0..b { group[a] != group[b] }
  }

  claim result >= start and every at in 0..all.size { group.has(at) or all[at] == (old all)[at] }
  claim every at in group { lands_in((old all)[at], all[at], start, result) }
  claim every a in group {
    every b in group { keep_order((old all)[a], (old all)[b], all[a], all[b]) }
  }

  scale = Scale.of(all, group, start)
  var end = start
  for done, at in group {
    invariant end >= start
      and every other in 0..all.size { group[..done].has(other) or all[other] == (old all)[other] }
    invariant every each in group[..done] {
      scale.turns((old all)[each], all[each]) and all[each].high < end
    }

    all[at] = scale.applied(all[at])
    end = max(end, all[at].high + 1)
  }

  prove every a in group {
    every b in group { keep_order((old all)[a], (old all)[b], all[a], all[b]) }
  } by {
    scale_keeps_order(scale, (old all)[a], (old all)[b], all[a], all[b])
  }

  end
}

// The same runs, with the gaps between their scores closed up. Two scores compare as they did.
fn closed_up(take all: List<Run>) -> List<Run> {
  claim result.size == all.size
  claim every at, run in all { run.step.sign() == result[at].step.sign() }
  claim every a, x in all {
    every b, y in all { keep_order(x, y, result[a], result[b]) }
  }

  spec given = all
  numbers = List.filled_by(all.size, at => at)
  by_low = numbers.sorted_by(at => all[at].low)
  var first = 0, start = 0, high = Int.min_value()
  for place, at in by_low {
    invariant 0 <= first <= place
      and all.size == given.size
      and (place < by_low.size or first == place)
    invariant every done in 0..place { given[by_low[done]].high <= high }
    invariant is_closed_up_to(given, all, by_low, first, start)

    high = max(high, all[at].high)
    if by_low.get(place + 1) is some(next) and all[next].low <= high { continue }
    spec (before, from) = (all, start)
    start = rescale(edit all, by_low[first..=place], start)
    proof closing_goes_on(given, before, all, by_low, first, place + 1, from, start)
    first = place + 1
  }

  all
}

// Rules that have the same signature put all stacks in the same order, and so make the same moves.
// Once a weight outweighs the rest, for one, its size makes no difference.
pub type Signature = List<u8>

fn put(edit bytes: List<u8>, number: Int) {
  claim bytes == old bytes + spelled([number])

  prove leb128.zigzag(number) == code_of(number)
  leb128.put_zigzag(edit bytes, number)
}

pub fn signature_of(rule: Rule, tiers: TierCount, span: Hour) -> Signature {
  claim describes(result, rule, tiers, span)

  all = runs(rule, tiers, span)
  spec plain = all
  closed = closed_up(all)
  var bytes = List<u8>()
  put(edit bytes, rule.margin)
  spec var numbers: List<Int> = [rule.margin]
  for run in closed {
    invariant bytes == spelled(numbers) and every number in numbers { is_int(number) }

    put(edit bytes, run.low)
    put(edit bytes, run.step)
    spec numbers = numbers + [run.low] + [run.step]
  }

  proof spelling_reads_back(numbers)
  proof numbers_describe(numbers, rule, tiers, span, plain, closed)
  bytes
}

// The two rules put every two stacks that they can meet in the same order.
pub spec fn order_alike(a: Rule, b: Rule, tiers: Int, span: Int) -> Bool {
  a.margin == b.margin and every x: Outlook {
    every y: Outlook {
      if is_possible(x, a.margin, tiers, span) and is_possible(y, a.margin, tiers, span) {
        (a.weighed(x) < a.weighed(y)) == (b.weighed(x) < b.weighed(y))
      }
    }
  }
}

pub proof fn one_signature_one_order(bytes: [u8], a: Rule, b: Rule, tiers: Int, span: Int) {
  require describes(bytes, a, tiers, span) and describes(bytes, b, tiers, span)
  claim order_alike(a, b, tiers, span)
}
