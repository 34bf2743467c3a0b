// Why a signature gives the order of a rule's scores.
part of signatures

spec fn divides(unit: Int, number: Int) -> Bool {
  if unit == 0 { number == 0 } else { number % unit == 0 }
}

spec fn Scale.is_valid(self) -> Bool {
  @unit >= 1
    and (every remainder in @remainders { 0 <= remainder < @unit })
    and every b in 0..@remainders.size {
      every a in 0..b { @remainders[a] < @remainders[b] }
    }
}

spec fn Scale.suits(self, run: Run) -> Bool {
  @unit >= 1
    and @low <= run.low
    and divides(@unit, run.step)
    and @remainders.has((run.low - @low) % @unit)
}

// The score and its image are the same whole units from their starts, and then the same remainder.
spec fn Scale.maps(self, score: Int, image: Int) -> Bool {
  opaque

  @unit >= 1
    and score >= @low
    and @remainders.find((score - @low) % @unit) is some(rank)
    and image == @start + (score - @low) / @unit * @remainders.size + rank
}

spec fn Scale.turns(self, run: Run, scaled: Run) -> Bool {
  run.step.sign() == scaled.step.sign() and every up: Steps {
    if run.reaches(up.count) {
      @maps(run.point(up.count), scaled.point(up.count)) and scaled.reaches(up.count)
    }
  }
}

spec data Steps { count: Int }

// The new run has the old one's direction, and its scores are from `start` to just below `end`.
spec fn lands_in(run: Run, scaled: Run, start: Int, end: Int) -> Bool {
  run.step.sign() == scaled.step.sign() and every up: Steps {
    if run.reaches(up.count) { start <= scaled.point(up.count) < end }
  }
}

// Any score of `a` compares with any of `b` as their new ones do.
spec fn keep_order(a: Run, b: Run, new_a: Run, new_b: Run) -> Bool {
  opaque

  every x: Steps {
    every y: Steps {
      if a.reaches(x.count) and b.reaches(y.count) {
        (a.point(x.count) < b.point(y.count)) == (new_a.point(x.count) < new_b.point(y.count))
      }
    }
  }
}

proof fn scale_keeps_order(scale: Scale, a: Run, b: Run, new_a: Run, new_b: Run) {
  require scale.is_valid() and scale.turns(a, new_a) and scale.turns(b, new_b)
  claim keep_order(a, b, new_a, new_b)
}

// `by_low` has each run's number once, from the lowest up.
spec fn is_ordering(all: [Run], by_low: [Int]) -> Bool {
  by_low.size == all.size
    and (every at in by_low { 0 <= at < all.size })
    and (every at in 0..all.size { by_low.has(at) })
    and every b in 0..by_low.size {
      every a in 0..b {
        by_low[a] != by_low[b] and all[by_low[a]].low <= all[by_low[b]].low
      }
    }
}

// The first `first` runs by `by_low` are rescaled to below `start`, and were below all the rest.
spec fn is_closed_up_to(given: [Run], all: [Run], by_low: [Int], first: Int, start: Int) -> Bool {
  is_ordering(given, by_low)
    and all.size == given.size
    and 0 <= first <= by_low.size
    and start >= 0
    and (every place in first..by_low.size { all[by_low[place]] == given[by_low[place]] })
    and (every place in 0..first {
      at = by_low[place]
      lands_in(given[at], all[at], 0, start)
        and (first == by_low.size or given[at].high < given[by_low[first]].low)
    })
    and every p in 0..first {
      every q in 0..first {
        keep_order(given[by_low[p]], given[by_low[q]], all[by_low[p]], all[by_low[q]])
      }
    }
}

proof fn closing_goes_on(
  given: [Run],
  before: [Run],
  all: [Run],
  by_low: [Int],
  first: Int,
  next: Int,
  start: Int,
  end: Int,
) {
  require is_closed_up_to(given, before, by_low, first, start) and first < next <= by_low.size

  spec group = by_low[first..next]

  require all.size == before.size and end >= start
  require every at in 0..all.size { group.has(at) or all[at] == before[at] }
  require every at in group { lands_in(before[at], all[at], start, end) }
  require every a in group {
    every b in group { keep_order(before[a], before[b], all[a], all[b]) }
  }

  require next == by_low.size
    or every place in 0..next { given[by_low[place]].high < given[by_low[next]].low }

  claim is_closed_up_to(given, all, by_low, next, end)
}

spec fn is_int(number: Int) -> Bool { Int.min_value() <= number <= Int.max_value() }

spec fn code_of(number: Int) -> Int {
  if number < 0 { -2 * number - 1 } else { 2 * number }
}

spec fn spelled(numbers: [Int]) -> [u8] {
  numbers.flat_map(number => leb128.encoding(code_of(number)))
}

spec fn numbers_in(bytes: [u8]) -> [Int] {
  decreases bytes.size

  end = leb128.end(bytes, 0)
  if end == 0 { return [] }
  code: Int = leb128.first(bytes)
  [if code % 2 == 0 { code / 2 } else { -(code + 1) / 2 }] + numbers_in(bytes[end..])
}

proof fn spelling_reads_back(numbers: [Int]) {
  require every number in numbers { is_int(number) }
  claim numbers_in(spelled(numbers)) == numbers

  if numbers.size > 0 {
    code = code_of(numbers[0])
    prove spelled(numbers) == leb128.encoding(code) + spelled(numbers[1..])
    spelling_reads_back(numbers[1..])
  }
}

// The score that a signature's numbers give to an outlook.
spec fn closed_score(numbers: [Int], span: Int, seen: Outlook) -> Int {
  at = first_run(seen.height) + seen.buried
  (low, step) = (numbers.get(2 * at + 1) else 0, numbers.get(2 * at + 2) else 0)
  low + step.abs() * steps_up(seen, step, numbers.first() else 0, span)
}

spec fn give_the_order(numbers: [Int], rule: Rule, tiers: Int, span: Int) -> Bool {
  numbers.first() == rule.margin and every x: Outlook {
    every y: Outlook {
      if is_possible(x, rule.margin, tiers, span) and is_possible(y, rule.margin, tiers, span) {
        (rule.weighed(x) < rule.weighed(y))
          == (closed_score(numbers, span, x) < closed_score(numbers, span, y))
      }
    }
  }
}

// The rule's margin, and the order of all its scores, can be read from these bytes alone.
pub spec fn describes(bytes: [u8], rule: Rule, tiers: Int, span: Int) -> Bool {
  give_the_order(numbers_in(bytes), rule, tiers, span)
}

proof fn numbers_describe(
  numbers: [Int],
  rule: Rule,
  tiers: Int,
  span: Int,
  plain: [Run],
  closed: [Run],
) {
  require every seen: Outlook {
    if is_possible(seen, rule.margin, tiers, span) { is_listed(plain, rule, span, seen) }
  }

  require closed.size == plain.size
    and numbers.size == 2 * closed.size + 1
    and numbers[0] == rule.margin
  require every at, run in plain { run.step.sign() == closed[at].step.sign() }
  require every a, x in plain {
    every b, y in plain { keep_order(x, y, closed[a], closed[b]) }
  }

  require every at, run in closed {
    numbers[2 * at + 1] == run.low and numbers[2 * at + 2] == run.step
  }

  claim give_the_order(numbers, rule, tiers, span)

  prove every x: Outlook {
    every y: Outlook {
      if is_possible(x, rule.margin, tiers, span) and is_possible(y, rule.margin, tiers, span) {
        (rule.weighed(x) < rule.weighed(y))
          == (closed_score(numbers, span, x) < closed_score(numbers, span, y))
      }
    }
  } by {
    (a, b) = (first_run(x.height) + x.buried, first_run(y.height) + y.buried)
    up_x = Steps { count: steps_up(x, plain[a].step, rule.margin, span) }
    up_y = Steps { count: steps_up(y, plain[b].step, rule.margin, span) }
    prove closed_score(numbers, span, x) == closed[a].point(up_x.count)
    prove closed_score(numbers, span, y) == closed[b].point(up_y.count)
  }
}
