// Why a signature gives the order of a rule's scores.
part of scores

// Where the runs for a height begin, in the list of all of them.
spec fn first_run(height: Int) -> Int {
  claim result >= 0

  if height <= 0 { 0 } else { first_run(height - 1) + height }
}

// A run's score, this many steps up from its lowest.
spec fn Run.point(self, steps: Int) -> Int { @low + @step.abs() * steps }

spec fn Run.reaches(self, steps: Int) -> Bool { steps >= 0 and @point(steps) <= @high }

// How many steps up its run an outlook's score is. Of the rule's weights, that takes only a sign.
spec fn steps_up(seen: Outlook, step: Int, margin: Int, span: Int) -> Int {
  (least, most) = if seen.buried > 0 { (1, max(1, span + margin)) } else { (0, span) }
  if step < 0 { most - seen.hours.abs() } else { seen.hours.abs() - least }
}

// The outlook's run is in the list, and has its score.
spec fn is_listed(all: [Run], rule: Rule, span: Int, seen: Outlook) -> Bool {
  run = all.get(first_run(seen.height) + seen.buried) else return false
  steps = steps_up(seen, run.step, rule.margin, span)
  run.reaches(steps) and run.point(steps) == rule.weighed(seen) and run.low <= rule.weighed(seen)
}

spec fn divides(unit: Int, number: Int) -> Bool {
  if unit == 0 { number == 0 } else { number % unit == 0 }
}

proof fn divisors_chain(a: Int, b: Int, c: Int) {
  require a >= 0 and b >= 0 and divides(a, b) and divides(b, c)
  claim divides(a, c)

  if a > 0 and b > 0 { prove c == a * (b / a * (c / b)) }
}

spec fn Scale.is_valid(self) -> Bool {
  @unit >= 1
    and (every remainder in @remainders { 0 <= remainder < @unit })
    and every b in 0..@remainders.size {
      every a in 0..b { @remainders[a] < @remainders[b] }
    }
}

spec fn Scale.suits(self, run: Run) -> Bool {
  @unit >= 1
    and @low <= run.low
    and divides(@unit, run.step)
    and @remainders.has((run.low - @low) % @unit)
}

// The score and its image are the same whole units from their starts, and then the same remainder.
spec fn Scale.maps(self, score: Int, image: Int) -> Bool {
  opaque

  @unit >= 1
    and score >= @low
    and @remainders.find((score - @low) % @unit) is some(rank)
    and image == @start + (score - @low) / @unit * @remainders.size + rank
}

spec fn Scale.turns(self, run: Run, scaled: Run) -> Bool {
  run.step.sign() == scaled.step.sign() and every up: Steps {
    if run.reaches(up.count) {
      @maps(run.point(up.count), scaled.point(up.count)) and scaled.reaches(up.count)
    }
  }
}

spec data Steps { count: Int }

proof fn units_add(base: Int, unit: Int, units: Int) {
  require base >= 0 and unit >= 1 and units >= 0
  claim (base + units * unit) / unit == base / unit + units
    and (base + units * unit) % unit == base % unit
}

proof fn division_keeps_order(a: Int, b: Int, unit: Int, size: Int) {
  require 0 <= a <= b and unit >= 1 and size >= 0
  claim a / unit <= b / unit and a / unit * size <= b / unit * size
  claim a / unit == b / unit or a / unit * size + size <= b / unit * size
  claim a / unit < b / unit or a % unit - b % unit == a - b
}

proof fn scale_turns(scale: Scale, run: Run, scaled: Run, rank: Int) {
  spec size = scale.remainders.size

  require scale.is_valid() and scale.suits(run)
  require scale.remainders.get(rank) == (run.low - scale.low) % scale.unit
  require scaled.low == scale.start + (run.low - scale.low) / scale.unit * size + rank
  require scaled.high == scale.start + (run.high - scale.low) / scale.unit * size + rank
  require scaled.step == run.step / scale.unit * size

  claim scale.turns(run, scaled)

  units = run.step.abs() / scale.unit
  prove run.step.abs() == units * scale.unit and scaled.step.abs() == units * size
  prove run.step.sign() == scaled.step.sign()
  prove every up: Steps {
    if run.reaches(up.count) {
      scale.maps(run.point(up.count), scaled.point(up.count)) and scaled.reaches(up.count)
    }
  } by {
    unfold scale.maps(run.point(up.count), scaled.point(up.count))
    units_add(run.low - scale.low, scale.unit, units * up.count)
    prove run.point(up.count) - scale.low == run.low - scale.low + units * up.count * scale.unit
    prove scaled.point(up.count)
      == scale.start + (run.point(up.count) - scale.low) / scale.unit * size + rank
    division_keeps_order(run.point(up.count) - scale.low, run.high - scale.low, scale.unit, size)
  }
}

proof fn maps_keep_order(scale: Scale, a: Int, b: Int, image_a: Int, image_b: Int) {
  require scale.is_valid() and scale.maps(a, image_a) and scale.maps(b, image_b)
  claim (a < b) == (image_a < image_b) and scale.start <= image_a

  unfold scale.maps(a, image_a)
  unfold scale.maps(b, image_b)
  division_keeps_order(
    min(a, b) - scale.low,
    max(a, b) - scale.low,
    scale.unit,
    scale.remainders.size,
  )
}

// The new run has the old one's direction, and its scores are from `start` to just below `end`.
spec fn lands_in(run: Run, scaled: Run, start: Int, end: Int) -> Bool {
  run.step.sign() == scaled.step.sign() and every up: Steps {
    if run.reaches(up.count) { start <= scaled.point(up.count) < end }
  }
}

// Any score of `a` compares with any of `b` as their new ones do.
spec fn keep_order(a: Run, b: Run, new_a: Run, new_b: Run) -> Bool {
  opaque

  every x: Steps {
    every y: Steps {
      if a.reaches(x.count) and b.reaches(y.count) {
        (a.point(x.count) < b.point(y.count)) == (new_a.point(x.count) < new_b.point(y.count))
      }
    }
  }
}

proof fn scale_lands(scale: Scale, run: Run, scaled: Run, end: Int) {
  require scale.is_valid() and scale.turns(run, scaled) and scaled.high < end
  claim lands_in(run, scaled, scale.start, end)

  prove every up: Steps {
    if run.reaches(up.count) { scale.start <= scaled.point(up.count) < end }
  } by {
    (score, image) = (run.point(up.count), scaled.point(up.count))
    maps_keep_order(scale, score, score, image, image)
  }
}

proof fn scale_keeps_order(scale: Scale, a: Run, b: Run, new_a: Run, new_b: Run) {
  require scale.is_valid() and scale.turns(a, new_a) and scale.turns(b, new_b)
  claim keep_order(a, b, new_a, new_b)

  unfold keep_order(a, b, new_a, new_b)
  prove every x: Steps {
    every y: Steps {
      if a.reaches(x.count) and b.reaches(y.count) {
        (a.point(x.count) < b.point(y.count)) == (new_a.point(x.count) < new_b.point(y.count))
      }
    }
  } by {
    maps_keep_order(
      scale,
      a.point(x.count),
      b.point(y.count),
      new_a.point(x.count),
      new_b.point(y.count),
    )
  }
}

// Runs that don't overlap, before or after, keep their order.
proof fn gaps_keep_order(a: Run, b: Run, new_a: Run, new_b: Run, border: Int, end: Int) {
  require a.high < b.low and lands_in(a, new_a, 0, border) and lands_in(b, new_b, border, end)
  claim keep_order(a, b, new_a, new_b) and keep_order(b, a, new_b, new_a)

  unfold keep_order(a, b, new_a, new_b)
  unfold keep_order(b, a, new_b, new_a)
  prove every up: Steps {
    if b.reaches(up.count) { b.low <= b.point(up.count) }
  }
}

// `by_low` has each run's number once, from the lowest up.
spec fn is_ordering(all: [Run], by_low: [Int]) -> Bool {
  by_low.size == all.size
    and (every at in by_low { 0 <= at < all.size })
    and (every at in 0..all.size { by_low.has(at) })
    and every b in 0..by_low.size {
      every a in 0..b {
        by_low[a] != by_low[b] and all[by_low[a]].low <= all[by_low[b]].low
      }
    }
}

// The first `first` runs by `by_low` are rescaled to below `start`, and were below all the rest.
spec fn is_closed_up_to(given: [Run], all: [Run], by_low: [Int], first: Int, start: Int) -> Bool {
  is_ordering(given, by_low)
    and all.size == given.size
    and 0 <= first <= by_low.size
    and start >= 0
    and (every place in first..by_low.size { all[by_low[place]] == given[by_low[place]] })
    and (every place in 0..first {
      at = by_low[place]
      lands_in(given[at], all[at], 0, start)
        and (first == by_low.size or given[at].high < given[by_low[first]].low)
    })
    and every p in 0..first {
      every q in 0..first {
        keep_order(given[by_low[p]], given[by_low[q]], all[by_low[p]], all[by_low[q]])
      }
    }
}

proof fn closing_goes_on(
  given: [Run],
  before: [Run],
  all: [Run],
  by_low: [Int],
  first: Int,
  next: Int,
  start: Int,
  end: Int,
) {
  require is_closed_up_to(given, before, by_low, first, start) and first < next <= by_low.size

  spec group = by_low[first..next]

  require all.size == before.size and end >= start
  require every at in 0..all.size { group.has(at) or all[at] == before[at] }
  require every at in group { lands_in(before[at], all[at], start, end) }
  require every a in group {
    every b in group { keep_order(before[a], before[b], all[a], all[b]) }
  }

  require next == by_low.size
    or every place in 0..next { given[by_low[place]].high < given[by_low[next]].low }

  claim is_closed_up_to(given, all, by_low, next, end)

  prove every place in 0..by_low.size {
    first <= place < next or all[by_low[place]] == before[by_low[place]]
  }

  prove every place in first..next {
    group[place - first] == by_low[place]
      and lands_in(given[by_low[place]], all[by_low[place]], start, end)
  }

  prove every p in 0..next {
    every q in 0..next {
      keep_order(given[by_low[p]], given[by_low[q]], all[by_low[p]], all[by_low[q]])
    }
  } by {
    (a, b) = (by_low[min(p, q)], by_low[max(p, q)])
    if min(p, q) < first <= max(p, q) {
      gaps_keep_order(given[a], given[b], all[a], all[b], start, end)
    }
  }
}

spec fn is_int(number: Int) -> Bool { Int.min_value() <= number <= Int.max_value() }

spec fn code_of(number: Int) -> Int {
  if number < 0 { -2 * number - 1 } else { 2 * number }
}

spec fn spelled(numbers: [Int]) -> [u8] {
  numbers.flat_map(number => leb128.encoding(code_of(number)))
}

spec fn numbers_in(bytes: [u8]) -> [Int] {
  decreases bytes.size

  end = leb128.end(bytes, 0)
  if end == 0 { return [] }
  code: Int = leb128.first(bytes)
  [if code % 2 == 0 { code / 2 } else { -(code + 1) / 2 }] + numbers_in(bytes[end..])
}

proof fn spelling_reads_back(numbers: [Int]) {
  require every number in numbers { is_int(number) }
  claim numbers_in(spelled(numbers)) == numbers

  if numbers.size > 0 {
    code = code_of(numbers[0])
    prove spelled(numbers) == leb128.encoding(code) + spelled(numbers[1..])
    leb128.reads_back(spelled(numbers), u64(code))
    prove spelled(numbers)[leb128.encoding(code).size..] == spelled(numbers[1..])
    spelling_reads_back(numbers[1..])
  }
}

// The score that a signature's numbers give to an outlook.
spec fn closed_score(numbers: [Int], span: Int, seen: Outlook) -> Int {
  at = first_run(seen.height) + seen.buried
  (low, step) = (numbers.get(2 * at + 1) else 0, numbers.get(2 * at + 2) else 0)
  low + step.abs() * steps_up(seen, step, numbers.first() else 0, span)
}

spec fn give_the_order(numbers: [Int], rule: Rule, tiers: Int, span: Int) -> Bool {
  numbers.first() == rule.margin and every x: Outlook {
    every y: Outlook {
      if is_possible(x, rule.margin, tiers, span) and is_possible(y, rule.margin, tiers, span) {
        (rule.weighed(x) < rule.weighed(y))
          == (closed_score(numbers, span, x) < closed_score(numbers, span, y))
      }
    }
  }
}

// The rule's margin, and the order of all its scores, can be read from these bytes alone.
pub spec fn describes(bytes: [u8], rule: Rule, tiers: Int, span: Int) -> Bool {
  give_the_order(numbers_in(bytes), rule, tiers, span)
}

proof fn numbers_describe(
  numbers: [Int],
  rule: Rule,
  tiers: Int,
  span: Int,
  plain: [Run],
  closed: [Run],
) {
  require every seen: Outlook {
    if is_possible(seen, rule.margin, tiers, span) { is_listed(plain, rule, span, seen) }
  }

  require closed.size == plain.size
    and numbers.size == 2 * closed.size + 1
    and numbers[0] == rule.margin
  require every at, run in plain { run.step.sign() == closed[at].step.sign() }
  require every a, x in plain {
    every b, y in plain { keep_order(x, y, closed[a], closed[b]) }
  }

  require every at, run in closed {
    numbers[2 * at + 1] == run.low and numbers[2 * at + 2] == run.step
  }

  claim give_the_order(numbers, rule, tiers, span)

  prove every x: Outlook {
    every y: Outlook {
      if is_possible(x, rule.margin, tiers, span) and is_possible(y, rule.margin, tiers, span) {
        (rule.weighed(x) < rule.weighed(y))
          == (closed_score(numbers, span, x) < closed_score(numbers, span, y))
      }
    }
  } by {
    prove is_listed(plain, rule, span, x) and is_listed(plain, rule, span, y)
    (a, b) = (first_run(x.height) + x.buried, first_run(y.height) + y.buried)
    up_x = Steps { count: steps_up(x, plain[a].step, rule.margin, span) }
    up_y = Steps { count: steps_up(y, plain[b].step, rule.margin, span) }
    prove closed_score(numbers, span, x) == closed[a].point(up_x.count)
    prove closed_score(numbers, span, y) == closed[b].point(up_y.count)
    order_is_kept(plain[a], plain[b], closed[a], closed[b], up_x, up_y)
  }
}

proof fn order_is_kept(a: Run, b: Run, new_a: Run, new_b: Run, x: Steps, y: Steps) {
  require keep_order(a, b, new_a, new_b) and a.reaches(x.count) and b.reaches(y.count)
  claim (a.point(x.count) < b.point(y.count)) == (new_a.point(x.count) < new_b.point(y.count))

  unfold keep_order(a, b, new_a, new_b)
}
