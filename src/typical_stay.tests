fn typical_of(lengths: [Duration]) -> Duration {
  var finished = Finished()
  for length in lengths { finished.add(length) }
  finished.typical()
}

test "with no finished stays, it's 3 days" { expect typical_of([]) == 72h }

test "it's the median to the second, or the shorter of the middle two" {
  expect typical_of([1s]) == 1s
  expect typical_of([9h, 1h, 2h + 1s]) == 2h + 1s
  expect typical_of([9h, 1h, 5h, 2h]) == 2h
  expect typical_of([5h, 1h, 5h, 5h]) == 5h
}

test "it's at most 90 days" {
  expect typical_of([2160h - 1s]) == 2160h - 1s
  expect typical_of([1h, each(2160h, 2160h + 1s, 24_000h), 24_000h]) == 2160h
}

test "after each stay, it's what sorting them all would give" (days: List<u8>) {
  var finished = Finished()
  for at, count in days {
    finished.add(12h * count)
    expect finished.typical() == min(12h * days[..at + 1].sorted()[at / 2], 2160h)
  }
}
