import random

fn expect_sorted(size: Size, seed: Int, choices: Int) {
  var rng = random.new(seed), rows = List.filled(size, last)
  for edit row in rows {
    for edit number in row { number = u32.max_value() - u32(rng.below(choices)) }
  }

  before = copy rows
  sort(edit rows)
  for lane in 0..lane_count {
    expect rows.map(row => row[lane]) == before.map(row => row[lane]).sorted()
  }
}

test "each lane is sorted, at every size up to a few merges" {
  choices = each(2, 1 << 32)
  for size in 0..140 { expect_sorted(size, size, choices) }
}

test "each lane is sorted, at sizes around the later merges" {
  expect_sorted(each(255, 257, 700, 1024, 1025, 2500, 4096), 1, 1 << 32)
}

test "the check catches one pair that's out of order, in any lane" {
  var rows = List.filled_by(3, at => [u32(at); lane_count])
  expect is_sorted(rows)
  rows[each(0, 1)][each(0..lane_count)] = 3
  expect not is_sorted(rows)
}
