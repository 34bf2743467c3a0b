import ./bay { max_stacks, max_tiers }

const defaults = Options { fullness: none, rule: [], tune: false, replay: none, log: none }

fn containers_for(options: Options) -> List<Size> {
  options.levels().map(level => level.containers)
}

fn with_fullness(list: Str) -> Options {
  Options { ..defaults, fullness: Percents.read(list) else panic("refused") }
}

test "the usual levels are those that fit the bay" {
  expect containers_for(defaults) == [12, 18, 24]
  expect containers_for(Options { ..defaults, stacks: 2, tiers: 10 }) == [8]
}

test "every bay has a usual level" {
  for stacks in 2..=max_stacks {
    for tiers in 2..=max_tiers {
      expect not containers_for(Options { ..defaults, stacks, tiers }).is_empty()
    }
  }
}

test "chosen levels are sorted, and those that come to the same are played once" {
  expect containers_for(with_fullness("88,10,50,11")) == [3, 15, 26]
}

test "a chosen level that doesn't fit is refused" {
  expect containers_for(with_fullness("50,{each(0, 1, 89, 100)}")) fails Refusal { .. }
}
