import ./bay { max_stacks, max_tiers }

fn containers_for(words: Str) -> List<Size> {
  cli.parse<Options>("stacktrials", words.words().list()).levels().map(level => level.containers)
}

test "the usual levels are those that fit the bay" {
  expect containers_for("") == [12, 18, 24]
  expect containers_for("--stacks 2 --tiers 10") == [8]
}

test "every bay has a usual level" {
  for stacks in 2..=max_stacks {
    for tiers in 2..=max_tiers {
      expect not containers_for("--stacks {stacks} --tiers {tiers}").is_empty()
    }
  }
}

test "chosen levels are sorted, and those that come to the same are played once" {
  expect containers_for("--fullness 88,10,50,11") == [3, 15, 26]
}

test "a chosen level that doesn't fit is refused" {
  expect containers_for("--fullness 50,{each(0, 1, 89, 100)}") fails Refusal { .. }
}
