import ./bay { Shape }
import ./stays { Span, Stays }
import ./traffic { Traffic }

test "tuning the leftmost rule makes it dig far less, on trials that the search never saw" {
  stays = Stays.read("4h-20h") else panic("refused")
  traffic = Traffic { stays, spread: Span { hours: 1 }, missed: 0, days: 1, seed: 3 }
  study = Study { shape: Shape { stacks: 4, tiers: 3 }, traffic, trials: 16 }
  level = Level { percent: 50, containers: 6 }
  tallies = study.tallies(level, [Rule {}, tuned(study, [level], [Rule {}])])
  expect tallies[1].extra_moves * 2 < tallies[0].extra_moves
}
