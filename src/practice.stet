// The trials that a search tries its rules on. They're drawn once, and no rule is played twice.
import parallel
import ./draws
import ./lanes
import ./rule { Rule }
import ./study { Level, Study }
import ./tape { Tape }

pub type Practice {
  study: Study,
  tape: Tape,                 // The trials of every level that fits a narrow tape.
  other_levels: List<Level>,  // These could take far more memory, so they're drawn for each use.
  known: Map<Rule, Int> = Map(),
}

pub fn Practice.new(study: Study, levels: [Level]) -> Practice {
  var tape = draws.tape_for(study.traffic), other_levels = List<Level>()
  for level in levels {
    var fits = true
    before = tape.tracks.size
    draws.add_trials(
      edit tape,
      study.traffic,
      study.first_trial,
      study.trials,
      level.containers,
      (_, _) => { fits = false },
    )

    if not fits {
      tape.keep_first(before)
      other_levels.push(level)
    }
  }

  tape.put_longest_first()
  Practice { study, tape, other_levels }
}

fn Practice.play(self, rules: [Rule]) -> List<Int> {
  var totals = parallel.map(rules, rule => {
    lanes.play(@tape, @study.shape, rule).sum(cost => cost.extra_moves)
  })

  for level in @other_levels {
    for at, tally in @study.tallies(level, rules) { totals[at] += tally.extra_moves }
  }

  totals
}

// Returns each rule's extra moves over all the levels.
pub fn Practice.extra_moves(edit self, rules: [Rule]) -> List<Int> {
  new = Set.of(rules.filter(rule => not @known.has(rule))).keys()
  for at, moves in @play(new) { @known[new[at]] = moves }
  rules.map(rule => @known.get(rule) else panic("it has been played"))
}
