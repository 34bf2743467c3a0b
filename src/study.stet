// Plays every rule on the same trials, on all cores, and ranks the rules.
import parallel
import ./bay { Shape }
import ./lanes { Batch, lane_count }
import ./rule { NamedRule, Rule }
import ./tally { Tally }
import ./traffic { Percent, Traffic }

pub type TrialCount = Int where it >= 1

// How full the bay is kept.
pub data Level { percent: Percent, containers: Size }

// Rounds to the nearest container. Returns none if that leaves the bay empty, or too full to dig
// in.
pub fn Level.of(shape: Shape, percent: Percent) -> Level? {
  claim if result is some(level) { 1 <= level.containers <= shape.capacity() }

  containers = (shape.slots() * percent + 50) / 100
  if 1 <= containers <= shape.capacity() { Level { percent, containers } } else { none }
}

// The trials are numbered up from `first_trial`.
pub data Study { shape: Shape, traffic: Traffic, trials: TrialCount, first_trial: Int = 0 }

// Returns a tally for each rule.
pub fn Study.tallies(self, level: Level, rules: [Rule]) -> List<Tally> {
  parts = 256  // Enough to keep every core busy until the end.
  parallel.fold(
    @trials.ceil_div(lane_count),
    parts,
    List.filled(rules.size, Tally {}),
    (edit totals, batch_number) => {
      done = batch_number * lane_count
      first = @first_trial + done
      var batch = Batch.new(), pickups = List<Int>()
      for lane in 0..min(lane_count, @trials - done) {
        trial = @traffic.trial(first + lane, level.containers)
        batch.add(trial)
        pickups.push(trial.pickups())
      }

      for at, rule in rules {
        for lane, outcome in batch.play(@shape, rule) {
          totals[at].add(Tally.of(first + lane, pickups[lane], outcome))
        }
      }
    },
    (edit totals, take later) => {
      for at, tally in later { totals[at].add(tally) }
    },
  )
}

pub data Standing { rank: Int, entry: NamedRule, tally: Tally }

// The standings at one level, best first.
pub data Ranking { level: Level, standings: List<Standing> }

// Rules that tie share a rank, and keep their order.
pub fn Study.rank(self, level: Level, entries: [NamedRule]) -> Ranking {
  tallies = @tallies(level, entries.map(entry => entry.rule))
  standings = List.filled_by(entries.size, at => Standing {
    rank: 1 + tallies.count(other => other.extra_moves < tallies[at].extra_moves),
    entry: entries[at],
    tally: tallies[at],
  })

  Ranking { level, standings: standings.sorted_by(standing => standing.rank) }
}
