// Plays every rule on the same trials, on all cores, and ranks the rules.
import parallel
import ./bay { Shape }
import ./lanes { lane_count }
import ./rule { NamedRule, Rule }
import ./tally { Tally }
import ./tape { Tape }
import ./traffic { Percent, Traffic }

pub type TrialCount = Int where it >= 1

// How full the bay is kept.
pub data Level { percent: Percent, containers: Size }

// Rounds to the nearest container. Returns none if that leaves the bay empty, or too full to dig
// in.
pub fn Level.of(shape: Shape, percent: Percent) -> Level? {
  claim if result is some(level) { 1 <= level.containers <= shape.capacity() }

  containers = (shape.slots() * percent + 50) / 100
  if 1 <= containers <= shape.capacity() { Level { percent, containers } } else { none }
}

// The trials are numbered up from `first_trial`.
pub data Study { shape: Shape, traffic: Traffic, trials: TrialCount, first_trial: Int = 0 }

// The lanes idle only at the end of a tape, so a longer tape saves time, and a shorter one memory.
const max_batch_size = 128
const long_tape_words = 1 << 18

fn Study.play(self, take tape: Tape, rules: [Rule], edit totals: [Tally]) {
  tape.put_longest_first()
  for at, rule in rules {
    for place, cost in lanes.play(tape, @shape, rule) {
      track = tape.tracks[place]
      totals[at].add(Tally.of(track.number, track.pickups, cost))
    }
  }
}

// Returns a tally for each rule.
pub fn Study.tallies(self, level: Level, rules: [Rule]) -> List<Tally> {
  parts = 256  // Enough to keep every core busy until the end.
  batch_size = min(max_batch_size, @trials.ceil_div(16).round_up(lane_count))
  parallel.fold(
    @trials.ceil_div(batch_size),
    parts,
    List.filled(rules.size, Tally {}),
    (edit totals, batch) => {
      done = batch * batch_size
      var tape = Tape.new()
      for count in done..done + min(batch_size, @trials - done) {
        if tape.tracks.size % lane_count == 0 and tape.words.size > long_tape_words {
          @play(replace(edit tape, Tape.new()), rules, edit totals)
        }

        number = @first_trial + count
        tape.add(number, @traffic.trial(number, level.containers))
      }

      @play(tape, rules, edit totals)
    },
    (edit totals, take later) => {
      for at, tally in later { totals[at].add(tally) }
    },
  )
}

pub data Standing { rank: Int, entry: NamedRule, tally: Tally }

// The standings at one level, best first.
pub data Ranking { level: Level, standings: List<Standing> }

// Rules that tie share a rank, and keep their order.
pub fn Study.rank(self, level: Level, entries: [NamedRule]) -> Ranking {
  tallies = @tallies(level, entries.map(entry => entry.rule))
  standings = List.filled_by(entries.size, at => Standing {
    rank: 1 + tallies.count(other => other.extra_moves < tallies[at].extra_moves),
    entry: entries[at],
    tally: tallies[at],
  })

  Ranking { level, standings: standings.sorted_by(standing => standing.rank) }
}
