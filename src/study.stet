// Plays every rule on the same trials, on all cores, and ranks the rules.
import parallel
import ./bay { Shape }
import ./draws
import ./lanes { wide_lanes }
import ./rule { NamedRule, Rule }
import ./scores
import ./tally { Tally }
import ./tape { Tape }
import ./traffic { Percent, Traffic }

pub type TrialCount = Int where it >= 1

// How full the bay is kept.
pub data Level { percent: Percent, containers: Size }

// Rounds to the nearest container. Returns none if that leaves the bay empty, or too full to dig
// in.
pub fn Level.of(shape: Shape, percent: Percent) -> Level? {
  claim if result is some(level) { 1 <= level.containers <= shape.capacity() }

  containers = (shape.slots() * percent + 50) / 100
  if 1 <= containers <= shape.capacity() { Level { percent, containers } } else { none }
}

// The trials are numbered up from `first_trial`.
pub data Study { shape: Shape, traffic: Traffic, trials: TrialCount, first_trial: Int = 0 }

// The lanes idle only at the end of a tape, so a longer tape saves time, and a shorter one memory.
const max_batch_size = 64
const long_tape_words = 1 << 18

fn Study.play(self, take tape: Tape, rules: [Rule], edit totals: [Tally]) {
  tape.put_longest_first()
  tape.check()

  // The rules that ignore bookings go last, since they play faster once the tape has none.
  for is_last in [false, true] {
    invariant tape.is_sound()

    if is_last { tape.forget_bookings() }
    for at, rule in rules {
      if scores.ignores_bookings(rule) != is_last { continue }
      for place, cost in lanes.play(tape, @shape, rule) {
        track = tape.tracks[place]
        totals[at].add(Tally.of(track.number, track.pickups, cost))
      }
    }
  }
}

// Plays `count` trials from the one numbered `first`, each on a narrow tape if it fits.
fn Study.play_batch(
  self,
  level: Level,
  first: Int,
  count: Int,
  rules: [Rule],
  edit totals: [Tally],
) {
  // Every level asks for the same room, so that each can reuse the last one's memory.
  var narrow = draws.tape_for(@traffic, count, @shape.capacity()), wide = Tape.wide()
  draws.add_trials(edit narrow, @traffic, first, count, level.containers, (number, trial) => {
    _ = wide.add(number, trial)
    if wide.tracks.size % wide_lanes == 0 and wide.words.size > long_tape_words {
      @play(replace(edit wide, Tape.wide()), rules, edit totals)
    }
  })

  @play(narrow, rules, edit totals)
  @play(wide, rules, edit totals)
}

// A small study has small batches, so that the cores can share it.
fn Study.batch_size(self) -> Int {
  var size = max_batch_size
  while size > wide_lanes and size * 8 > @trials { size /= 2 }
  size
}

// Returns a tally for each rule.
pub fn Study.tallies(self, level: Level, rules: [Rule]) -> List<Tally> {
  parts = 256  // Enough to keep every core busy until the end.
  batch_size = @batch_size()
  parallel.fold(
    @trials.ceil_div(batch_size),
    parts,
    List.filled(rules.size, Tally {}),
    (edit totals, batch) => {
      done = batch * batch_size
      @play_batch(level, @first_trial + done, min(batch_size, @trials - done), rules, edit totals)
    },
    (edit totals, take later) => {
      for at, tally in later { totals[at].add(tally) }
    },
  )
}

pub data Standing { rank: Int, entry: NamedRule, tally: Tally }

// The standings at one level, best first.
pub data Ranking { level: Level, standings: List<Standing> }

// Rules that tie share a rank, and keep their order.
pub fn Study.rank(self, level: Level, entries: [NamedRule]) -> Ranking {
  tallies = @tallies(level, entries.map(entry => entry.rule))
  standings = List.filled_by(entries.size, at => Standing {
    rank: 1 + tallies.count(other => other.extra_moves < tallies[at].extra_moves),
    entry: entries[at],
    tally: tallies[at],
  })

  Ranking { level, standings: standings.sorted_by(standing => standing.rank) }
}
