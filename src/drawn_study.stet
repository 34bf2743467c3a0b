// Plays every rule on the same drawn trials, on all cores, and ranks the rules.
import parallel
import ./bay { Shape }
import ./draws
import ./lanes { wide_lanes }
import ./model { Game, have_same_trucks }
import ./ranking { Ranking }
import ./rule { NamedRule, Rule }
import ./same_moves
import ./small_weights { ignores_bookings }
import ./tally { Tally }
import ./tape { Tape }
import ./traffic { Percent, Traffic }

pub type TrialCount = Int where it >= 1

// How full the bay is kept.
pub data Level { percent: Percent, containers: Size }

// Rounds to the nearest container. Returns none if that leaves the bay empty, or too full to dig
// in.
pub fn Level.of(shape: Shape, percent: Percent) -> Level? {
  claim if result is some(level) { 1 <= level.containers <= shape.capacity() }

  containers = (shape.slots() * percent + 50) / 100
  if 1 <= containers <= shape.capacity() { Level { percent, containers } } else { none }
}

// The trials are numbered up from `first_trial`.
pub data DrawnStudy { shape: Shape, traffic: Traffic, trials: TrialCount, first_trial: Int = 0 }

// The lanes idle only at the end of a tape, so a longer tape saves time, and a shorter one memory.
const max_batch_size = 64
const long_tape_words = 1 << 18

// The model's extra moves under a rule, over all of a tape's tracks.
pub spec fn DrawnStudy.moves(self, rule: Rule, tape: Tape) -> Int {
  lanes.moves_by_track(Game { shape: @shape, rule }, tape).sum()
}

// Each track's extra moves in the second part, in the model.
spec fn second_parts(game: Game, tape: Tape) -> [Int] {
  tape.tracks.map(track => game.count(tape.steps(track), track.steps).second_part)
}

// A total has gone up by the model's moves on a tape, in all and in the second part.
spec fn DrawnStudy.has_charged(self, rule: Rule, tape: Tape, before: Tally, after: Tally) -> Bool {
  after.extra_moves == before.extra_moves + @moves(rule, tape)
    and after.second_part_moves
      == before.second_part_moves + second_parts(Game { shape: @shape, rule }, tape).sum()
}

fn DrawnStudy.charge(self, tape: Tape, rule: Rule, edit total: Tally) {
  proved require tape.is_sound()
  claim @has_charged(rule, tape, old total, total)

  for at, cost in lanes.play(tape, @shape, rule) {
    invariant total.extra_moves
      == old total.extra_moves
        + lanes.moves_by_track(Game { shape: @shape, rule }, tape)[..at].sum()
    invariant total.second_part_moves
      == old total.second_part_moves + second_parts(Game { shape: @shape, rule }, tape)[..at].sum()

    track = tape.tracks[at]
    total.add(Tally.of(track.number, track.pickups, cost))
  }
}

fn DrawnStudy.play(self, take tape: Tape, rules: [Rule], edit totals: [Tally]) {
  require totals.size == rules.size

  // Every rule is charged the model's moves for every track.
  claim every at, rule in rules { @has_charged(rule, tape, (old totals)[at], totals[at]) }

  tape.put_longest_first()
  tape.check()
  spec drawn = tape

  // The rules that ignore bookings go last, since they play faster once the tape has none.
  for at, rule in rules {
    invariant every other, each in rules {
      if other < at and not ignores_bookings(each) {
        @has_charged(each, drawn, (old totals)[other], totals[other])
      } else {
        totals[other] == (old totals)[other]
      }
    }

    if not ignores_bookings(rule) { @charge(tape, rule, edit totals[at]) }
  }

  tape.forget_bookings()
  for at, rule in rules {
    invariant every other, each in rules {
      if other < at or not ignores_bookings(each) {
        @has_charged(each, drawn, (old totals)[other], totals[other])
      } else {
        totals[other] == (old totals)[other]
      }
    }

    if ignores_bookings(rule) {
      proof bookings_can_be_forgotten(Game { shape: @shape, rule }, drawn, tape)
      @charge(tape, rule, edit totals[at])
    }
  }
}

proof fn bookings_can_be_forgotten(game: Game, before: Tape, after: Tape) {
  require ignores_bookings(game.rule) and after.tracks == before.tracks
  require every track in after.tracks { have_same_trucks(after.steps(track), before.steps(track)) }
  claim lanes.moves_by_track(game, after) == lanes.moves_by_track(game, before)
  claim second_parts(game, after) == second_parts(game, before)

  prove every track in after.tracks {
    game.count(after.steps(track), track.steps) == game.count(before.steps(track), track.steps)
  } by {
    same_moves.heights_decide(game, game, after.steps(track), before.steps(track))
  }
}

// Plays `count` trials from the one numbered `first`, each on a narrow tape if it fits.
fn DrawnStudy.play_batch(
  self,
  level: Level,
  first: Int,
  count: Int,
  rules: [Rule],
  edit totals: [Tally],
) {
  // Every level asks for the same room, so that each can reuse the last one's memory.
  var narrow = draws.tape_for(@traffic, count, @shape.capacity()), wide = Tape.wide()
  draws.add_trials(edit narrow, @traffic, first, count, level.containers, (number, trial) => {
    _ = wide.add(number, trial)
    if wide.tracks.size % wide_lanes == 0 and wide.words.size > long_tape_words {
      @play(replace(edit wide, Tape.wide()), rules, edit totals)
    }
  })

  @play(narrow, rules, edit totals)
  @play(wide, rules, edit totals)
}

// A small study has small batches, so that the cores can share it.
fn DrawnStudy.batch_size(self) -> Int {
  var size = max_batch_size
  while size > wide_lanes and size * 8 > @trials { size /= 2 }
  size
}

// Returns a tally for each rule.
pub fn DrawnStudy.tallies(self, level: Level, rules: [Rule]) -> List<Tally> {
  parts = 256  // Enough to keep every core busy until the end.
  batch_size = @batch_size()
  parallel.fold(
    @trials.ceil_div(batch_size),
    parts,
    List.filled(rules.size, Tally {}),
    (edit totals, batch) => {
      done = batch * batch_size
      @play_batch(level, @first_trial + done, min(batch_size, @trials - done), rules, edit totals)
    },
    (edit totals, take later) => {
      for at, tally in later { totals[at].add(tally) }
    },
  )
}

pub fn DrawnStudy.rank(self, level: Level, entries: [NamedRule]) -> Ranking {
  Ranking.of(entries, @tallies(level, entries.map(entry => entry.rule)))
}
