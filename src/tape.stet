// Trials in the form that the lanes read. They're packed once, for all the rules.
//
// A container is packed as a key, which has its booked hour above a few bits that break ties. So
// one comparison orders two bookings, and no two containers in a bay have the same key. A step is
// the key that leaves and the key that arrives.
import cpu/simd
import cpu/simd512
import ./bay { Container, Hour, max_hour, ticket_bits, ticket_count }
import ./model { Step, arrival_at, day_at, has_tickets, have_same_trucks, present, steps_of }
import ./row_sort { Row, lane_count }
import ./trial { Pickups, Trial }
import ./word { Shift }

part tape_check, proofs/tape, proofs/packing

pub table Width | key_mask: u32 | words_per_step: Size | max_steps: Size {
  // Has only tickets, for the rules that ignore bookings. Its steps are laid out as narrow ones
  // are.
  tickets       | 0x7f          | 1                    | max_narrow_steps

  // Breaks ties by counting the trial's bookings for each hour. A step has its leaving key in the
  // low half of its word. A trial that's long or crowded doesn't fit.
  narrow        | 0x7fff        | 1                    | max_narrow_steps

  // Breaks ties by ticket, which suits any trial.
  wide          | 0x7f_ffff     | 2                    | 1 << 28
}

// With its mark, a narrow key fills half a word.
const narrow_key_bits = 15

// The bit above a key marks the special cases. Alone, it's what leaves when an opening container
// arrives. It's also added to the last arrival before each day that counts.
pub fn Width.mark(self) -> u32 { @key_mask + 1 }

// What arrives in the step after a trial's last.
pub fn Width.trial_ends(self) -> u32 { @key_mask + @mark() }

// With no more steps than this, a trial's extra moves can be counted in 16 bits.
pub const max_narrow_steps = 4096

// Where a trial's steps are, and what a tally needs to know of it.
pub data Track { number: Int, start: Size, steps: Size, pickups: Pickups }

// How many steps come before the second part.
pub fn Track.split(self) -> Int { @steps - @pickups.second_part }

fn Track.is_apart_from(self, other: Track) -> Bool {
  @start + @steps < other.start or other.start + other.steps < @start
}

pub type Tape {
  pub readonly width: Width,
  pub readonly tie_bits: Shift,
  pub readonly span: Hour,        // No two bookings that are in a bay together are further apart.
  pub readonly words: List<u32>,  // The lanes read a step ahead, so these end with a spare step.
  pub readonly tracks: List<Track> = [],
  pub readonly most_containers: Size = 0,
}
  claim @width is not :wide or (@tie_bits == ticket_bits and @words.size % 2 == 0)

pub fn Tape.wide() -> Tape {
  Tape { width: :wide, tie_bits: ticket_bits, span: max_hour, words: [0, 0] }
}

// Returns a tape for trials whose bookings are all before `end`, and within `span` of each other
// while they're in the bay.
pub fn Tape.narrow(end: Hour, span: Hour) -> Tape {
  // Ties get the bits that the hours leave, but at most 7, since they're counted in a byte.
  tie_bits = min(narrow_key_bits - end.bit_width(), 7)
  Tape { width: :narrow, tie_bits, span, words: [0] }
}

// Makes room ahead of time, since a list that grows leaves its old copies in memory.
pub fn Tape.reserve(edit self, trials: Size, steps_each: Size) {
  @words.reserve(trials * (steps_each + 1) * @width.words_per_step)
  @tracks.reserve(trials)
}

// Returns the keys that leave and arrive.
pub fn Tape.step(self, at: Size) -> (u32, u32) {
  claim result == (@leaving(at), @arriving(at))

  @width.step_in(@words, at)
}

inline fn Width.step_in(self, words: [u32], at: Size) -> (u32, u32) {
  match self {
    :tickets | :narrow => (words[at] & 0xffff, words[at] >> 16)
    :wide => (words[2 * at], words[2 * at + 1])
  }
}

// Returns a key for each container of the trial, in the order of their arrivals, if they all fit.
fn Tape.keys(self, trial: Trial) -> List<u32>? {
  claim result is not none or @width is :narrow
  proved require @width is not :tickets and trial.opening.size <= ticket_count
  claim if result is some(keys) {
    keys.size == steps_of(trial).size and @are_keys_for(trial, keys)
  }

  var keys = List<u32>()
  var bookings =
    List.filled(if @width is :narrow { 1 << (narrow_key_bits - @tie_bits) } else { 0 }, u8(0))
  for at in 0..trial.opening.size + trial.visits.size {
    invariant keys.size == at and @are_keys_for(trial, keys)
    invariant every done, key in keys {
      booked = arrival_at(trial, done).booked
      tie = key - (booked << @tie_bits)
      if @width is :narrow {
        booked < bookings.size and tie < bookings[booked]
      } else {
        tie == arrival_at(trial, done).ticket
      }
    }

    container = if at < trial.opening.size {
      Container { ticket: at, booked: trial.opening[at] }
    } else {
      trial.visits[at - trial.opening.size].arrival()
    }

    var tie: Int = container.ticket
    if @width is :narrow {
      tie = bookings[container.booked]
      if at == max_narrow_steps or tie == 1 << @tie_bits { return none }
      bookings[container.booked] += 1
    }

    proof key_is_packed(container.booked, tie, @tie_bits, @width)
    keys.push(u32((container.booked << @tie_bits) | tie))
  }

  keys
}

fn Tape.push(edit self, leaving: u32, arriving: u32) {
  proved require @width is :wide or (leaving <= 0xffff and arriving <= 0xffff)
  claim identical(self, Tape { ..old self, words: @words })
    and @words.size == old @words.size + @width.words_per_step
  claim @leaving(@step_count() - 1) == leaving and @arriving(@step_count() - 1) == arriving
  claim @agrees_with(old self, (old self).step_count())

  match @width {
    :tickets | :narrow => @words.push(leaving | (arriving << 16))
    :wide => @words.extend([leaving, arriving])
  }
}

// Returns false, and adds nothing, if the tape is too narrow for the trial.
pub fn Tape.add(edit self, number: Int, trial: Trial) -> Bool {
  require 0 < trial.opening.size <= ticket_count, @width is not :tickets

  // A wide tape takes any trial, so a study can't drop one.
  claim result or @width is :narrow

  // The new track holds the trial, and the steps before it stay as they were.
  claim if result and trial.is_in_order() {
    @tracks.last() is some(track)
      and @tracks == old @tracks + [track]
      and @steps(track) == steps_of(trial)
  }

  claim @agrees_with(old self, (old self).step_count() - 1)

  keys = @keys(trial) else return false
  @words.truncate(@words.size - @width.words_per_step)
  start = @words.size / @width.words_per_step
  @tracks.push(Track { number, start, steps: keys.size, pickups: trial.pickups() })
  @most_containers = max(@most_containers, trial.opening.size)
  var by_ticket = copy keys[..trial.opening.size], day = 0
  for at, key in keys {
    invariant @step_count() == start + at and @agrees_with(old self, start)
    invariant by_ticket == held(trial, keys, max(at, trial.opening.size))
    invariant not trial.is_in_order() or at == keys.size or day == day_at(trial, at)
    invariant not trial.is_in_order() or every done in 0..at { @has_step(trial, keys, start, done) }

    next = at + 1 - by_ticket.size  // The visit after this step.
    next_day = if trial.visits.get(next) is some(visit) { trial.day_of(visit) } else { day }
    arriving = if next_day > day { key + @width.mark() } else { key }
    day = max(day, next_day)
    if trial.visits.get(next - 1) is some(visit) {
      @push(replace(edit by_ticket[visit.ticket], key), arriving)
    } else {
      @push(@width.mark(), arriving)
    }
  }

  @push(@width.mark(), @width.trial_ends())
  @push(0, 0)
  proof if trial.is_in_order() {
    track_holds_the_trial(self, trial, keys, @tracks[@tracks.size - 1])
  }

  true
}

// The counts of some trials that were drawn side by side, with a trial in each lane.
pub data ColumnCounts { steps: Row, pickups: Row, second_part_pickups: Row }

fn ColumnCounts.track(self, lane: Size, number: Int, start: Size) -> Track {
  pickups = Pickups { all: @pickups[lane], second_part: @second_part_pickups[lane] }
  Track { number, start, steps: @steps[lane], pickups }
}

// Adds the trials whose narrow steps run down these lanes of the rows. The trials are numbered
// across the lanes, up from `first` in lane 0.
pub simd fn Tape.add_columns(
  edit self,
  rows: [Row],
  counts: ColumnCounts,
  lanes: [Size],
  first: Int,
  containers: Size,
) {
  require @width is :narrow

  simd512.enable()
  simd.enable_gathers()
  @most_containers = max(@most_containers, containers)
  spare = @words.size - 1 + lanes.sum(lane => Int(counts.steps[lane]) + 1)
  var at = [i32(spare); lane_count], end = [i32(spare); lane_count], start = @words.size - 1
  for lane in lanes {
    track = counts.track(lane, first + lane, start)
    @tracks.push(track)
    (at[lane], end[lane]) = (i32(start), i32(start + track.steps))
    start += track.steps + 1
  }

  // A lane that has no more steps writes over its trial's end, or the spare step.
  @words.grow_to(spare + 1, 0)
  for row in rows {
    for k in 0..lane_count { @words[at[k]] = row[k] }
    for k in 0..lane_count { at[k] = min(at[k] +% 1, end[k]) }
  }

  for place in end { @words[place] = @width.mark() | (@width.trial_ends() << 16) }
}

// Drops the tracks that were added after the first `count`. They mustn't have been reordered.
pub fn Tape.keep_first(edit self, count: Size) {
  dropped = @tracks.get(count) else return
  @words.truncate((dropped.start + 1) * @width.words_per_step)
  @tracks.truncate(count)
}

// Turns one track's keys into tickets. `narrow` is the tape as it was.
fn forget_in(
  edit words: [u32],
  edit ticket_of: [u8; 1 << narrow_key_bits],
  narrow: ProofOnly<Tape>,
  track: ProofOnly<Track>,
) {
  proved require narrow.width is :narrow
    and narrow.is_sound_track(track)
    and narrow.most_containers <= 127
  proved require words.size == track.steps
    and every at, word in words { word == narrow.word(track.start + at) }
  claim every at, word in words { word == narrow.ticket_word(track, at) }

  var containers: u8 = 0
  for at, edit step in words {
    spec keys = narrow.keys_after(track, at)

    invariant containers == keys.size and keys.size <= 127 and are_distinct(keys)
    invariant every ticket, key in keys { ticket_of[key] == ticket }
    invariant every place, word in words {
      word
        == if place < at {
          narrow.ticket_word(track, place)
        } else {
          narrow.word(track.start + place)
        }
    }

    prove narrow.is_sound_step(track, at)
    (leaving, arriving) = (step & 0xffff, step >> 16)
    is_opening = leaving > Width.narrow.key_mask
    ticket = if is_opening { containers } else { ticket_of[leaving] }
    prove ticket == narrow.ticket(track, at)
    containers += u8(is_opening)
    ticket_of[arriving & Width.narrow.key_mask] = ticket
    day_ends = (arriving >> 8) & Width.tickets.mark()
    step = (if is_opening { Width.tickets.mark() } else { ticket }) | ((day_ends | ticket) << 16)
  }
}

// Turns a narrow tape's keys into tickets, if there are few enough. It holds the same trials
// afterward, apart from their bookings.
pub fn Tape.forget_bookings(edit self) {
  require every b in 0..@tracks.size {
    every a in 0..b { @tracks[a].is_apart_from(@tracks[b]) }
  }

  proved require @is_sound()
  claim @is_sound() and @tracks == old @tracks and @most_containers == old @most_containers
  claim every track in @tracks { have_same_trucks(@steps(track), (old self).steps(track)) }

  if @width is not :narrow or @most_containers > Width.tickets.key_mask { return }

  // A ticket takes all of its key's bits, so every container is booked for hour 0.
  spec narrow = self
  (@width, @tie_bits, @span) = (:tickets, 7, 0)
  var ticket_of = [u8(0); 1 << narrow_key_bits]
  for at, track in @tracks {
    // The tracks before this one have tickets, and the rest still have their keys.
    invariant every done in 0..at { has_ticket_words(@words, narrow, @tracks[done]) }
    invariant every later in at..@tracks.size { agree_on(@words, narrow.words, @tracks[later]) }

    end = track.start + track.steps
    forget_in(edit @words[track.start..end], edit ticket_of, proof_only(narrow), proof_only(track))
    @words[end] = Width.tickets.mark() | (Width.tickets.trial_ends() << 16)
  }

  prove every track in @tracks {
    @is_sound_track(track) and have_same_trucks(@steps(track), narrow.steps(track))
  } by {
    tickets_hold_the_trial(narrow, self, track)
  }
}

// With the short trials left until last, the lanes run out of work at nearly the same time.
pub fn Tape.put_longest_first(edit self) {
  claim is_permutation(@tracks, old @tracks)
  claim every track in @tracks { @steps(track) == (old self).steps(track) }

  @tracks.sort_by(track => -track.steps)
}
