// Trials in the form that the lanes read. They're packed once, for all the rules.
//
// A container is packed as a key, which has its booked hour above a few bits that break ties. So
// one comparison orders two bookings, and no two containers in a bay have the same key. A step is
// the key that leaves and the key that arrives.
import cpu/simd
import cpu/simd512
import ./bay { Container, Hour }
import ./row_sort { Row, lane_count }
import ./trial { Trial }
import ./word { Shift }

pub table Width | key_mask: u32 | words_per_step: Size {
  // Has only tickets, for the rules that ignore bookings. Its steps are laid out as narrow ones
  // are.
  tickets       | 0x7f          | 1

  // Breaks ties by counting the trial's bookings for each hour. A step has its leaving key in the
  // low half of its word. A trial that's long or crowded doesn't fit.
  narrow        | 0x7fff        | 1

  // Breaks ties by ticket, which suits any trial.
  wide          | 0x7f_ffff     | 2
}

// The bit above a key marks the special cases. Alone, it's what leaves when an opening container
// arrives. It's also added to the last arrival before each day that counts.
pub fn Width.mark(self) -> u32 { @key_mask + 1 }

// What arrives in the step after a trial's last.
pub fn Width.trial_ends(self) -> u32 { @key_mask + @mark() }

// With no more steps than this, a trial's extra moves can be counted in 16 bits.
pub const max_narrow_steps = 4096

// Where a trial's steps are, and what a tally needs to know of it.
pub data Track { number: Int, start: Size, steps: Size, pickups: Int }

pub type Tape {
  pub readonly width: Width,
  pub readonly tie_bits: Shift,
  pub readonly span: Hour,        // No two bookings that are in a bay together are further apart.
  pub readonly words: List<u32>,  // The lanes read a step ahead, so these end with a spare step.
  pub readonly tracks: List<Track> = [],
  pub readonly most_containers: Size = 0,
}

pub fn Tape.wide() -> Tape {
  Tape { width: :wide, tie_bits: 8, span: 32_767, words: [0, 0] }
}

// Returns a tape for trials whose bookings are all before `end`, and within `span` of each other
// while they're in the bay.
pub fn Tape.narrow(end: Hour, span: Hour) -> Tape {
  Tape { width: :narrow, tie_bits: min(15 - end.bit_width(), 7), span, words: [0] }
}

// Makes room ahead of time, since a list that grows leaves its old copies in memory.
pub fn Tape.reserve(edit self, trials: Size, steps_each: Size) {
  @words.reserve(trials * (steps_each + 1) * @width.words_per_step)
  @tracks.reserve(trials)
}

// Returns the keys that leave and arrive.
pub fn Tape.step(self, at: Size) -> (u32, u32) {
  match @width {
    :tickets | :narrow => (@words[at] & 0xffff, @words[at] >> 16)
    :wide => (@words[2 * at], @words[2 * at + 1])
  }
}

// Returns a key for each container of the trial, in the order of their arrivals, if they all fit.
fn Tape.keys(self, trial: Trial) -> List<u32>? {
  var keys = List<u32>()
  var bookings = List.filled(if @width is :narrow { 1 << (15 - @tie_bits) } else { 0 }, u8(0))
  for at in 0..trial.opening.size + trial.visits.size {
    container = if at < trial.opening.size {
      Container { ticket: at, booked: trial.opening[at] }
    } else {
      trial.visits[at - trial.opening.size].arrival()
    }

    var tie: Int = container.ticket
    if @width is :narrow {
      tie = bookings[container.booked]
      if at == max_narrow_steps or tie == 1 << @tie_bits { return none }
      bookings[container.booked] += 1
    }

    keys.push(u32((container.booked << @tie_bits) | tie))
  }

  keys
}

fn Tape.push(edit self, leaving: u32, arriving: u32) {
  match @width {
    :tickets | :narrow => @words.push(leaving | (arriving << 16))
    :wide => @words.extend([leaving, arriving])
  }
}

// Returns false, and adds nothing, if the tape is too narrow for the trial.
pub fn Tape.add(edit self, number: Int, trial: Trial) -> Bool {
  require trial.opening.size > 0, @width is not :tickets

  keys = @keys(trial) else return false
  @words.truncate(@words.size - @width.words_per_step)
  start = @words.size / @width.words_per_step
  @tracks.push(Track { number, start, steps: keys.size, pickups: trial.pickups() })
  @most_containers = max(@most_containers, trial.opening.size)
  var by_ticket = copy keys[..trial.opening.size], day = 0
  for at, key in keys {
    next = at + 1 - by_ticket.size  // The visit after this step.
    next_day = if trial.visits.get(next) is some(visit) { trial.day_of(visit) } else { day }
    arriving = if next_day > day { key + @width.mark() } else { key }
    day = max(day, next_day)
    if trial.visits.get(next - 1) is some(visit) {
      @push(replace(edit by_ticket[visit.ticket], key), arriving)
    } else {
      @push(@width.mark(), arriving)
    }
  }

  @push(@width.mark(), @width.trial_ends())
  @push(0, 0)
  true
}

// A trial whose narrow steps run down one lane of some rows.
pub data Column { lane: Size, number: Int, steps: Size, pickups: Int }

pub simd fn Tape.add_columns(edit self, rows: [Row], columns: [Column], containers: Size) {
  require @width is :narrow

  simd512.enable()
  simd.enable_gathers()
  @most_containers = max(@most_containers, containers)
  spare = @words.size - 1 + columns.sum(column => column.steps + 1)
  var at = [i32(spare); lane_count], end = [i32(spare); lane_count], start = @words.size - 1
  for column in columns {
    @tracks.push(Track {
      number: column.number,
      start,
      steps: column.steps,
      pickups: column.pickups,
    })

    (at[column.lane], end[column.lane]) = (i32(start), i32(start + column.steps))
    start += column.steps + 1
  }

  // A lane that has no more steps writes over its trial's end, or the spare step.
  @words.grow_to(spare + 1, 0)
  for row in rows {
    for k in 0..lane_count { @words[at[k]] = row[k] }
    for k in 0..lane_count { at[k] = min(at[k] +% 1, end[k]) }
  }

  for place in end { @words[place] = @width.mark() | (@width.trial_ends() << 16) }
}

// Drops the tracks that were added after the first `count`. They mustn't have been reordered.
pub fn Tape.keep_first(edit self, count: Size) {
  dropped = @tracks.get(count) else return
  @words.truncate((dropped.start + 1) * @width.words_per_step)
  @tracks.truncate(count)
}

// Turns a narrow tape's keys into tickets, if there are few enough.
pub fn Tape.forget_bookings(edit self) {
  if @width is not :narrow or @most_containers > Width.tickets.key_mask { return }
  (@width, @tie_bits, @span) = (:tickets, 0, 0)
  var ticket_of = [u8(0); 1 << 15]
  for track in @tracks {
    for at, edit step in @words[track.start..track.start + track.steps] {
      (leaving, arriving) = (step & 0xffff, step >> 16)
      is_opening = leaving > Width.narrow.key_mask
      ticket = if is_opening { u8(at) } else { ticket_of[leaving] }
      ticket_of[arriving & Width.narrow.key_mask] = ticket
      day_ends = (arriving >> 8) & @width.mark()
      step = (if is_opening { @width.mark() } else { ticket }) | ((day_ends | ticket) << 16)
    }

    @words[track.start + track.steps] = @width.mark() | (@width.trial_ends() << 16)
  }
}

// With the short trials left until last, the lanes run out of work at nearly the same time.
pub fn Tape.put_longest_first(edit self) { @tracks.sort_by(track => -track.steps) }
