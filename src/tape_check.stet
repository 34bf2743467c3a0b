// What a tape means, and all that the lanes take for granted about it. Their arithmetic wraps, so a
// faulty tape would give a wrong count and no error. Each tape is checked before it's played, which
// covers every way of making one.
part of tape

spec fn Tape.word(self, at: Int) -> u32 { @words.get(at) else 0 }

pub spec fn Tape.leaving(self, at: Int) -> u32 {
  if @width is :wide { @word(2 * at) } else { @word(at) & 0xffff }
}

pub spec fn Tape.arriving(self, at: Int) -> u32 {
  if @width is :wide { @word(2 * at + 1) } else { @word(at) >> 16 }
}

pub spec fn Tape.key(self, at: Int) -> Int { @arriving(at) & @width.key_mask }

// The keys in the bay after the first `done` steps of a track, by ticket. An arrival takes the
// ticket of the container that leaves, or a new one if none does.
pub spec fn Tape.keys_after(self, track: Track, done: Int) -> [Int] {
  claim every key in result { 0 <= key <= @width.key_mask }

  if done <= 0 { return [] }
  (keys, at) = (@keys_after(track, done - 1), track.start + done - 1)
  ticket = keys.find(@leaving(at)) else return keys + [@key(at)]
  keys.with_item_at(ticket, @key(at))
}

pub spec fn Tape.ticket(self, track: Track, at: Int) -> Int {
  keys = @keys_after(track, at)
  keys.find(@leaving(track.start + at)) else keys.size
}

// The trial that a track holds. The two limits make no difference to a sound one.
pub spec fn Tape.steps(self, track: Track) -> [Step] {
  opaque

  claim result.size == track.steps

  range_list(0, track.steps).map(at => Step {
    arrival: Container {
      ticket: min(@ticket(track, at), ticket_count - 1),
      booked: min(@key(track.start + at) >> @tie_bits, max_hour),
    },
    day_ends: @arriving(track.start + at) > @width.key_mask,
    in_second_part: at >= track.split(),
  })
}

pub spec fn are_distinct(keys: [Int]) -> Bool {
  every b in 0..keys.size {
    every a in 0..b { keys[a] != keys[b] }
  }
}

pub spec fn Tape.are_within_span(self, keys: [Int]) -> Bool {
  every a in keys {
    every b in keys { (a >> @tie_bits) - (b >> @tie_bits) <= @span }
  }
}

// What leaves was in the bay, what arrives isn't taken for the trial's end, and no two containers
// in the bay share a key.
pub spec fn Tape.is_sound_step(self, track: Track, at: Int) -> Bool {
  opaque

  leaving = @leaving(track.start + at)
  (leaving == @width.mark() or @keys_after(track, at).has(leaving))
    and @arriving(track.start + at) < @width.trial_ends()
    and @keys_after(track, at + 1).size <= @most_containers
    and are_distinct(@keys_after(track, at + 1))
}

pub spec fn Tape.is_sound_track(self, track: Track) -> Bool {
  opaque

  claim if result {
    0 < track.steps <= @width.max_steps
      and track.split() >= 0
      and track.start + track.steps < max_tape_steps
      and @arriving(track.start + track.steps) == @width.trial_ends()
  }

  0 < track.steps <= @width.max_steps
    and track.split() >= 0
    and track.start + track.steps < max_tape_steps
    and @arriving(track.start + track.steps) == @width.trial_ends()
    and @most_containers < ticket_count
    and @width.key_mask >> @tie_bits <= max_hour
    and (every at in 0..track.steps { @is_sound_step(track, at) })
    and (every done in 0..track.steps + 1 { @are_within_span(@keys_after(track, done)) })
}

pub spec fn Tape.is_sound(self) -> Bool {
  every track in @tracks { @is_sound_track(track) }
}

// The lanes find a step by a signed 32-bit number of words.
const max_tape_steps = 1 << 29

// The low bits of a key are enough to tell it from the others in its bay, on any tape.
const low_bits = 0x7fff
const no_key = u32.max_value()

// A bay's containers, without their places. `ticket_of` is never cleared, since `keys` shows
// whether an entry still holds.
type Roster { keys: [u32; ticket_count], ticket_of: [u8; low_bits + 1] }

spec fn Roster.lists(self, keys: [Int]) -> Bool {
  keys.size < ticket_count
    and (every ticket in 0..ticket_count { @keys[ticket] == (keys.get(ticket) else no_key) })
    and (every ticket in 0..keys.size { @ticket_of[@keys[ticket] & low_bits] == ticket })
}

spec fn Tape.are_recent(self, keys: [Int], latest: Int) -> Bool {
  every key in keys { latest - (key >> @tie_bits) <= @span }
}

// A container is furthest from the latest booking when it leaves, so the span is tested then, or at
// the end for those that stay.
inline fn Tape.passes(self, track: Track, edit roster: Roster, width: Width) -> Bool {
  proved require width == @width
  claim if result { @is_sound_track(track) }

  (key_mask, mark, trial_ends) = (width.key_mask, width.mark(), width.trial_ends())
  (_, last) = @step(track.start + track.steps)
  if not (0 < track.steps <= @width.max_steps) or track.start + track.steps >= max_tape_steps {
    return false
  }

  if last != trial_ends or @most_containers >= ticket_count or key_mask >> @tie_bits > max_hour {
    return false
  }

  if track.split() < 0 { return false }

  roster.keys = [no_key; ticket_count]
  words = @words[track.start * width.words_per_step..][..track.steps * width.words_per_step]
  var containers: Size = 0, latest = 0
  for at in 0..track.steps {
    spec before = @keys_after(track, at)

    invariant containers == before.size and containers <= @most_containers and roster.lists(before)
    invariant every key in before { key >> @tie_bits <= latest }
    invariant every done in 0..at { @is_sound_step(track, done) }
    invariant if @are_recent(before, latest) {
      every done in 0..at + 1 { @are_within_span(@keys_after(track, done)) }
    }

    (leaving, arriving) = width.step_in(words, at)
    prove (leaving, arriving) == (@leaving(track.start + at), @arriving(track.start + at))
    var ticket = Size(roster.ticket_of[leaving & low_bits])
    if leaving == mark {
      if containers == @most_containers { return false }
      ticket = containers
      containers += 1
    } else if leaving > mark
        or roster.keys[ticket] != leaving
        or latest - (leaving >> @tie_bits) > @span {
      return false
    }

    prove ticket == @ticket(track, at)
    key = arriving & key_mask
    roster.keys[ticket] = no_key
    twin = roster.keys[roster.ticket_of[key & low_bits]]
    if twin & low_bits == key & low_bits or arriving >= trial_ends { return false }
    (roster.keys[ticket], roster.ticket_of[key & low_bits]) = (key, u8(ticket))
    spec after = @keys_after(track, at + 1)
    prove after == if leaving == mark { before + [key] } else { before.with_item_at(ticket, key) }
    prove roster.lists(after)
    prove are_distinct(after)
    prove @is_sound_step(track, at)
    spec was_latest = latest
    latest = max(latest, key >> @tie_bits)
    prove if @are_recent(after, latest) {
      @are_recent(before, was_latest) and @are_within_span(after)
    }
  }

  roster.keys[..containers].all(key => latest - (key >> @tie_bits) <= @span)
}

fn Tape.passes_all(self) -> Bool {
  claim if result { @is_sound() }

  var roster = Roster { keys: [no_key; ticket_count], ticket_of: [0; low_bits + 1] }
  for track in @tracks {
    // Nearly all tapes are narrow, and the check is faster if it knows that.
    passes = if @width is :narrow {
      @passes(track, edit roster, :narrow)
    } else {
      @passes(track, edit roster, @width)
    }

    if not passes { return false }
  }

  true
}

pub fn Tape.check(self) {
  claim @is_sound()

  if not @passes_all() { panic("a tape is faulty, so its counts would be wrong") }
}
