// Why a track holds the trial that it was packed from.
part of tape

pub spec fn Tape.step_count(self) -> Int {
  if @width is :wide { @words.size / 2 } else { @words.size }
}

// The two tapes have the same first steps.
pub spec fn Tape.agrees_with(self, other: Tape, steps: Int) -> Bool {
  every at in 0..steps {
    @leaving(at) == other.leaving(at) and @arriving(at) == other.arriving(at)
  }
}

proof fn key_is_packed(booked: Hour, tie: Int, tie_bits: Shift, width: Width) {
  require 0 <= tie < 1 << tie_bits
    and (width is :wide or (width is :narrow and booked < 1 << (narrow_key_bits - tie_bits)))

  spec key = (booked << tie_bits) | tie
  claim key == (booked << tie_bits) + tie and key >> tie_bits == booked and key <= width.key_mask

  cases tie_bits
}

// Each key has its arrival's booking, and containers with different tickets have different keys.
spec fn Tape.are_keys_for(self, trial: Trial, keys: [u32]) -> Bool {
  trial.opening.size <= ticket_count
    and keys.size <= trial.opening.size + trial.visits.size
    and (every at, key in keys {
      key <= @width.key_mask and key >> @tie_bits == arrival_at(trial, at).booked
    })
    and every a in 0..keys.size {
      every b in 0..keys.size {
        keys[a] != keys[b] or arrival_at(trial, a).ticket == arrival_at(trial, b).ticket
      }
    }
}

// The keys in the bay after the first `done` steps, by ticket.
spec fn held(trial: Trial, keys: [u32], done: Int) -> [u32] {
  require trial.opening.size <= ticket_count
    and 0 <= done <= keys.size
    and keys.size == trial.opening.size + trial.visits.size
  claim result.size == min(done, trial.opening.size)
  claim every ticket, key in result {
    any at in 0..done { keys[at] == key and arrival_at(trial, at).ticket == ticket }
  }

  if done <= trial.opening.size { return keys[..done] }
  held(trial, keys, done - 1).with_item_at(arrival_at(trial, done - 1).ticket, keys[done - 1])
}

spec fn Tape.has_step(self, trial: Trial, keys: [u32], start: Int, at: Int) -> Bool {
  require trial.opening.size <= ticket_count
    and 0 <= at < keys.size
    and keys.size == trial.opening.size + trial.visits.size

  day_ends = day_at(trial, at + 1) > day_at(trial, at)
  @leaving(start + at)
      == (held(trial, keys, at).get(arrival_at(trial, at).ticket) else @width.mark())
    and @arriving(start + at) == keys[at] + if day_ends { @width.mark() } else { 0 }
}

spec fn Tape.has_steps(self, trial: Trial, keys: [u32], track: Track) -> Bool {
  @are_keys_for(trial, keys)
    and keys.size == trial.opening.size + trial.visits.size
    and track.steps == keys.size
    and every at in 0..keys.size { @has_step(trial, keys, track.start, at) }
}

proof fn keys_are_held(tape: Tape, trial: Trial, keys: [u32], track: Track, done: Int) {
  require tape.has_steps(trial, keys, track) and 0 <= done <= keys.size
  claim tape.keys_after(track, done) == held(trial, keys, done).map(key => Int(key))
  claim if done > 0 {
    tape.ticket(track, done - 1) == arrival_at(trial, done - 1).ticket
      and tape.key(track.start + done - 1) == keys[done - 1]
  }

  if done > 0 {
    at = done - 1
    keys_are_held(tape, trial, keys, track, at)
    prove tape.has_step(trial, keys, track.start, at)
    prove tape.key(track.start + at) == keys[at]
    prove every ticket, key in tape.keys_after(track, at) {
      (key == tape.leaving(track.start + at)) == (ticket == arrival_at(trial, at).ticket)
    }
  }
}

proof fn track_holds_the_trial(tape: Tape, trial: Trial, keys: [u32], track: Track) {
  require tape.has_steps(trial, keys, track)
  require every at in 0..keys.size {
    (at >= track.split()) == (day_at(trial, at) > trial.first_part_days)
  }

  claim tape.steps(track) == steps_of(trial)

  unfold tape.steps(track)
  prove every at in 0..keys.size { tape.steps(track)[at] == steps_of(trial)[at] } by {
    keys_are_held(tape, trial, keys, track, at + 1)
  }
}
