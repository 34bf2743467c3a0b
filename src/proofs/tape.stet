// Why a tape of tickets holds the trials of the narrow one that it came from.
part of tape

spec fn Tape.ticket_word(self, track: Track, at: Int) -> Int {
  ticket = @ticket(track, at)
  leaving = if @leaving(track.start + at) > 0x7fff { 0x80 } else { ticket }
  leaving + 0x1_0000 * (ticket + if @arriving(track.start + at) > 0x7fff { 0x80 } else { 0 })
}

spec fn has_ticket_words(words: [u32], narrow: Tape, track: Track) -> Bool {
  track.start + track.steps < words.size
    and words[track.start + track.steps] == 0xff_0080
    and every place in track.start..track.start + track.steps {
      words[place] == narrow.ticket_word(track, place - track.start)
    }
}

spec fn agree_on(a: [u32], b: [u32], track: Track) -> Bool {
  a.size == b.size and every place in track.start..min(track.start + track.steps + 1, a.size) {
    a[place] == b[place]
  }
}

spec fn is_ticket_tape_of(tape: Tape, narrow: Tape, track: Track) -> Bool {
  narrow.width is :narrow
    and narrow.is_sound_track(track)
    and narrow.most_containers <= 127
    and tape.width is :tickets
    and (tape.tie_bits, tape.span, tape.most_containers) == (7, 0, narrow.most_containers)
    and has_ticket_words(tape.words, narrow, track)
}

proof fn keys_are_tickets(narrow: Tape, tape: Tape, track: Track, done: Int) {
  require is_ticket_tape_of(tape, narrow, track) and 0 <= done <= track.steps
  claim tape.keys_after(track, done).size == narrow.keys_after(track, done).size
  claim every ticket, key in tape.keys_after(track, done) { key == ticket }
  claim if done > 0 {
    at = done - 1
    tape.is_sound_step(track, at)
      and tape.ticket(track, at) == narrow.ticket(track, at)
      and (tape.arriving(track.start + at) > 0x7f) == (narrow.arriving(track.start + at) > 0x7fff)
  }

  if done > 0 {
    at = done - 1
    keys_are_tickets(narrow, tape, track, at)
    prove 0 <= narrow.ticket(track, at) < 127
    prove tape.word(track.start + at) == narrow.ticket_word(track, at)
    prove tape.ticket(track, at) == narrow.ticket(track, at)
  }
}

proof fn tickets_hold_the_trial(narrow: Tape, tape: Tape, track: Track) {
  require is_ticket_tape_of(tape, narrow, track)
  claim tape.is_sound_track(track) and have_same_trucks(tape.steps(track), narrow.steps(track))

  prove every at in 0..track.steps {
    tape.is_sound_step(track, at)
      and tape.ticket(track, at) == narrow.ticket(track, at)
      and (tape.arriving(track.start + at) > 0x7f) == (narrow.arriving(track.start + at) > 0x7fff)
  } by {
    keys_are_tickets(narrow, tape, track, at + 1)
  }
}

// A sound track's keys are those of the containers that its trial has in the bay.
pub proof fn keys_match(tape: Tape, track: Track, done: Int) {
  require tape.is_sound_track(track) and 0 <= done <= track.steps

  spec keys = tape.keys_after(track, done)
  spec containers = present(tape.steps(track), done)
  claim keys.size == containers.size and keys.size <= tape.most_containers
  claim every ticket, key in keys { containers[ticket].booked == key >> tape.tie_bits }
  claim are_distinct(keys) and tape.are_within_span(keys)

  if done > 0 {
    keys_match(tape, track, done - 1)
    step_is_read(tape, track, done - 1)
  }
}

pub proof fn step_is_read(tape: Tape, track: Track, at: Int) {
  require tape.is_sound_track(track) and 0 <= at < track.steps

  spec step = tape.steps(track)[at]
  spec keys = tape.keys_after(track, at)
  spec ticket = tape.ticket(track, at)
  claim tape.is_sound_step(track, at)
  claim step.arrival.ticket == ticket and ticket <= keys.size and ticket < tape.most_containers
  claim step.arrival.booked == tape.key(track.start + at) >> tape.tie_bits
  claim step.day_ends == (tape.arriving(track.start + at) > tape.width.key_mask)
  claim step.in_second_part == (at >= track.split())
  claim tape.leaving(track.start + at)
    == if ticket < keys.size { keys[ticket] } else { tape.width.mark() }
  claim tape.arriving(track.start + at) < tape.width.trial_ends()

  unfold tape.is_sound_step(track, at)
}

pub proof fn has_its_tickets(tape: Tape, track: Track, most: Int) {
  require tape.is_sound_track(track) and tape.most_containers <= most
  claim has_tickets(tape.steps(track), most)

  prove every at in 0..track.steps {
    ticket = tape.steps(track)[at].arrival.ticket
    ticket <= present(tape.steps(track), at).size and ticket < most
  } by {
    keys_match(tape, track, at)
  }
}
