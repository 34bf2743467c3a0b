import ./trial { Visit }

fn packed_steps(tape: Tape) -> List<(u32, u32)> {
  List.filled_by(tape.tracks[0].steps + 1, at => tape.step(at))
}

test "a narrow tape numbers each hour's bookings, and marks the days that count" {
  visits: List<Visit> = [
    Visit { minute: 5, ticket: 1, next_booked: 3 },
    Visit { minute: 1440, ticket: 1, next_booked: 0x20 },
    Visit { minute: 1441, ticket: 0, next_booked: 0x20 },
  ]

  var tape = Tape.narrow(0x7ff, 100)
  expect tape.add(7, Trial { opening: [3, 3], visits, warm_up_days: 1, first_part_days: 1 })
  expect tape.tracks
    == [Track { number: 7, start: 0, steps: 5, pickups: Pickups { all: 2, second_part: 0 } }]
  expect packed_steps(tape) == [
    (0x8000, 0x30),
    (0x8000, 0x31),
    (0x31, 0x8032),
    (0x32, 0x200),
    (0x30, 0x201),
    (0x8000, 0xffff),
  ]
}

test "a track is split by the day of each pickup, even where days pass with none" {
  visits = [0, 1, 4, 4, 9].map(day => Visit { minute: day * 1440, ticket: 0, next_booked: 9 })
  (first_part_days, split) = each((0, 2), (1, 3), (3, 3), (4, 5), (8, 5), (9, 6))
  var tape = each(Tape.narrow(100, 100), Tape.wide())
  expect tape.add(0, Trial { opening: [3], visits, warm_up_days: 1, first_part_days })
  expect tape.tracks[0].split() == split
}

test "a narrow tape refuses a trial with too many ties or steps, and a wide one takes it" {
  (ties, steps, fits) = each((4, 4096, true), (5, 10, false), (1, 4097, false))
  visits = List.filled_by(steps - ties, n => Visit { minute: n, ticket: 0, next_booked: n + 1 })
  trial = Trial { opening: List.filled(ties, 0), visits, warm_up_days: 0, first_part_days: 1 }
  var narrow = Tape.narrow(8000, 8000), wide = Tape.wide()
  expect narrow.add(0, trial) == fits and wide.add(0, trial)
  expect narrow.tracks.size == Int(fits)
}

// Two containers, each replaced once. The first one's hour is 10 before the last's.
fn short_tape(width: Width, span: Hour = 10) -> Tape {
  visits: List<Visit> = [
    Visit { minute: 5, ticket: 1, next_booked: 13 },
    Visit { minute: 9, ticket: 0, next_booked: 4 },
  ]

  var tape = Tape { ..if width is :wide { Tape.wide() } else { Tape.narrow(100, 0) }, span }
  expect tape.add(0, Trial { opening: [3, 4], visits, warm_up_days: 0, first_part_days: 1 })
  tape
}

fn Tape.set_step(edit self, at: Size, leaving: u32, arriving: u32) {
  if @width is :wide {
    (@words[2 * at], @words[2 * at + 1]) = (leaving, arriving)
  } else {
    @words[at] = leaving | (arriving << 16)
  }
}

type Damage =
  | absent_leaves
  | leaves_twice
  | shared_key
  | early_end
  | no_end
  | too_many
  | no_steps
  | long_second_part

test "the check passes a sound tape, and catches each kind of fault" {
  var tape = short_tape(each(Width.narrow, :wide))
  expect tape.passes_all()
  (first, replaced, last) = (tape.step(0).1, tape.step(2), tape.step(3))
  match each(Damage.all) {
    :absent_leaves => tape.set_step(3, last.0 + 1, last.1)
    :leaves_twice => tape.set_step(3, replaced.0, last.1)
    :shared_key => tape.set_step(2, replaced.0, first)
    :early_end => tape.set_step(3, last.0, tape.width.trial_ends())
    :no_end => tape.set_step(4, tape.width.mark(), 0)
    :too_many => tape.most_containers = 1
    :no_steps => tape.tracks[0].steps = 0
    :long_second_part => tape.tracks[0].pickups.second_part = 5
  }

  expect not tape.passes_all()
}

test "the check holds a tape to its span, for containers that leave and for those that stay" {
  var tape = short_tape(each(Width.narrow, :wide), span: 9)
  expect not tape.passes_all()
  tape.tracks[0].steps = 3
  tape.set_step(3, tape.width.mark(), tape.width.trial_ends())
  expect not tape.passes_all()
  tape.span = 10
  expect tape.passes_all()
}

test "a narrow track can't have more steps than 16 bits can count the moves of" {
  (steps, is_sound) = each((4096, true), (4097, false))
  var tape = Tape.narrow(8000, 8000)
  tape.words =
    List.filled_by(steps, at => u32(if at == 0 { 0x8000 } else { at - 1 }) | (u32(at) << 16))
  tape.words.extend([0xffff_8000, 0])
  (tape.tracks, tape.most_containers) =
    ([Track { number: 0, start: 0, steps, pickups: Pickups { all: 0, second_part: 0 } }], 1)
  expect tape.passes_all() == is_sound
}
