import ./trial { Visit }

fn steps_of(tape: Tape) -> List<(u32, u32)> {
  List.filled_by(tape.tracks[0].steps + 1, at => tape.step(at))
}

test "a narrow tape numbers each hour's bookings, and marks the days that count" {
  visits: List<Visit> = [
    Visit { minute: 5, ticket: 1, next_booked: 3 },
    Visit { minute: 1440, ticket: 1, next_booked: 0x20 },
    Visit { minute: 1441, ticket: 0, next_booked: 0x20 },
  ]

  var tape = Tape.narrow(0x7ff, 100)
  expect tape.add(7, Trial { opening: [3, 3], visits, warm_up_days: 1 })
  expect tape.tracks == [Track { number: 7, start: 0, steps: 5, pickups: 2 }]
  expect steps_of(tape) == [
    (0x8000, 0x30),
    (0x8000, 0x31),
    (0x31, 0x8032),
    (0x32, 0x200),
    (0x30, 0x201),
    (0x8000, 0xffff),
  ]
}

test "a narrow tape refuses a trial with too many ties or steps, and a wide one takes it" {
  (ties, steps, fits) = each((4, 4096, true), (5, 10, false), (1, 4097, false))
  visits = List.filled_by(steps - ties, n => Visit { minute: n, ticket: 0, next_booked: n + 1 })
  trial = Trial { opening: List.filled(ties, 0), visits, warm_up_days: 0 }
  var narrow = Tape.narrow(8000, 8000), wide = Tape.wide()
  expect narrow.add(0, trial) == fits and wide.add(0, trial)
  expect narrow.tracks.size == Int(fits)
}
