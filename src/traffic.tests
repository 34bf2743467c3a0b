import ./samples { traffic_of }

// For each truck, the minutes from the start of its booked hour until it came.
fn delays(trial: Trial) -> List<Int> {
  var booked = copy trial.opening, found = List<Int>()
  for visit in trial.visits {
    found.push(visit.minute - booked[visit.ticket] * 60)
    booked[visit.ticket] = visit.next_booked
  }

  found
}

test "reliable trucks come within their booked hour" {
  found = delays(traffic_of("2h-9h").trial(0, 10))
  expect (found.min(), found.max()) == (0, 59)
}

test "the spread is as often early as late, and is usually small" {
  found = delays(traffic_of("12h", spread: 4).trial(0, 50))
  expect found.all(delay => -240 <= delay < 300)
  expect found.any(delay => delay < -200) and found.any(delay => delay > 260)
  expect 47 <= 100 * found.count(delay => delay < 30) / found.size <= 52
  expect 72 <= 100 * found.count(delay => (delay - 30).abs() <= 120) / found.size <= 77
}

test "a missed appointment is late by a drawn stay" {
  found = delays(traffic_of("10h", missed: 20).trial(0, 50))
  expect found.all(delay => delay / 60 is 0 | 10)
  expect 18 <= 100 * found.count(delay => delay >= 600) / found.size <= 22
}

test "trucks come in order, after their containers, through the warm-up and every day" {
  trial = traffic_of("1h-25h", spread: each(0, 48), days: 3).trial(7, 20)
  expect trial.visits.map(visit => visit.minute).is_sorted()
  expect Set.of(trial.visits.map(visit => (visit.ticket, visit.minute))).size == trial.visits.size
  expect Set.of(trial.visits.map(visit => trial.day_of(visit))).keys() == [-1, 0, 1, 2, 3]
  expect trial.visits.all(visit => 1 <= visit.next_booked - visit.minute / 60 <= 25)
}

test "a trial depends on its seed and its number" {
  traffic = traffic_of("1d-3d")
  expect traffic.trial(3, 5) == traffic.trial(3, 5)
  expect traffic.trial(3, 5) != traffic.trial(4, 5)
  expect traffic.trial(3, 5) != Traffic { ..traffic, seed: 2 }.trial(3, 5)
}

test "the longest times that the options allow fit" {
  traffic = traffic_of("365d", spread: each(0, 8760), missed: each(0, 100), days: 365)
  expect traffic.trial(0, 231).visits.size > 100
}

test "the bookings in a bay are within the traffic's span, and before its end" {
  traffic = traffic_of(each("1h", "1h-5h", "3h:9,2d"), each(0, 1, 30), each(0, 50), days: 4)
  trial = traffic.trial(0, 12)
  var booked = copy trial.opening
  for visit in trial.visits {
    booked[visit.ticket] = visit.next_booked
    expect booked.all(hour => (hour - visit.next_booked).abs() <= traffic.booking_span())
    expect visit.next_booked < traffic.booking_end()
  }
}
