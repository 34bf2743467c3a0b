import sim
import ./samples { planners_traffic, traffic_of }
import ./trial { Pickups }

// A step without the bits that break ties, which the two ways of drawing number differently.
data Meaning { leaving_since_step: Int?, booked: Int, day_ends: Bool }

// Returns each trial's pickups and its steps, by its number.
fn meanings(tape: Tape) -> Map<Int, (Pickups, List<Meaning>)> {
  Map.of(tape.tracks, track => {
    var arrivals = Map<u32, Int>(), steps = List<Meaning>()
    for at in 0..track.steps {
      (leaving, arriving) = tape.step(track.start + at)
      key = arriving & tape.width.key_mask
      expect (leaving == mark or arrivals.has(leaving)) and not arrivals.has(key)
      steps.push(Meaning {
        leaving_since_step: arrivals.get(leaving),
        booked: key >> tape.tie_bits,
        day_ends: arriving >= mark,
      })

      arrivals[key] = at
    }

    expect tape.step(track.start + track.steps) == (mark, tape.width.trial_ends())
    expect track.start + track.steps + 1 < tape.words.size
    (track.number, (track.pickups, steps))
  })
}

// Returns how many of the trials were drawn in lanes, and how many fit the tape.
fn expect_plain_trials(traffic: Traffic, first: Int, count: Size, containers: Size) -> (Int, Int) {
  var plain = tape_for(traffic), plain_misfits = List<Int>()
  for number in first..first + count {
    if not plain.add(number, traffic.trial(number, containers)) { plain_misfits.push(number) }
  }

  var tape = tape_for(traffic), misfits = List<Int>(), scratch = tape_for(traffic)
  add_trials(edit tape, traffic, first, count, containers, (number, _) => misfits.push(number))
  tape.check()
  plain.check()
  expect meanings(tape) == meanings(plain) and misfits == plain_misfits
  expect tape.tracks.is_empty() or tape.most_containers == containers
  (count - add_in_lanes(edit scratch, traffic, first, count, containers).size, tape.tracks.size)
}

test "a planner's traffic is drawn in lanes, and gives the plain trials" {
  expect expect_plain_trials(planners_traffic(), each(-20, 0), 21, 34) == (21, 21)
}

test "the longest trials that the lanes draw are the plain ones" {
  expect expect_plain_trials(planners_traffic(days: 120), 0, 3, 120) == (3, 3)

  // An arrival's minute has 20 bits, which is 728 days. A key then has none for ties, so a trial
  // that books an hour twice is a misfit.
  expect expect_plain_trials(traffic_of("20d-363d", 300, 10, 365), 0, 16, 5) == (16, 16)
  expect expect_plain_trials(traffic_of("20d-364d", 300, 10, 365), 0, 16, 5) == (0, 15)
}

test "any traffic gives the plain trials" (seed: u64) {
  traffic = traffic_of(
    sim.one_of(["1h", "1h-9h", "2d", "1h:3,5h-30h,3d:2", "2h:70000,1d-2d:90000", "40d-365d"]),
    spread: sim.one_of([0, 1, 12, 300, 8760]),
    missed: sim.one_of([0, 10, 100]),
    days: sim.one_of([1, 2, 5]),
    seed,
  )

  _ = expect_plain_trials(traffic, Sim.below(9) - 4, 1 + Sim.below(20), 1 + Sim.below(6))
}

test "each lane draws what its Rng does, for any bound" (seed: u64) {
  bound = sim.one_of([1, 60, 9_000_000, (1 << 31) + 1, Int(u32.max_value())])
  var generators = Generators.new(seed, 5)
  var rngs = List.filled_by(lane_count, k => random.stream(seed, 5 + k))
  for _ in 0..20 {
    for k, number in generators.below([u32(bound); lane_count]) {
      expect Int(number) == rngs[k].below(bound)
    }
  }
}

test "a draw that an Rng would reject makes its lane doubtful" {
  var generators = Generators.new(1, 0)
  generators.b[3] = 0
  _ = generators.below([100; lane_count])
  expect generators.doubtful == 1 << 3
}

test "a trial whose lane is doubtful is drawn in the plain way" {
  // With this seed, the first draw of trial 0 is 0, which an Rng rejects.
  seed: u64 = 14_092_058_508_772_706_262
  traffic = traffic_of("1d-3d:60,3d-10d:40", spread: 12, missed: 5, days: 2, seed)
  expect expect_plain_trials(traffic, 0, 16, 6) == (15, 16)
}

test "large shares are drawn in lanes" {
  expect expect_plain_trials(traffic_of("1d:2000000000,2d:2000000001", 1, 10, 9), 0, 16, 6)
    == (16, 16)
}

test "a trial that the lanes have no room for is drawn in the plain way" {
  expect expect_plain_trials(traffic_of("1d:4294967295,2d", 1, 10, 9), 0, 3, 6) == (0, 3)
  expect expect_plain_trials(traffic_of("365d", 1, 10, 365), 0, 3, 2) == (0, 3)
}

test "a trial that's too crowded or too long is a misfit" {
  expect expect_plain_trials(traffic_of("1h", 0, 0, 1), 0, 2, 129) == (0, 0)
  (in_lanes, fitting) = expect_plain_trials(traffic_of("1h-3h", 0, 0, 16), 0, 8, 20)
  expect 0 < in_lanes < 8 and fitting == in_lanes
}
