// Draws 16 trials at once, one in each lane, straight onto a narrow tape. They're exactly the
// trials that `Traffic.trial` gives, so this has to take the same random numbers in the same order.
//
// As in the lanes, arithmetic on rows wraps only to keep guards out of the vector code. The ranges
// of the options keep every hour and minute below 2^22.
import random
import cpu/simd
import cpu/simd512
import ./mask { has, lanes_where }
import ./row_sort { Row, lane_count }
import ./stays { Stays }
import ./tape { ColumnCounts, Tape, Width, max_narrow_steps }
import ./traffic { Traffic }
import ./trial { Trial, minutes_per_day }
import ./word { Shift }

part proofs/draws

const every_lane: u64 = (1 << lane_count) - 1

// A `random.Rng` in each lane, which is xoshiro256**.
type Generators {
  a: [u64; lane_count],
  b: [u64; lane_count],
  c: [u64; lane_count],
  d: [u64; lane_count],
  doubtful: u64 = 0,  // The lanes that may have differed from their Rng.
}

fn Generators.new(seed: u64, first_stream: Int) -> Generators {
  zeros = [u64(0); lane_count]
  var all = Generators { a: zeros, b: zeros, c: zeros, d: zeros }
  for k in 0..lane_count {
    (all.a[k], all.b[k], all.c[k], all.d[k]) = random.stream(seed, first_stream + k).stand_in()
  }

  all
}

// Does `Rng.below` in the `drawing` lanes, which takes the top of a 64-bit draw times the bound.
inline fn Generators.below(edit self, bound: Row, drawing: u64 = every_lane) -> Row {
  // Each draw is scaled as an Rng scales it, even the rare ones that tests all but never meet.
  claim every k in 0..lane_count {
    draw = (old self).next_draw(k)
    if bound[k] >= 1 and not has(@doubtful, k) {
      random.is_unbiased_draw(bound[k], draw) and result[k] == random.scale_to_range(bound[k], draw)
    }
  }

  var draws = [u64(0); lane_count], products = [u64(0); lane_count]
  for k in 0..lane_count {
    (a, b, c, d) = (@a[k], @b[k], @c[k], @d[k])
    draws[k] = (b *% 5).rotate_left(7) *% 9
    products[k] = (draws[k] >> 32) *% u64(bound[k])
    @a[k] = if has(drawing, k) { a ^ b ^ d } else { a }
    @b[k] = if has(drawing, k) { a ^ b ^ c } else { b }
    @c[k] = if has(drawing, k) { a ^ c ^ (b <<% 17) } else { c }
    @d[k] = if has(drawing, k) { (b ^ d).rotate_left(45) } else { d }
  }

  prove every k in 0..lane_count {
    draws[k] == (old self).next_draw(k) and products[k] == (draws[k] >> 32) * bound[k]
  }

  spec upper = products

  // The draw's lower half matters only about once in 2^32 / bound draws. Far more rarely, an Rng
  // would reject the draw and take another, and then the lane is marked as doubtful.
  if lanes_where<lane_count>(k => u32.wrap(products[k]) +% bound[k] <= bound[k]) != 0 {
    for k in 0..lane_count {
      products[k] = products[k] +% (((draws[k] & 0xffff_ffff) *% u64(bound[k])) >> 32)
    }

    prove every k in 0..lane_count {
      products[k] == upper[k] +% (((draws[k] & 0xffff_ffff) *% u64(bound[k])) >> 32)
    }

    unsure = lanes_where<lane_count>(k => u32.wrap(products[k]) == 0)
    @doubtful |= unsure
    prove every k in 0..lane_count {
      if bound[k] >= 1 and not has(@doubtful, k) { is_scaled(draws[k], bound[k], products[k]) }
    }
  } else {
    prove every k in 0..lane_count {
      bound[k] == 0 or is_scaled(draws[k], bound[k], products[k])
    } by {
      halves_give_the_product(draws[k], bound[k])
    }
  }

  var numbers: Row = [0; lane_count]
  for k in 0..lane_count { numbers[k] = u32.wrap(products[k] >> 32) }
  numbers
}

// A band of stays is chosen by the picks from `first_pick` to the next band's.
data LaneBand { first_pick: u32, shortest: u32, choices: u32 }
data LaneBands { all: List<LaneBand>, picks: u32 }

// Returns none if the shares add up to too much for a lane.
fn LaneBands.of(stays: Stays) -> LaneBands? {
  var bands = LaneBands { all: [], picks: 0 }
  for band in stays.bands {
    (shortest, longest) = (u32(band.shortest.hours), u32(band.longest.hours))
    bands.all.push(LaneBand { first_pick: bands.picks, shortest, choices: longest - shortest + 1 })
    bands.picks = try bands.picks.checked_add(band.share)
  }

  bands
}

inline fn Generators.stay(edit self, bands: LaneBands, drawing: u64 = every_lane) -> Row {
  pick = @below([bands.picks; lane_count], drawing)
  var shortest = [bands.all[0].shortest; lane_count], choices = [bands.all[0].choices; lane_count]
  for band in bands.all[1..] {
    for k in 0..lane_count {
      shortest[k] = if pick[k] >= band.first_pick { band.shortest } else { shortest[k] }
      choices[k] = if pick[k] >= band.first_pick { band.choices } else { choices[k] }
    }
  }

  var hours = @below(choices, drawing)
  for k in 0..lane_count { hours[k] = hours[k] +% shortest[k] }
  hours
}

// Does `Traffic.truck_minute`.
inline fn Generators.truck_minute(
  edit self,
  traffic: Traffic,
  bands: LaneBands,
  arrived: [i32; lane_count],
  booked: Row,
) -> [i32; lane_count] {
  (percent, missed_percent) = (@below([100; lane_count]), u32(traffic.missed))
  missed = lanes_where<lane_count>(k => percent[k] < missed_percent)
  missed_by = @stay(bands, missed)
  choices = [u32(traffic.spread.hours * 60 + 1); lane_count]
  var expected: Row = [0; lane_count], minute = [i32(0); lane_count]
  for k in 0..lane_count {
    expected[k] = (booked[k] +% (if has(missed, k) { missed_by[k] } else { 0 })) *% 60
  }

  (late, early, within) = (@below(choices), @below(choices), @below([60; lane_count]))
  for k in 0..lane_count {
    minute[k] = i32.wrap(expected[k] +% late[k] -% early[k] +% within[k])
  }

  loop {
    too_soon = lanes_where<lane_count>(k => minute[k] <= arrived[k])
    if too_soon == 0 { return minute }
    more = @below(choices, too_soon)
    less = @below(choices, too_soon)
    part = @below([60; lane_count], too_soon)
    for k in 0..lane_count {
      again = i32.wrap(expected[k] +% more[k] -% less[k] +% part[k])
      minute[k] = if has(too_soon, k) { again } else { minute[k] }
    }
  }
}

// Counts each lane's bookings for each hour. A gather reads whole words, so a word has four hours.
type Ties { words: List<u32> = [] }

// Returns how many containers each lane had booked for this hour before, and counts one more in the
// `counting` lanes.
inline fn Ties.next(edit self, hour: Row, counting: u64) -> Row {
  var at = [i32(0); lane_count], words: Row = [0; lane_count], ties: Row = [0; lane_count]
  for k in 0..lane_count { at[k] = i32.wrap((hour[k] >> 2) *% lane_count +% u32(k)) }
  for k in 0..lane_count { words[k] = @words[at[k]] }
  for k in 0..lane_count {
    shift = Int((hour[k] & 3) << 3)
    ties[k] = (words[k] >> shift) & 0xff
    words[k] = if has(counting, k) { words[k] +% (u32(1) << shift) } else { words[k] }
  }

  for k in 0..lane_count { @words[at[k]] = words[k] }
  ties
}

const place_bits = max_narrow_steps.trailing_zeros()
const mark = Width.narrow.mark()

// Each lane's steps, a row at a time in the order that they were drawn, which follows one ticket
// after another. An arrival has its row's place in the low bits, and above them 1 + its minute, or
// 0 at the opening. After a lane's last step it's `row_sort.last`.
type Sheet { steps: List<Row> = [], arrivals: List<Row> = [], ties: Ties = Ties {} }

// Returns the lanes whose trials don't fit the tape, or may not have been drawn exactly.
simd fn Sheet.draw(
  edit self,
  traffic: Traffic,
  bands: LaneBands,
  first: Int,
  containers: Size,
  tie_bits: Shift,
) -> u64 {
  simd512.enable()
  simd.enable_gathers()
  @ties.words.clear()
  @ties.words.grow_to(traffic.booking_end().ceil_div(4) * lane_count, 0)
  end = i32((traffic.warm_up_days() + traffic.days) * minutes_per_day)
  var generators = Generators.new(traffic.seed, first), unfinished = every_lane, rows: Size = 0
  var arrived = [i32(-1); lane_count], tickets_left = [i32(containers); lane_count]
  var last_key: Row = [0; lane_count], most_ties: Row = [0; lane_count]
  while unfinished != 0 and rows < max_narrow_steps {
    // The lists grow out here, since a call would empty the vector registers.
    room = rows + 64
    @steps.grow_to(room, row_sort.last)
    @arrivals.grow_to(room, row_sort.last)
    while unfinished != 0 and rows < room {
      opening = lanes_where<lane_count>(k => arrived[k] < 0)
      stay = generators.stay(bands)
      partway = generators.below(stay, opening)
      var booked: Row = [0; lane_count]
      for k in 0..lane_count {
        booked[k] = if has(opening, k) { partway[k] } else { u32.wrap(arrived[k]) / 60 +% stay[k] }
      }

      ties = @ties.next(booked, unfinished)
      var step: Row = [0; lane_count], arrival: Row = [0; lane_count]
      for k in 0..lane_count {
        key = (booked[k] <<% tie_bits) | ties[k]
        step[k] = (if has(opening, k) { mark } else { last_key[k] }) | (key <<% 16)
        last_key[k] = key
        most_ties[k] = if has(unfinished, k) { max(most_ties[k], ties[k]) } else { most_ties[k] }
        order = (u32.wrap(arrived[k] +% 1) <<% place_bits) | u32.wrap(rows)
        arrival[k] = if has(unfinished, k) { order } else { row_sort.last[k] }
      }

      (@steps[rows], @arrivals[rows]) = (step, arrival)
      rows += 1
      minute = generators.truck_minute(traffic, bands, arrived, booked)
      for k in 0..lane_count {
        arrived[k] = if minute[k] < end { minute[k] } else { -1 }
        tickets_left[k] = if minute[k] < end { tickets_left[k] } else { tickets_left[k] -% 1 }
      }

      unfinished = lanes_where<lane_count>(k => tickets_left[k] > 0)
    }
  }

  @arrivals.truncate(rows)
  generators.doubtful | unfinished | lanes_where<lane_count>(k => most_ties[k] >> tie_bits != 0)
}

// Replaces each of the sorted arrivals by its step, and marks the days.
simd fn Sheet.put_in_order(edit self, warm_up_days: Size, first_part_days: Size) -> ColumnCounts {
  simd512.enable()
  simd.enable_gathers()
  (warm_up, last_place) = (u32(warm_up_days), u32(@arrivals.size - 1))
  first_part = u32(first_part_days)
  var step_count: Row = [0; lane_count]
  var pickups: Row = [0; lane_count]
  var second_part: Row = [0; lane_count]
  var next_day: Row = [0; lane_count]
  for edit row in reverse @arrivals {
    var place = [i32(0); lane_count], step: Row = [0; lane_count]
    for k in 0..lane_count {
      place[k] = i32.wrap(min(row[k] & (max_narrow_steps - 1), last_place))
    }

    for k in 0..lane_count { step[k] = @steps[place[k]][k] }
    for k in 0..lane_count {
      is_step = row[k] != row_sort.last[k]
      days_begun = ((row[k] >> place_bits) +% (minutes_per_day - 1)) / minutes_per_day
      day = if is_step { max(days_begun, warm_up) -% warm_up } else { 0 }
      row[k] = if next_day[k] > day { step[k] | (mark << 16) } else { step[k] }
      next_day[k] = day
      step_count[k] = if is_step { step_count[k] +% 1 } else { step_count[k] }
      pickups[k] = if day > 0 { pickups[k] +% 1 } else { pickups[k] }
      second_part[k] = if day > first_part { second_part[k] +% 1 } else { second_part[k] }
    }
  }

  ColumnCounts { steps: step_count, pickups, second_part_pickups: second_part }
}

// Adds the trials that can be drawn in lanes, and returns the numbers of the rest.
fn add_in_lanes(
  edit tape: Tape,
  traffic: Traffic,
  first: Int,
  count: Size,
  containers: Size,
) -> List<Int> {
  minutes = (traffic.warm_up_days() + traffic.days) * minutes_per_day
  bands = if minutes + 1 < 1 << (32 - place_bits) { LaneBands.of(traffic.stays) } else { none }
  some(stays) = bands else return List.filled_by(count, at => first + at)
  var left_out = List<Int>(), sheet = Sheet {}
  sheet.steps.reserve(max_narrow_steps)
  sheet.arrivals.reserve(max_narrow_steps)
  for done in 0..count by lane_count {
    failed = sheet.draw(traffic, stays, first + done, containers, tape.tie_bits)
    row_sort.sort(edit sheet.arrivals)
    counts = sheet.put_in_order(traffic.warm_up_days(), traffic.first_part_days())
    var lanes = List<Size>()
    for lane in 0..min(lane_count, count - done) {
      if has(failed, lane) { left_out.push(first + done + lane) } else { lanes.push(lane) }
    }

    tape.add_columns(sheet.arrivals, counts, lanes, first + done, containers)
  }

  left_out
}

// A little more than most trials have, to reserve memory by.
fn ample_steps(traffic: Traffic, containers: Size) -> Size {
  hours = (traffic.warm_up_days() + traffic.days) * 24
  min(containers * (2 + hours / traffic.stays.mean_hours()), max_narrow_steps)
}

// Returns a narrow tape, with room for about this many trials of this many containers.
pub fn tape_for(traffic: Traffic, trials: Size = 0, containers: Size = 0) -> Tape {
  var tape = Tape.narrow(traffic.booking_end(), traffic.booking_span())
  tape.reserve(trials, ample_steps(traffic, containers))
  tape
}

// Adds `count` trials from the one numbered `first` to a tape from `tape_for`. Any that it's too
// narrow for go to `on_misfit`, with their numbers.
pub fn add_trials(
  edit tape: Tape,
  traffic: Traffic,
  first: Int,
  count: Size,
  containers: Size,
  on_misfit: fn(Int, Trial),
) {
  for number in add_in_lanes(edit tape, traffic, first, count, containers) {
    trial = traffic.trial(number, containers)
    if not tape.add(number, trial) { on_misfit(number, trial) }
  }
}
