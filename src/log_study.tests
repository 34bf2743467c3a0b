import sim
import time
import ./log_samples { any_log, any_stays, stays_of }
import ./samples { any_rule, any_shape }
import ./tally { BadDay }

// A slow model, from the words of README.md. A stack holds the stays themselves.
fn slow_booking(stay: Stay, bay: [Stay]) -> Moment {
  if stay.booked is some(booked) { return booked }
  lengths = bay.filter_map(other => {
    left = try other.left
    if left <= stay.arrived { left - other.arrived } else { none }
  })

  if lengths.is_empty() { return stay.arrived + 72h }
  stay.arrived + min(lengths.sorted()[(lengths.size - 1) / 2], 90 * 24h)
}

fn booked_hour(stay: Stay) -> Int {
  booked = stay.booked else panic("it was given an estimate")
  booked.seconds().floor_div(3600)
}

fn slow_score(rule: Rule, stack: [Stay], stay: Stay) -> Int {
  hours = stack.map(below => booked_hour(below) - (booked_hour(stay) + rule.margin))
  soonest = hours.min() else return rule.empty
  buried = hours.count(each => each < 0)
  if buried == 0 { return rule.height * stack.size + rule.slack * soonest }
  rule.height * stack.size + rule.buries + rule.buried * buried - rule.overrun * soonest
}

fn slow_place(edit stacks: [List<Stay>], tiers: Int, rule: Rule, stay: Stay, dug: Int = -1) {
  open = List.filled_by(stacks.size, at => at).filter(at => at != dug and stacks[at].size < tiers)
  best = open.min_by(at => slow_score(rule, stacks[at], stay)) else panic("there's no room")
  stacks[best].push(stay)
}

// Returns one bay's extra moves on each date.
fn slow_days(shape: Shape, rule: Rule, logged: [Stay]) -> List<(time.Date, Int)> {
  by_name = logged.sorted_by(stay => stay.container.char_list())
  stays = by_name.map(stay => Stay { ..stay, booked: slow_booking(stay, logged) })
  var stacks = List.filled(shape.stacks, List<Stay>()), days = Map<time.Date, Int>()
  times = stays.map(stay => stay.arrived) + stays.filter_map(stay => stay.left)
  for now in Set.of(times.sorted()) {
    for stay in stays.filter(each => each.left == now) {
      from = stacks.find_where(stack => stack.has(stay)) else panic("it's lost")
      while stacks[from].pop() is some(top) and top != stay {
        slow_place(edit stacks, shape.tiers, rule, top, from)
        days.increment(time.date(now))
      }
    }

    for stay in stays.filter(each => each.arrived == now) {
      slow_place(edit stacks, shape.tiers, rule, stay)
    }
  }

  days.map((date, moves) => (date, moves))
}

test "the counts and the worst day are those of a slow model" (_run: u8) {
  (shape, rule) = (any_shape(), any_rule())
  stays = any_log(shape, 1 + Sim.below(3))
  study = LogStudy(shape, stays)
  tally = study.rank([NamedRule { name: "any", rule }]).standings[0].tally
  var days = List<(time.Date, BadDay)>()
  for trial, bay in Set.of(stays.map(stay => stay.bay)).keys().sorted() {
    for (date, extra_moves) in slow_days(shape, rule, stays.filter(stay => stay.bay == bay)) {
      days.push((date, BadDay { trial, extra_moves }))
    }
  }

  worst = days.min_by(day => -day.1.extra_moves)
  expect tally.pickups == stays.count(stay => stay.left is not none)
  expect tally.extra_moves == days.sum(day => day.1.extra_moves)
  expect tally.worst == worst.map(day => day.1)
  if worst is some((date, day)) {
    bay = study.ranked[day.trial]
    expect bay.date(crane.log_outcome(shape, rule, bay.events).worst_day) == date
  }
}

test "a container has the slow model's booked hour, as it arrives and as it leaves" (_run: u8) {
  stays = any_log(any_shape(), 2)
  for bay in history.by_bay(stays) {
    own = stays.filter(stay => stay.bay == bay.bay)
    for event in bay.events {
      stay = own.first_where(each => each.container == event.name) else panic("it's made up")
      hour = bay.start + 1h * event.container.booked
      expect hour <= slow_booking(stay, own) < hour + 1h
    }
  }
}

// A log in which each bay gets so many containers, which stay.
fn filled(counts: [Int]) -> List<Stay> {
  var rows = ""
  for bay, count in counts {
    for at in 0..count {
      rows.add("{bay},{bay}-{at},2027-01-04 08:00,2027-01-05 08:00,\n")
    }
  }

  stays_of(rows)
}

test "the fullness is the fullest bay's, with half a percent rounded up" {
  (stacks, containers, percent) = each((4, 1, 13), (4, 7, 88), (3, 2, 33), (3, 4, 67))
  study = LogStudy(Shape { stacks, tiers: 2 }, filled([1, containers, 1]))
  expect study.fullest_percent() == percent
  expect study.ranked.map(each => each.fullest) == [1, containers, 1]
}

test "every bay is a trial, even with no pickups" {
  expect LogStudy(Shape { stacks: 2, tiers: 2 }, filled([1; 30])).tally(Rule {}).trials == 30
}

test "tuning keeps the first, third and fifth bays, and the rest alone are ranked" {
  study = LogStudy(Shape { stacks: 5, tiers: 2 }, filled([9, 2, 9, 3, 9]), tunes: true)
  expect study.kept.map(each => each.bay) == ["0", "2", "4"]
  expect study.ranked.map(each => each.bay) == ["1", "3"]
  expect study.fullest_percent() == 30 and study.ranked.map(each => each.fullest) == [2, 3]
}

test "what's kept for tuning is the same whatever the ranked bay holds" (_run: u8) {
  shape = any_shape()
  (first, third) = (any_stays(shape, "first"), any_stays(shape, "third"))
  kept =
    [0, 1].map(_ => LogStudy(shape, first + any_stays(shape, "second") + third, tunes: true).kept)
  expect kept[0] == kept[1]
}
