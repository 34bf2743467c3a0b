// How long containers stay, as a planner writes it: "1d-3d:60,3d-10d:40".
import random

pub type HourCount = Int where 0 <= it <= 365 * 24

// A length of time that's written as "6h" or "2d".
pub data Span { hours: HourCount }

pub Span is Shown {
  fn text(self) -> Text {
    if @hours > 0 and @hours % 24 == 0 { "{@hours / 24}d" } else { "{@hours}h" }
  }
}

pub Span is FromText {
  misfit = "must be whole hours or days, such as 6h or 2d, up to 365d"

  fn read(text: Str) -> Span? {
    if text == "0" { return Span { hours: 0 } }
    (digits, unit) = if text.strip_suffix("d") is some(days) {
      (days, 24)
    } else {
      (try text.strip_suffix("h"), 1)
    }

    count = try HourCount.of(try digits.parse_digits(10))
    Span { hours: try HourCount.of(count * unit) }
  }
}

pub type Share = u32 where it >= 1

// Every whole number of hours from `shortest` to `longest` is equally likely.
pub data Band { shortest: Span, longest: Span, share: Share }
  where 1 <= shortest.hours <= longest.hours

fn parse_band(text: Str) -> Band? {
  (range, share_text) = text.cut(':')
  (low, high) = range.cut('-')
  shortest = try Span.read(low)
  longest = try Span.read(high else low)
  share = try Share.of(try (share_text else "1").parse_digits(10))
  if not (1 <= shortest.hours <= longest.hours) { return none }
  Band { shortest, longest, share }
}

pub type Stays { pub readonly bands: List<Band> } where bands.size > 0

pub const usual: Stays = Stays.read("1d-3d:60,3d-10d:40") else panic("it's well formed")

pub Stays is Shown {
  fn text(self) -> Text {
    parts = @bands.map(band => {
      range = if band.shortest == band.longest {
        "{band.shortest}"
      } else {
        "{band.shortest}-{band.longest}"
      }

      if @bands.size == 1 and band.share == 1 { range } else { "{range}:{band.share}" }
    })

    parts.join(",")
  }
}

pub Stays is FromText {
  misfit = "must be like 2d-6d, or with shares 1d-3d:60,3d-10d:40, from 1h to 365d"

  fn read(text: Str) -> Stays? {
    var bands = List<Band>()
    for part in text.split(',') { bands.push(try parse_band(part)) }
    if bands.is_empty() { none } else { Stays { bands } }
  }
}

pub fn Stays.longest_hours(self) -> HourCount {
  claim result >= 1 and every band in @bands { band.longest.hours <= result }

  band = @bands.max_by(each => each.longest.hours) else panic("there's at least one band")
  band.longest.hours
}

// Rounds down.
pub fn Stays.mean_hours(self) -> Int {
  total = @bands.sum(band => Int(band.share) * (band.shortest.hours + band.longest.hours))
  total / (2 * @bands.sum(band => Int(band.share)))
}

pub fn Stays.draw_hours(self, edit rng: random.Rng) -> HourCount {
  claim 1 <= result <= @longest_hours()

  var pick = rng.below(@bands.sum(band => Int(band.share)))
  for band in @bands {
    if pick < band.share { return rng.between(band.shortest.hours, band.longest.hours) }
    pick -= band.share
  }

  panic("the pick is below the total of the shares")
}
