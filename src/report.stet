// Words the rankings.
import time
import unicode
import ./bay { Shape }
import ./drawn_study { DrawnStudy, Level }
import ./drift
import ./log_study { LogStudy }
import ./ranking { Ranking, Standing }
import ./rule { NamedRule }
import ./terms
import ./traffic { Traffic, max_days }

// `source` is the lines that say what was played.
fn heading_with(shape: Shape, source: Str, entries: [NamedRule]) -> Text {
  rules = entries.map(entry => terms.written(entry)).join("\n        ")
  """
    Bay     {shape.stacks} stacks, {shape.tiers} high
    {source}
    Rules   {rules}

    """
}

pub fn drawn_heading(study: DrawnStudy, entries: [NamedRule]) -> Text {
  traffic = study.traffic
  trials = "{counted(study.trials, "trial")} of {counted(traffic.days, "day")}"
  source = """
    Stays   {traffic.stays}
    Trucks  up to {traffic.spread} early or late, and {traffic.missed}% miss their appointment
    Trials  {trials} at each level, from seed {traffic.seed}
    """

  heading_with(study.shape, source, entries)
}

pub fn log_heading(study: LogStudy, entries: [NamedRule]) -> Text {
  unbooked = if study.unbooked == 0 { "" } else { " ({study.unbooked.with_commas()} unbooked)" }
  bays = counted(study.ranked.size + study.kept.size, "bay")
  size = "{counted(study.stays, "stay")}{unbooked} in {bays}"
  dates = "from {time.date(study.first)} to {time.date(study.last)}"
  kept = if study.kept.is_empty() {
    ""
  } else {
    ", with {counted(study.kept.size, "bay")} kept for tuning"
  }

  heading_with(study.shape, "Log     {size}, {dates}{kept}", entries)
}

pub fn counted(count: Int, noun: Str) -> Text {
  "{count.with_commas()} {noun}{if count == 1 { "" } else { "s" }}"
}

fn per_hundred(rate: F64?) -> Text {
  if rate is some(known) { (100.0 * known).to_fixed(1) } else { "-" }
}

fn row(standing: Standing) -> List<Text> {
  tally = standing.tally
  [
    "{standing.rank}",
    standing.entry.name,
    tally.extra_moves.with_commas(),
    per_hundred(tally.rate()),
    per_hundred(tally.uncertainty()),
    tally.worst_day_moves().with_commas(),
  ]
}

fn table_under(title: Str, ranking: Ranking) -> Text {
  pickups = ranking.standings[0].tally.pickups  // Every rule had the same ones.
  var rows: List<List<Text>> = [
    ["rank", "rule", "extra moves", "per 100 pickups", "+/-", "worst day"],
  ]
  rows.append(ranking.standings.map(row))
  "{title}, {counted(pickups, "pickup")}\n"
    + unicode.format_table(rows, [:right, :left, :right, :right, :right, :right])
}

pub fn drawn_table(level: Level, ranking: Ranking) -> Text {
  table_under("{level.percent}% full: {counted(level.containers, "container")}", ranking)
}

pub fn log_table(study: LogStudy, ranking: Ranking) -> Text {
  table_under("Up to {study.fullest_percent()}% full: {counted(study.ranked.size, "bay")}", ranking)
}

// Returns the line that goes under a level's table, or nothing if no rule drifts there.
pub fn drawn_warning(ranking: Ranking, traffic: Traffic) -> Text {
  standing = drift.largest(ranking) else return ""
  (first, second) = standing.tally.parts()
  rates = "from {per_hundred(first.rate())} to {per_hundred(second.rate())} per 100 pickups"
  day = traffic.first_part_days()
  advice = if traffic.days < max_days { " Try --days {max_days}." } else { "" }
  "Not settled: {standing.entry.name} goes {rates} after day {day}.{advice}\n"
}

const enough_days = 60  // This is a rule of thumb.

// Returns the line that goes under a log's table, or nothing if the log is long enough.
pub fn log_warning(study: LogStudy) -> Text {
  days = time.date(study.last).day_number() - time.date(study.first).day_number() + 1
  if days >= enough_days { return "" }
  advice = "Try {enough_days} days or more."
  "Short log: each bay starts empty, so these rates may be too low. {advice}\n"
}
