// The command line, and the checks that it has to pass before anything is played.
import cli
import ./bay { Shape, StackCount, TierCount }
import ./drawn_study { DrawnStudy, Level, TrialCount }
import ./ranking { Ranking, Standing }
import ./rule { NamedRule, Rule, built_in }
import ./stays { Span, Stays, usual }
import ./terms
import ./traffic { DayCount, Percent, Traffic }

// Finds the stacking rule that causes the least digging in a container bay.
pub data Options {
  stacks: StackCount = 6,  // stacks in the bay
  tiers: TierCount = 5,  // the height limit of a stack
  fullness: Percents?,  // percentages of the slots to fill (40,60,80 by default)
  stays: Stays = usual,  // booked stays: ranges of hours or days, each with its share
  spread: Span = Span { hours: 12 },  // how early or late a truck can be
  missed: Percent = 5,  // the percentage of trucks that come late by a stay drawn afresh
  rule: List<Text>,  // a rule of your own to rank as well, such as mine:height=1,buried=100
  tune: Bool,  // search for better weights, and rank them as the rule "tuned"
  replay: Text?,  // the rule whose worst day is shown (the fullest level's winner by default)
  trials: TrialCount = 4000,  // sequences to play at each level
  days: DayCount = 30,  // days in each sequence
  seed: u64 = 1,  // chooses the sequences
  log: cli.File?,  // a gate log to play instead: CSV with bay, container, arrived, booked and left
}

pub Options is cli.Cli {
  fullness as "--fullness LIST",
  stays as "--stays LIST",
  spread as "--spread TIME",
  rule as "--rule RULE",
  replay as "--replay NAME",
  log as "--log FILE"
}

pub data Percents { all: List<Percent> }

pub Percents is Shown {
  fn text(self) -> Text { @all.map(percent => "{percent}").join(",") }
}

pub Percents is FromText {
  misfit = "must be percentages, such as 50,70"

  fn read(text: Str) -> Percents? {
    var all = List<Percent>()
    for part in text.split(',') { all.push(try Percent.of(try part.parse_digits(10))) }
    Percents { all }
  }
}

// A mistake in the options that their types can't catch.
pub data Refusal { message: Text }

const for_drawn_trials: List<Text> = [
  "--fullness", "--stays", "--spread", "--missed", "--trials", "--days", "--seed",
]

// Looks at an argument of a command line that has been read, since Options doesn't show whether a
// default was typed. A value that looks like an option is always joined to its name by "=".
pub fn check_goes_with_log(argument: Str) {
  (name, _) = argument.cut('=')
  if for_drawn_trials.any(each => each == name) {
    fail Refusal { message: "{name} is for drawn trials, and can't be used with --log" }
  }
}

// This too needs a command line that has been read. The library's `reject_repeats` won't do, since
// it allows a second --tune, and refuses a repeat even with --help.
pub fn check_no_repeats(arguments: [Text]) {
  var seen = List<Text>()
  for argument in arguments {
    (name, _) = argument.cut('=')
    if not name.starts_with("--") or name == "--rule" { continue }
    if seen.has(name) {
      fail Refusal { message: "{name} was given twice (see --help)" }
    }

    seen.push(name)
  }
}

pub fn Options.shape(self) -> Shape { Shape { stacks: @stacks, tiers: @tiers } }

pub fn Options.drawn_study(self) -> DrawnStudy {
  DrawnStudy {
    shape: @shape(),
    traffic: Traffic { stays: @stays, spread: @spread, missed: @missed, days: @days, seed: @seed },
    trials: @trials,
  }
}

const usual_percents: List<Percent> = [40, 60, 80]

// Returns the levels from emptiest to fullest.
pub fn Options.levels(self) -> List<Level> {
  shape = @shape()
  var levels = match @fullness {
    none => usual_percents.filter_map(percent => Level.of(shape, percent))
    some(chosen) => chosen.all.sorted().map(percent => chosen_level(shape, percent))
  }

  levels.dedup_by(level => level.containers)
  levels
}

fn chosen_level(shape: Shape, percent: Percent) -> Level {
  if Level.of(shape, percent) is some(level) { return level }
  possible = List.filled_by(101, each => each).filter(each => Level.of(shape, each) is not none)
  range = "from {possible[0]} to {possible[possible.size - 1]}"
  fail Refusal {
    message: "--fullness must be {range}, for this bay to have a container and room to dig",
  }
}

// Returns the built-in rules and then the planner's, once their names have been checked.
pub fn Options.given_rules(self) -> List<NamedRule> {
  var entries = copy built_in
  for text in @rule {
    entries.push(terms.parse(text) catch mistake {
      fail Refusal { message: "--rule {mistake.message}" }
    })
  }

  @check_names(entries)
  entries
}

const tuned_name = "tuned"

// With --tune, adds the rule that `search` finds when it starts from these.
pub fn Options.with_tuned(
  self,
  take entries: List<NamedRule>,
  search: fn([Rule]) -> Rule,
) -> List<NamedRule> {
  if @tune {
    rule = search(entries.map(entry => entry.rule))
    entries.push(NamedRule { name: tuned_name, rule })
  }

  entries
}

// Checks that each rule will have its own name, and that --replay is one of them.
fn Options.check_names(self, entries: [NamedRule]) {
  var names = entries.map(entry => entry.name)
  if @tune { names.push(tuned_name) }
  for at, name in names {
    if names[..at].has(name) { fail Refusal { message: "two rules are named {name}" } }
  }

  if @replay is some(name) and not names.has(name) {
    fail Refusal { message: "--replay must be one of {names.join(", ")}" }
  }
}

pub fn Options.replayed(self, ranking: Ranking) -> Standing {
  name = @replay else return ranking.standings[0]
  ranking.standings.first_where(each => each.entry.name == name) else panic("the name was checked")
}
