// These tests run the real main on a simulated machine.
import sim
import time
import server/scenarios { CommandResult, run_command, write_file }
import ./bay { Shape }
import ./crane
import ./gate_log { Stay }
import ./log_samples { any_log, header, row_of, shuffled }
import ./rule { built_in }
import ./samples { traffic_of }
import ./terms
import ./traffic { Traffic }

fn with_tool(scene: fn()) { scenarios.run(main, autostart: false, scene) }

const small = "--stacks 3 --tiers 3 --fullness 70 --stays 6h-1d --spread 2h --missed 10 --trials 40 --days 2 --seed 7"
const small_bay = Shape { stacks: 3, tiers: 3 }

fn small_traffic() -> Traffic { traffic_of("6h-1d", spread: 2, missed: 10, days: 2, seed: 7) }

const one_row = "1,A,2027-01-04 08:00,2027-01-09 09:00,\n"

fn run_on_log(rows: Str, options: Str = "") -> CommandResult {
  write_file("gate.csv", header + rows)
  run_command("--log gate.csv {options}".trim_end())
}

fn refusal(message: Str) -> CommandResult {
  CommandResult { exit_code: 2, stderr: "stacktrials: {message}\n" }
}

// ---- Options ----

test "bad options are refused before anything is printed" with scenarios {
  with_tool(() => {
    expect run_command("--stacks 1") == refusal("--stacks must be 2 to 24 (see --help)")
    expect run_command("--replay best") == refusal(
      "--replay must be one of leftmost, lowest, fewest-buried, nearest-time, min-max, cautious"
    )
    expect run_command("--rule lowest:height=2") == refusal("two rules are named lowest")
    expect run_command("--rule a:slack=1,slack=2") == refusal("--rule sets a term twice")
    expect run_command("--tune --rule tuned:") == refusal("two rules are named tuned")
    expect run_command("--trials 0") == refusal("--trials must be at least 1 (see --help)")
    expect run_command("--fullness 50,101")
      == refusal("--fullness must be percentages, such as 50,70 (see --help)")
    expect run_command("--fullness 50,95") == refusal(
      "--fullness must be from 2 to 88, for this bay to have a container and room to dig"
    )
  })
}

fn given_twice(name: Str) -> CommandResult { refusal("{name} was given twice (see --help)") }

test "a second --log or --stays doesn't replace the first" with scenarios {
  with_tool(() => {
    write_file("jan.csv", "{header}1,A,2027-01-04 08:00,,2027-01-05 09:00\n")
    write_file("feb.csv", "{header}1,B,2027-02-04 08:00,,2027-02-05 09:00\n")
    expect run_command("--log jan.csv --log feb.csv") == given_twice("--log")
    expect run_command("--stays 1d-3d:60 --trials 30 --stays=3d-10d:40") == given_twice("--stays")
  })
}

fn with_a_value(name: Str) -> Text {
  match name {
    "--tune" => name
    "--stays" | "--spread" => "{name} 2d"
    else => "{name} 5"
  }
}

test "of the options in the help, only --rule can be given twice, and help is still shown"
    with scenarios {
  with_tool(() => {
    help = run_command("--help")
    names = help.stdout.lines().filter_map(line => line.words().first())
    expect names.has("--tune")
    for name in names {
      if not name.starts_with("--") or name is "--rule" | "--help" { continue }
      option = with_a_value(name)
      joined = option.replace(" ", "=")
      for twice in ["{option} {option}", "{joined} --rule a: {option}", "{option} {joined}"] {
        expect run_command(twice) == given_twice(name)
        expect run_command("{twice} --help") == help
        expect run_command("-h {twice} --help --help") == help
      }
    }
  })
}

test "every --rule is ranked" with scenarios {
  with_tool(() => {
    output = run_command("{small} --rule first:height=5 --rule=second:").stdout
    expect output.contains("   5  first ") and output.contains("   7  second ")
  })
}

test "an option for drawn trials is refused with a log, even at its default" with scenarios {
  (name, value) = each(
    ("--fullness", "40,60,80"),
    ("--stays", "1d-3d:60,3d-10d:40"),
    ("--spread", "12h"),
    ("--missed", "5"),
    ("--trials", "4000"),
    ("--days", "30"),
    ("--seed", "1"),
  )

  expected = refusal("{name} is for drawn trials, and can't be used with --log")
  with_tool(() => {
    expect run_on_log(one_row, "{name} {value}") == expected
    expect run_command("{name}={value} --log=gate.csv") == expected
  })
}

test "a value that looks like one of those options isn't taken for it" with scenarios {
  with_tool(() => {
    expect run_on_log(one_row, "--rule=--seed: --replay=--seed").exit_code == 0
  })
}

// ---- Drawn trials ----

test "a small study's report" with scenarios {
  expected = """
    Bay     3 stacks, 3 high
    Stays   6h-1d
    Trucks  up to 2h early or late, and 10% miss their appointment
    Trials  40 trials of 2 days at each level, from seed 7
    Rules   leftmost:
            lowest:height=1
            fewest-buried:height=1,buried=100
            nearest-time:overrun=1,slack=1
            min-max:empty=10000,buries=20000,overrun=1,slack=1
            cautious:empty=10000,buries=20000,overrun=1,slack=1,margin=6

    70% full: 6 containers, 694 pickups
    rank  rule           extra moves  per 100 pickups  +/-  worst day
       1  min-max                404             58.2  4.9          9
       2  cautious               406             58.5  4.8          9
       3  nearest-time           429             61.8  4.3         11
       4  fewest-buried          454             65.4  5.3         11
       5  lowest                 498             71.8  4.2         12
       6  leftmost               605             87.2  4.2         13

    """

  with_tool(() => { expect run_command(small).stdout.starts_with(expected) })
}

test "the printed counts are those of the plain simulation" with scenarios {
  trials = List.filled_by(40, number => small_traffic().trial(number, 6))
  with_tool(() => {
    rows = run_command(small).stdout.lines().map(line => line.words().map(word => "{word}"))
    for entry in built_in {
      outcomes = trials.map(trial => crane.drawn_outcome(small_bay, entry.rule, trial))
      row = rows.first_where(words => words.get(1) == entry.name) else panic("a rule is missing")
      expect row[2].to_int() == outcomes.sum(outcome => outcome.cost.extra_moves)
      expect row[5].to_int() == outcomes.map(outcome => outcome.cost.worst_day_moves).max()
    }
  })
}

test "the winner's worst day is replayed at the fullest level, unless a rule is named"
    with scenarios {
  with_tool(() => {
    winner = run_command(small.replace("--fullness 70", "--fullness 70,30")).stdout
    expect winner.contains("The worst day for min-max at 70% full")
    expect winner.contains("The day ends, after 9 extra moves")
    expect run_command("{small} --replay leftmost").stdout.contains("ends, after 13 extra moves")
  })
}

test "the replay names the first of the worst days, and counts trials from 1" with scenarios {
  entry = built_in[each(0..built_in.size)]
  outcomes = List.filled_by(
    40,
    number => crane.drawn_outcome(small_bay, entry.rule, small_traffic().trial(number, 6)),
  )
  most = outcomes.map(outcome => outcome.cost.worst_day_moves).max()
  first =
    outcomes.find_where(outcome => outcome.cost.worst_day_moves == most) else panic("no trials")
  with_tool(() => {
    output = run_command("{small} --replay {entry.name}").stdout
    expect output.contains(" was day {outcomes[first].worst_day} of trial {first + 1}.\n")
  })
}

test "a planner's rule is ranked and replayed like any other" with scenarios {
  with_tool(() => {
    output = run_command("{small} --rule flat:height=5 --replay flat").stdout
    expect output.contains("   5  flat                   498             71.8  4.2         12\n")
    expect output.contains("The worst day for flat")
  })
}

test "a tuned rule can be passed back in, and then does the same" with scenarios {
  tiny = "--stacks 3 --tiers 2 --fullness 60 --stays 6h-1d --trials 4 --days 1 --replay tuned"
  with_tool(() => {
    output = run_command("{tiny} --tune").stdout
    rule = output.words().first_where(word => word.starts_with("tuned:")) else panic("not listed")
    expect run_command("{tiny} --rule {rule}").stdout == output
  })
}

// On these trials, a search does worse than this rule if it leaves out the rule or either level.
test "the tuned rule digs no more than a planner's, over the practice trials of all the levels"
    with scenarios {
  mine = "mine:height=9,empty=9,buries=9,buried=-9,overrun=7"
  options = "--stacks 3 --tiers 3 --fullness 45,70 --stays 6h-1d --trials 4 --days 1 --seed 3"
  traffic = traffic_of("6h-1d", spread: 12, missed: 5, days: 1, seed: 3)
  practice =
    [4, 6].flat_map(containers => List.filled_by(4, at => traffic.trial(at - 4, containers)))
  with_tool(() => {
    output = run_command("{options} --rule {mine} --tune").stdout
    tuned = output.words().first_where(word => word.starts_with("tuned:")) else panic("not listed")
    moves = [terms.parse(tuned), terms.parse(mine)].map(
      entry => practice.sum(
        trial => crane.drawn_outcome(small_bay, entry.rule, trial).cost.extra_moves
      )
    )
    expect moves[0] <= moves[1]
  })
}

test "a study with no pickups has no rates" with scenarios {
  with_tool(() => {
    result = run_command("--stays 365d --days 1 --trials 1 --fullness 5")
    expect result.exit_code == 0
    expect result.stdout.contains(
      "   1  lowest                   0                -    -          0"
    )
  })
}

const one_stay = "--stays 7d --spread 2h --missed 0 --fullness 60 --days 21 --seed 3"

fn warnings(options: Str) -> List<Text> {
  result = run_command(options)
  expect result.exit_code == 0
  result.stdout.lines().filter(line => line.starts_with("Not settled")).map(line => "{line}")
}

test "a level that hasn't settled gets a line under its table, from 30 trials on" with scenarios {
  expected = """
       6  leftmost             2,552            157.5  7.8         18
    Not settled: cautious goes from 61.7 to 70.0 per 100 pickups after day 10. Try --days 365.

    The worst day
    """

  with_tool(() => {
    expect run_command("{one_stay} --trials 30").stdout.contains(expected)
    expect warnings("{one_stay} --trials 29").is_empty()
  })
}

test "a warning's rates are those of the plain simulation, a truck at a time" with scenarios {
  traffic = traffic_of("7d", spread: 2, days: 21, seed: 3)
  cautious = built_in[5].rule
  var moves = [0, 0], pickups = [0, 0]
  for number in 0..30 {
    trial = traffic.trial(number, 18)
    var bay = crane.drawn_bay_after(Shape { stacks: 6, tiers: 5 }, cautious, trial, 0)
    for visit in trial.visits {
      service = crane.serve(edit bay, cautious, visit.ticket, visit.arrival())
      if visit.minute < 7 * 1440 { continue }
      which = Int(visit.minute >= (7 + 10) * 1440)
      moves[which] += service.pickup.extra_moves.size
      pickups[which] += 1
    }
  }

  rates = [0, 1].map(which => (100.0 * F64(moves[which]) / F64(pickups[which])).to_fixed(1))
  with_tool(() => {
    expect warnings("{one_stay} --trials 30")[0]
      .contains("cautious goes from {rates[0]} to {rates[1]} ")
  })
}

// ---- Logs ----

test "a bad log, or a bad rule with a log, is refused before anything is printed" with scenarios {
  with_tool(() => {
    expect run_command("--log gate.csv") == refusal("gate.csv: no such file or folder")
    expect run_on_log("") == refusal("gate.csv: there are no stays")
    expect run_on_log(one_row + one_row)
      == refusal("gate.csv: line 3: A arrives while it's still in bay 1")
    expect run_on_log(one_row, "--tune")
      == refusal("gate.csv: there's only one bay, and --tune needs another to rank the rules on")
    expect run_on_log(one_row, "--rule lowest:") == refusal("two rules are named lowest")
    expect run_on_log(one_row, "--replay tuned") == refusal(
      "--replay must be one of leftmost, lowest, fewest-buried, nearest-time, min-max, cautious"
    )
  })
}

test "a log's dates are those of its arrivals and pickups, and not of its bookings" with scenarios {
  rows = """
    1,A,2027-01-05 08:00,2027-01-01 09:00,2027-01-07 23:59:59
    2,B,2027-01-04 00:00,2027-02-01 09:00,
    """

  with_tool(() => {
    expect run_on_log(rows).stdout.lines()[1]
      == "Log     2 stays in 2 bays, from 2027-01-04 to 2027-01-07"
    expect run_on_log("{rows}\n2,C,2027-01-08 00:00,2027-01-09 09:00,").stdout.lines()[1]
      == "Log     3 stays in 2 bays, from 2027-01-04 to 2027-01-08"
  })
}

test "the unbooked stays are counted over the whole log, even in bays kept for tuning"
    with scenarios {
  many = List.filled_by(1200, at => "{at},U{at},2027-01-04 08:00,,\n").join("")
  with_tool(() => {
    expect run_on_log(one_row + many).stdout
      .lines()[1]
      .starts_with("Log     1,201 stays (1,200 unbooked) in 1,200 bays, from")
    expect run_on_log("0,B,2027-01-04 08:00,,\n{one_row}", "--tune").stdout
      .lines()[1]
      .starts_with("Log     2 stays (1 unbooked) in 2 bays, from 2027-01-04 to 2027-01-04, with")
  })
}

const short_log =
  "Short log: each bay starts empty, so these rates may be too low. Try 60 days or more."

// The last date is that of a pickup or an arrival. Times of day and bookings mustn't matter, nor
// that the first date is only in the bay that's kept for tuning.
test "a log gets a line under its table just if it has fewer than 60 dates" (tunes: Bool, _run: u8)
    with scenarios {
  dates = each(2, 59, 60, 61, 365)
  new_year = time.Date { year: sim.one_of([1969, 2027, 2028]), month: 1, day: 1 }.start_of_day()
  midnight = new_year + 24h * Sim.below(365)
  [first, last] = [0, dates - 1].map(day => midnight + 24h * day + sim.one_of([0s, 12h, 24h - 1s]))
    else panic("there are two")
  booked = first + sim.one_of([-100 * 24h, 1h, 400 * 24h])
  opening = Stay { line: 0, bay: "1", container: "A", arrived: first, booked, left: none }
  other = Stay { ..opening, bay: "2", container: "B", arrived: last }
  closing = sim.one_of([other, Stay { ..other, arrived: last - 1s, left: last }])
  with_tool(() => {
    result = run_on_log(row_of(opening) + row_of(closing), if tunes { "--tune" } else { "" })
    ranking = result.stdout.split_text("\n\n").list()[1].lines()
    expect result.exit_code == 0
    expect ranking[2 + built_in.size + Int(tunes)..].join("\n")
      == if dates < 60 { short_log } else { "" }
  })
}

// This rule never digs in bay 1, and no search from a built-in rule finds one as good.
test "on a log, tuning starts from a planner's rules too, and ignores the ranked bay"
    with scenarios {
  rows = """
    1,A,2027-01-04 08:00,2027-01-05 09:00,2027-01-06 09:00
    1,B,2027-01-04 08:00,2027-01-06 09:00,2027-01-05 09:00
    1,C,2027-01-04 08:00,2027-01-07 09:00,2027-01-08 09:00
    1,D,2027-01-04 08:00,2027-01-06 09:00,2027-01-07 09:00
    2,E,2027-01-04 08:00,{each("2027-01-05", "2025-01-01")} 09:00,2027-01-05 09:00
    2,F,2027-01-04 08:00,2027-01-06 09:00,{each("2027-01-04", "2027-01-06")} 09:00
    """

  options = "--stacks 2 --tiers 3 --tune --rule mine:empty=9,buried=7,slack=-9"
  with_tool(() => {
    output = run_on_log(rows, options).stdout
    expect output.contains(" to 2027-01-08, with 1 bay kept for tuning\n")
    expect output.contains(" tuned:empty=9,buried=7,slack=-9\n\nUp to 33% full: 1 bay, 2 pickups\n")
  })
}

test "reordering a log's rows never changes its report" (tunes: Bool, _run: u8) with scenarios {
  rows = any_log(small_bay, 2 + Sim.below(3)).map(row_of)
  options = "--stacks 3 --tiers 3 --replay {if tunes { "tuned --tune" } else { "leftmost" }}"
  with_tool(() => {
    result = run_on_log(rows.join(""), options)
    expect result.exit_code == 0
    expect run_on_log(shuffled(rows).join(""), options) == result
  })
}

// The bay may be too small, and the added row may clash with another.
test "reordering a log's rows never changes whether it's refused" (_run: u8) with scenarios {
  var stays = any_log(small_bay, 2)
  stays.push(Stay { ..sim.one_of(stays), container: sim.one_of(stays).container })
  rows = stays.map(row_of)
  options = "--stacks {2 + Sim.below(3)} --tiers 3"
  with_tool(() => {
    first = run_on_log(rows.join(""), options)
    second = run_on_log(shuffled(rows).join(""), options)
    expect first.exit_code == second.exit_code and first.stdout == second.stdout
  })
}
