// Plays thousands of arrival and pickup sequences in a container bay, and ranks stacking rules.
import cli
import io
import system
import ./gate_log
import ./log_study { LogStudy }
import ./options { Options, Refusal, check_goes_with_log, check_no_repeats, tuned_name }
import ./replay
import ./report
import ./rule { NamedRule }
import ./tuning

// Prints each part as soon as it's known, since a large study takes a while.
fn run_drawn(options: Options) {
  study = options.study()
  levels = options.levels()
  var entries = options.entries()
  options.check_names(entries)
  if options.tune {
    rule = tuning.tuned(study, levels, entries.map(entry => entry.rule))
    entries.push(NamedRule { name: tuned_name, rule })
  }

  Console.print(report.heading(study, entries))
  for at, level in levels {
    ranking = study.rank(level, entries)
    Console.print(report.table(level, ranking) + report.warning(ranking, study.traffic))
    if at == levels.size - 1 {
      Console.print(replay.worst_day(study, level, options.replayed(ranking)).trim_end())
    }
  }
}

fn run_log(options: Options, file: cli.File) {
  for argument in Env.args() { check_goes_with_log(argument) }
  var entries = options.entries()
  options.check_names(entries)
  bytes = io.read(file.path()) catch e { fail Refusal { message: "{e.unquoted()}" } }
  study = LogStudy(options.shape(), gate_log.parse(bytes), options.tune) catch fault {
    fail Refusal { message: "{file.text()}: {fault.message}" }
  }

  if options.tune {
    rule = tuning.tuned_on_log(study.shape, study.kept, entries.map(entry => entry.rule))
    entries.push(NamedRule { name: tuned_name, rule })
  }

  ranking = study.rank(entries)
  Console.print(report.log_heading(study, entries))
  Console.print(report.log_table(study, ranking) + report.log_warning(study))
  Console.print(replay.worst_logged_day(study, options.replayed(ranking)).trim_end())
}

fn run(options: Options) {
  check_no_repeats(Env.args().map(argument => "{argument}"))
  if options.log is some(file) { run_log(options, file) } else { run_drawn(options) }
}

fn main() -> u8 {
  options = cli.read<Options>("stacktrials") catch e { return cli.report(e) }
  run(options) catch refusal {
    return io.report(2, "stacktrials: {system.unquoted_line(refusal.message)}")
  }

  0
}
