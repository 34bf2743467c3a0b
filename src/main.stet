// Plays thousands of arrival and pickup sequences in a container bay, and ranks stacking rules.
//
// The sequences are either drawn at random or read from a gate log. Two names that differ only in
// beginning with `drawn` or `log` do the same job for each.
import cli
import io
import system
import ./log_csv
import ./log_study { LogStudy }
import ./options { Options, Refusal, check_goes_with_log, check_no_repeats }
import ./replay
import ./report
import ./tuning

// Prints each part as soon as it's known, since a large study takes a while.
fn drawn_run(options: Options) {
  study = options.drawn_study()
  levels = options.levels()
  given = options.given_rules()
  entries = options.with_tuned(given, starts => tuning.drawn_search(study, levels, starts))
  Console.print(report.drawn_heading(study, entries))
  for at, level in levels {
    ranking = study.rank(level, entries)
    Console.print(report.drawn_table(level, ranking) + report.drawn_warning(ranking, study.traffic))
    if at == levels.size - 1 {
      Console.print(replay.drawn_worst_day(study, level, options.replayed(ranking)).trim_end())
    }
  }
}

fn read_log(options: Options, file: cli.File) -> LogStudy {
  bytes = io.read(file.path()) catch e { fail Refusal { message: "{e.unquoted()}" } }
  LogStudy(options.shape(), log_csv.parse(bytes), options.tune) catch fault {
    fail Refusal { message: "{file.text()}: {fault.message}" }
  }
}

fn log_run(options: Options, file: cli.File) {
  for argument in Env.args() { check_goes_with_log(argument) }
  given = options.given_rules()
  study = read_log(options, file)
  entries = options.with_tuned(given, starts => tuning.log_search(study.shape, study.kept, starts))
  ranking = study.rank(entries)
  Console.print(report.log_heading(study, entries))
  Console.print(report.log_table(study, ranking) + report.log_warning(study))
  Console.print(replay.log_worst_day(study, options.replayed(ranking)).trim_end())
}

fn run(options: Options) {
  check_no_repeats(Env.args().map(argument => "{argument}"))
  if options.log is some(file) { log_run(options, file) } else { drawn_run(options) }
}

fn main() -> u8 {
  options = cli.read<Options>("stacktrials") catch e { return cli.report(e) }
  run(options) catch refusal {
    return io.report(2, "stacktrials: {system.unquoted_line(refusal.message)}")
  }

  0
}
