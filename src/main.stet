// Plays thousands of arrival and pickup sequences in a container bay, and ranks stacking rules.
import cli
import io
import system
import ./options { Options }
import ./report
import ./rule { built_in }

// Prints each part as soon as it's known, since a large study takes a while.
fn run(options: Options) {
  study = options.study()
  levels = options.levels()
  Console.print(report.heading(study))
  for level in levels { Console.print(report.table(study.rank(level, built_in))) }
}

fn main() -> u8 {
  options = cli.read<Options>("stacktrials") catch e { return cli.report(e) }
  run(options) catch conflict {
    return io.report(2, "stacktrials: {system.unquoted_line(conflict.message)}")
  }

  0
}
