// Plays thousands of arrival and pickup sequences in a container bay, and ranks stacking rules.
import cli
import io
import system
import ./options { Options }
import ./replay
import ./report
import ./rule { built_in }

// Prints each part as soon as it's known, since a large study takes a while.
fn run(options: Options) {
  study = options.study()
  levels = options.levels()
  options.check_replay(built_in)
  Console.print(report.heading(study))
  for at, level in levels {
    ranking = study.rank(level, built_in)
    Console.print(report.table(ranking))
    if at == levels.size - 1 {
      Console.print(replay.worst_day(study, level, options.replayed(ranking)).trim_end())
    }
  }
}

fn main() -> u8 {
  options = cli.read<Options>("stacktrials") catch e { return cli.report(e) }
  run(options) catch conflict {
    return io.report(2, "stacktrials: {system.unquoted_line(conflict.message)}")
  }

  0
}
