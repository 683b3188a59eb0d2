import cli
import io
import ./length { Limit }
import ./report
import ./survey

// Finds filenames that would clash or be too long on another computer, and renames them safely.
type Command =
  | check(folder: cli.File, CheckOptions)  // report problems and propose renames, changing nothing

data CheckOptions {
  limit: length.Maximum?,      // the greatest length of a name
  unit: length.Unit = :bytes,  // what the limit counts
}

Command is cli.Cli
CheckOptions is cli.Cli { limit as "-l --limit N", unit as "--unit" }

table Outcome   | exit_code: u8 {
  all_well      | 0
  problems_left | 1
}

fn check(folder: Path, limit: Limit) -> Outcome {
  found = survey.of(io.Folder.open_to_read(folder), limit)
  io.write_stdout(report.of(found, limit))
  if found.is_clean() { :all_well } else { :problems_left }
}

fn run(command: Command) -> Outcome {
  match command {
    :check(folder, options) =>
      check(folder.path(), Limit { maximum: options.limit, unit: options.unit })
  }
}

fn main() -> u8 {
  command = cli.read<Command>("vnclash") catch e { return cli.report(e) }
  outcome = run(command) catch e { return io.report(2, "vnclash: {e}") }
  outcome.exit_code
}
