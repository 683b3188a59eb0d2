// What the editor does with the commands, and what she expects them to print.
import server/scenarios { CommandResult, becomes_true, run_command, start_command }
import ../reading

pub fn printed(exit_code: Int, lines: [Text]) -> CommandResult {
  CommandResult { exit_code, stdout: lines.join("\n") + "\n" }
}

pub const undo_hint =
  "`vnclash undo` puts the old names back. `vnclash forget` deletes their hidden record.\n"

pub const later_fix_hint =
  "If you've since fixed a folder around or inside this one, undo that before you skip anything."

pub fn inner_record_line(folder: Str, when: Str = "first") -> Text {
  "\"{folder}\" has its own undo record, so run `vnclash undo` or `vnclash forget` on it {when}."
}

// Starts a command, and approves it once `meanwhile` has run.
pub fn approve_after(arguments: Str, meanwhile: fn()) -> CommandResult {
  process = start_command(arguments)
  expect becomes_true(1s, () => process.stderr().contains("[y/N]"))
  meanwhile()
  process.type_text("y\n")
  result_of(process)
}

pub fn result_of(process: scenarios.HostProcess) -> CommandResult {
  exit_code = process.wait_for_exit(1m) else panic("the command is still running")
  CommandResult { exit_code, stdout: process.stdout(), stderr: process.stderr() }
}

// Undoes a folder, after any that the messages say to undo first.
pub fn undo_as_told(folder: Str) {
  told = run_command("undo {folder}")
  if told.exit_code == 0 { return }
  for line in told.stdout.lines().filter(it => it.contains("has its own undo record")) {
    undo_as_told("{folder}/{reading.quoted_names(line)[0].utf8_lossy()}")
  }

  again = run_command("undo {folder}")
  expect (again.exit_code, again.stderr) == (0, "")
}
