// The command line. The other tests that run the real main on a simulated machine are in scenes/,
// which has a file for each subject.
import server/scenarios { CommandResult, run_command }
import ./scenes/book { with_book }

test "check and fix have the same options, but for --yes" with scenarios {
  with_book([], () => {
    rules: List<Text> = [
      "  -l, --limit N   the greatest length of a name",
      "  --unit NAME     what the limit counts (one of bytes, decomposed, letters) (bytes by default)",
      "  --windows       also find what Windows can't store",
      "  --path-limit N  with --windows, the greatest length of a path, in place of 200",
      "  --keep PATH     never rename this path, written from inside the folder (can be repeated)",
    ]
    yes: Text = "  -y, --yes       approve the renames without being asked"
    expect options_in_help("check") == rules and options_in_help("fix") == rules + [yes]
  })
}

fn options_in_help(command: Str) -> List<Text> {
  lines = run_command("{command} --help").stdout.lines().map(line => "{line}")
  lines.filter(line => line.starts_with("  -") and line != "  -h, --help")
}

test "a wrong command line or folder exits with 2" with scenarios {
  with_book(["a"], () => {
    expect run_command("check nowhere")
      == CommandResult { exit_code: 2, stderr: "vnclash: \"nowhere\": no such file or folder\n" }
    for arguments in ["check book/a", "check book --limit 0", "check book --unit feet", "check"] {
      expect run_command(arguments).exit_code == 2
    }
  })
}

test "--path-limit has to be at least 1, and needs --windows" with scenarios {
  with_book(["A", "a"], () => {
    command = each("check book", "fix book --yes")
    (options, message) = each(
      ("--path-limit 25", "needs --windows"),
      ("--path-limit 200", "needs --windows"),
      ("--windows --path-limit 0", "at least 1"),
      ("--windows --path-limit -1", "at least 1"),
    )
    result = run_command("{command} {options}")
    expect result.exit_code == 2 and result.stdout == "" and result.stderr.contains(message)
  })
}
