// The command line. The other tests that run the real main on a simulated machine are in scenes/,
// which has a file for each subject.
import server/scenarios { CommandResult, run_command }
import ./scenes/book { with_book }

test "a wrong command line or folder exits with 2" with scenarios {
  with_book(["a"], () => {
    expect run_command("check nowhere")
      == CommandResult { exit_code: 2, stderr: "vnclash: \"nowhere\": no such file or folder\n" }
    for arguments in ["check book/a", "check book --limit 0", "check book --unit feet", "check"] {
      expect run_command(arguments).exit_code == 2
    }
  })
}

test "--path-limit has to be at least 1, and needs --windows" with scenarios {
  with_book(["A", "a"], () => {
    command = each("check book", "fix book --yes")
    (options, message) = each(
      ("--path-limit 25", "needs --windows"),
      ("--path-limit 200", "needs --windows"),
      ("--windows --path-limit 0", "at least 1"),
      ("--windows --path-limit -1", "at least 1"),
    )
    result = run_command("{command} {options}")
    expect result.exit_code == 2 and result.stdout == "" and result.stderr.contains(message)
  })
}
