// No old name is lost when several commands run at the same time.
import io
import sim
import tasks
import server/scenarios {
  CommandResult, check_concurrent, main_host, power_loss, run_command, start_command,
}
import ./book { add_file, book_files, with_book }
import ./drawn { Action, Fixes, Place }
import ./editor { inner_record_line, printed, result_of, undo_as_told, undo_hint }

table Concurrent | arguments: Str {
  check          | "check book"
  fix            | "fix book -y"
  shorten        | "fix book -y --limit 3"
  undo           | "undo book"
  forget         | "forget book -y"
}

test "two commands at once act as if one ran after the other" (
  first: Concurrent,
  second: Concurrent,
) with scenarios {
  with_book(["A", "a"], () => {
    expect run_command("fix book -y").exit_code == 0
    for path in ["Long", "long"] { add_file(path) }
    check_concurrent(first.arguments, second.arguments, busy: ["the folder has changed"])
  })
}

// Pauses a command before each of its file operations in turn, and runs another meanwhile.
fn overlap(paused: Str, meanwhile: Str) {
  operation = each(1..=200)
  (_, result) = sim.pause_at_file_operation(
    operation,
    1s,
    () => run_command(paused),
    _ => run_command(meanwhile),
  )

  if operation == 200 { expect result is none }
}

test "a folder that's fixed during a command on the book loses no old name" with scenarios {
  with_book(["s/AB", "s/ab"], () => {
    expect run_command("fix book -y").exit_code == 0
    outer = each("fix book -y --limit 3", "undo book", "undo book --skip-missing")
    overlap(outer, "fix book/s -y --limit 3")
    for folder in ["book/s", "book"] { expect run_command("undo {folder}").exit_code == 0 }
    expect book_files() == ["s/AB", "s/ab"]
  })
}

test "a folder that's fixed while the book's fix renames in it loses no old name" with scenarios {
  paths: List<Text> = ["s/illustrations/AB", "s/illustrations/ab", "z/A", "z/a"]
  with_book(paths, () => {
    overlap("fix book --limit 10 --yes", "fix book/s --yes")
    undo_as_told("book")
    expect book_files() == paths
  })
}

test "a folder that's fixed while the book's undo renames in it loses no old name" with scenarios {
  paths: List<Text> = ["a/A", "a/a", "s/illustrations/ai?.tif"]
  with_book(paths, () => {
    expect run_command("fix book --limit 10 --yes").exit_code == 0
    overlap("undo book", "fix book/s --windows --yes")
    undo_as_told("book")
    expect book_files() == paths
  })
}

// Holds a command up at the folder `busy`, as a command there would, while book/s is fixed.
fn run_around_inner_fix(arguments: Str, busy: Str) -> CommandResult {
  process = main_host().run_function(() => {
    _lock = io.lock("book/{busy}/")
    started = start_command(arguments)
    expect started.wait_for_exit(1s) is none
    expect run_command("fix book/s --windows --yes").exit_code == 0
    started
  })

  result_of(process)
}

test "a fix stops at a folder that has since been fixed, and records only what it did"
    with scenarios {
  with_book(["A", "a", "s/B", "s/b", "z/C", "z/c"], () => {
    result = run_around_inner_fix("fix book --yes", busy: "z")
    expect result.exit_code == 1
    expect result.stdout.ends_with("Renamed 1 of 3.\n{undo_hint}{inner_record_line("s")}\n")

    expect run_command("forget book/s --yes").exit_code == 0
    expect run_command("undo book") == printed(0, ["Restored 1 name."])
    expect book_files() == ["A", "a", "s/B", "s/b -> s/b_2", "z/C", "z/c"]
  })
}

test "an undo stops at a folder that has since been fixed, and skips nothing there" with scenarios {
  paths: List<Text> = ["a/A", "a/a", "s/b?", "s/b?long", "z/C", "z/c"]
  with_book(paths, () => {
    expect run_command("fix book --yes --limit 4").exit_code == 0
    expect run_around_inner_fix("undo book --skip-missing", busy: "a")
      == printed(1, ["Restored 1 name.", inner_record_line("s")])

    for folder in ["book/s", "book"] {
      expect run_command("undo {folder}") == printed(0, ["Restored 2 names."])
    }

    expect book_files() == paths
  })
}

// Each place has a folder that a limit renames, and the deepest has names that any fix does.
const layered: List<Text> = [
  "+", "D/+", "d/+", "d/e/+", "d/e/longer/AB", "d/e/longer/ab", "d/long/x",
]

type Crowd = List<(Place, Action)> where 2 <= it.size <= 4

test "however fixes and undos overlap, undoing as told gives back every name" (
  earlier: Fixes,
  crowd: Crowd,
) with scenarios {
  with_book(layered, () => {
    for (place, maximum) in earlier { _ = run_command(Action.fix(maximum).command_at(place)) }
    commands = crowd.map(((place, action)) => action.command_at(place))
    _ = simulate(only: [], () => tasks.map(commands, command => run_command(command)))
    undo_as_told("book")
    expect book_files() == layered
  })
}

test "whatever fails while a book and a folder in it are both at work, no old name is lost"
    with scenarios {
  paths: List<Text> = ["s/long/AB", "s/long/ab", "s/long/c?"]
  with_book(paths, () => {
    outer = each("fix book -y --limit 3", "undo book")
    if outer == "undo book" { expect run_command("fix book -y --limit 3").exit_code == 0 }
    _ = simulate(() => tasks.all(() => run_command(outer), () => run_command("fix book/s -y -l 2")))
    power_loss()
    undo_as_told("book")
    expect book_files() == paths
  })
}
