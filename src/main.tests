// These tests run the real main on a simulated machine.
import io
import sim
import tasks
import server/scenarios {
  CommandResult, check_concurrent, main_host, power_loss, read_file, run_command, start_command,
}
import ./record
import ./scenes/book {
  add_file, book_files, nested, nested_fixed, nested_longer, set_mode, with_book,
}
import ./scenes/drawn { Action, Fixes, Place }
import ./scenes/editor {
  approve_after, inner_record_line, later_fix_hint, printed, result_of, undo_as_told, undo_hint,
}

test "a wrong command line or folder exits with 2" with scenarios {
  with_book(["a"], () => {
    expect run_command("check nowhere")
      == CommandResult { exit_code: 2, stderr: "vnclash: \"nowhere\": no such file or folder\n" }
    for arguments in ["check book/a", "check book --limit 0", "check book --unit feet", "check"] {
      expect run_command(arguments).exit_code == 2
    }
  })
}

test "undo and forget point to a folder inside that was fixed by itself" with scenarios {
  with_book(["d/A", "d/a"], () => {
    expect run_command("fix book/d -y").exit_code == 0
    expect run_command("undo book") == printed(1, ["Restored 0 names.", inner_record_line("d")])
    expect run_command("forget book -y")
      == printed(1, ["The folder has no undo record now.", inner_record_line("d", "too")])

    expect run_command("undo book/d") == printed(0, ["Restored 1 name."])
    expect book_files() == ["d/A", "d/a"]
  })
}

// An earlier version would fix a book while a folder inside it had a record.
test "undo doesn't just say to skip a file that another folder's fix has renamed" with scenarios {
  with_book(["d/abc"], () => {
    expect run_command("fix book/d -y --limit 2").exit_code == 0
    expect run_with_inner_record_away("fix book -y --limit 1").exit_code == 0
    result = run_command("undo book/d")
    expect result.exit_code == 1 and result.stdout.contains(later_fix_hint)

    expect run_with_inner_record_away("undo book") == printed(0, ["Restored 1 name."])
    expect run_command("undo book/d") == printed(0, ["Restored 1 name."])
    expect book_files() == ["d/abc"]
  })
}

fn run_with_inner_record_away(arguments: Str) -> CommandResult {
  main_host().run_function(() => io.rename("book/d/.vnclash-undo", "away"))
  result = run_command(arguments)
  main_host().run_function(() => io.rename("away", "book/d/.vnclash-undo"))
  result
}

test "fix and undo change nothing until a folder inside has been undone" with scenarios {
  paths: List<Text> = ["Bìa.jpg", "bìa.jpg", "s/AB", "s/ab"]
  with_book(paths, () => {
    expect run_command("fix book/s --yes").exit_code == 0
    fixed_inside = book_files()
    expect run_command(each("fix book --yes", "fix book"), input: "y\n") == printed(1, [
      `Clash in ".":`,
      `  keep    "Bìa.jpg"`,
      `  rename  "bìa.jpg" -> "bìa_2.jpg"`,
      "Found 5 names: 1 rename proposed.",
      inner_record_line("s"),
      "Nothing was renamed.",
    ])
    expect book_files() == fixed_inside
    expect run_command("undo book/s") == printed(0, ["Restored 1 name."])

    expect run_command("fix book --yes").stdout.ends_with("Renamed 2 of 2.\n{undo_hint}")
    expect run_command("fix book/s --limit 3 --yes").stdout.contains(`"ab_2" (4 bytes) -> "a_2"`)
    fixed_twice = book_files()
    expect run_command(each("undo book", "undo book --skip-missing"))
      == printed(1, ["Restored 0 names.", inner_record_line("s")])
    expect book_files() == fixed_twice

    expect run_command("undo book/s") == printed(0, ["Restored 1 name."])
    expect run_command("undo book") == printed(0, ["Restored 2 names."])
    expect book_files() == paths
  })
}

test "fix names inner records at every depth, but only if it has renames" with scenarios {
  with_book(["d/e/A", "d/e/a", "s/B", "s/b", "long", "x.jpeg"], () => {
    for folder in ["d/e", "s"] { expect run_command("fix book/{folder} -y").exit_code == 0 }
    expect run_command("fix book") == printed(0, ["Found 9 names: nothing to rename."])
    expect run_command("fix book --limit 5") == run_command("check book --limit 5")

    plan = run_command("check book --limit 3").stdout
    expect run_command("fix book --limit 3").stdout
      == "{plan}{inner_record_line("d/e")}\n{inner_record_line("s")}\nNothing was renamed.\n"
  })
}

test "a record that appears inside during the question stops the fix" with scenarios {
  // Only with the second of these does the inner fix change the book's plan too.
  with_book(["A", "a", "s/LONG", each("s/x", "s/long")], () => {
    var fixed_inside = List<Text>()
    result = approve_after("fix book", () => {
      expect run_command("fix book/s -y --limit 3").exit_code == 0
      fixed_inside = book_files()
    })

    expect result.exit_code == 1
    expect result.stdout.ends_with("{inner_record_line("s")}\nNothing was renamed.\n")
    expect book_files() == fixed_inside
  })
}

test "a folder that can't be opened doesn't stop undo from finding an inner record" with scenarios {
  with_book(["closed/x", "d/A", "d/a"], () => {
    set_mode("closed", 0)
    expect run_command("undo book") == printed(0, ["Restored 0 names."])
    expect run_command("fix book/d -y").exit_code == 0
    expect run_command("undo book") == printed(1, ["Restored 0 names.", inner_record_line("d")])
  })
}

test "a record in a folder that can't be listed costs no old name" with scenarios {
  with_book(["s/t/AB", "s/t/ab"], () => {
    expect run_command("fix book -y").exit_code == 0
    expect run_command("fix book/s/t -y --limit 3").exit_code == 0
    mode: u32 = each(0, 0o300, 0o600)
    set_mode("s", mode)
    expect run_command("undo book --skip-missing").exit_code == 1

    set_mode("s", 0o700)
    for folder in ["book/s/t", "book"] { expect run_command("undo {folder}").exit_code == 0 }
    expect book_files() == ["s/t/AB", "s/t/ab"]
  })
}

test "undo renames nothing under a folder that can't be listed, which may hide a record"
    with scenarios {
  with_book(["s/t/illustrations/ai?.tif"], () => {
    expect run_command("fix book -y --limit 10").exit_code == 0
    expect run_command("fix book/s/t -y --windows").exit_code == 0
    set_mode("s", 0o311)
    expect run_command("undo book").exit_code == 1

    set_mode("s", 0o700)
    undo_as_told("book")
    expect book_files() == ["s/t/illustrations/ai?.tif"]
  })
}

test "fixes of a folder and the book around it lose no old name" with scenarios {
  with_book(["s/AB", "s/ab"], () => {
    for command in ["fix book/s", "fix book --limit 1", "fix book --limit 2"] {
      _ = run_command(command, input: "y\n")
    }

    expect run_command("undo book/s").exit_code == 0
    expect run_command("undo book").exit_code == 0
    expect book_files() == ["s/AB", "s/ab"]
  })
}

// Returns the folders in the book that hold a record, with "" for the book's own.
fn folders_with_records() -> List<Text> {
  book_files().filter_map(line => {
    path = line.split_text(" -> ").last() else panic("a line has a last part")
    (try path.strip_suffix(record.file_name)).trim_suffix("/")
  })
}

test "whichever folders were fixed, undo and forget finish or name each one that's left" (
  fixes: Fixes,
  forgets: Bool,
) with scenarios {
  paths: List<Text> = ["A", "D/long", "a", "d/B", "d/b", "d/e/C", "d/e/c"]
  with_book(paths, () => {
    for (place, maximum) in fixes {
      options = if maximum is some(most) { "--limit {most}" } else { "" }
      _ = run_command("fix {place.path} -y {options}")
    }

    result = run_command(if forgets { "forget book -y" } else { "undo book" })
    left = folders_with_records()
    expect result.exit_code == if left.is_empty() { 0 } else { 1 }
    for folder in left.filter(it => not it.is_empty()) {
      expect result.stdout.contains(
        inner_record_line(folder, if forgets { "too" } else { "first" })
      )
    }

    if left.is_empty() and not forgets { expect book_files() == paths }
  })
}

type Steps = List<(Place, Action)> where it.size <= 8

test "in whatever order folders are fixed and undone, every old name can be had back" (steps: Steps)
    with scenarios {
  paths: List<Text> = ["+", "D/+", "D/long", "d/+", "d/AB", "d/ab", "d/e/+", "d/e/CD", "d/e/cd"]
  with_book(paths, () => {
    for (place, action) in steps { _ = run_command(action.command_at(place)) }

    // The editor doesn't remember the order, so she goes round the folders until no record is left.
    for _ in steps {
      if folders_with_records().is_empty() { break }
      for place in Place.all { _ = run_command("undo {place.path_now()}") }
    }

    expect book_files() == paths
  })
}

// `simulate` tries a kill, a power loss and a failing disk at each file operation.
test "whatever fails in a fix, undo gives back every name" with scenarios {
  with_book(nested, () => {
    result = simulate(() => run_command("fix book -y"))
    if each(false, true) { power_loss() }
    if result.exit_code == 0 { expect book_files() == nested_fixed }
    expect run_command("undo book").exit_code == 0
    power_loss()
    expect book_files() == nested
  })
}

// There a rename is a link and then a removal, so a crash can leave a file with both names.
test "whatever fails in a fix on a disk like NFS, undo gives back every name" with scenarios {
  with_book(["D/x", "d/Z", "d/z"], () => {
    main_host().edit_disk(disk => disk.supports_new_renames = false)
    _ = simulate(() => run_command("fix book -y"))
    result = run_command("undo book")
    if read_file("book/d/z_2") is some(contents) {
      expect contents == "d/z" and result.exit_code == 1
      expect result.stdout.contains("both names are in use")
      main_host().run_function(() => io.remove("book/d/z_2"))
      expect run_command("undo book").exit_code == 0
    } else {
      expect result.exit_code == 0
    }

    expect book_files() == ["D/x", "d/Z", "d/z"]
  })
}

test "whatever fails in a fix, another can follow it, and undo reverses both" with scenarios {
  with_book(nested_longer, () => {
    _ = simulate(() => run_command("fix book -y"))
    expect run_command(each("fix book -y", "fix book -y --limit 3")).stderr == ""
    power_loss()
    expect run_command("undo book").exit_code == 0
    expect book_files() == nested_longer
  })
}

test "whatever fails in an undo, the next one finishes it" with scenarios {
  with_book(nested_longer, () => {
    expect run_command("fix book -y").exit_code == 0
    expect run_command("fix book -y --limit 3").exit_code == 0
    _ = simulate(() => run_command("undo book"))
    if each(false, true) { expect run_command("fix book -y").stderr == "" }
    expect run_command("undo book").exit_code == 0
    power_loss()
    expect book_files() == nested_longer
  })
}

table Concurrent | arguments: Str {
  check          | "check book"
  fix            | "fix book -y"
  shorten        | "fix book -y --limit 3"
  undo           | "undo book"
  forget         | "forget book -y"
}

test "two commands at once act as if one ran after the other" (
  first: Concurrent,
  second: Concurrent,
) with scenarios {
  with_book(["A", "a"], () => {
    expect run_command("fix book -y").exit_code == 0
    for path in ["Long", "long"] { add_file(path) }
    check_concurrent(first.arguments, second.arguments, busy: ["the folder has changed"])
  })
}

test "a folder that's fixed during a command on the book loses no old name" with scenarios {
  with_book(["s/AB", "s/ab"], () => {
    expect run_command("fix book -y").exit_code == 0
    outer = each("fix book -y --limit 3", "undo book", "undo book --skip-missing")
    overlap(outer, "fix book/s -y --limit 3")
    for folder in ["book/s", "book"] { expect run_command("undo {folder}").exit_code == 0 }
    expect book_files() == ["s/AB", "s/ab"]
  })
}

// Pauses a command before each of its file operations in turn, and runs another meanwhile.
fn overlap(paused: Str, meanwhile: Str) {
  operation = each(1..=200)
  (_, result) = sim.pause_at_file_operation(
    operation,
    1s,
    () => run_command(paused),
    _ => run_command(meanwhile),
  )

  if operation == 200 { expect result is none }
}

test "a folder that's fixed while the book's fix renames in it loses no old name" with scenarios {
  paths: List<Text> = ["s/illustrations/AB", "s/illustrations/ab", "z/A", "z/a"]
  with_book(paths, () => {
    overlap("fix book --limit 10 --yes", "fix book/s --yes")
    undo_as_told("book")
    expect book_files() == paths
  })
}

test "a folder that's fixed while the book's undo renames in it loses no old name" with scenarios {
  paths: List<Text> = ["a/A", "a/a", "s/illustrations/ai?.tif"]
  with_book(paths, () => {
    expect run_command("fix book --limit 10 --yes").exit_code == 0
    overlap("undo book", "fix book/s --windows --yes")
    undo_as_told("book")
    expect book_files() == paths
  })
}

// Holds a command up at the folder `busy`, as a command there would, while book/s is fixed.
fn run_around_inner_fix(arguments: Str, busy: Str) -> CommandResult {
  process = main_host().run_function(() => {
    _lock = io.lock("book/{busy}/")
    started = start_command(arguments)
    expect started.wait_for_exit(1s) is none
    expect run_command("fix book/s --windows --yes").exit_code == 0
    started
  })

  result_of(process)
}

test "a fix stops at a folder that has since been fixed, and records only what it did"
    with scenarios {
  with_book(["A", "a", "s/B", "s/b", "z/C", "z/c"], () => {
    result = run_around_inner_fix("fix book --yes", busy: "z")
    expect result.exit_code == 1
    expect result.stdout.ends_with("Renamed 1 of 3.\n{undo_hint}{inner_record_line("s")}\n")

    expect run_command("forget book/s --yes").exit_code == 0
    expect run_command("undo book") == printed(0, ["Restored 1 name."])
    expect book_files() == ["A", "a", "s/B", "s/b -> s/b_2", "z/C", "z/c"]
  })
}

test "an undo stops at a folder that has since been fixed, and skips nothing there" with scenarios {
  paths: List<Text> = ["a/A", "a/a", "s/b?", "s/b?long", "z/C", "z/c"]
  with_book(paths, () => {
    expect run_command("fix book --yes --limit 4").exit_code == 0
    expect run_around_inner_fix("undo book --skip-missing", busy: "a")
      == printed(1, ["Restored 1 name.", inner_record_line("s")])

    for folder in ["book/s", "book"] {
      expect run_command("undo {folder}") == printed(0, ["Restored 2 names."])
    }

    expect book_files() == paths
  })
}

// Each place has a folder that a limit renames, and the deepest has names that any fix does.
const layered: List<Text> = [
  "+", "D/+", "d/+", "d/e/+", "d/e/longer/AB", "d/e/longer/ab", "d/long/x",
]

type Crowd = List<(Place, Action)> where 2 <= it.size <= 4

test "however fixes and undos overlap, undoing as told gives back every name" (
  earlier: Fixes,
  crowd: Crowd,
) with scenarios {
  with_book(layered, () => {
    for (place, maximum) in earlier { _ = run_command(Action.fix(maximum).command_at(place)) }
    commands = crowd.map(((place, action)) => action.command_at(place))
    _ = simulate(only: [], () => tasks.map(commands, command => run_command(command)))
    undo_as_told("book")
    expect book_files() == layered
  })
}

test "whatever fails while a book and a folder in it are both at work, no old name is lost"
    with scenarios {
  paths: List<Text> = ["s/long/AB", "s/long/ab", "s/long/c?"]
  with_book(paths, () => {
    outer = each("fix book -y --limit 3", "undo book")
    if outer == "undo book" { expect run_command("fix book -y --limit 3").exit_code == 0 }
    _ = simulate(() => tasks.all(() => run_command(outer), () => run_command("fix book/s -y -l 2")))
    power_loss()
    undo_as_told("book")
    expect book_files() == paths
  })
}

test "--path-limit has to be at least 1, and needs --windows" with scenarios {
  with_book(["A", "a"], () => {
    command = each("check book", "fix book --yes")
    (options, message) = each(
      ("--path-limit 25", "needs --windows"),
      ("--path-limit 200", "needs --windows"),
      ("--windows --path-limit 0", "at least 1"),
      ("--windows --path-limit -1", "at least 1"),
    )
    result = run_command("{command} {options}")
    expect result.exit_code == 2 and result.stdout == "" and result.stderr.contains(message)
  })
}
