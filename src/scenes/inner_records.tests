// No old name is lost, in whatever order a book and the folders inside it are fixed and undone.
import io
import server/scenarios { CommandResult, main_host, run_command }
import ../record
import ./book { add_record, book_files, set_mode, with_book }
import ./drawn { Action, Fixes, Place }
import ./editor {
  approve_after, inner_record_line, later_fix_hint, printed, undo_as_told, undo_hint,
}

test "undo and forget point to a folder inside that was fixed by itself" with scenarios {
  with_book(["d/A", "d/a"], () => {
    expect run_command("fix book/d -y").exit_code == 0
    expect run_command("undo book") == printed(1, ["Restored 0 names.", inner_record_line("d")])
    expect run_command("forget book -y")
      == printed(1, ["The folder has no undo record now.", inner_record_line("d", "too")])

    expect run_command("undo book/d") == printed(0, ["Restored 1 name."])
    expect book_files() == ["d/A", "d/a"]
  })
}

test "forget deletes the book's record, and leaves one inside" with scenarios {
  with_book(["a_2", "s/b_2"], () => {
    add_record("book", [("a", "a_2")])
    add_record("book/s", [("b", "b_2")])
    expect run_command("forget book --yes")
      == printed(1, ["The folder has no undo record now.", inner_record_line("s", "too")])
    expect folders_with_records() == ["s"]
  })
}

test "fix and undo change nothing until a folder inside has been undone" with scenarios {
  paths: List<Text> = ["Bìa.jpg", "bìa.jpg", "s/AB", "s/ab"]
  with_book(paths, () => {
    expect run_command("fix book/s --yes").exit_code == 0
    fixed_inside = book_files()
    expect run_command(each("fix book --yes", "fix book"), input: "y\n") == printed(1, [
      `Clash in ".":`,
      `  keep    "Bìa.jpg"`,
      `  rename  "bìa.jpg" -> "bìa_2.jpg"`,
      "Found 5 names: 1 rename proposed.",
      inner_record_line("s"),
      "Nothing was renamed.",
    ])
    expect book_files() == fixed_inside
    expect run_command("undo book/s") == printed(0, ["Restored 1 name."])

    expect run_command("fix book --yes").stdout.ends_with("Renamed 2 of 2.\n{undo_hint}")
    expect run_command("fix book/s --limit 3 --yes").stdout.contains(`"ab_2" (4 bytes) -> "a_2"`)
    fixed_twice = book_files()
    expect run_command(each("undo book", "undo book --skip-missing"))
      == printed(1, ["Restored 0 names.", inner_record_line("s")])
    expect book_files() == fixed_twice

    expect run_command("undo book/s") == printed(0, ["Restored 1 name."])
    expect run_command("undo book") == printed(0, ["Restored 2 names."])
    expect book_files() == paths
  })
}

test "fix names inner records at every depth, but only if it has renames" with scenarios {
  with_book(["d/e/A", "d/e/a", "s/B", "s/b", "long", "x.jpeg"], () => {
    for folder in ["d/e", "s"] { expect run_command("fix book/{folder} -y").exit_code == 0 }
    expect run_command("fix book") == printed(0, ["Found 9 names: nothing to rename."])
    expect run_command("fix book --limit 5") == run_command("check book --limit 5")

    plan = run_command("check book --limit 3").stdout
    expect run_command("fix book --limit 3").stdout
      == "{plan}{inner_record_line("d/e")}\n{inner_record_line("s")}\nNothing was renamed.\n"
  })
}

test "a record that appears inside during the question stops the fix" with scenarios {
  // Only with the second of these does the inner fix change the book's plan too.
  with_book(["A", "a", "s/LONG", each("s/x", "s/long")], () => {
    var fixed_inside = List<Text>()
    result = approve_after("fix book", () => {
      expect run_command("fix book/s -y --limit 3").exit_code == 0
      fixed_inside = book_files()
    })

    expect result.exit_code == 1
    expect result.stdout.ends_with("{inner_record_line("s")}\nNothing was renamed.\n")
    expect book_files() == fixed_inside
  })
}

test "fixes of a folder and the book around it lose no old name" with scenarios {
  with_book(["s/AB", "s/ab"], () => {
    for command in ["fix book/s", "fix book --limit 1", "fix book --limit 2"] {
      _ = run_command(command, input: "y\n")
    }

    expect run_command("undo book/s").exit_code == 0
    expect run_command("undo book").exit_code == 0
    expect book_files() == ["s/AB", "s/ab"]
  })
}

fn run_with_inner_record_away(arguments: Str) -> CommandResult {
  main_host().run_function(() => io.rename("book/d/.vnclash-undo", "away"))
  result = run_command(arguments)
  main_host().run_function(() => io.rename("away", "book/d/.vnclash-undo"))
  result
}

// An earlier version would fix a book while a folder inside it had a record.
test "undo doesn't just say to skip a file that another folder's fix has renamed" with scenarios {
  with_book(["d/abc"], () => {
    expect run_command("fix book/d -y --limit 2").exit_code == 0
    expect run_with_inner_record_away("fix book -y --limit 1").exit_code == 0
    result = run_command("undo book/d")
    expect result.exit_code == 1 and result.stdout.contains(later_fix_hint)

    expect run_with_inner_record_away("undo book") == printed(0, ["Restored 1 name."])
    expect run_command("undo book/d") == printed(0, ["Restored 1 name."])
    expect book_files() == ["d/abc"]
  })
}

test "a folder that can't be opened doesn't stop undo from finding an inner record" with scenarios {
  with_book(["closed/x", "d/A", "d/a"], () => {
    set_mode("closed", 0)
    expect run_command("undo book") == printed(0, ["Restored 0 names."])
    expect run_command("fix book/d -y").exit_code == 0
    expect run_command("undo book") == printed(1, ["Restored 0 names.", inner_record_line("d")])
  })
}

test "a record in a folder that can't be listed costs no old name" with scenarios {
  with_book(["s/t/AB", "s/t/ab"], () => {
    expect run_command("fix book -y").exit_code == 0
    expect run_command("fix book/s/t -y --limit 3").exit_code == 0
    mode: u32 = each(0, 0o300, 0o600)
    set_mode("s", mode)
    expect run_command("undo book --skip-missing").exit_code == 1

    set_mode("s", 0o700)
    for folder in ["book/s/t", "book"] { expect run_command("undo {folder}").exit_code == 0 }
    expect book_files() == ["s/t/AB", "s/t/ab"]
  })
}

test "undo renames nothing under a folder that can't be listed, which may hide a record"
    with scenarios {
  with_book(["s/t/illustrations/ai?.tif"], () => {
    expect run_command("fix book -y --limit 10").exit_code == 0
    expect run_command("fix book/s/t -y --windows").exit_code == 0
    set_mode("s", 0o311)
    expect run_command("undo book").exit_code == 1

    set_mode("s", 0o700)
    undo_as_told("book")
    expect book_files() == ["s/t/illustrations/ai?.tif"]
  })
}

// Returns the folders in the book that hold a record, with "" for the book's own.
fn folders_with_records() -> List<Text> {
  book_files().filter_map(line => {
    path = line.split_text(" -> ").last() else panic("a line has a last part")
    (try path.strip_suffix(record.file_name)).trim_suffix("/")
  })
}

test "whichever folders were fixed, undo and forget finish or name each one that's left" (
  fixes: Fixes,
  forgets: Bool,
) with scenarios {
  paths: List<Text> = ["A", "D/long", "a", "d/B", "d/b", "d/e/C", "d/e/c"]
  with_book(paths, () => {
    for (place, maximum) in fixes {
      options = if maximum is some(most) { "--limit {most}" } else { "" }
      _ = run_command("fix {place.path} -y {options}")
    }

    result = run_command(if forgets { "forget book -y" } else { "undo book" })
    left = folders_with_records()
    expect result.exit_code == if left.is_empty() { 0 } else { 1 }
    for folder in left.filter(it => not it.is_empty()) {
      expect result.stdout.contains(
        inner_record_line(folder, if forgets { "too" } else { "first" })
      )
    }

    if left.is_empty() and not forgets { expect book_files() == paths }
  })
}

type Steps = List<(Place, Action)> where it.size <= 8

test "in whatever order folders are fixed and undone, every old name can be had back" (steps: Steps)
    with scenarios {
  paths: List<Text> = ["+", "D/+", "D/long", "d/+", "d/AB", "d/ab", "d/e/+", "d/e/CD", "d/e/cd"]
  with_book(paths, () => {
    for (place, action) in steps { _ = run_command(action.command_at(place)) }

    // The editor doesn't remember the order, so she goes round the folders until no record is left.
    for _ in steps {
      if folders_with_records().is_empty() { break }
      for place in Place.all { _ = run_command("undo {place.path_now()}") }
    }

    expect book_files() == paths
  })
}
