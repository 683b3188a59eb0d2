// `fix` makes the renames that it has shown, records them first, and overwrites nothing.
import sim
import server/scenarios { CommandResult, main_host, read_file, run_command, write_file }
import ../reading
import ../record
import ../samples { LimitUpTo10, unicode_key }
import ./book { add_file, book_files, nested, nested_fixed, set_mode, with_book }
import ./drawn { DrawnBook, paths_of }
import ./editor { printed, undo_hint }

test "fix shows the plan, and on approval renames folders and what's in them" with scenarios {
  with_book(nested, () => {
    plan = run_command("check book").stdout
    expect book_files() == nested
    expect run_command("fix book", input: each("y\n", " YES\r\n", "Co\u{301}")) == CommandResult {
      stdout: plan + "Renamed 3 of 3.\n" + undo_hint,
      stderr: "Make these renames? [y/N]\n",
    }

    expect book_files() == nested_fixed

    // The record is neither counted nor too long.
    expect run_command("fix book --limit 3") == printed(0, ["Found 8 names: nothing to rename."])
  })
}

test "a fix makes exactly the renames that it shows, and undo reverses them" (
  drawn: DrawnBook,
  maximum: LimitUpTo10?,
) with scenarios {
  paths = paths_of(drawn)
  options = if maximum is some(most) { "--limit {most}" } else { "" }
  with_book(paths, () => {
    printed_plan = run_command("fix book {options}", input: "y\n").stdout
    shown = reading.shown_renames(printed_plan)
    var expected = List<Text>(), final_paths = Set<Text>()
    if not shown.is_empty() { expected.push(record.file_name) }
    for path in paths {
      var old_path = ".", new_path = ""
      for name in path.split('/') {
        old_path = "{old_path}/{name}"
        new_path = "{new_path}/{shown.get(old_path) else name}".trim_prefix("/")
        final_paths.add(new_path)
      }

      expected.push(if new_path == path { path } else { "{path} -> {new_path}" })
    }

    expect book_files() == expected.sorted()

    // Each name that's still too long, or still clashes, was shown as stuck.
    good = Set.of(final_paths.filter_map(path => {
      (folder, name) = "/{path}".cut_last('/')
      last = try name
      if last.size > (maximum else 255) { none } else { "{folder}/{unicode_key(last)}" }
    }))

    expect final_paths.size - good.size == printed_plan.count("\n  stuck ")

    expect run_command("undo book").exit_code == 0
    expect book_files() == paths.sorted()
  })
}

test "fix makes the renames that it can, and says that others remain" with scenarios {
  with_book(["A", "a", "b.jpeg"], () => {
    result = run_command("fix book --yes --limit 3")
    expect result.exit_code == 1
    expect result.stdout.ends_with(
      "Renamed 1 of 1.\n{undo_hint}Problems remain, which `vnclash check` lists.\n"
    )
    expect book_files() == [".vnclash-undo", "A", "a -> a_2", "b.jpeg"]
  })
}

test "fix still checks a folder that it may not change" with scenarios {
  with_book(["A", "a", "fixed/B", "fixed/b"], () => {
    set_mode("fixed", 0o555)
    result = run_command("fix book -y")
    expect result.exit_code == 1
    expect result.stdout.contains(`Couldn't rename "fixed/b" to "b_2": access is denied`)
    expect book_files() == [".vnclash-undo", "A", "a -> a_2", "fixed/B", "fixed/b"]
  })
}

test "a damaged record is left alone, and nothing is renamed" with scenarios {
  with_book(["A", "a"], () => {
    write_file("book/.vnclash-undo", "\{")
    result = run_command("fix book --yes")
    expect result.exit_code == 2 and result.stderr.contains("can't be understood")
    expect book_files() == [".vnclash-undo", "A", "a"] and read_file("book/.vnclash-undo") == "\{"
  })
}

test "the plan is printed before a damaged record stops the fix" with scenarios {
  with_book(["Bìa.tif", "bìa.tif"], () => {
    write_file("book/.vnclash-undo", "\{")
    result = run_command("fix book --yes")
    expect result.exit_code == 2 and result.stderr.contains("understood")
    expect result.stdout.lines() == [
      `Clash in ".":`,
      `  keep    "Bìa.tif"`,
      `  rename  "bìa.tif" -> "bìa_2.tif"`,
      "Found 2 names: 1 rename proposed.",
    ]
  })
}

test "nothing is renamed if the record can't be saved" with scenarios {
  with_book(["A", "a"], () => {
    main_host().edit_disk(disk => disk.free_bytes = 0)
    result = run_command("fix book --yes")
    expect result.exit_code == 2 and result.stderr.contains("`vnclash undo` puts them back")
    expect book_files() == ["A", "a"]
  })
}

const most_operations = 90

// The second kind of disk is like NFS, which has no rename that refuses to replace.
test "a file that appears at any moment isn't overwritten" with scenarios {
  with_book(["A", "a"], () => {
    has_new_renames = each(true, false)
    main_host().edit_disk(disk => disk.supports_new_renames = has_new_renames)
    operation = each(1..=most_operations)
    (result, appeared) = sim.pause_at_file_operation(
      operation,
      1m,
      () => run_command("fix book -y"),
      _ => {
        is_free = read_file("book/a_2") is none
        if is_free { add_file("a_2") }
        is_free
      },
    )

    if operation == most_operations { expect appeared is none }
    if appeared != true { return }
    if result.exit_code == 0 {
      expect book_files() == [".vnclash-undo", "A", "a -> a_3", "a_2"]
    } else {
      expect book_files() == ["A", "a", "a_2"]
    }
  })
}
