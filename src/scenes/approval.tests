// Nothing changes without approval, or if the book has changed by the time that it's given.
import file_details
import io
import system
import server/scenarios { main_host, run_command, write_file }
import ./book { add_file, all_files, book_files, nested, nested_fixed, with_book }
import ./editor { approve_after, undo_hint }

test "without approval nothing changes" with scenarios {
  with_book(nested, () => {
    result = run_command("fix book", input: each("", "\n", "n\n", "không\n", "yes but\n", "cô\n"))
    expect result.exit_code == 1 and result.stdout.ends_with("Nothing was renamed.\n")
    expect book_files() == nested
  })
}

test "the answer may be in Vietnamese, and the end of input declines" with scenarios {
  with_book(["STRASSE.tif", "Straße.tif", "Việt Nam.txt"], () => {
    command = "fix book --limit 12 --unit decomposed"
    plan = [
      `Clash in ".":`,
      `  keep    "STRASSE.tif"`,
      `  rename  "Straße.tif" -> "Straß_2.tif"`,
      `Too long in ".":`,
      `  rename  "Việt Nam.txt" (16 bytes when decomposed) -> "Việt.txt"`,
      "Found 3 names: 2 renames proposed.",
    ].join("\n")
    declined = run_command(command, input: "không\n")
    expect declined.exit_code == 1 and declined.stdout == "{plan}\nNothing was renamed.\n"

    approved = run_command(command, input: "CÓ\n")
    expect approved.exit_code == 0 and approved.stdout == "{plan}\nRenamed 2 of 2.\n{undo_hint}"

    unanswered = run_command("forget book", input: "")
    expect unanswered.exit_code == 1 and unanswered.stdout == "Nothing was deleted.\n"
  })
}

test "forget deletes only the record, on approval" with scenarios {
  with_book(nested, () => {
    expect run_command("fix book -y").exit_code == 0
    expect run_command("forget book", input: "n\n").exit_code == 1
    expect book_files() == nested_fixed
    expect run_command("forget book", input: "y\n").exit_code == 0
    expect book_files() == nested_fixed[1..]
  })
}

test "a file that takes or clashes with a new name during the question stops the fix"
    with scenarios {
  with_book(["A", "a"], () => {
    newcomer = each("a_2", "A_2")
    result = approve_after("fix book", () => add_file(newcomer))
    expect result.exit_code == 2 and result.stderr.contains("the folder has changed")
    expect book_files() == ["A", "a", newcomer].map(name => "{name}").sorted()
  })
}

// Moves a folder aside, and puts a copy of its files in its place.
fn replace_with_copy(folder: Str) {
  files = all_files()
  main_host().run_function(() => io.rename(system.any_path(folder), "aside"))
  for path, contents in files {
    if path.starts_with("{folder}/") { write_file(path, contents) }
  }
}

test "neither copy changes if the book is replaced during the question" with scenarios {
  with_book(["Bìa.tif", "bìa.tif"], () => {
    command = each("fix book", "forget book")
    if command == "forget book" { expect run_command("fix book -y").exit_code == 0 }
    var replaced = all_files()
    result = approve_after(command, () => {
      replace_with_copy("book")
      replaced = all_files()
    })

    expect result.exit_code == 2 and result.stderr.contains("the folder has changed")
    expect all_files() == replaced
  })
}

// What may become of the path shelf/link, which leads to shelf/book.
table Mishap     | is_same_book: Bool {
  moved          | false
  deleted        | false
  made_again     | false
  copied         | false
  shelf_copied   | false
  shelf_now_file | false
  now_file       | false
  link_elsewhere | false
  link_loops     | false
  moved_back     | true
  link_follows   | true
}

fn Mishap.happen(self) {
  match self {
    :copied => replace_with_copy("shelf/book")
    :shelf_copied => replace_with_copy("shelf")
    else => {}
  }

  main_host().run_function(() => match self {
    :moved => io.rename("shelf/book", "aside")
    :deleted => io.remove_tree("shelf/book")
    :made_again => {
      io.remove_tree("shelf/book")
      io.make_folders("shelf/book")
    }
    :copied => {}
    :shelf_copied => file_details.make_symlink("book", "shelf/link")
    :shelf_now_file => put_file_at("shelf")
    :now_file => put_file_at("shelf/book")
    :link_elsewhere => point_link_at("other")
    :link_loops => point_link_at("link")
    :moved_back => {
      io.rename("shelf/book", "aside")
      io.rename("aside", "shelf/book")
    }
    :link_follows => {
      io.rename("shelf/book", "shelf/moved")
      point_link_at("moved")
    }
  })
}

fn put_file_at(path: Path) {
  io.rename(path, "aside")
  io.save(path, "")
}

fn point_link_at(target: Path) {
  io.remove("shelf/link")
  file_details.make_symlink(target, "shelf/link")
}

test "an approval counts only while the path that was given leads to the same folder"
    with scenarios {
  with_book([], () => {
    for path in ["book/A", "book/a", "book/long", "other/A", "other/a", "other/long"] {
      write_file("shelf/{path}", path)
    }

    main_host().run_function(() => file_details.make_symlink("book", "shelf/link"))
    for name in ["book", "other"] { expect run_command("fix shelf/{name} -y").exit_code == 0 }

    command = each("fix shelf/link --limit 3 --keep A", "forget shelf/link")
    mishap = each(Mishap.all)
    var before = all_files()
    result = approve_after(command, () => {
      mishap.happen()
      before = all_files()
    })

    if mishap.is_same_book {
      expect result.exit_code == 0 and all_files() != before
    } else {
      expect result.exit_code == 2 and result.stderr.contains("the folder has changed")
      expect all_files() == before
    }
  })
}
