// `fix` never changes a path that was given to --keep.
import system
import server/scenarios { CommandResult, read_file, remove_file, run_command }
import ../samples { LimitUpTo10, unicode_key }
import ./book { add_link, all_files, book_files, with_book }
import ./drawn { DrawnBook, paths_of }
import ./editor { approve_after, printed, undo_hint }

test "--keep says which name stays, for that run only" with scenarios {
  paths: List<Text> = ["Links/Bìa.tif", "Links/bìa.tif", "Sách.indd"]
  with_book(paths, () => {
    usual = run_command("check book")
    result = run_command("fix book --keep Links/bìa.tif", input: "y\n")
    expect result.exit_code == 0
    expect result.stdout.lines() == [
      `Clash in "Links":`,
      `  rename  "Bìa.tif" -> "Bìa_2.tif"`,
      `  keep    "bìa.tif"`,
      "Found 4 names: 1 rename proposed.",
      "Renamed 1 of 1.",
      undo_hint.trim_end(),
    ]
    for command in ["undo book", "forget book --yes"] {
      expect run_command("{command} --keep Links/bìa.tif").exit_code == 2
    }

    expect book_files() == [".vnclash-undo", "Links/Bìa.tif -> Links/Bìa_2.tif"] + paths[1..]
    expect run_command("undo book") == printed(0, ["Restored 1 name."])
    for options in ["", "--keep Links", "--keep Sách.indd"] {
      expect run_command("check book {options}") == usual
    }
  })
}

test "the folders on the way to a kept name stay too" with scenarios {
  with_book(["Hình/a.tif", "hình/B.tif", "hình/b.tif", "hình/c.tif"], () => {
    expect run_command("check book --keep ./hình/c.tif") == printed(1, [
      `Clash in ".":`,
      `  rename  "Hình" (folder) -> "Hình_2"`,
      `  keep    "hình" (folder)`,
      `Clash in "hình":`,
      `  keep    "B.tif"`,
      `  rename  "b.tif" -> "b_2.tif"`,
      "Found 6 names: 2 renames proposed.",
    ])
  })
}

test "--keep may be given more than once" with scenarios {
  apart = "Lo\u{31b}\u{300}i.txt"
  with_book(["Bìa/a.tif", "bìa", "Lời.txt", apart, "bán.txt", "bàn.txt"], () => {
    expect run_command("check book --keep bìa --keep {apart} --keep bán.txt") == printed(1, [
      `Clash in ".":`,
      `  rename  "Bìa" (folder) -> "Bìa_2"`,
      `  keep    "bìa"`,
      `Clash in ".":`,
      `  rename  "Lời.txt" -> "Lời_2.txt"`,
      "  keep    \"{apart}\" (accents stored separately)",
      "Found 7 names: 2 renames proposed.",
    ])
  })
}

test "--keep goes with the other options" with scenarios {
  with_book(["Phần một/a.txt", "phần một/b?.txt", "Phần một."], () => {
    options = "--keep 'phần một/' --windows --limit 8 --unit letters"
    expect run_command("check book {options}") == printed(1, [
      `Clash in ".":`,
      `  rename  "Phần một" (folder) -> "Phần m_2"`,
      `  keep    "phần một" (folder)`,
      `  rename  "Phần một." (9 letters, closing dot or space) -> "Phần m_3"`,
      `Not for Windows in "phần một":`,
      `  rename  "b?.txt" (forbidden character) -> "b.txt"`,
      "Found 5 names: 3 renames proposed.",
    ])
  })
}

test "a kept name that needs mending is stuck, and the other renames go ahead" with scenarios {
  with_book(["A/x", "a/x", "Bìa", "Bìa.", "chapter"], () => {
    keep = "--keep a/x --keep A/x --keep Bìa. --keep chapter"
    expect run_command("fix book --yes --windows --limit 6 {keep}") == printed(1, [
      `Clash in ".":`,
      `  keep    "A" (folder)`,
      `  stuck   "a" (folder): --keep rules out a new name`,
      `Clash in ".":`,
      `  rename  "Bìa" -> "Bìa_2"`,
      `  stuck   "Bìa." (closing dot or space): --keep rules out a new name`,
      `Too long in ".":`,
      `  stuck   "chapter" (7 bytes): --keep rules out a new name`,
      "Found 7 names: 1 rename proposed, 3 to mend by hand.",
      "Renamed 1 of 1.",
      undo_hint.trim_end(),
      "Problems remain, which `vnclash check` lists.",
    ])
    expect book_files() == [".vnclash-undo", "A/x", "Bìa -> Bìa_2", "Bìa.", "a/x", "chapter"]
  })
}

test "a link can be kept, and so can a path with a leading dash or odd bytes" with scenarios {
  legacy = system.decode_file_name([0x62, 0xe1, 0x6e])
  escape = system.decode_file_name("\u{10fee1}")
  with_book(["-A", "-a", "B", "{legacy}/C{escape}", "{legacy}/c{escape}"], () => {
    add_link("b", "nowhere")

    // The name that isn't UTF-8 is still to mend by hand.
    expect run_command("fix book -y --keep -a --keep b --keep {legacy}/c{escape}").exit_code == 1
    expect book_files().filter(line => line.contains(" -> "))
      == ["-A -> -A_2", "B -> B_2", "{legacy}/C{escape} -> {legacy}/C{escape}_2"]
  })
}

test "a path to keep needn't store its accents as the disk does" with scenarios {
  with_book(["A\u{309}nh/Bìa.tif", "A\u{309}nh/bi\u{300}a.tif"], () => {
    expect run_command("check book --keep Ảnh/bìa.tif") == printed(1, [
      "Clash in \"A\u{309}nh\":",
      `  rename  "Bìa.tif" -> "Bìa_2.tif"`,
      "  keep    \"bi\u{300}a.tif\" (accents stored separately)",
      "Found 3 names: 1 rename proposed.",
    ])
  })
}

test "a path to keep that has no match, or several, is shown, and nothing is done" with scenarios {
  paths: List<Text> = [
    "Links/Bìa.tif",
    "Links/bìa.tif",
    "Vie\u{323}\u{302}t.txt",
    "Viê\u{323}t.txt",
  ]
  with_book(paths, () => {
    (given, why) = each(
      ("Links/BÌA.tif", `no name matches "BÌA.tif"`),
      ("./links/", "no name matches links"),
      ("x/" + `"Chí Phèo"/`.repeat(200), "no name matches x"),
      ("Việt.txt", `several names differ from "Việt.txt" only in how their accents are stored`),
    )
    expect run_command("{each("check", "fix --yes")} book --keep Links --keep '{given}'")
      == CommandResult { exit_code: 2, stderr: "vnclash: can't keep {given}: {why}\n" }
    expect book_files() == paths
  })
}

test "a path to keep is looked up again after the question" with scenarios {
  with_book(["A", "a", "b"], () => {
    result = approve_after("fix book --keep b", () => remove_file("book/b"))
    expect result.exit_code == 2 and result.stderr.contains("can't keep b:")
    expect book_files() == ["A", "a"]
  })
}

type Picks = List<u8> where 1 <= it.size <= 4

test "after a fix, a kept path leads to its own file, on the printer's computer too" (
  drawn: DrawnBook,
  picks: Picks,
  maximum: LimitUpTo10?,
  is_for_windows: Bool,
) with scenarios {
  paths = paths_of(drawn)
  kept = picks.map(pick => paths[pick % paths.size])
  var options = "--limit {maximum else 255} {if is_for_windows { "--windows" } else { "" }}"
  for path in kept { options.add(" --keep '{path}'") }
  with_book(paths, () => {
    fixed = run_command("fix book -y {options}")
    is_stuck = fixed.stdout.contains("\n  stuck ")
    expect fixed.exit_code == if is_stuck { 1 } else { 0 }
    for path in kept { expect read_file("book/{path}") == path }

    if not is_stuck {
      expect run_command("check book {options}").stdout.ends_with("nothing to rename.\n")
      keys = all_files().map((path, _) => unicode_key(path))
      for path in kept {
        expect keys.count(key => key == unicode_key("book/{path}")) == 1
      }
    }

    expect run_command("undo book").exit_code == 0
    expect book_files() == paths.sorted()
  })
}
