// Unfit names and long paths, with and without --windows.
import io
import system
import server/scenarios { main_host, run_command }
import ../record
import ../samples { AwkwardName, LimitUpTo10 }
import ./book { add_link, book_files, set_mode, with_book }
import ./drawn { with_twins }
import ./editor { printed, undo_hint }

test "without --windows, a reserved name is mended only if it has to change" with scenarios {
  with_book(["Ai?.txt", "Bìa", "Bìa.", "aux.txt", "con.mèo đen.txt"], () => {
    expect run_command("check book --limit 11") == printed(1, [
      `Too long in ".":`,
      `  rename  "con.mèo đen.txt" (17 bytes) -> "_con.m.txt"`,
      "Found 5 names: 1 rename proposed.",
    ])
  })
}

test "--windows reports each unfit name, and tidies it" with scenarios {
  paths: List<Text> = [
    "???",
    "?.txt",
    "Ai là ai ?.docx",
    "Chương 1: Mở đầu.docx",
    `Truyện "Chí Phèo".docx`,
    "Và rồi...",
    "com1.txt",
    "cón.txt",
    "Ảnh 10:30:15.png",
    "Vie\u{323}\u{302}t?.txt",
  ]
  with_book(paths, () => {
    expect run_command("check book --windows") == printed(1, [
      `Not for Windows in ".":`,
      `  rename  "?.txt" (forbidden character) -> "_.txt"`,
      `Not for Windows in ".":`,
      `  rename  "???" (forbidden character) -> "_"`,
      `Not for Windows in ".":`,
      `  rename  "Ai là ai ?.docx" (forbidden character) -> "Ai là ai.docx"`,
      `Not for Windows in ".":`,
      `  rename  "Chương 1: Mở đầu.docx" (forbidden character) -> "Chương 1 Mở đầu.docx"`,
      `Not for Windows in ".":`,
      `  rename  "Truyện \"Chí Phèo\".docx" (forbidden character) -> "Truyện Chí Phèo.docx"`,
      `Not for Windows in ".":`,
      `  rename  "Và rồi..." (closing dot or space) -> "Và rồi"`,
      `Not for Windows in ".":`,
      `  rename  "com1.txt" (reserved name) -> "_com1.txt"`,
      `Not for Windows in ".":`,
      `  rename  "Ảnh 10:30:15.png" (forbidden character) -> "Ảnh 10-30-15.png"`,
      `Not for Windows in ".":`,
      "  rename  \"Vie\u{323}\u{302}t?.txt\" (accents stored separately, forbidden character)"
        + ` -> "Việt.txt"`,
      "Found 10 names: 9 renames proposed.",
    ])
  })
}

test "--windows ignores closing dots and spaces in a clash, and can be undone" with scenarios {
  paths: List<Text> = ["Bìa./aux", "bìa", "Ai?.txt", "ai.txt", "Bán ", "bán.", "bàn."]
  with_book(paths, () => {
    result = run_command("fix book --windows", input: "y\n")
    expect result.exit_code == 0
    expect result.stdout.lines() == [
      `Clash in ".":`,
      `  rename  "Bìa." (folder, closing dot or space) -> "Bìa_2"`,
      `  keep    "bìa"`,
      `Not for Windows in ".":`,
      `  rename  "Ai?.txt" (forbidden character) -> "Ai_2.txt"`,
      `Clash in ".":`,
      `  rename  "Bán " (closing dot or space) -> "Bán"`,
      `  rename  "bán." (closing dot or space) -> "bán_2"`,
      `Not for Windows in ".":`,
      `  rename  "bàn." (closing dot or space) -> "bàn"`,
      `Not for Windows in "Bìa.":`,
      `  rename  "aux" (reserved name) -> "_aux"`,
      "Found 8 names: 6 renames proposed.",
      "Renamed 6 of 6.",
      undo_hint.trim_end(),
    ]
    expect run_command("check book --windows --path-limit 10")
      == printed(0, ["Found 8 names: nothing to rename."])
    expect run_command("undo book") == printed(0, ["Restored 6 names."])
    expect book_files() == paths.sorted()
  })
}

test "a tidied name is cut, numbered or stuck like any other" with scenarios {
  paths: List<Text> = [
    ".vnclash-undo.", "2027:01:05:1200.jpg", "Chương 12?.docx", "Sao thế???.txt", "nul.a?.",
  ]
  with_book(paths, () => {
    expect run_command("check book --windows --limit 15") == printed(1, [
      `Not for Windows in ".":`,
      `  rename  ".vnclash-undo." (closing dot or space) -> ".vnclash-undo_2"`,
      `Not for Windows in ".":`,
      `  stuck   "2027:01:05:1200.jpg" (19 bytes, forbidden character)`
        + ": the limit leaves no room for a safe name",
      `Not for Windows in ".":`,
      `  rename  "Chương 12?.docx" (17 bytes, forbidden character) -> "Chươn 12.docx"`,
      `Not for Windows in ".":`,
      `  rename  "Sao thế???.txt" (16 bytes, forbidden character) -> "Sao thế.txt"`,
      `Not for Windows in ".":`,
      `  rename  "nul.a?." (forbidden character, closing dot or space, reserved name) -> "_nul.a"`,
      "Found 5 names: 4 renames proposed, 1 to mend by hand.",
    ])
  })
}

test "a path is measured as planned, and a long one is left to mend by hand" with scenarios {
  with_book(["Phần 1???/Hình minh họa 3.tif", "Phần 1???/Ảnh minh họa 3.tif"], () => {
    expect run_command("fix book --windows --path-limit 25 --yes") == printed(1, [
      `Not for Windows in ".":`,
      `  rename  "Phần 1???" (folder, forbidden character) -> "Phần 1"`,
      `Path too long: "Phần 1/Hình minh họa 3.tif" (26 characters)`,
      "Found 3 names: 1 rename proposed, 1 to mend by hand.",
      "Renamed 1 of 1.",
      undo_hint.trim_end(),
      "Problems remain, which `vnclash check` lists.",
    ])
  })
}

test "a path may have 200 UTF-16 units, and is measured only with --windows" with scenarios {
  folder = "ả".repeat(7) + "a".repeat(190)
  with_book(["{folder}/📖", "{folder}/📖a"], () => {
    expect run_command("check book") == printed(0, ["Found 3 names: nothing to rename."])
    expect run_command(each("check book --windows", "fix book --windows")) == printed(1, [
      "Path too long: \"{folder}/📖a\" (201 characters)",
      "Found 3 names: 0 renames proposed, 1 to mend by hand.",
    ])
  })
}

test "long paths come last, in byte order, without unreadable names or records" with scenarios {
  legacy = system.decode_file_name([0x62, 0xe1, 0x6e])
  with_book(["{legacy}/x", "a/x", "a b", "?zz", "locked/x", "a/.vnclash-undo.new/x"], () => {
    set_mode("locked", 0)
    add_link("link", "a")
    expect run_command("check book --windows --path-limit 1") == printed(1, [
      `Not for Windows in ".":`,
      `  rename  "?zz" (forbidden character) -> "zz"`,
      `Link, not followed: "link" -> "a"`,
      `Unreadable name, which isn't UTF-8: "b\xe1n"`,
      `Unreadable folder, not checked: "locked": access is denied`,
      `Path too long: "a b" (3 characters)`,
      `Path too long: "a/x" (3 characters)`,
      `Path too long: "link" (4 characters)`,
      `Path too long: "locked" (6 characters)`,
      `Path too long: "zz" (2 characters)`,
      "Found 8 names: 1 rename proposed, 7 to mend by hand.",
    ])
  })
}

type AwkwardPath = List<AwkwardName> where 1 <= it.size <= 3
type AwkwardBook = List<AwkwardPath> where it.size <= 6

fn long_path_lines(report: Str) -> List<Text> {
  report.lines().filter(line => line.starts_with("Path too long")).map(line => "{line}")
}

test "after a fix for Windows, check proposes nothing, and lists the same long paths" (
  drawn: AwkwardBook,
  maximum: LimitUpTo10?,
  path_limit: LimitUpTo10,
) with scenarios {
  named = drawn.map(path => path.map(pieces => samples.awkward_text(pieces)))
  paths = with_twins(named, names => [names.join(" /") + " ."])
  options = "--windows --path-limit {path_limit} --limit {maximum else 255}"
  with_book(paths, () => {
    fixed = run_command("fix book {options}", input: "y\n")
    checked = run_command("check book {options}")
    expect checked.exit_code == fixed.exit_code and not fixed.stdout.contains("Couldn't")
    if not fixed.stdout.contains("\n  stuck ") { expect not checked.stdout.contains(" in \"") }

    on_disk = main_host().run_function(() => io.walk("book", _ => true).map(entry => entry.name))
    expected = on_disk.sorted().filter_map(path => {
      size = path.to_utf16().size
      if size <= path_limit or path == record.file_name { return none }
      "Path too long: \"{path.replace(`"`, `\"`).replace("\t", `\x09`)}\" ({size} characters)"
    })

    expect long_path_lines(fixed.stdout) == expected and long_path_lines(checked.stdout) == expected

    expect run_command("undo book").exit_code == 0
    expect book_files() == paths.sorted()
  })
}
