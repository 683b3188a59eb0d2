// What `check` finds, and how it reports clashes, lengths, links and counts.
import system
import server/scenarios { run_command, write_file }
import ./book { add_link, set_mode, with_book }
import ./editor { printed, undo_hint }

test "different tones, and one name in two folders, are fine" with scenarios {
  with_book(["bán.txt", "bàn.txt", "a/bìa", "b/BÌA"], () => {
    expect run_command("check book") == printed(0, ["Found 6 names: nothing to rename."])
  })
}

test "a tone on another vowel, and a stroke through d, make different names" with scenarios {
  with_book(["bán.txt", "bàn.txt", "BẢN.txt", "hòa", "hoà", "đa", "da"], () => {
    expect run_command("check book") == printed(0, ["Found 7 names: nothing to rename."])
  })
}

test "check reports clashes and long names at every depth" with scenarios {
  with_book(["Ảnh/Bìa.jpg", "Ảnh/bi\u{300}a.jpg", "ảnh/Lời nói đầu.txt", "ệ.abcdefghij"], () => {
    expect run_command("check book --limit 13") == printed(1, [
      `Clash in ".":`,
      `  keep    "Ảnh" (folder)`,
      `  rename  "ảnh" (folder) -> "ảnh_2"`,
      `Too long in ".":`,
      `  stuck   "ệ.abcdefghij" (14 bytes): the limit leaves no room for a safe name`,
      `Clash in "Ảnh":`,
      `  keep    "Bìa.jpg"`,
      "  rename  \"bi\u{300}a.jpg\" (accents stored separately) -> \"bìa_2.jpg\"",
      `Too long in "ảnh":`,
      `  rename  "Lời nói đầu.txt" (21 bytes) -> "Lời nó.txt"`,
      "Found 6 names: 3 renames proposed, 1 to mend by hand.",
    ])
  })
}

test "a name with any accents stored separately gives way, and is labelled" with scenarios {
  (muller, espana) = ("Mu\u{308}ller", "Espan\u{303}a")
  paths: List<Text> = [
    "Müller.tif",
    "{muller}.tif",
    "España.tif",
    "{espana}.tif",
    "Franc\u{327}ois.tif",
  ]
  with_book(paths, () => {
    spanish: List<Text> = [
      `Clash in ".":`,
      `  keep    "España.tif"`,
      "  rename  \"{espana}.tif\" (accents stored separately) -> \"{espana}_2.tif\"",
    ]
    expect run_command("check book") == printed(
      1,
      spanish + [
        `Clash in ".":`,
        `  keep    "Müller.tif"`,
        "  rename  \"{muller}.tif\" (accents stored separately) -> \"{muller}_2.tif\"",
        "Found 5 names: 2 renames proposed.",
      ],
    )
    expect run_command("check book --keep {muller}.tif") == printed(
      1,
      spanish + [
        `Clash in ".":`,
        `  rename  "Müller.tif" -> "Müller_2.tif"`,
        "  keep    \"{muller}.tif\" (accents stored separately)",
        "Found 5 names: 2 renames proposed.",
      ],
    )
    expect run_command("check book --keep François.tif").exit_code == 2
  })
}

test "the limit can count letters" with scenarios {
  with_book(["Lời nói đầu"], () => {
    expect run_command("check book --limit 11 --unit letters").exit_code == 0
    expect run_command("check book --limit 10 --unit letters").stdout
      .contains(`(11 letters) -> "Lời nói đầ"`)
  })
}

test "no name is cut to the record's" with scenarios {
  with_book([".vnclash-undone"], () => {
    expect run_command("check book --limit 13").stdout.contains(`-> ".vnclash-un_2"`)
  })
}

test "a link is reported and not followed, and its name can clash" with scenarios {
  with_book(["A", "a", "b"], () => {
    write_file("outside/x", "")
    write_file("outside/X", "")
    add_link("B", "../outside")
    add_link("c", "a")
    expect run_command("check book") == printed(1, [
      `Clash in ".":`,
      `  keep    "A"`,
      `  rename  "a" -> "a_2"`,
      `Clash in ".":`,
      `  keep    "b"`,
      `  rename  "B" (link) -> "B_2"`,
      `Link, not followed: "B" -> "../outside"`,
      `Link, not followed: "c" -> "a" (a rename may break it)`,
      "Found 5 names: 2 renames proposed.",
    ])
  })
}

test "what can't be read is reported, and the rest is still checked" with scenarios {
  legacy = system.decode_file_name([0x62, 0xe1, 0x6e])
  with_book(["{legacy}/A", "{legacy}/a", "locked/x"], () => {
    set_mode("locked", 0)
    expect run_command("check book") == printed(1, [
      `Clash in "b\xe1n":`,
      `  keep    "A"`,
      `  rename  "a" -> "a_2"`,
      `Unreadable name, which isn't UTF-8: "b\xe1n"`,
      `Unreadable folder, not checked: "locked": access is denied`,
      "Found 4 names: 1 rename proposed, 2 to mend by hand.",
    ])
  })
}

test "the count of names to mend by hand has commas" with scenarios {
  with_book(List.filled_by(1201, index => "{index + 1000}"), () => {
    expect run_command("check book --limit 2").stdout
      .ends_with("Found 1,201 names: 0 renames proposed, 1,201 to mend by hand.\n")
  })
}

test "the counts of renames have commas" with scenarios {
  with_book(List.filled_by(1200, index => "ab{index + 1000}"), () => {
    expect run_command("fix book --limit 5 --yes").stdout
      .ends_with("Found 1,200 names: 1,200 renames proposed.\nRenamed 1,200 of 1,200.\n{undo_hint}")
    expect run_command("undo book") == printed(0, ["Restored 1,200 names."])
  })
}

test "a length has no commas" with scenarios {
  with_book([List.filled(6, "a".repeat(200)).join("/")], () => {
    expect run_command("check book --windows").stdout.contains("(1205 characters)")
  })
}
