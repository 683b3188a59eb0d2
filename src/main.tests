// These tests run the real main on a simulated machine.
import file_details
import system
import server/scenarios { CommandResult, main_host, run_command, write_file }

// Runs a scene with these files in the folder "book". Each holds the path that it started with.
fn with_book(paths: [Text], scene: fn()) {
  scenarios.run(main, autostart: false, () => {
    for path in paths { add_file(path) }
    scene()
  })
}

fn add_file(path: Str) { write_file("book/{path}", path) }

fn printed(exit_code: Int, lines: [Text]) -> CommandResult {
  CommandResult { exit_code, stdout: lines.join("\n") + "\n" }
}

test "different tones, and one name in two folders, are fine" with scenarios {
  with_book(["bán.txt", "bàn.txt", "a/bìa", "b/BÌA"], () => {
    expect run_command("check book") == printed(0, ["Found 6 names: nothing to rename."])
  })
}

test "check reports clashes and long names at every depth" with scenarios {
  with_book(["Ảnh/Bìa.jpg", "Ảnh/bi\u{300}a.jpg", "ảnh/Lời nói đầu.txt", "ệ.abcdefghij"], () => {
    expect run_command("check book --limit 13") == printed(1, [
      `Clash in ".":`,
      `  keep    "Ảnh" (folder)`,
      `  rename  "ảnh" (folder) -> "ảnh_2"`,
      `Too long in ".":`,
      `  stuck   "ệ.abcdefghij" (14 bytes): the limit leaves no room for a safe name`,
      `Clash in "Ảnh":`,
      `  keep    "Bìa.jpg"`,
      "  rename  \"bi\u{300}a.jpg\" (accents stored separately) -> \"bìa_2.jpg\"",
      `Too long in "ảnh":`,
      `  rename  "Lời nói đầu.txt" (21 bytes) -> "Lời nó.txt"`,
      "Found 6 names: 3 renames proposed, 1 to mend by hand.",
    ])
  })
}

test "the limit can count letters" with scenarios {
  with_book(["Lời nói đầu"], () => {
    expect run_command("check book --limit 11 --unit letters").exit_code == 0
    expect run_command("check book --limit 10 --unit letters").stdout
      .contains(`(11 letters) -> "Lời nói đầ"`)
  })
}

test "a link is reported and not followed, and its name can clash" with scenarios {
  with_book(["A", "a", "b"], () => {
    write_file("outside/x", "")
    write_file("outside/X", "")
    main_host().run_function(() => {
      file_details.make_symlink("../outside", "book/B")
      file_details.make_symlink("a", "book/c")
    })

    expect run_command("check book") == printed(1, [
      `Clash in ".":`,
      `  keep    "A"`,
      `  rename  "a" -> "a_2"`,
      `Clash in ".":`,
      `  keep    "b"`,
      `  rename  "B" (link) -> "B_2"`,
      `Link, not followed: "B" -> "../outside"`,
      `Link, not followed: "c" -> "a" (a rename may break it)`,
      "Found 5 names: 2 renames proposed.",
    ])
  })
}

test "what can't be read is reported, and the rest is still checked" with scenarios {
  legacy = system.decode_file_name([0x62, 0xe1, 0x6e])
  with_book(["{legacy}/A", "{legacy}/a", "locked/x"], () => {
    main_host().run_function(() => file_details.chmod("book/locked", 0))
    expect run_command("check book") == printed(1, [
      `Clash in "b\xe1n":`,
      `  keep    "A"`,
      `  rename  "a" -> "a_2"`,
      `Unreadable name, which isn't UTF-8: "b\xe1n"`,
      `Unreadable folder, not checked: "locked": access is denied`,
      "Found 4 names: 1 rename proposed, 2 to mend by hand.",
    ])
  })
}

test "a wrong command line or folder exits with 2" with scenarios {
  with_book(["a"], () => {
    expect run_command("check nowhere")
      == CommandResult { exit_code: 2, stderr: "vnclash: \"nowhere\": no such file or folder\n" }
    for arguments in ["check book/a", "check book --limit 0", "check book --unit feet", "check"] {
      expect run_command(arguments).exit_code == 2
    }
  })
}
