// `undo` gives back every name that it can, and keeps the rest in the record.
import io
import system
import server/scenarios { main_host, read_file, remove_file, run_command, write_file }
import ./book {
  add_file, add_link, add_record, book_files, nested, nested_fixed, nested_longer, with_book,
}
import ./editor { later_fix_hint, printed }

test "undo gives back every name, through several fixes, and leaves no record" with scenarios {
  legacy = system.decode_file_name([0xff])
  paths = (nested_longer + ["{legacy}/Vie\u{323}\u{302}t", "{legacy}/việt", "dd/\n\"long"]).sorted()
  with_book(paths, () => {
    expect run_command("fix book -y").stdout.contains("Renamed 4 of 4.")
    expect run_command("fix book -y --limit 3").stdout.contains("Renamed 6 of 6.")
    expect run_command("undo book") == printed(0, ["Restored 10 names."])
    expect book_files() == paths
    expect run_command("undo book") == printed(0, ["Restored 0 names."])
  })
}

test "undo overwrites nothing, stays out of a newcomer's folder, and can be finished"
    with scenarios {
  with_book(nested, () => {
    expect run_command("fix book -y").exit_code == 0
    add_file("d/e_2/mine")
    expect run_command("undo book --skip-missing") == printed(1, [
      `Couldn't rename "d_2" back to "d": both names are in use, so move one of them away`,
      "Restored 0 names.",
      "The rest are still in the undo record.",
    ])
    expect book_files() == (nested_fixed + ["d/e_2/mine"]).sorted()

    main_host().run_function(() => io.remove_tree("book/d"))
    expect run_command("undo book") == printed(0, ["Restored 3 names."])
    expect book_files() == nested
  })
}

test "an older run isn't undone on a newcomer that holds up a newer run" with scenarios {
  with_book(["abc"], () => {
    expect run_command("fix book -y --limit 2").exit_code == 0
    expect run_command("fix book -y --limit 1").exit_code == 0
    add_file("ab")
    expect run_command("undo book").exit_code == 1
    expect book_files() == [".vnclash-undo", "ab", "abc -> a"]
  })
}

test "a file that's gone stays in the record until it's skipped" with scenarios {
  with_book(["A", "B", "a", "b"], () => {
    expect run_command("fix book -y").exit_code == 0
    remove_file("book/a_2")
    expect run_command("undo book") == printed(1, [
      `Couldn't rename "a_2" back to "a": it's gone, so put it back or pass --skip-missing`,
      later_fix_hint,
      "Restored 1 name.",
      "The rest are still in the undo record.",
    ])
    expect run_command("undo book --skip-missing")
      == printed(0, [`Skipped "a_2", which is gone.`, "Restored 0 names."])
    expect book_files() == ["A", "B", "b"]
  })
}

test "undo reports each name that it can't put back, and skips only one that's gone"
    with scenarios {
  with_book(["bìa.tif", "bìa_2.tif", "lời_2.txt"], () => {
    add_record("book", [
      ("bìa.tif", "bìa_2.tif"),
      ("hình.tif", "hình_2.tif"),
      ("lời.txt", "lời_2.txt"),
    ])
    in_use: Text = `Couldn't rename "bìa_2.tif" back to "bìa.tif": `
      + "both names are in use, so move one of them away"
    expect run_command("undo book") == printed(1, [
      in_use,
      `Couldn't rename "hình_2.tif" back to "hình.tif": `
        + "it's gone, so put it back or pass --skip-missing",
      later_fix_hint,
      "Restored 1 name.",
      "The rest are still in the undo record.",
    ])
    expect run_command("undo book --skip-missing") == printed(1, [
      `Skipped "hình_2.tif", which is gone.`,
      in_use,
      "Restored 0 names.",
      "The rest are still in the undo record.",
    ])
  })
}

test "a folder that's gone is skipped along with what was in it" with scenarios {
  with_book(nested, () => {
    expect run_command("fix book -y").exit_code == 0
    main_host().run_function(() => io.remove_tree("book/d_2"))
    expect run_command("undo book --skip-missing").exit_code == 0
    expect book_files() == ["D/x"]
  })
}

test "a planted record can't reach outside the book" with scenarios {
  with_book(["a"], () => {
    write_file("outside/x", "")
    add_link("link", "../outside")
    rename = each(
      `"folder":"../outside","old_name":"y","new_name":"x"`,
      `"folder":"link","old_name":"y","new_name":"x"`,
      `"folder":"","old_name":"../outside/y","new_name":"a"`,
    )
    write_file("book/.vnclash-undo", `{"runs":[{"renames":[{` + rename + "}]}]}")
    expect run_command("undo book").exit_code == if rename.contains("..") { 2 } else { 1 }
    expect read_file("outside/x") == "" and read_file("outside/y") is none
  })
}
