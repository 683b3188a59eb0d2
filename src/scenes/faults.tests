// No old name is lost to a kill, a power loss or a failing disk. `simulate` tries each of them at
// each file operation.
import io
import server/scenarios { main_host, power_loss, read_file, run_command }
import ./book { book_files, nested, nested_fixed, nested_longer, with_book }

test "whatever fails in a fix, undo gives back every name" with scenarios {
  with_book(nested, () => {
    result = simulate(() => run_command("fix book -y"))
    if each(false, true) { power_loss() }
    if result.exit_code == 0 { expect book_files() == nested_fixed }
    expect run_command("undo book").exit_code == 0
    power_loss()
    expect book_files() == nested
  })
}

// There a rename is a link and then a removal, so a crash can leave a file with both names.
test "whatever fails in a fix on a disk like NFS, undo gives back every name" with scenarios {
  with_book(["D/x", "d/Z", "d/z"], () => {
    main_host().edit_disk(disk => disk.supports_new_renames = false)
    _ = simulate(() => run_command("fix book -y"))
    result = run_command("undo book")
    if read_file("book/d/z_2") is some(contents) {
      expect contents == "d/z" and result.exit_code == 1
      expect result.stdout.contains("both names are in use")
      main_host().run_function(() => io.remove("book/d/z_2"))
      expect run_command("undo book").exit_code == 0
    } else {
      expect result.exit_code == 0
    }

    expect book_files() == ["D/x", "d/Z", "d/z"]
  })
}

test "whatever fails in a fix, another can follow it, and undo reverses both" with scenarios {
  with_book(nested_longer, () => {
    _ = simulate(() => run_command("fix book -y"))
    expect run_command(each("fix book -y", "fix book -y --limit 3")).stderr == ""
    power_loss()
    expect run_command("undo book").exit_code == 0
    expect book_files() == nested_longer
  })
}

test "whatever fails in an undo, the next one finishes it" with scenarios {
  with_book(nested_longer, () => {
    expect run_command("fix book -y").exit_code == 0
    expect run_command("fix book -y --limit 3").exit_code == 0
    _ = simulate(() => run_command("undo book"))
    if each(false, true) { expect run_command("fix book -y").stderr == "" }
    expect run_command("undo book").exit_code == 0
    power_loss()
    expect book_files() == nested_longer
  })
}
