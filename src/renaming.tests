import system { FakeDisk }
import ./fake_book { editable_book_with }

with Fs, Disk, FileInfo, FileControl = FakeDisk.new()

fn numbered(name: Str) -> Rename {
  Rename { folder: "", old_name: Escaped(name), new_name: Escaped("{name}_2") }
}

// Returns the old names of each run in the record.
fn recorded(book: io.Folder) -> List<Text> {
  record.load(book).runs.map(run => run.renames.map(rename => Text(rename.old_name)).join(" "))
}

test "only a refused rename is left out of the record" {
  book = editable_book_with(["a", "b", "c", "c_2", "d"])
  expect apply(book, [numbered("a")]).refusals.is_empty()

  refusal = Refusal { rename: numbered("c"), reason: :exists }
  expect apply(book, [numbered("b"), numbered("c"), numbered("d")]).refusals == [refusal]
  expect recorded(book) == ["a", "b d"]

  expect apply(book, [numbered("c")]).refusals == [refusal]
  expect recorded(book) == ["a", "b d"]
}

test "undo keeps what it couldn't put back, and every earlier run" {
  book = editable_book_with(["a", "b", "c", "d"])
  expect apply(book, [numbered("a")]).refusals.is_empty()
  expect apply(book, [numbered("b"), numbered("c"), numbered("d")]).refusals.is_empty()
  Fs.files["book/b"] = []
  book.remove("d_2")

  expect undo(book, skips_missing: false).restored_count == 1
  expect recorded(book) == ["a", "b d"]
  expect undo(book, skips_missing: true).skipped == [numbered("d")]
  expect recorded(book) == ["a", "b"]
}

test "a rename that two runs made is undone for each of them" {
  book = editable_book_with(["a"])
  expect apply(book, [numbered("a")]).refusals.is_empty()
  expect apply(book, [numbered("a_2")]).refusals.is_empty()
  Fs.files["book/a"] = []
  expect apply(book, [numbered("a")]).refusals.is_empty()

  undone = undo(book, skips_missing: false)
  expect undone.refusals == [Refusal { rename: numbered("a"), reason: :exists }]
  expect undone.restored_count == 2 and recorded(book) == ["a"]
}
