import system { FakeDisk }

with Fs, Disk, FileInfo, FileControl = FakeDisk.new()

fn book_with(names: [Text]) -> io.Folder {
  for name in names { Fs.files["book/{name}"] = [] }
  io.Folder.open_to_edit("book")
}

fn numbered(name: Str) -> Rename { Rename { folder: "", old_name: name, new_name: "{name}_2" } }

// Returns the old names of each run in the record.
fn recorded(book: io.Folder) -> List<Text> {
  record.load(book).runs.map(run => run.renames.map(rename => Text(rename.old_name)).join(" "))
}

test "only a refused rename is left out of the record" {
  book = book_with(["a", "b", "c", "c_2", "d"])
  expect apply(book, [numbered("a")]).is_empty()

  refusal = Refusal { rename: numbered("c"), reason: :exists }
  expect apply(book, [numbered("b"), numbered("c"), numbered("d")]) == [refusal]
  expect recorded(book) == ["a", "b d"]

  expect apply(book, [numbered("c")]) == [refusal]
  expect recorded(book) == ["a", "b d"]
}
