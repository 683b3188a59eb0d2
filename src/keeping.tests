import file_details
import system { FakeDisk }
import ./fake_book { book_with }

with Fs, Disk, FileInfo, FileControl = FakeDisk.new()

fn kept_by(book: io.Folder, given: [Text]) -> List<Text> {
  find(book, given.map(path => Escaped(path))).map(path => Text(path))
}

test "a path keeps the folders on its way, and nothing inside it" {
  book = book_with(["a/b/c", "a/b/d", "a/e", "f"])
  expect kept_by(book, [each("a/b", "./a/b", "a/b/", "./a/b/")]) == ["a", "a/b"]
  expect kept_by(book, ["a/b/c", "f/", "a/b/c"]) == ["a", "a/b", "a/b/c", "f"]
  expect kept_by(book, []).is_empty()
}

// These are all the ways to store one letter.
const spellings_of_e: List<Text> = [
  "ệ",
  "ê\u{323}",
  "ẹ\u{302}",
  "e\u{323}\u{302}",
  "e\u{302}\u{323}",
]

test "a name means the one that's stored so, or else the only other spelling of it" {
  stored = spellings_of_e.filter(_ => each(false, true))
  book = book_with(stored + ["Ệ", "ề", "ê", "e"])
  for typed in spellings_of_e {
    if stored.has(typed) {
      expect kept_by(book, [typed]) == [typed]
    } else if stored.size == 1 {
      expect kept_by(book, [typed]) == stored
    } else if stored.is_empty() {
      expect kept_by(book, [typed]) fails BadPath { problem: :no_match(_), .. }
    } else {
      expect kept_by(book, [typed]) fails BadPath { problem: :several(_), .. }
    }
  }
}

test "a folder is chosen by its own name, whatever is inside it" {
  book = book_with(["ệ/a", "ê\u{323}/b"])
  expect kept_by(book, ["ệ/b"]) fails BadPath { problem: :no_match("b"), .. }
  expect kept_by(book, ["ẹ\u{302}/b"]) fails BadPath { problem: :several(_), .. }
}

test "nothing else about a path is ignored" {
  book = book_with(["a/b", "Müller"])
  given = each(
    "A/b",
    "a./b",
    "a/b ",
    "Mu\u{308}ller",
    "",
    ".",
    "./",
    "/",
    "/a",
    "a//b",
    "a/./b",
    "a/../a",
    "../book/a",
    "book/a",
  )
  expect kept_by(book, ["a", given]) fails BadPath { problem: :no_match(_), .. }
}

test "a path may end at a file, a link or a closed folder, but not go through one" {
  book = book_with(["file", "open/x", "closed/x"])
  file_details.make_symlink("open", "book/link")
  file_details.chmod("book/closed", 0)
  name = each("file", "link", "closed")
  expect kept_by(book, ["{name}/"]) == [name]
  expect kept_by(book, ["{name}/x"]) fails BadPath { problem: :unreadable(_), .. }
}

test "the undo record and its draft can't be kept" {
  path = each(".vnclash-undo", ".vnclash-undo.new", "a/.vnclash-undo/b")
  expect kept_by(book_with([path]), [path]) fails BadPath { problem: :own_name, .. }
}
