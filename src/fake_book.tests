// A book on a fake disk, for the tests of one module. Those of the whole program are in scenes/.
import io
import system { FakeDisk }

with Fs, Disk, FileInfo, FileControl = FakeDisk.new()

// Makes the folder "book" with these empty files in it, and opens it so that nothing can change.
pub fn book_with(paths: [Text]) -> io.Folder {
  io.make_folders("book")
  for path in paths { Fs.files["book/{path}"] = [] }
  io.Folder.open_to_read("book")
}

pub fn editable_book_with(paths: [Text]) -> io.Folder {
  _ = book_with(paths)
  io.Folder.open_to_edit("book")
}
