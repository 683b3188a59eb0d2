// Keeps a command on the book apart from those on the folders inside it.
//
// Every command locks the folder that it's given, and none looks above that. So it's the outer one
// that gives way. It renames in a folder only while it has locked each folder on the way there, and
// found no record in any. Locks are always taken from the top down, so no two commands deadlock.
import io
import system
import ./book_paths { Escaped, way_to }
import ./record

// The folders inside the book that are locked, from the top down. Only those on the way to one
// folder are, since a book may have more folders than a program may keep open.
pub type Locks { held: List<Held> }
type Held { path: Escaped, lock: io.Lock }

pub type Access =
  | granted
  | has_record(folder: Escaped)  // That folder on the way was fixed by itself.
  | refused(system.FsError)      // A folder on the way couldn't be opened or locked.

pub fn Locks.new() -> Locks { Locks { held: [] } }

// Lets go of the folders that aren't on the way to `folder`, and waits for those that are.
pub fn Locks.move_to(edit self, book: io.Folder, folder: Escaped) -> Access {
  if @held.last()?.path == folder { return :granted }
  way = way_to(folder)
  while @held.last() is some(deepest) and not way.has(deepest.path) { @release_deepest(book) }
  for path in way[@held.size..] {
    held = lock_unless_recorded(book, path) catch e { return :refused(e.reason) }
    @held.push(take held else return :has_record(path))
  }

  :granted
}

// Lets go of every folder inside. All the renames in those, and in the book's own, are then
// durable.
pub fn Locks.release(edit self, book: io.Folder) {
  while not @held.is_empty() { @release_deepest(book) }
  book.sync()
}

// The sync has to come first, since whoever locks the folder next may change the paths in it.
fn Locks.release_deepest(edit self, book: io.Folder) {
  if @held.pop() is some(deepest) { book.sync(Str(deepest.path)) }
}

fn lock_unless_recorded(book: io.Folder, path: Escaped) -> Held? {
  folder = book.subfolder(Str(path))
  lock = folder.lock()
  if record.is_in(folder) { none } else { Held { path, lock } }
}
