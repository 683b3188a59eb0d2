// Makes the renames on the disk. The caller holds the lock on the book's folder.
import io
import system
import ./record { Rename, Run }

pub data Refusal { rename: Rename, reason: system.FsError }

// Records the renames and then makes them. Returns those that the system refused.
pub fn apply(book: io.Folder, renames: [Rename]) -> List<Refusal> {
  var history = record.load(book)

  // A run that was killed may have left these paths unsynced, and the record relies on them.
  sync_folders(book, renames)
  history.runs.push(Run { renames })
  record.save(book, history)

  // Going backward renames what's in a folder while the folder still has its old path.
  var refusals = List<Refusal>()
  for index, rename in reverse renames {
    book.rename_new(rename.old_path(), rename.new_path(), durable: false) catch e {
      refusals.push(Refusal { rename, reason: e.reason })
    }

    if index == 0 or renames[index - 1].folder != rename.folder { book.sync(rename.folder) }
  }

  // An undo mustn't take someone else's file for one that was renamed. After `other`, the rename
  // may have been made, so it stays in the record.
  not_made = Set.of(refusals.filter(refusal => refusal.reason is not :other).map(it => it.rename))
  if not not_made.is_empty() {
    _ = history.runs.pop()
    made = renames.filter(rename => not not_made.has(rename))
    if not made.is_empty() { history.runs.push(Run { renames: made }) }
    record.save(book, history)
  }

  refusals
}

// Makes the names durable in each rename's folder, and in the folders above it.
fn sync_folders(book: io.Folder, renames: [Rename]) {
  var folders = Set<Text>()
  for rename in renames { folders.extend(folders_above(rename)) }
  for folder in folders { book.sync(folder) }
}

fn folders_above(rename: Rename) -> List<Text> {
  var paths: List<Text> = [""], path = ""
  for name in rename.folder.split('/') {
    path = record.join(path, name)
    paths.push(path)
  }

  paths
}
