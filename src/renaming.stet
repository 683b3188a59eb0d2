// Makes and undoes the renames on the disk. The caller holds the lock on the book's folder.
import io
import system
import ./record { Record, Rename, Run }

pub data Refusal { rename: Rename, reason: system.FsError }

// Records the renames and then makes them. Returns those that the system refused.
pub fn apply(book: io.Folder, renames: [Rename]) -> List<Refusal> {
  // Each rename is one of those given, and is in the record that was last saved.
  claim before io.Folder.rename_new(_, from, to) {
    any rename in renames { from == rename.old_path() and to == rename.new_path() }
  }

  claim before io.Folder.rename_new(_, _, _) {
    last record.save(_, saved) returned _
      and saved.runs.last() is some(run)
      and run.renames == renames
  }

  // Every save keeps the earlier runs, and each of these renames unless the system refused it.
  claim record.load.calls.size <= 1
  claim before record.save(_, saved) {
    last record.load returned loaded
      and loaded.runs.is_prefix_of(saved.runs)
      and every rename in renames {
        is_recorded(saved, loaded.runs.size, rename) or was_refused(rename)
      }
  }

  // No rename is left out.
  claim if succeeds {
    every rename in renames { was_tried(rename) }
  }

  var history = record.load(book)

  // A run that was killed may have left these paths unsynced, and the record relies on them.
  sync_folders(book, renames)
  history.runs.push(Run { renames })
  record.save(book, history)

  // Going backward renames what's in a folder while the folder still has its old path.
  var refusals = List<Refusal>()
  for index, rename in reverse renames {
    invariant every refusal in refusals { refusal.reason is :other or was_refused(refusal.rename) }

    book.rename_new(rename.old_path(), rename.new_path(), durable: false) catch e {
      refusals.push(Refusal { rename, reason: e.reason })
    }

    if index == 0 or renames[index - 1].folder != rename.folder { book.sync(rename.folder) }
  }

  // An undo mustn't take someone else's file for one that was renamed. After `other`, the rename
  // may have been made, so it stays in the record.
  not_made = Set.of(refusals.filter(refusal => refusal.reason is not :other).map(it => it.rename))
  prove every rename in not_made { was_refused(rename) }
  if not not_made.is_empty() {
    _ = history.runs.pop()
    made = renames.filter(rename => not not_made.has(rename))
    if not made.is_empty() { history.runs.push(Run { renames: made }) }
    record.save(book, history)
  }

  refusals
}

spec fn is_recorded(saved: Record, run: Int, rename: Rename) -> Bool {
  0 <= run < saved.runs.size and saved.runs[run].renames.has(rename)
}

spec fn was_tried(rename: Rename) -> Bool {
  io.Folder.rename_new(from: rename.old_path(), to: rename.new_path()) called
}

spec fn was_refused(rename: Rename) -> Bool {
  any io.Folder.rename_new(_, from, to) failed e {
    from == rename.old_path() and to == rename.new_path() and e.reason is not :other
  }
}

pub data Undone {
  restored_count: Int = 0,
  skipped: List<Rename> = [],
  refusals: List<Refusal> = [],  // These stay in the record, for another try.
  waits_for: List<Text> = [],    // These folders have their own records, which are undone first.
}

// Gives the old names back, from the newest run to the oldest. It's safe to repeat after a crash.
//
// It stops at a run that it can't wholly undo, since the older runs' paths may depend on that one.
// `skips_missing` gives up on a file that has neither name, so that it doesn't stop there.
pub fn undo(book: io.Folder, skips_missing: Bool) -> Undone {
  // A rename leaves the record only once its old name is back, or it has been skipped.
  claim record.load.calls.size <= 1
  claim before record.save(_, saved) {
    last record.load returned loaded and keeps_what_is_owed(loaded, saved, skips_missing)
  }

  // Two runs may have the same rename, so this says too that each run has a turn of its own.
  claim before record.save(_, saved) {
    last record.load returned loaded
      and loaded.runs[..max(loaded.runs.size - undo_run.calls.size, 0)].is_prefix_of(saved.runs)
  }

  // It only reverses what's in the record.
  claim before io.Folder.rename_new(_, from, to) {
    last record.load returned loaded and any run in loaded.runs {
      any rename in run.renames { from == rename.new_path() and to == rename.old_path() }
    }
  }

  var undone = Undone { waits_for: record.find_inner(book) }
  if not undone.waits_for.is_empty() { return undone }

  var history = record.load(book)
  spec at_first = history
  loop {
    invariant history.runs.is_prefix_of(at_first.runs)
    invariant history.runs.size + undo_run.calls.size == at_first.runs.size
    invariant keeps_what_is_owed(at_first, history, skips_missing)

    if history.runs.pop() is some(run) {
      restored_before = undone.restored_count
      left = undo_run(book, run, skips_missing, edit undone)
      if not left.is_empty() { history.runs.push(Run { renames: left }) }

      // A fix of a folder inside doesn't wait for the book's lock, so it may just have changed a
      // name that wasn't found. Then the whole run stays in the record, as it does after a crash.
      if undone.restored_count - restored_before < run.renames.size {
        undone.waits_for = record.find_inner(book)
        if not undone.waits_for.is_empty() { return undone }
      }
    }

    record.save(book, history)
    if history.runs.is_empty() or not undone.refusals.is_empty() { return undone }
  }
}

spec fn keeps_what_is_owed(loaded: Record, saved: Record, skips_missing: Bool) -> Bool {
  every index, run in loaded.runs {
    every rename in run.renames {
      is_recorded(saved, index, rename) or is_settled(rename, skips_missing)
    }
  }
}

spec fn is_settled(rename: Rename, skips_missing: Bool) -> Bool {
  is_back(rename)
    or (skips_missing
      and any restore(_, tried) failed e { tried == rename and e.reason is :missing })
}

spec fn is_back(rename: Rename) -> Bool {
  io.Folder.rename_new(from: rename.new_path(), to: rename.old_path()) returned _
    or (io.Folder.exists(path: rename.old_path()) returned true
      and io.Folder.exists(path: rename.new_path()) returned false)
}

// Returns the renames that are still to be undone. The others are durably undone, or skipped.
fn undo_run(book: io.Folder, run: Run, skips_missing: Bool, edit undone: Undone) -> List<Rename> {
  claim if succeeds {
    every rename in run.renames { result.has(rename) or is_settled(rename, skips_missing) }
  }

  claim if succeeds and not result.is_empty() { not undone.refusals.is_empty() }

  var left = List<Rename>(), done = List<Rename>(), refused_paths = Set<Text>()
  for index, rename in run.renames {
    invariant if undone.refusals.is_empty() { left.is_empty() and refused_paths.is_empty() }
    invariant every earlier in run.renames[..index] {
      left.has(earlier) or is_settled(earlier, skips_missing)
    }

    // If a folder didn't get its old name back, that path may lead into someone else's folder.
    if folders_above(rename).any(path => refused_paths.has(path)) {
      left.push(rename)
      continue
    }

    has_moved = restore(book, rename) catch e {
      if skips_missing and e.reason is :missing {
        undone.skipped.push(rename)
      } else {
        undone.refusals.push(Refusal { rename, reason: e.reason })
        refused_paths.add(rename.old_path())
        left.push(rename)
      }

      continue
    }

    if has_moved { undone.restored_count += 1 }
    done.push(rename)
  }

  // This covers the names that were back already, since a killed undo may not have synced them.
  sync_folders(book, done)
  left
}

// Returns false if the file has its old name already, as it may after a crash.
fn restore(book: io.Folder, rename: Rename) -> Bool {
  if not book.exists(rename.new_path()) and book.exists(rename.old_path()) { return false }
  book.rename_new(rename.new_path(), rename.old_path(), durable: false) catch e {
    // A file only counts as gone if the folders above it open, since one that doesn't may hide the
    // record of a later fix.
    if e.reason is :missing {
      for folder in folders_above(rename) {
        if not folder.is_empty() { _ = book.subfolder(folder) }
      }
    }

    fail e
  }

  true
}

// Makes the names durable in each rename's folder, and in the folders above it.
fn sync_folders(book: io.Folder, renames: [Rename]) {
  var folders = Set<Text>()
  for rename in renames { folders.extend(folders_above(rename)) }
  for folder in folders { book.sync(folder) }
}

fn folders_above(rename: Rename) -> List<Text> {
  var paths: List<Text> = [""], path = ""
  for name in rename.folder.split('/') {
    path = record.join(path, name)
    paths.push(path)
  }

  paths
}
