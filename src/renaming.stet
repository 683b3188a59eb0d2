// Makes and undoes the renames on the disk. The caller holds the lock on the book's folder.
import io
import system
import ./book_paths { Escaped, way_to }
import ./locking { Locks }
import ./record { Record, Rename, Run }

pub data Refusal { rename: Rename, reason: system.FsError }

pub data Applied {
  renamed_count: Int = 0,
  refusals: List<Refusal> = [],
  stopped_at: List<Escaped> = [],  // This has the folder, if one turned out to have its own record.
}

// Records the renames and then makes them.
pub fn apply(book: io.Folder, renames: [Rename]) -> Applied {
  // Each rename is one of those given, and is in the record that was last saved.
  claim before io.Folder.rename_new(_, from, to) { has_move(renames, from, to) }
  claim before io.Folder.rename_new(_, _, _) {
    last record.save(_, saved) returned _
      and saved.runs.last() is some(run)
      and run.renames == renames
  }

  // Every save keeps the earlier runs, and each rename that has been made or may have been.
  claim record.load.calls.size <= 1
  claim before record.save(_, saved) {
    last record.load returned loaded
      and loaded.runs.is_prefix_of(saved.runs)
      and has_all_made(if saved.runs.get(loaded.runs.size) is some(run) { run.renames } else { [] })
  }

  // No rename is left out, unless its folder can't be locked, or one on the way has a record.
  claim if succeeds {
    (every rename in renames { was_tried(rename) or was_shut_out(rename) })
      or any Locks.move_to returned access { access is :has_record(_) }
  }

  var history = record.load(book)

  // A run that was killed may have left these paths unsynced, and the record relies on them.
  sync_folders(book, renames)
  history.runs.push(Run { renames })
  record.save(book, history)

  // Going backward renames what's in a folder while the folder still has its old path.
  var applied = Applied {}, made = List<Rename>(), locks = Locks.new()
  for rename in reverse renames {
    invariant has_all_made(made)

    match locks.move_to(book, rename.folder) {
      :granted => {}
      :refused(reason) => {
        applied.refusals.push(Refusal { rename, reason })
        continue
      }
      :has_record(folder) => {
        applied.stopped_at.push(folder)
        break
      }
    }

    book.rename_new(Str(rename.old_path()), Str(rename.new_path()), durable: false) catch e {
      applied.refusals.push(Refusal { rename, reason: e.reason })

      // After `other`, the rename may have been made, so it stays in the record.
      if e.reason is :other { made.push(rename) }
      continue
    }

    applied.renamed_count += 1
    made.push(rename)
  }

  locks.release(book)

  // An undo mustn't take someone else's file for one that was renamed.
  if made.size < renames.size {
    _ = history.runs.pop()
    if not made.is_empty() { history.runs.push(Run { renames: made.reversed() }) }
    record.save(book, history)
  }

  applied
}

spec fn has_all_made(renames: [Rename]) -> Bool {
  (every io.Folder.rename_new(_, from, to) returned _ { has_move(renames, from, to) })
    and every io.Folder.rename_new(_, from, to) failed e {
      e.reason is not :other or has_move(renames, from, to)
    }
}

spec fn has_move(renames: [Rename], from: Str, to: Str) -> Bool {
  any rename in renames { moves(rename, from, to) }
}

spec fn moves(rename: Rename, from: Str, to: Str) -> Bool {
  opaque
  from == Str(rename.old_path()) and to == Str(rename.new_path())
}

spec fn was_tried(rename: Rename) -> Bool {
  io.Folder.rename_new(from: Str(rename.old_path()), to: Str(rename.new_path())) called
}

spec fn was_shut_out(rename: Rename) -> Bool {
  any Locks.move_to(_, _, folder) returned access {
    folder == rename.folder and access is :refused(_)
  }
}

pub data Undone {
  restored_count: Int = 0,
  skipped: List<Rename> = [],
  refusals: List<Refusal> = [],    // These stay in the record, for another try.
  stopped_at: List<Escaped> = [],  // These folders have their own records, which are undone first.
}

pub fn Undone.is_held_up(self) -> Bool { not @refusals.is_empty() or not @stopped_at.is_empty() }

// Gives the old names back, from the newest run to the oldest. It's safe to repeat after a crash.
//
// It stops at a run that it can't wholly undo, since the older runs' paths may depend on that one.
// `skips_missing` gives up on a file that has neither name, so that it doesn't stop there.
pub fn undo(book: io.Folder, skips_missing: Bool) -> Undone {
  // A rename leaves the record only once its old name is back, or it has been skipped.
  claim record.load.calls.size <= 1
  claim before record.save(_, saved) {
    last record.load returned loaded and keeps_what_is_owed(loaded, saved, skips_missing)
  }

  // Two runs may have the same rename, so this says too that each run has a turn of its own.
  claim before record.save(_, saved) {
    last record.load returned loaded
      and loaded.runs[..max(loaded.runs.size - undo_run.calls.size, 0)].is_prefix_of(saved.runs)
  }

  // It only reverses what's in the record.
  claim before io.Folder.rename_new(_, from, to) {
    last record.load returned loaded and any run in loaded.runs {
      any rename in run.renames {
        from == Str(rename.new_path()) and to == Str(rename.old_path())
      }
    }
  }

  var undone = Undone { stopped_at: record.find_inner(book) }
  if not undone.stopped_at.is_empty() { return undone }

  var history = record.load(book)
  spec at_first = history
  loop {
    invariant history.runs.is_prefix_of(at_first.runs)
    invariant history.runs.size + undo_run.calls.size == at_first.runs.size
    invariant keeps_what_is_owed(at_first, history, skips_missing)

    if history.runs.pop() is some(run) {
      left = undo_run(book, run, skips_missing, edit undone)
      if not left.is_empty() { history.runs.push(Run { renames: left }) }
    }

    record.save(book, history)
    if history.runs.is_empty() or undone.is_held_up() { return undone }
  }
}

spec fn keeps_what_is_owed(loaded: Record, saved: Record, skips_missing: Bool) -> Bool {
  every index, run in loaded.runs {
    every rename in run.renames {
      is_recorded(saved, index, rename) or is_settled(rename, skips_missing)
    }
  }
}

spec fn is_recorded(saved: Record, run: Int, rename: Rename) -> Bool {
  0 <= run < saved.runs.size and saved.runs[run].renames.has(rename)
}

spec fn is_settled(rename: Rename, skips_missing: Bool) -> Bool {
  is_back(rename) or (skips_missing and was_missing(rename))
}

// Either the file or a folder on the way to it wasn't there.
spec fn was_missing(rename: Rename) -> Bool {
  (any restore(_, tried) failed e { tried == rename and e.reason is :missing })
    or any Locks.move_to(_, _, folder) returned access {
      folder == rename.folder and access is :refused(:missing)
    }
}

spec fn is_back(rename: Rename) -> Bool {
  io.Folder.rename_new(from: Str(rename.new_path()), to: Str(rename.old_path())) returned _
    or (io.Folder.exists(path: Str(rename.old_path())) returned true
      and io.Folder.exists(path: Str(rename.new_path())) returned false)
}

// Returns the renames that are still to be undone. The others are durably undone, or skipped.
fn undo_run(book: io.Folder, run: Run, skips_missing: Bool, edit undone: Undone) -> List<Rename> {
  claim if succeeds {
    every rename in run.renames { result.has(rename) or is_settled(rename, skips_missing) }
  }

  claim if succeeds and not result.is_empty() { undone.is_held_up() }

  var left = List<Rename>(), refused_paths = Set<Escaped>(), locks = Locks.new()
  for index, rename in run.renames {
    invariant if undone.refusals.is_empty() { left.is_empty() and refused_paths.is_empty() }
    invariant every earlier in run.renames[..index] {
      left.has(earlier) or is_settled(earlier, skips_missing)
    }

    // If a folder didn't get its old name back, that path may lead into someone else's folder.
    if way_to(rename.folder).any(path => refused_paths.has(path)) {
      left.push(rename)
      continue
    }

    attempt: Attempt = match locks.move_to(book, rename.folder) {
      :granted => restore(book, rename) catch e { :refused(e.reason) }
      :refused(reason) => :refused(reason)  // A folder that doesn't open may hide a record.
      :has_record(folder) => {
        undone.stopped_at.push(folder)
        left.extend(run.renames[index..])
        break
      }
    }

    match attempt {
      :restored => undone.restored_count += 1
      :back_already => {}
      :refused(:missing) if skips_missing => undone.skipped.push(rename)
      :refused(reason) => {
        undone.refusals.push(Refusal { rename, reason })
        refused_paths.add(rename.old_path())
        left.push(rename)
      }
    }
  }

  // This syncs even the names that were back already, since a killed undo may not have.
  locks.release(book)
  left
}

// After a crash, a file may have its old name already.
type Attempt = restored | back_already | refused(system.FsError)

fn restore(book: io.Folder, rename: Rename) -> Attempt {
  (from, to) = (Text(rename.new_path()), Text(rename.old_path()))
  if not book.exists(from) and book.exists(to) { return :back_already }
  book.rename_new(from, to, durable: false)
  :restored
}

// Makes the names durable in each rename's folder, and in the folders above it.
fn sync_folders(book: io.Folder, renames: [Rename]) {
  book.sync()
  var folders = Set<Escaped>()
  for rename in renames { folders.extend(way_to(rename.folder)) }
  for folder in folders { book.sync(Str(folder)) }
}
