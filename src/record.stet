// The undo record, which is a hidden file in the book's folder.
import io
import json { Json }
import ./book_paths { Escaped, join }

pub const file_name = ".vnclash-undo"
const draft_name = ".vnclash-undo.new"
pub const own_names: List<Text> = [file_name, draft_name]

pub type Name = Escaped where is_name(Str(it)), "must be one name"

pub type FolderPath = Escaped
  where it == "" or Str(it).split('/').all(name => is_name(name)), "must be inside the folder"

fn is_name(text: Str) -> Bool { text is not "" | "." | ".." and not text.has('/') }

// `folder` is the path that the folder had before its run began.
pub data Rename { folder: FolderPath, old_name: Name, new_name: Name }

// The renames of one `fix`, with a folder's before those inside it. They're recorded before any is
// made, so after a crash some may not have been.
pub data Run { renames: List<Rename> }

// The oldest run comes first.
pub data Record { runs: List<Run> = [] }
pub Record is Json { is_saved = true }

pub data Damaged { path: Text, cause: json.Error }

pub Damaged is Shown {
  fn text(self) -> LogLine { "the undo record {@path} can't be understood: {@cause}" }
}

pub fn Rename.old_path(self) -> Escaped { join(@folder, @old_name) }
pub fn Rename.new_path(self) -> Escaped { join(@folder, @new_name) }

pub fn load(book: io.Folder) -> Record {
  // It's what the file says. Only a missing file is taken for an empty record.
  claim if succeeds {
    (any io.Folder.read(_, path, _) returned saved {
      path == file_name and json.decode_saved<Record>(saved) == result
    })
      or any io.Folder.read(_, path, _) failed e {
        path == file_name and e.reason is :missing and result.runs.is_empty()
      }
  }

  saved = book.read(file_name) catch io.Error { reason: :missing, .. } { return Record {} }
  json.decode_saved<Record>(saved) catch cause {
    fail Damaged { path: book.name_of(file_name), cause }
  }
}

// Replaces the record whole, and durably. An empty record leaves no file. The draft has a fixed
// name, so that one which a crash has left is cleared away and doesn't go to the printer.
pub fn save(book: io.Folder, record: Record) {
  // Only the record and its draft are written or removed.
  claim before io.Folder.remove(_, path) { path == file_name or path == draft_name }
  claim before io.Folder.stage(_, _, _, at) { at == draft_name }
  claim before io.Folder.rename(_, from, to) { from == draft_name and to == file_name }
  claim never uses files except [io.Folder.remove, io.Folder.stage, io.Folder.rename]

  // A record that has runs is never removed. It's replaced by a draft that has all of them.
  claim before io.Folder.remove(_, path) { path != file_name or record.runs.is_empty() }
  claim before io.Folder.rename(_, _, _, durable) {
    durable
      and last io.Folder.stage(data: draft, durable: true) returned _
      and json.means_as_saved(draft, record)
  }

  claim if succeeds and not record.runs.is_empty() { io.Folder.rename returned _ }

  if record.runs.is_empty() { return remove(book) }
  book.remove(draft_name)
  book.stage(file_name, json.pretty(json.encode(record)) + "\n", at: draft_name)
  book.rename(draft_name, file_name)
}

pub fn remove(book: io.Folder) {
  claim before io.Folder.remove(_, path) { path == file_name or path == draft_name }
  claim never uses files except [io.Folder.remove]

  book.remove(file_name)
  book.remove(draft_name)
}

// A draft counts as its folder's record too. A folder or a link with one of their names doesn't.
fn counts_as_record(name: Str, stat: io.Stat) -> Bool { stat.kind is :file and own_names.has(name) }

// Returns true if the folder has its own record.
pub fn is_in(folder: io.Folder) -> Bool {
  own_names.any(name => folder.stat(name) is some(stat) and counts_as_record(name, stat))
}

// Returns the folders below the book's that were fixed by themselves, and so have their own record.
// It passes over a folder that the editor may not open, such as lost+found.
pub fn find_inner(book: io.Folder) -> List<Escaped> {
  entries = book.walk(enter: _ => true, on_failure: (_, e) => {
    if e.reason is not :denied | :missing { fail e }
  })

  var folders = Set<Escaped>()
  for entry in entries {
    (folder, some(name)) = entry.name.cut_last('/') else continue
    if counts_as_record(name, entry.stat) { folders.add(Escaped(folder)) }
  }

  folders.keys()
}
