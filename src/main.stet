import cli
import error
import io
import system
import ./book_paths { Escaped, join }
import ./length { Limit }
import ./locking
import ./record
import ./renaming
import ./report
import ./rules { Rules, default_path_limit }
import ./spelling
import ./survey { Survey }

// Apart from its own record, the program changes files only by a rename that refuses to replace.
claim never uses files except [
  files.read,
  io.Folder.open_to_edit,
  io.Folder.lock,
  io.Folder.sync,
  io.Folder.rename_new,
  record.save,
  record.remove,
]

// No command can go round the claims on these functions.
claim never uses io.Folder.rename_new except [renaming.apply, renaming.undo]
claim never uses renaming.apply except [fix]
claim never uses record.save except [renaming.apply, renaming.undo]
claim never uses record.remove except [record.save, forget]

// Neither command starts on a folder while one inside it has its own record. So an inner record is
// always the newer, and is undone first.
claim before io.Folder.rename_new(_, _, _) { has_found_no_inner_record() }
claim before record.save(_, _) { has_found_no_inner_record() }

// One may appear after that search, so each rename also needs the locks on the way to its folder.
claim before io.Folder.rename_new(_, from, _) {
  last locking.Locks.move_to(_, _, folder) returned :granted
    and any name: record.Name { from == Str(join(folder, name)) }
}

spec fn has_found_no_inner_record() -> Bool {
  last record.find_inner returned folders and folders.is_empty()
}

// Between the answer and any change, the path that was given is found to lead to the same folder.
claim before ask_approval(_) { leads_to never called }
claim before renaming.apply(_, _) { last leads_to returned true }

// Finds filenames that would clash or be too long on another computer, and renames them safely.
type Command =
  // report problems and propose renames, changing nothing
  | check(folder: cli.File, RuleOptions)
  // propose the renames, and make them if you approve
  | fix(folder: cli.File, RuleOptions, FixOptions)
  // give back every name that fix has changed
  | undo(folder: cli.File, UndoOptions)
  // keep the new names, and delete the undo record
  | forget(folder: cli.File, ForgetOptions)

data RuleOptions {
  limit: length.Maximum?,       // the greatest length of a name
  unit: length.Unit = :bytes,   // what the limit counts
  windows: Bool,                // also find what Windows can't store
  path_limit: length.Maximum?,  // with --windows, the greatest length of a path, in place of 200
  keep: List<cli.AnyText>,      // never rename this path, written from inside the folder
} where windows or path_limit is none, "--path-limit needs --windows"

data FixOptions {
  yes: Bool,  // approve the renames without being asked
}

data UndoOptions {
  skip_missing: Bool,  // give up on files that have been deleted or moved since
}

data ForgetOptions {
  yes: Bool,  // delete the record without being asked
}

Command is cli.Cli

RuleOptions is cli.Cli {
  limit as "-l --limit N", unit as "--unit", path_limit as "--path-limit N", keep as "--keep PATH"
}

FixOptions is cli.Cli { yes as "-y --yes" }
UndoOptions is cli.Cli
ForgetOptions is cli.Cli { yes as "-y --yes" }

fn RuleOptions.rules(self) -> Rules {
  Rules {
    limit: Limit { maximum: @limit, unit: @unit },
    is_for_windows: @windows,
    path_limit: @path_limit else default_path_limit,
    keep: @keep.map(path => Escaped(path.text())),
  }
}

table Outcome   | exit_code: u8 {
  all_well      | 0
  problems_left | 1
}

data Interrupted { cause: io.Error }

Interrupted is Shown {
  fn text(self) -> LogLine {
    "{@cause}. If any names have changed, `vnclash undo` puts them back"
  }
}

fn outcome_of(found: Survey) -> Outcome {
  if found.is_clean() { :all_well } else { :problems_left }
}

spec fn has_printed_survey(rules: Rules) -> Bool {
  any survey.of(_, used) returned found {
    used == rules and io.write_stdout(report.of(found, rules).bytes) returned _
  }
}

fn check(folder: Path, rules: Rules) -> Outcome {
  claim never uses files except [files.read, io.Folder.lock]
  claim if succeeds { has_printed_survey(rules) }

  found = survey_between_changes(io.Folder.open_to_read(folder), rules)
  io.write_stdout(report.of(found, rules))
  outcome_of(found)
}

fn fix(folder: Path, rules: Rules, is_preapproved: Bool) -> Outcome {
  // Nothing is renamed or recorded until the plan has been printed and approved.
  claim before renaming.apply(_, _) {
    io.write_stdout returned _ and (is_preapproved or last ask_approval returned true)
  }

  // The renames are those of the survey that was reported.
  claim before renaming.apply(_, made) {
    any report.of(found, _) returned _ { made == found.renames() }
  }

  // They're also those of the latest survey, with the editor's rules.
  claim before renaming.apply(_, made) {
    last survey.of(_, used) returned found and used == rules and made == found.renames()
  }

  // None of them moves a path that was found for --keep.
  claim before renaming.apply(_, made) {
    last survey.of(_, _) returned found
      and every rename in made { not survey.moves_any(rename, found.kept_paths) }
  }

  // Each of them is in a text that has been printed, and the question comes after that text.
  claim before renaming.apply(_, made) {
    any io.write_stdout(text) returned _ {
      every rename in made { report.shows(text, rename, rules) }
    }
  }

  claim before ask_approval(_) { has_printed_survey(rules) and has_found_no_inner_record() }

  claim never uses files except [files.read, io.Folder.open_to_edit, io.Folder.lock, renaming.apply]

  book = io.Folder.open_to_edit(folder)
  shown = survey_between_changes(book, rules)
  io.write_stdout(report.of(shown, rules))
  renames = shown.renames()
  if renames.is_empty() { return outcome_of(shown) }
  if not is_preapproved {
    inner_records = record.find_inner(book)
    if not inner_records.is_empty() { return rename_nothing(inner_records) }
    if not ask_approval("Make these renames?") { return rename_nothing() }
  }

  // The editor may have taken a long time to answer.
  _lock = lock_if_still_at(book, folder)
  latest = survey.of(book, rules)
  inner_records = record.find_inner(book)
  if not inner_records.is_empty() { return rename_nothing(inner_records) }
  if latest.renames() != renames {
    fail error.other("the folder has changed since the plan was made, so nothing was renamed")
  }

  applied = renaming.apply(book, renames) catch io.Error(cause) { fail Interrupted { cause } }
  io.write_stdout(report.of_applied(renames.size, applied))
  if not applied.stopped_at.is_empty() { return :problems_left }
  outcome = outcome_of(survey.of(book, rules))
  if outcome is :problems_left {
    io.write_stdout("Problems remain, which `vnclash check` lists.\n")
  }

  outcome
}

// `inner_records` has the folders whose own records are in the way, if that's the reason.
fn rename_nothing(inner_records: [Escaped] = []) -> Outcome {
  io.write_stdout(report.of_inner_records(inner_records, :first) + "Nothing was renamed.\n")
  :problems_left
}

fn undo(folder: Path, skips_missing: Bool) -> Outcome {
  book = io.Folder.open_to_edit(folder)
  _lock = book.lock()
  undone = renaming.undo(book, skips_missing)
  io.write_stdout(report.of_undone(undone))
  if undone.is_held_up() { :problems_left } else { :all_well }
}

fn forget(folder: Path, is_preapproved: Bool) -> Outcome {
  claim before record.remove(_) { is_preapproved or last ask_approval returned true }
  claim before record.remove(_) { last leads_to returned true }

  book = io.Folder.open_to_edit(folder)
  if not is_preapproved and not ask_approval("Delete the undo record, and lose the old names?") {
    io.write_stdout("Nothing was deleted.\n")
    return :problems_left
  }

  _lock = lock_if_still_at(book, folder)
  record.remove(book)
  io.write_stdout("The folder has no undo record now.\n")

  // Only the book's own record is deleted, so the editor has to be told of any other.
  inner_records = record.find_inner(book)
  if inner_records.is_empty() { return :all_well }
  io.write_stdout(report.of_inner_records(inner_records, :too))
  :problems_left
}

// An open folder stays the same one wherever it's moved, but the editor approves a change to the
// one at her path. The lock comes first, since that too may take a long time.
fn lock_if_still_at(book: io.Folder, folder: Path) -> io.Lock {
  lock = book.lock()
  if not leads_to(folder, book) {
    fail error.other("the folder has changed: it was moved or replaced, so nothing was done")
  }

  lock
}

fn leads_to(folder: Path, book: io.Folder) -> Bool {
  // These are the errors for a link that now leads elsewhere, or round in a loop.
  now = io.stat(folder) catch io.Error { reason: :denied | :invalid, .. } { none }
  now is some(found) and book.stat() is some(opened) and found.is_same_file(opened)
}

fn survey_between_changes(book: io.Folder, rules: Rules) -> Survey {
  _lock = book.lock(shared: true)
  survey.of(book, rules)
}

fn ask_approval(question: Str) -> Bool {
  io.print_error("{question} [y/N]")
  line = io.read_stdin_line(system.no_limit) else return false
  answer = spelling.clash_key(line.trim().utf8_lossy())
  ["y", "yes", "c", "có"].any(word => spelling.clash_key(word) == answer)
}

fn run(command: Command) -> Outcome {
  match command {
    :check(folder, options) => check(folder.path(), options.rules())
    :fix(folder, options, approval) => fix(folder.path(), options.rules(), approval.yes)
    :undo(folder, options) => undo(folder.path(), options.skip_missing)
    :forget(folder, options) => forget(folder.path(), options.yes)
  }
}

fn main() -> u8 {
  command = cli.read<Command>("vnclash") catch e { return cli.report(e) }
  outcome = run(command) catch e { return io.report(2, "vnclash: {e}") }
  outcome.exit_code
}
