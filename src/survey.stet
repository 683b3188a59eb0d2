// Walks the book's folder, and plans the renames in each folder of it. It changes nothing.
import file_details
import io
import system
import ./book_paths { Escaped, escape, join, stands_for }
import ./keeping
import ./long_paths
import ./plan { Entry, Finding, Verdict }
import ./record { Rename }
import ./rules { Rules }

pub data FolderFindings { path: Escaped, findings: List<Finding> }
pub data Link { path: Escaped, target: Escaped? }

pub type Unreadable =
  | name(path: Escaped)  // It isn't UTF-8.
  | lost(path: Escaped)  // The disk lists it, and then says that it doesn't exist.
  | folder(path: Escaped, reason: system.FsError)

// A name in a folder. It has no `stat` if it's lost.
data Listed { name: Escaped, stat: io.Stat? }

pub data Survey {
  kept_paths: Set<Escaped> = Set(),
  name_count: Int = 0,
  folders: List<FolderFindings> = [],  // A folder comes before those inside it.
  links: List<Link> = [],
  unreadable: List<Unreadable> = [],
  long_paths: List<Text> = [],  // These are as they will be after the renames.
}

pub fn Survey.is_clean(self) -> Bool {
  @folders.is_empty() and @unreadable.is_empty() and @long_paths.is_empty()
}

pub fn Survey.renames(self) -> List<Rename> {
  // There's one rename for each new name in the findings, and there are no others.
  claim every folder in @folders {
    every finding in folder.findings {
      every verdict in finding.verdicts {
        if verdict.fate is :becomes(_) {
          any rename in result { carries_out(rename, folder.path, verdict) }
        }
      }
    }
  }

  claim every rename in result {
    any folder in @folders {
      any finding in folder.findings {
        any verdict in finding.verdicts { carries_out(rename, folder.path, verdict) }
      }
    }
  }

  claim result.size == @folders.sum(folder => {
    folder.findings.sum(finding => finding.verdicts.count(verdict => verdict.fate is :becomes(_)))
  })

  claim if @spares_kept_paths() {
    every rename in result { not moves_any(rename, @kept_paths) }
  }

  @folders.flat_map(folder => {
    folder.findings.flat_map(
      finding => finding.verdicts.filter_map(verdict => rename_for(folder.path, verdict))
    )
  })
}

pub spec fn carries_out(rename: Rename, folder: Escaped, verdict: Verdict) -> Bool {
  verdict.fate is :becomes(proposed)
    and rename.folder == folder
    and stands_for(rename.old_name, verdict.entry.name)
    and stands_for(rename.new_name, proposed)
}

pub spec fn moves_any(rename: Rename, paths: Set<Escaped>) -> Bool {
  has_path(paths, rename.folder, Str(rename.old_name))
}

fn rename_for(folder: Escaped, verdict: Verdict) -> Rename? {
  claim if result is some(rename) {
    carries_out(rename, folder, verdict)
  } else {
    verdict.fate is not :becomes(_)
  }

  :becomes(proposed) = verdict.fate else return none
  Rename { folder, old_name: escape(verdict.entry.name), new_name: escape(proposed) }
}

pub fn Survey.stuck_count(self) -> Int {
  @folders.sum(folder => {
    folder.findings.sum(finding => finding.verdicts.count(verdict => verdict.fate is :stuck))
  })
}

// Fails only if the book's own folder can't be read, or a path to keep can't be found.
pub fn of(book: io.Folder, rules: Rules) -> Survey {
  claim never uses files except [files.read]

  // It tries the book's folder, and every folder that it finds.
  claim if succeeds {
    list(folder: "") called and every list(_, folder) returned listing {
      every path in subfolders(folder, listing) { list(folder: path) called }
    }
  }

  claim if succeeds { result.tells_what_was_listed(rules) }

  // It looks up the editor's paths to keep, and gives none of them a new name.
  claim if succeeds {
    last keeping.find(_, given) returned kept
      and given == rules.keep
      and identical(kept, result.kept_paths)
  }

  claim if succeeds { result.spares_kept_paths() }

  var survey = Survey { kept_paths: keeping.find(book, rules.keep) }
  var waiting: List<Escaped> = [""], paths = List<Escaped>()
  while waiting.pop() is some(folder) {
    invariant waiting.has("") or list(folder: "") called
    invariant every list(_, parent) returned listing {
      every path in subfolders(parent, listing) { waiting.has(path) or list(folder: path) called }
    }

    invariant survey.tells_what_was_listed(rules)
    invariant survey.spares_kept_paths()

    listing = list(book, folder) catch e {
      if folder == "" { fail e }
      survey.unreadable.push(:folder(folder, e.reason))
      continue
    }

    survey.note_names(book, folder, listing)
    findings = findings_in(folder, listing, survey.kept_paths, rules)
    if not findings.is_empty() {
      survey.folders.push(FolderFindings { path: folder, findings })
    }

    if rules.is_for_windows { paths.append(paths_to_measure(folder, listing)) }
    waiting.append(subfolders(folder, listing).reversed())
  }

  if rules.is_for_windows {
    survey.long_paths = long_paths.find(paths, survey.renames(), rules.path_limit)
  }

  survey
}

// Returns the editor's names in a folder. The program's own are left out here, once and for all.
fn list(book: io.Folder, folder: Escaped) -> List<Listed> {
  claim if succeeds {
    any look_up_names returned all { result == all.filter(listed => is_checked(listed)) }
  }

  claim if succeeds {
    folder == "" or io.Folder.subfolder(path: Str(folder)) returned _
  }

  var listing = if folder == "" {
    look_up_names(book)
  } else {
    look_up_names(book.subfolder(Str(folder)))
  }

  listing.retain(listed => is_checked(listed))
  listing
}

fn is_checked(listed: Listed) -> Bool {
  // The claims about the walk rest on this, so it mustn't leave out any of the editor's names.
  claim result or Str(listed.name) is ".vnclash-undo" | ".vnclash-undo.new"

  not record.own_names.has(Str(listed.name))
}

// io.Folder.list would leave out a lost name without a word.
fn look_up_names(folder: io.Folder) -> List<Listed> {
  // It has every name that the disk lists, with what the disk says of that name.
  claim if succeeds {
    any io.Folder.list_names(_, path) returned names {
      path.is_empty() and result.map(listed => Text(listed.name)) == names
    }
  }

  claim if succeeds {
    every listed in result {
      any io.Folder.stat(_, name) returned stat { name == Str(listed.name) and stat == listed.stat }
    }
  }

  var listing = List<Listed>()
  for name in folder.list_names() {
    listing.push(Listed { name: Escaped(name), stat: folder.stat(name) })
  }

  listing
}

// The survey has the findings of each listing so far and no others, and all that couldn't be read.
spec fn Survey.tells_what_was_listed(self, rules: Rules) -> Bool {
  (every list(_, path) returned listing {
    findings = findings_in(path, listing, @kept_paths, rules)
    (findings.is_empty()
        or any folder in @folders { folder.path == path and folder.findings == findings })
      and has_unreadable_names(@unreadable, path, listing)
  })
    and (every folder in @folders {
      any list(_, path) returned listing {
        folder.path == path and folder.findings == findings_in(path, listing, @kept_paths, rules)
      }
    })
    and every list(_, path) failed e { @unreadable.has(:folder(path, e.reason)) }
}

spec fn has_unreadable_names(unreadable: [Unreadable], folder: Escaped, listing: [Listed]) -> Bool {
  every listed in listing {
    path = join(folder, listed.name)
    if not is_utf8(listed.name.raw()) {
      unreadable.has(:name(path))
    } else {
      listed.stat is not none or unreadable.has(:lost(path))
    }
  }
}

// Counts a folder's names, and notes its links and the names that can't be read.
fn Survey.note_names(edit self, book: io.Folder, folder: Escaped, listing: [Listed]) {
  claim @folders == old @folders and (old @unreadable).is_prefix_of(@unreadable)
  claim identical(@kept_paths, old @kept_paths)
  claim has_unreadable_names(@unreadable, folder, listing)

  for listed in listing {
    path = join(folder, listed.name)
    @name_count += 1
    if listed.stat?.kind == :link { @links.push(Link { path, target: link_target(book, path) }) }
    if listed.name.raw().utf8() is none {
      @unreadable.push(:name(path))
    } else if listed.stat is none {
      @unreadable.push(:lost(path))
    }
  }
}

fn subfolders(folder: Escaped, listing: [Listed]) -> List<Escaped> {
  claim every listed in listing {
    if listed.stat?.kind == :folder { result.has(join(folder, listed.name)) }
  }

  listing.filter_map(listed => if listed.stat?.kind == :folder {
    join(folder, listed.name)
  } else {
    none
  })
}

fn paths_to_measure(folder: Escaped, listing: [Listed]) -> List<Escaped> {
  listing.filter(listed => listed.stat is not none).map(listed => join(folder, listed.name))
}

fn findings_in(
  folder: Escaped,
  listing: [Listed],
  kept_paths: Set<Escaped>,
  rules: Rules,
) -> List<Finding> {
  claim spares_kept(folder, result, kept_paths)

  plan.findings(entries_in(folder, listing, kept_paths), rules, record.own_names)
}

spec fn Survey.spares_kept_paths(self) -> Bool {
  every folder in @folders { spares_kept(folder.path, folder.findings, @kept_paths) }
}

spec fn spares_kept(folder: Escaped, findings: [Finding], kept_paths: Set<Escaped>) -> Bool {
  every finding in findings {
    every verdict in finding.verdicts {
      if verdict.fate is :becomes(_) {
        not has_path(kept_paths, folder, system.escaped_name(verdict.entry.name))
      }
    }
  }
}

spec fn has_path(paths: Set<Escaped>, folder: Escaped, name: [u8]) -> Bool {
  any path in paths {
    Str(path).bytes == if folder == "" { name } else { Str(folder).bytes + ['/'] + name }
  }
}

fn is_kept(folder: Escaped, name: Str, kept_paths: Set<Escaped>) -> Bool {
  claim result == has_path(kept_paths, folder, system.escaped_name(name))

  kept_paths.has(join(folder, escape(name)))
}

fn entries_in(folder: Escaped, listing: [Listed], kept_paths: Set<Escaped>) -> List<Entry> {
  // The plan is given exactly the names that are UTF-8, byte for byte.
  claim every listed in listing {
    name = listed.name.raw()
    if is_utf8(name) {
      any entry in result { entry.name.bytes == name }
    }
  }

  claim every entry in result {
    any listed in listing { entry.name.bytes == listed.name.raw() }
  }

  claim every entry in result {
    entry.is_kept == has_path(kept_paths, folder, system.escaped_name(entry.name))
  }

  listing.filter_map(listed => {
    name = try listed.name.raw().into_text()
    Entry { name, kind: kind_of(listed.stat), is_kept: is_kept(folder, name, kept_paths) }
  })
}

fn kind_of(stat: io.Stat?) -> plan.Kind {
  match stat?.kind else :unknown {
    :folder => :folder
    :link => :link
    :file | :pipe | :socket | :char_device | :block_device | :unknown => :file
  }
}

// Returns none if the link can't be read, which the report says.
fn link_target(book: io.Folder, path: Escaped) -> Escaped? {
  target = file_details.link_target_in(book, Str(path)) catch _ { return none }
  escape(target)
}
