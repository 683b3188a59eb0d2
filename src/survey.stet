// Walks the book's folder, and plans the renames in each folder of it. It changes nothing.
//
// A path here is relative to the book's folder, which is "". It's spelled as io.Folder spells it,
// with an escape for each byte that isn't UTF-8.
import file_details
import io
import system
import ./length { Limit }
import ./plan { Entry, Finding }
import ./record { Rename }

pub data FolderFindings { path: Text, findings: List<Finding> }
pub data Link { path: Text, target: Text? }
pub type Unreadable = name(path: Text) | folder(path: Text, reason: system.FsError)

pub data Survey {
  name_count: Int = 0,
  folders: List<FolderFindings> = [],  // A folder comes before those inside it.
  links: List<Link> = [],
  unreadable: List<Unreadable> = [],
}

pub fn Survey.is_clean(self) -> Bool { @folders.is_empty() and @unreadable.is_empty() }

pub fn Survey.renames(self) -> List<Rename> {
  var renames = List<Rename>()
  for folder in @folders {
    for finding in folder.findings {
      for verdict in finding.verdicts {
        :becomes(proposed) = verdict.fate else continue
        renames.push(Rename {
          folder: folder.path,
          old_name: system.decode_file_name(verdict.entry.name),
          new_name: system.decode_file_name(proposed),
        })
      }
    }
  }

  renames
}

pub fn Survey.stuck_count(self) -> Int {
  @folders.sum(folder => {
    folder.findings.sum(finding => finding.verdicts.count(verdict => verdict.fate is :stuck))
  })
}

// Fails only if the book's own folder can't be read.
pub fn of(book: io.Folder, limit: Limit) -> Survey {
  var survey = Survey {}, waiting: List<Text> = [""]
  while waiting.pop() is some(folder) {
    listing = book.list(folder) catch e {
      if folder.is_empty() { fail e }
      survey.unreadable.push(:folder(folder, e.reason))
      continue
    }

    var entries = List<Entry>(), subfolders = List<Text>()
    for listed in listing {
      if record.own_names.has(listed.name) { continue }
      path = record.join(folder, listed.name)
      kind = kind_of(listed.stat)
      survey.name_count += 1
      if kind is :folder { subfolders.push(path) }
      if kind is :link {
        survey.links.push(Link { path, target: link_target(book, path) })
      }

      if system.raw_name_bytes(listed.name).into_text() is some(name) {
        entries.push(Entry { name, kind })
      } else {
        survey.unreadable.push(:name(path))
      }
    }

    findings = plan.findings(entries, limit, reserved: record.own_names)
    if not findings.is_empty() {
      survey.folders.push(FolderFindings { path: folder, findings })
    }

    waiting.append(subfolders.reversed())
  }

  survey
}

fn kind_of(stat: io.Stat) -> plan.Kind {
  match stat.kind {
    :folder => :folder
    :link => :link
    :file | :pipe | :socket | :char_device | :block_device | :unknown => :file
  }
}

// Returns none if the link can't be read, which the report says.
fn link_target(book: io.Folder, path: Str) -> Text? {
  target = file_details.link_target_in(book, path) catch _ { return none }
  system.decode_file_name(target)
}
