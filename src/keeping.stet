// Finds what the paths that the editor gave to --keep stand for. It changes nothing.
//
// Names are looked up in their folder's listing, and never by asking the disk for what was typed.
// So case matters on any disk, and a path can't lead out of the book.
import io
import system
import ./book_paths { Escaped, join }
import ./record
import ./spelling { compose }

pub data BadPath { given: Escaped, problem: Problem }
pub type Problem = no_match(name: Text) | several(name: Text) | own_name | unreadable(io.Error)

pub BadPath is Shown {
  fn text(self) -> LogLine {
    why: LogLine = match @problem {
      :no_match(name) => "no name matches {name}"
      :several(name) => "several names differ from {name} only in how their accents are stored"
      :own_name => "the undo record's names are the program's own"
      :unreadable(cause) => "{cause}"
    }

    // Quoting the path would cut a long one short.
    "can't keep {system.unquoted_line(Str(@given))}: {why}"
  }
}

// The names in a folder, grouped by how they're spelled once composed. They keep their escapes,
// since a name on the command line has the same ones.
type Spellings = Map<Text, List<Text>>

// Returns the path that each given one means, and those of the folders on the way to it.
pub fn find(book: io.Folder, given_paths: [Escaped]) -> Set<Escaped> {
  var kept = Set<Escaped>(), folders = Map<Escaped, Spellings>()
  for given in given_paths {
    var path: Escaped = ""
    for typed in Str(given).trim_prefix("./").trim_suffix("/").split('/') {
      edit spellings = folders.get_or_insert_by(path, () => spellings_in(book, path)) catch cause {
        fail BadPath { given, problem: :unreadable(cause) }
      }

      name = match_name(typed, spellings) catch problem { fail BadPath { given, problem } }
      path = join(path, Escaped(name))
      kept.add(path)
    }
  }

  kept
}

fn spellings_in(book: io.Folder, folder: Escaped) -> Spellings {
  book.list_names(Str(folder)).group_by(name => compose(name))
}

fn match_name(typed: Str, spellings: Spellings) -> Text {
  // A fix replaces its record and deletes any draft, so it can't promise to leave them alone.
  if record.own_names.has(typed) { fail Problem.own_name }

  alike = spellings.get(compose(typed)) else fail Problem.no_match(typed)
  if alike.has(typed) { return typed }
  [only] = alike else fail Problem.several(typed)
  only
}
