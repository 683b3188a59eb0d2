// Generated books, and generated commands on the folders of a book.
import unicode
import ../samples { DrawnName, LimitUpTo10 }
import ./book { all_files }

type DrawnPath = List<DrawnName> where 1 <= it.size <= 3
pub type DrawnBook = List<DrawnPath> where it.size <= 6

// Returns the paths of a drawn book, with twins that differ in the case of one name.
pub fn paths_of(drawn: DrawnBook) -> List<Text> {
  with_twins(drawn.map(path => path.map(pieces => samples.text(pieces))), case_twins)
}

fn case_twins(names: [Text]) -> List<Text> {
  List.filled_by(names.size, index => {
    var twin = copy names
    twin[index] = unicode.upper(names[index])
    twin.join("/")
  })
}

// Each path is given as its names. Returns those of the paths and their twins that one disk can
// hold, after a file "+" that keeps the book from being empty.
pub fn with_twins(drawn: [List<Text>], twins_of: fn([Text]) -> List<Text>) -> List<Text> {
  var paths = Set<Text>()
  for names in drawn {
    if names.any(name => name is "." | "..") { continue }
    paths.add(names.join("/"))
    paths.extend(twins_of(names))
  }

  files = paths.keys().filter(path => not paths.any(other => other.starts_with("{path}/")))
  ["+"] + files.sorted()
}

pub table Place | path: Str {
  book          | "book"
  chapter       | "book/d"
  pictures      | "book/d/e"
  twin          | "book/D"
}

// A fix may have renamed the place, so this finds it by the file "+" that it holds.
pub fn Place.path_now(self) -> Text {
  markers = all_files().filter((_, contents) => "book/{contents.utf8_lossy()}" == "{@path}/+")
  markers.keys()[0].trim_suffix("/+")
}

pub type Action = fix(maximum: LimitUpTo10?) | undo(skips_missing: Bool)

pub fn Action.command_at(self, place: Place) -> Text {
  folder = place.path_now()
  match self {
    :fix(none) => "fix {folder} -y"
    :fix(some(most)) => "fix {folder} -y --limit {most}"
    :undo(false) => "undo {folder}"
    :undo(true) => "undo {folder} --skip-missing"
  }
}

pub type Fixes = List<(Place, LimitUpTo10?)> where it.size <= 3
