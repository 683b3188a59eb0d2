// Finds the paths that will be too long for Windows once the plan has been carried out.
import ./book_paths { Escaped, join }
import ./length { Maximum }
import ./record { Rename }

// In `paths`, each folder comes before what's inside it. The result is in byte order, and leaves
// out a path that isn't UTF-8.
pub fn find(paths: [Escaped], renames: [Rename], maximum: Maximum) -> List<Text> {
  after_renames(paths, renames).filter_map(path => text_if_long(path, maximum)).sorted()
}

fn text_if_long(path: Escaped, maximum: Maximum) -> Text? {
  text = try path.raw().into_text()
  if text.utf16_size() > maximum { text } else { none }
}

fn after_renames(paths: [Escaped], renames: [Rename]) -> List<Escaped> {
  new_names = Map.of(renames, rename => (rename.old_path(), Escaped(rename.new_name)))
  var planned = Map<Escaped, Escaped>()
  for path in paths {
    planned[path] = if Str(path).cut_last('/') is (folder, some(name)) {
      above = planned.get(Escaped(folder)) else panic("a folder comes before what's inside it")
      join(above, new_names.get(path) else Escaped(name))
    } else {
      new_names.get(path) else path
    }
  }

  planned.values()
}
