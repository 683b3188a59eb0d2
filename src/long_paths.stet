// Finds the paths that will be too long for Windows once the plan has been carried out.
import system
import ./book_paths { join }
import ./length { Maximum }
import ./record { Rename }

// `paths` are spelled as io.Folder spells them, with each folder before what's inside it. The
// result is in byte order, has no escapes, and leaves out a path that isn't UTF-8.
pub fn find(paths: [Text], renames: [Rename], maximum: Maximum) -> List<Text> {
  after_renames(paths, renames).filter_map(path => text_if_long(path, maximum)).sorted()
}

fn text_if_long(path: Str, maximum: Maximum) -> Text? {
  text = try system.raw_name_bytes(path).into_text()
  if text.utf16_size() > maximum { text } else { none }
}

fn after_renames(paths: [Text], renames: [Rename]) -> List<Text> {
  new_names = Map.of(renames, rename => (rename.old_path(), Text(rename.new_name)))
  var planned = Map<Text, Text>()
  for path in paths {
    planned[path] = if path.cut_last('/') is (folder, some(name)) {
      above = planned.get(folder) else panic("a folder comes before what's inside it")
      join(above, new_names.get(path) else name)
    } else {
      new_names.get(path) else path
    }
  }

  planned.values()
}
