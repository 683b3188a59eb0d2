// Paths inside the book. They're relative to its folder, whose own path is "".

pub fn join(folder: Str, name: Str) -> Text {
  if folder.is_empty() { name } else { "{folder}/{name}" }
}

// Returns the folders inside the book on the way to `folder`, from the top down to that one.
pub fn way_to(folder: Str) -> List<Text> {
  if folder.is_empty() { return [] }
  var paths = List<Text>(), path = ""
  for name in folder.split('/') {
    path = join(path, name)
    paths.push(path)
  }

  paths
}
