// Names and paths inside the book. A path is relative to the book's folder, whose own path is "".
import system

// A name or a path as io.Folder spells it, with an escape for each byte that isn't UTF-8. The names
// in a plan have no escapes, and are plain Text, so neither can be taken for the other.
pub type Escaped = distinct Text

pub fn escape(raw: [u8]) -> Escaped { Escaped(system.decode_file_name(raw)) }

// Returns the bytes that are stored on the disk.
pub fn Escaped.raw(self) -> List<u8> {
  // The claims about what's planned and shown rest on this.
  claim result == system.raw_name_bytes(Str(self))

  system.raw_name_bytes(Str(self))
}

pub spec fn stands_for(escaped: Escaped, raw: [u8]) -> Bool {
  Str(escaped).bytes == system.escaped_name(raw) and escaped.raw() == raw
}

pub fn join(folder: Escaped, name: Escaped) -> Escaped {
  if folder == "" { name } else { Escaped("{folder}/{name}") }
}

// Returns the folders inside the book on the way to `folder`, from the top down to that one.
pub fn way_to(folder: Escaped) -> List<Escaped> {
  if folder == "" { return [] }
  var paths = List<Escaped>(), path: Escaped = ""
  for name in Str(folder).split('/') {
    path = join(path, Escaped(name))
    paths.push(path)
  }

  paths
}
