// Reads a printed report, as the editor would.
import codec

// Returns the bytes that each pair of quotes in the line stands for.
pub fn quoted_names(line: Str) -> List<List<u8>> {
  var names = List<List<u8>>(), name = List<u8>(), is_inside = false, at = 0
  while at < line.size {
    if line[at] == '"' {
      if is_inside { names.push(name) }
      name.clear()
      is_inside = not is_inside
    } else if line.bytes[at..].starts_with(`\x`) {
      name.append(codec.from_hex(line[at + 2..at + 4]) else panic("a bad escape in {line}"))
      at += 3
    } else {
      if line[at] == '\\' { at += 1 }
      name.push(line[at])
    }

    at += 1
  }

  names
}

// Returns the new name that the report shows for each old path, which starts with "./".
pub fn shown_renames(report: Str) -> Map<Text, Text> {
  var renames = Map<Text, Text>(), folder = ""
  for line in report.lines() {
    names = quoted_names(line).map(name => name.utf8_lossy())
    if ["Clash", "Too long", "Not for Windows"].any(problem => line.starts_with("{problem} in ")) {
      folder = if names[0] == "." { "." } else { "./{names[0]}" }
    } else if line.starts_with("  rename  ") {
      renames["{folder}/{names[0]}"] = names[1]
    }
  }

  renames
}
