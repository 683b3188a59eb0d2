// What the editor asks of a book's names.
import ./book_paths { Escaped }
import ./length { Limit }
import ./spelling
import ./windows

// Windows allows a little more, but the printer's own folders take some of the room.
pub const default_path_limit = 200

pub data Rules {
  limit: Limit = Limit {},
  is_for_windows: Bool = false,
  path_limit: length.Maximum = default_path_limit,  // This only applies for Windows.
  keep: List<Escaped> = [],                         // These paths are as the editor typed them.
}

// A name that's allowed may stay, unless it clashes.
pub fn Rules.allows(self, name: Str) -> Bool {
  // The claims about the plan rest on this.
  claim result == (@limit.allows(name) and (windows.is_fit(name) or not @is_for_windows))

  @limit.allows(name) and not @finds_unfit(name)
}

pub fn Rules.finds_unfit(self, name: Str) -> Bool { @is_for_windows and not windows.is_fit(name) }

// Two names clash if they have the same key.
pub fn Rules.key(self, name: Str) -> Text {
  // What's proved of tones holds for Windows too, once closing dots and spaces are gone.
  claim if not @finds_unfit(name) { result == spelling.clash_key(name) }
  claim if @is_for_windows { result == spelling.clash_key(windows.trim_closing(name)) }

  spelling.clash_key(if @is_for_windows { windows.trim_closing(name) } else { name })
}

// Returns what a name that has to change starts from, before any cut or number.
pub fn Rules.tidy(self, name: Str) -> Text {
  claim not @finds_unfit(result) and not windows.is_reserved(result)

  // The claims about new names rest on this. Without --windows, only a reserved name is altered.
  claim if @is_for_windows {
    result == windows.tidy(spelling.compose(name))
  } else if windows.is_reserved(spelling.compose(name)) {
    result.bytes == ['_'] + spelling.compose(name).bytes
  } else {
    result == spelling.compose(name)
  }

  composed = spelling.compose(name)
  if @is_for_windows { windows.tidy(composed) } else { windows.unreserve(composed) }
}
