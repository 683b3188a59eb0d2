// The names that Windows can't store.

// Windows takes these names for devices, whatever their extension.
pub fn is_reserved(name: Str) -> Bool {
  word = name.cut('.').0.trim_end_chars(" ")
  match word.size {
    3 => word.lower_ascii() is "con" | "prn" | "aux" | "nul"
    4 => word[3].is_digit() and word[..3].lower_ascii() is "com" | "lpt"
    else => false
  }
}

pub fn unreserve(take name: Text) -> Text {
  claim not is_reserved(result)

  if is_reserved(name) { "_{name}" } else { name }
}
