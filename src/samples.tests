// Generated names, and a reference to compare keys with.
import unicode

// There are few pieces, so that generated names often clash.
pub table Piece | text: Str {
  a             | "a"
  capital_a     | "A"
  a_acute       | "á"
  a_grave       | "À"
  e_two_marks   | "ệ"
  o             | "o"
  d_stroke      | "Đ"
  acute         | "\u{301}"
  dot_below     | "\u{323}"
  circumflex    | "\u{302}"
  horn          | "\u{31b}"
  diaeresis     | "\u{308}"
  sharp_s       | "ß"
  space         | " "
  dot           | "."
  number        | "_2"
  extension     | ".txt"
}

pub fn text(pieces: [Piece]) -> Text { pieces.map(piece => piece.text).join("") }

// This is Unicode's definition of a canonical caseless match. It doesn't use the program's table.
pub fn unicode_key(name: Str) -> Text { unicode.nfd(unicode.fold_full(unicode.nfd(name))) }
