import ./reading

table Tricky | text: Str {
  quote      | "\""
  backslash  | "\\"
  escape     | "x41"
  new_line   | "\n"
  arrow      | " -> "
  reversal   | "\u{202e}"
  tone       | "\u{301}"
}

test "any name reads back from its quoted form, which is safe to print" (
  start: List<Tricky>,
  rest: List<u8>,
) {
  name = concat([start.map(piece => piece.text).join(""), rest])
  expect reading.quoted_names(quote(name)) == [name]
  expect not quote(name).chars.any(character => character.is_unsafe_to_print() or character == '\n')
}
