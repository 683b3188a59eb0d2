// Generated names, and references to compare keys and cuts with.
import unicode

// Limits are drawn from a range near the length of a test's names, so that some fit and some don't.
pub type LimitUpTo10 = Int where 1 <= it <= 10
pub type LimitUpTo16 = Int where 1 <= it <= 16
pub type LimitUpTo24 = Int where 1 <= it <= 24

// There are few pieces, so that generated names often clash.
pub table Piece | text: Str {
  a             | "a"
  capital_a     | "A"
  a_acute       | "á"
  a_grave       | "À"
  e_two_marks   | "ệ"
  o             | "o"
  d_stroke      | "Đ"
  acute         | "\u{301}"
  dot_below     | "\u{323}"
  circumflex    | "\u{302}"
  horn          | "\u{31b}"
  diaeresis     | "\u{308}"
  sharp_s       | "ß"
  space         | " "
  dot           | "."
  number        | "_2"
  extension     | ".txt"
}

pub type DrawnName = List<Piece> where 1 <= it.size <= 3
pub type LongerDrawnName = List<Piece> where 1 <= it.size <= 4

pub fn text(pieces: [Piece]) -> Text { pieces.map(piece => piece.text).join("") }

// This is Unicode's definition of a canonical caseless match. It doesn't use the program's table.
pub fn unicode_key(name: Str) -> Text { unicode.nfd(unicode.fold_full(unicode.nfd(name))) }

// Writes 0 for each letter of a Roman number, which the owner says counts as a run of digits.
fn with_roman_as_digits(title: Str) -> List<u8> {
  openers = " .-_"
  closers = " !\"#$%&'()*+,-./:;<=>?@[\\]^_`\{|}~"
  padded = " {title} "
  var bytes = copy title.bytes
  for from in 0..title.size {
    for to in from + 1..=title.size {
      if not "IVX".bytes.has(title[to - 1]) { break }
      if openers.bytes.has(padded[from]) and closers.bytes.has(padded[to + 1]) {
        for at in from..to { bytes[at] = '0' }
      }
    }
  }

  bytes
}

// This follows the owner's words, and tries every ending in turn.
pub fn serial(title: Str) -> Text {
  digits = with_roman_as_digits(title)
  if digits.last() is not some('0'..='9') { return "" }
  endings = List.filled_by(title.size, at => digits[at..].utf8_lossy())
  longest = endings.filter(ending => ending.bytes.all(byte => "0123456789 .-_".bytes.has(byte)))[0]
  title.last_bytes(longest.size)
}

// Returns all that a title with these letters may be cut to, from the shortest to the whole title.
pub fn shortenings(letters: [Text]) -> List<Text> {
  title = letters.join("")
  ending = serial(title)
  digits = with_roman_as_digits(title)
  var found = List<Text>()
  for count in 1..letters.size - ending.size {
    start = letters[..count].join("")
    if start.ends_with(" ") or start.ends_with(".") { continue }
    if digits_meet(digits[..start.size], digits[start.size..]) { continue }
    if digits_meet(digits[..start.size], digits.last_items(ending.size)) { continue }
    found.push(start + ending)
  }

  found + [title]
}

fn digits_meet(left: [u8], right: [u8]) -> Bool {
  left.last() is some('0'..='9') and right.first() is some('0'..='9')
}

// Names made of these are often unfit for Windows, in each way.
pub table Awkward | text: Str {
  letter          | "a"
  capital         | "A"
  tone            | "\u{301}"
  digit           | "1"
  space           | " "
  dot             | "."
  question        | "?"
  quote           | "\""
  tab             | "\t"
  hyphen          | "-"
  underscore      | "_"
  device          | "con"
  printer         | "LPT"
  picture         | "📖"
  extension       | ".c"
}

pub type AwkwardName = List<Awkward> where 1 <= it.size <= 3
pub type LongerAwkwardName = List<Awkward> where 1 <= it.size <= 5

pub fn awkward_text(pieces: [Awkward]) -> Text { pieces.map(piece => piece.text).join("") }

pub fn windows_key(name: Str) -> Text { without_closing(unicode_key(name)) }

fn without_closing(name: Str) -> Text {
  shorter = name.strip_suffix(".") else name.strip_suffix(" ") else return name
  without_closing(shorter)
}

fn is_device(name: Str) -> Bool {
  var devices: List<Text> = ["CON", "PRN", "AUX", "NUL"]
  for digit in 0..=9 { devices += ["COM{digit}", "LPT{digit}"] }
  devices.has(without_closing(name.split_text(".")[0]).upper_ascii())
}

// Writes ? for each forbidden character.
fn questioned(name: Str) -> Text {
  name.bytes.map(byte => if 0 < byte < 32 or `<>:"\|*`.has(byte) { '?' } else { byte }).utf8_lossy()
}

pub fn is_unfit(name: Str) -> Bool {
  questioned(name).has('?') or without_closing(name) != name or is_device(name)
}

// This shrinks each run that has to go to one character: * if it has a space, and else ?.
pub fn tidied(name: Str) -> Text {
  var text = questioned(name)
  for _ in 0..name.size {
    text = text.replace("??", "?")
    for pair in ["? ", " ?", "* ", " *", "*?", "?*", "**"] { text = text.replace(pair, "*") }
  }

  text = text.trim_chars(ascii_set("?*")).replace("?.", ".").replace("*.", ".")
  text = without_closing(text.replace("?", "-").replace("*", " "))
  if text == "" or is_device(text) or (text[0] == '.' and name[0] != '.') {
    "_{text}"
  } else {
    text
  }
}
