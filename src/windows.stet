// The names that Windows can't store, and how to tidy them.
part proofs/windows

const dot_or_space = ascii_set(". ")

// A name is unfit if it has any of these. The report gives them in this order.
pub table Flaw | reason: Str {
  forbidden    | "forbidden character"
  closing      | "closing dot or space"
  reserved     | "reserved name"
}

pub fn Flaw.is_in(self, name: Str) -> Bool {
  match self {
    :forbidden => name.bytes.any(byte => is_forbidden(byte))
    :closing => name.bytes.last() is some('.' | ' ')
    :reserved => is_reserved(name)
  }
}

pub fn is_fit(name: Str) -> Bool {
  claim result == (has_fit_characters(name) and not is_reserved(name))

  not Flaw.all.any(flaw => flaw.is_in(name))
}

fn is_forbidden(byte: u8) -> Bool {
  byte is '<' | '>' | ':' | '"' | '\\' | '|' | '?' | '*' | 0x01..=0x1f
}

// Windows reserves these names for devices, whatever their extension.
pub fn is_reserved(name: Str) -> Bool {
  word = name.cut('.').0.trim_end_chars(" ")
  match word.size {
    3 => word.lower_ascii() is "con" | "prn" | "aux" | "nul"
    4 => word[3].is_digit() and word[..3].lower_ascii() is "com" | "lpt"
    else => false
  }
}

// Returns true if the name is reserved, or would be without the tabs and line breaks that close its
// part before any dot. The editor can't see the difference, so a cut avoids making either.
pub fn looks_reserved(name: Str) -> Bool {
  claim if is_reserved(name) { result }

  is_reserved(name.cut('.').0.trim_end())
}

pub fn unreserve(take name: Text) -> Text {
  claim not is_reserved(result)

  if is_reserved(name) { "_{name}" } else { name }
}

pub fn trim_closing(name: Str) -> Str {
  claim result.bytes.is_prefix_of(name.bytes) and result.bytes.last() is not some('.' | ' ')
  claim every byte in name.bytes[result.size..] { byte is '.' | ' ' }
  claim if has_fit_characters(name) { result == name }

  name.trim_end_chars(dot_or_space)
}

pub fn tidy(name: Str) -> Text {
  claim is_fit(result) and not result.is_empty()

  // No letter, mark or digit is dropped, and no two words or numbers are joined.
  claim words_in(result) == words_in(name)

  replaced = replace_forbidden(name)
  trimmed = trim_closing(replaced)
  proof an_ending_adds_no_word(trimmed, replaced.bytes[trimmed.size..])
  proof an_underscore_adds_no_word(trimmed)
  is_newly_hidden = trimmed.starts_with(".") and not name.starts_with(".")
  if trimmed.is_empty() or is_newly_hidden { "_{trimmed}" } else { unreserve(trimmed) }
}

// A gap is a longest run of spaces and forbidden characters, and may be empty.
fn replace_forbidden(name: Str) -> Text {
  claim has_none_forbidden(result)
  claim words_in(result) == words_in(name)

  var replaced = List<u8>(), gap_start = 0
  for at, byte in name.bytes {
    // Up to the gap, the two have the same words.
    invariant words_in(replaced) == words_in(name.bytes[..gap_start])

    if byte == ' ' or is_forbidden(byte) { continue }
    gap = name.bytes[gap_start..at]
    filling = fill_gap(gap, may_close: gap_start == 0 or byte == '.')
    proof a_filling_keeps_words(name.bytes[..gap_start], gap, replaced, filling, byte)
    replaced.extend(filling)
    replaced.push(byte)
    gap_start = at + 1
  }

  ending = fill_gap(name.bytes[gap_start..], may_close: true)
  proof an_ending_adds_no_word(name.bytes[..gap_start], name.bytes[gap_start..])
  proof an_ending_adds_no_word(replaced, ending)
  replaced.extend(ending)
  replaced.into_text() else panic("only ASCII characters were replaced")
}

fn fill_gap(gap: [u8], may_close: Bool) -> [u8] {
  proved require is_gap(gap)
  claim every byte in result { byte is ' ' | '-' }
  claim if gap.is_empty() { result.is_empty() } else { may_close or not result.is_empty() }

  if not gap.any(byte => is_forbidden(byte)) { return gap }
  if may_close { "".bytes } else if gap.has(' ') { " ".bytes } else { "-".bytes }
}

pub spec fn has_fit_characters(name: [u8]) -> Bool {
  has_none_forbidden(name) and (name.is_empty() or name[name.size - 1] is not '.' | ' ')
}

spec fn has_none_forbidden(name: [u8]) -> Bool {
  every byte in name {
    not (1 <= byte < 32) and byte is not '"' | '*' | ':' | '<' | '>' | '?' | '\\' | '|'
  }
}

spec fn is_gap(text: [u8]) -> Bool {
  every byte in text { byte == ' ' or is_forbidden(byte) }
}

// Returns the words and numbers of the text, with a space before each.
spec fn words_in(text: [u8]) -> [u8] {
  last = text.last() else return []
  before = text[..text.size - 1]
  if not is_in_word(last) { return words_in(before) }
  words_in(before) + if ends_in_word(before) { [last] } else { [' ', last] }
}

spec fn ends_in_word(text: [u8]) -> Bool { text.size > 0 and is_in_word(text[text.size - 1]) }

// Every character that isn't ASCII counts, and so every accented letter and every mark does.
spec fn is_in_word(byte: u8) -> Bool { byte is '0'..='9' | 'A'..='Z' | 'a'..='z' | 0x80..=0xff }
