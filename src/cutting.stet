// Shortens a name, keeping its serial, its extension and each of its letters and numbers whole.
import ./length { Limit }
import ./spelling

// Linux can't store a longer name, whatever the editor's limit is.
const max_stored_bytes = 255

// After a last dot, anything longer is taken for part of a title.
const max_extension_letters = 10

// These may come just before a Roman number, and between the numbers of a serial.
const separators = ascii_set(" .-_")

// These may come just after a Roman number.
const space_or_punctuation = ascii_set(" !\"#$%&'()*+,-./:;<=>?@[\\]^_`\{|}~")

// A tidied name. Only the stem is ever cut.
pub type Parts {
  pub readonly stem: Text,
  pub readonly serial: Text,  // such as " 3.12" in "Hình 3.12.tif"
  pub readonly extension: Text,
  pub readonly cuts: List<Size>,
}
  claim are_all_cuts(@stem, @serial, @cuts)

pub fn Parts.of(name: Str, is_folder: Bool) -> Parts {
  claim result.stem + result.serial + result.extension == name
  claim is_serial_after(result.stem, result.serial)
  claim if is_folder { result.extension.is_empty() }
  claim result.extension.is_empty() or result.extension[0] == '.'
  claim result.extension.size <= ".tar.".size + 10

  at = if is_folder { name.size } else { extension_start(name) }
  start = serial_start(name[..at])
  (stem, serial) = (name[..start], name[start..at])
  Parts { stem, serial, extension: name[at..], cuts: find_cuts(stem, serial) }
}

pub fn Parts.name(self, end: Size, number: Int?) -> Text {
  claim end <= @stem.size and result.bytes == @spelled(end, number)

  n = number else return "{@stem[..end]}{@serial}{@extension}"
  "{@stem[..end]}{@serial}_{n}{@extension}"
}

pub fn has_room(limit: Limit, name: Str) -> Bool {
  // The claims about stuck names rest on this, so it mustn't refuse more than NOTES.md does.
  claim if name.size <= 255 { result == limit.allows(name) } else { not result }

  name.size <= max_stored_bytes and limit.allows(name)
}

// Returns where the longest start of the stem ends that leaves room for the number.
pub fn cut_to_fit(parts: Parts, number: Int?, limit: Limit) -> Size? {
  claim if result is some(end) {
    may_end_at(parts, end) and has_room(limit, parts.name(end, number))
  }

  claim if result is none { leaves_no_room(parts, number, limit) }

  if has_room(limit, parts.name(parts.stem.size, number)) { return parts.stem.size }

  fitting = parts.cuts.partition_point(end => has_room(limit, parts.name(end, number)))
  if fitting == 0 { none } else { parts.cuts[fitting - 1] }
}

// Returns each place where the stem may be cut, in order.
fn find_cuts(stem: Str, serial: Str) -> List<Size> {
  claim are_all_cuts(stem, serial, result)

  letters = spelling.letters(stem)
  title = stem + serial
  var ends = List<Size>(), end: Size = 0
  for index, letter in letters {
    invariant end == spelling.joined(letters[..index]).size
    invariant every earlier in ends { is_cut(stem, serial, earlier) and ends[0] <= earlier <= end }
    invariant every count in 1..=index {
      at = spelling.joined(letters[..count]).size
      if is_cut(stem, serial, at) { ends.has(at) }
    }

    end += letter.size

    // Unicode starts a new letter at a mark that follows an invisible character.
    is_before_mark =
      stem.bytes.decode_char(end) is some((next, _)) and next is '\u{300}'..='\u{36f}'
    prove is_before_mark == starts_with_mark(stem.bytes[end..])
    changes_number =
      is_in_number(title, end - 1) and (is_in_number(title, end) or is_in_number(title, stem.size))
    if stem[end - 1] is not ' ' | '.' and not is_before_mark and not changes_number {
      ends.push(end)
    }
  }

  ends
}

// Returns where the serial of a name without its extension starts, or else its size.
fn serial_start(title: Str) -> Size {
  claim result <= title.size and is_serial_after(title.bytes[..result], title.bytes[result..])

  if not is_in_number(title, title.size - 1) { return title.size }
  for at in reverse 0..title.size {
    if not separators.has(title[at]) and not is_in_number(title, at) { return at + 1 }
  }

  0
}

// Returns true if a name without its extension has a digit there, or part of a Roman number.
fn is_in_number(title: [u8], at: Int) -> Bool {
  claim result == has_numeral_at(title, at)

  byte = title.get(at) else return false
  if not is_roman_letter(byte) { return byte.is_digit() }

  var from = at, to = at + 1
  while from > 0 and is_roman_letter(title[from - 1]) { from -= 1 }
  while to < title.size and is_roman_letter(title[to]) { to += 1 }
  (from == 0 or separators.has(title[from - 1]))
    and (to == title.size or space_or_punctuation.has(title[to]))
}

fn is_roman_letter(byte: u8) -> Bool { byte is 'I' | 'V' | 'X' }

// Returns where an ending such as .docx or .tar.gz starts, or else the name's size.
fn extension_start(name: Str) -> Size {
  claim result == name.size or name.get(result) == '.'
  claim name.size - result <= ".tar.".size + max_extension_letters

  (stem, some(extension)) = name.cut_last('.') else return name.size
  is_extension = not stem.is_empty()
    and 1 <= extension.size <= max_extension_letters
    and extension.bytes.all(byte => byte.is_letter() or byte.is_digit())
  if not is_extension { return name.size }

  (archive, inner) = stem.cut_last('.')
  is_tar = inner is some(format) and format.equals_no_case_ascii("tar")
  if is_tar and not archive.is_empty() { archive.size } else { stem.size }
}

spec fn Parts.spelled(self, end: Int, number: Int?) -> [u8] {
  tag = if number is some(n) { "_{n}".bytes } else { [] }
  @stem.bytes[..end.clamp(0, @stem.size)] + @serial.bytes + tag + @extension.bytes
}

// The name is whole letters from the start of the stem, the serial, any number and the extension.
pub spec fn is_made_from(parts: Parts, name: Str) -> Bool {
  any end in 0..=parts.stem.size {
    may_end_at(parts, end) and any number: Int? { name.bytes == parts.spelled(end, number) }
  }
}

pub spec fn may_end_at(parts: Parts, end: Int) -> Bool {
  end == parts.stem.size or is_cut(parts.stem, parts.serial, end)
}

// A cut comes after a whole letter, and never before a mark. Nor does it come after a space or a
// dot, which Windows would drop from the end of a name, and so could make a clash. It neither parts
// two numerals nor brings two together.
pub spec fn is_cut(stem: Str, serial: Str, end: Int) -> Bool {
  0 < end <= stem.size
    and is_end_of_letter(spelling.letters(stem), end)
    and not starts_with_mark(stem.bytes[end..])
    and stem[end - 1] is not ' ' | '.'
    and not are_numerals(stem.bytes + serial.bytes, end - 1, end)
    and not are_numerals(stem.bytes + serial.bytes, end - 1, stem.size)
}

spec fn are_numerals(title: [u8], a: Int, b: Int) -> Bool {
  has_numeral_at(title, a) and has_numeral_at(title, b)
}

// A numeral is a digit, or a letter of a Roman number.
spec fn has_numeral_at(title: [u8], at: Int) -> Bool {
  has_digit_at(title, at) or any from in 0..=at {
    any to in at + 1..=title.size { is_roman_number(title, from, to) }
  }
}

spec fn has_digit_at(text: [u8], at: Int) -> Bool { 0 <= at < text.size and text[at] is '0'..='9' }

spec fn is_digit_run(text: [u8], from: Int, to: Int) -> Bool {
  0 <= from < to <= text.size
    and (every at in from..to { has_digit_at(text, at) })
    and not has_digit_at(text, from - 1)
    and not has_digit_at(text, to)
}

// A run of unmarked capitals I, V and X that stands by itself in a name without its extension.
spec fn is_roman_number(title: [u8], from: Int, to: Int) -> Bool {
  0 <= from < to <= title.size
    and (every at in from..to { title[at] is 'I' | 'V' | 'X' })
    and (from == 0 or title[from - 1] is ' ' | '.' | '-' | '_')
    and (to == title.size or is_space_or_punctuation(title[to]))
}

spec fn is_space_or_punctuation(byte: u8) -> Bool {
  ' ' <= byte <= '~' and byte is not '0'..='9' | 'A'..='Z' | 'a'..='z'
}

// If the two together end in a numeral, the serial is their longest ending of numerals and
// separators.
spec fn is_serial_after(stem: [u8], serial: [u8]) -> Bool {
  title = stem + serial
  if serial.is_empty() { return not has_numeral_at(title, title.size - 1) }
  has_numeral_at(title, title.size - 1)
    and (every at in stem.size..title.size { suits_serial(title, at) })
    and not suits_serial(title, stem.size - 1)
}

spec fn suits_serial(title: [u8], at: Int) -> Bool {
  has_numeral_at(title, at) or (0 <= at < title.size and title[at] is ' ' | '.' | '-' | '_')
}

spec fn are_all_cuts(stem: Str, serial: Str, ends: [Size]) -> Bool {
  (every end in ends { is_cut(stem, serial, end) and ends[0] <= end })
    and every end in 0..=stem.size {
      if is_cut(stem, serial, end) { ends.has(end) }
    }
}

spec fn is_end_of_letter(letters: [Str], end: Int) -> Bool {
  any count in 1..=letters.size { spelling.joined(letters[..count]).size == end }
}

// These bytes start U+0300 to U+036F, which include every Vietnamese mark.
spec fn starts_with_mark(text: [u8]) -> Bool {
  text.size >= 2
    and ((text[0] == 0xcc and text[1] is 0x80..=0xbf)
      or (text[0] == 0xcd and text[1] is 0x80..=0xaf))
}

// Neither the whole stem nor its shortest cut fits beside this number.
pub spec fn leaves_no_room(parts: Parts, number: Int?, limit: Limit) -> Bool {
  not has_room(limit, parts.name(parts.stem.size, number)) and every end in 0..=parts.stem.size {
    if is_first_cut(parts.stem, parts.serial, end) { not has_room(limit, parts.name(end, number)) }
  }
}

spec fn is_first_cut(stem: Str, serial: Str, end: Int) -> Bool {
  is_cut(stem, serial, end) and every earlier in 0..end { not is_cut(stem, serial, earlier) }
}

// Wherever a name is cut, each run of digits that's left was a whole run in the old name.
pub proof fn a_cut_makes_up_no_run_of_digits(parts: Parts, end: Size, from: Size, to: Size) {
  require is_serial_after(parts.stem, parts.serial), may_end_at(parts, end)

  spec whole = parts.stem.bytes + parts.serial.bytes
  spec cut = parts.stem.bytes[..end] + parts.serial.bytes
  spec shift = if from < end { 0 } else { parts.stem.size - end }
  claim if is_digit_run(cut, from, to) {
    is_digit_run(whole, from + shift, to + shift)
      and cut[from..to] == whole[from + shift..to + shift]
  }
}

// Wherever a name is cut, each Roman number is dropped whole, or is kept whole and touches no
// digit. One that closes the name is in the serial, and so is kept.
pub proof fn a_cut_changes_no_roman_number(parts: Parts, end: Size, from: Size, to: Size) {
  require is_serial_after(parts.stem, parts.serial), may_end_at(parts, end)

  spec whole = parts.stem.bytes + parts.serial.bytes
  spec cut = parts.stem.bytes[..end] + parts.serial.bytes
  spec is_dropped = end <= from and to <= parts.stem.size
  spec shift = if from < end { 0 } else { parts.stem.size - end }
  claim if is_roman_number(whole, from, to) and to == whole.size { from >= parts.stem.size }
  claim if is_roman_number(whole, from, to) and not is_dropped {
    is_roman_number(cut, from - shift, to - shift)
      and cut[from - shift..to - shift] == whole[from..to]
  }
}
