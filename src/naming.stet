// Makes up new names that are short enough, and that clash with nothing in their folder.
import ./length { Limit }
import ./spelling { clash_key }

// Linux can't store a longer name, whatever the editor's limit is.
const max_stored_bytes = 255

// After a last dot, anything longer is taken for part of a title.
const max_extension_letters = 10

// An old name with its accents composed. Only the stem is ever cut.
pub data Parts { stem: Text, extension: Text }

pub fn Parts.of(name: Str, is_folder: Bool) -> Parts {
  claim result.stem + result.extension == spelling.compose(name)
  claim if is_folder { result.extension.is_empty() }
  claim result.extension.is_empty() or result.extension[0] == '.'

  composed = spelling.compose(name)
  at = if is_folder { composed.size } else { extension_start(composed) }
  Parts { stem: composed[..at], extension: composed[at..] }
}

pub fn Parts.name(self, end: Size, number: Int?) -> Text {
  claim end <= @stem.size and result.bytes == @spelled(end, number)

  if number is some(n) { "{@stem[..end]}_{n}{@extension}" } else { @stem[..end] + @extension }
}

// Names whose cut stems and extensions clash are one family, and compete for the same numbers.
fn Parts.family(self, end: Size) -> Text { clash_key("{@stem[..end]}/{@extension}") }

spec fn Parts.spelled(self, end: Int, number: Int?) -> [u8] {
  tag = if number is some(n) { "_{n}".bytes } else { [] }
  @stem.bytes[..end.clamp(0, @stem.size)] + tag + @extension.bytes
}

// The name is whole letters from the start of the stem, then any number, and then the extension.
pub spec fn is_made_from(parts: Parts, name: Str) -> Bool {
  any end in 0..=parts.stem.size {
    keeps_letters_whole(parts.stem, end)
      and any number: Int? { name.bytes == parts.spelled(end, number) }
  }
}

spec fn keeps_letters_whole(stem: Str, end: Int) -> Bool { end == stem.size or is_cut(stem, end) }

// A cut comes after a whole letter, and never before a mark. Nor does it come after a space or a
// dot, which Windows would drop from the end of a name, and so could make a clash.
spec fn is_cut(stem: Str, end: Int) -> Bool {
  0 < end <= stem.size
    and is_end_of_letter(spelling.letters(stem), end)
    and not starts_with_mark(stem.bytes[end..])
    and stem[end - 1] is not ' ' | '.'
}

spec fn is_end_of_letter(letters: [Str], end: Int) -> Bool {
  any count in 1..=letters.size { spelling.joined(letters[..count]).size == end }
}

// These bytes start U+0300 to U+036F, which include every Vietnamese mark.
spec fn starts_with_mark(text: [u8]) -> Bool {
  text.size >= 2
    and ((text[0] == 0xcc and text[1] is 0x80..=0xbf)
      or (text[0] == 0xcd and text[1] is 0x80..=0xaf))
}

// Every cut that fits is taken, and so is every number, up to one that leaves no room for a letter.
pub spec fn is_out_of_names(parts: Parts, limit: Limit, taken_keys: Set<Text>) -> Bool {
  is_out_of_cuts(parts, limit, taken_keys) and is_out_of_numbers(parts, limit, taken_keys)
}

spec fn is_out_of_cuts(parts: Parts, limit: Limit, taken_keys: Set<Text>) -> Bool {
  every end in 0..=parts.stem.size {
    if keeps_letters_whole(parts.stem, end) {
      is_ruled_out(parts.name(end, none), limit, taken_keys)
    }
  }
}

spec fn is_ruled_out(name: Str, limit: Limit, taken_keys: Set<Text>) -> Bool {
  not has_room(limit, name) or taken_keys.has(clash_key(name)) or is_windows_device(name)
}

spec fn is_out_of_numbers(parts: Parts, limit: Limit, taken_keys: Set<Text>) -> Bool {
  any number: Int {
    number >= 2
      and leaves_no_room(parts, number, limit)
      and every lower in 2..number { is_number_taken(parts, lower, taken_keys) }
  }
}

// Neither the whole stem nor its shortest cut fits beside this number.
spec fn leaves_no_room(parts: Parts, number: Int?, limit: Limit) -> Bool {
  not has_room(limit, parts.name(parts.stem.size, number)) and every end in 0..=parts.stem.size {
    if is_first_cut(parts.stem, end) { not has_room(limit, parts.name(end, number)) }
  }
}

spec fn is_first_cut(stem: Str, end: Int) -> Bool {
  is_cut(stem, end) and every earlier in 0..end { not is_cut(stem, earlier) }
}

spec fn is_number_taken(parts: Parts, number: Int, taken_keys: Set<Text>) -> Bool {
  any end in 0..=parts.stem.size { family_has(parts.family(end), number, taken_keys) }
}

spec fn family_has(family: Str, number: Int, taken_keys: Set<Text>) -> Bool {
  any member: Parts {
    any end in 0..=member.stem.size {
      member.family(end) == family and taken_keys.has(clash_key(member.name(end, number)))
    }
  }
}

pub proof fn stays_out_of_names(parts: Parts, limit: Limit, few: Set<Text>, more: Set<Text>) {
  require every key in few { more.has(key) }
  claim if is_out_of_names(parts, limit, few) { is_out_of_names(parts, limit, more) }
}

// Chooses the new names for one folder.
pub type Namer {
  pub readonly limit: Limit,
  pub readonly taken_keys: Set<Text>,
  // Where to go on counting, for each family and first number of a width. Without this, a folder of
  // names that are all cut to the same stem would take quadratic time.
  next_numbers: Map<(Text, Int), Int> = Map(),
}
  // Only numbers that are taken are passed over.
  claim every start, next in @next_numbers {
    next >= start.1 and every number in start.1..next { family_has(start.0, number, @taken_keys) }
  }

pub fn Namer.new(limit: Limit, take taken_keys: Set<Text>) -> Namer { Namer { limit, taken_keys } }

// Returns a name as close to `name` as is free, or none if the limit leaves no room for one.
pub fn Namer.propose(edit self, name: Str, is_folder: Bool) -> Text? {
  claim @limit == old @limit
  claim every key in old @taken_keys { @taken_keys.has(key) }
  claim if result is some(new_name) { has_room(@limit, new_name) }
  claim if result is some(new_name) { is_made_from(Parts.of(name, is_folder), new_name) }
  claim if result is some(new_name) {
    not (old @taken_keys).has(clash_key(new_name)) and @taken_keys.has(clash_key(new_name))
  }

  claim if result is none {
    is_out_of_names(Parts.of(name, is_folder), @limit, @taken_keys)
  }

  claim every key in @taken_keys {
    (old @taken_keys).has(key) or (result is some(new_name) and key == clash_key(new_name))
  }

  proposed = try @find_free(Parts.of(name, is_folder))
  @taken_keys.add(clash_key(proposed))
  proposed
}

fn Namer.find_free(edit self, parts: Parts) -> Text? {
  claim @limit == old @limit and identical(@taken_keys, old @taken_keys)
  claim if result is some(free) {
    has_room(@limit, free) and not @taken_keys.has(clash_key(free)) and is_made_from(parts, free)
  }

  claim if result is none { is_out_of_names(parts, @limit, @taken_keys) }

  if cut_to_fit(parts, none, @limit) is some(end) {
    longest = parts.name(end, none)
    if is_free(longest, @taken_keys) { return longest }
  }

  @find_numbered(parts) else find_shorter(parts, @limit, @taken_keys)
}

fn Namer.find_numbered(edit self, parts: Parts) -> Text? {
  claim @limit == old @limit and identical(@taken_keys, old @taken_keys)
  claim if result is some(free) {
    has_room(@limit, free) and not @taken_keys.has(clash_key(free)) and is_made_from(parts, free)
  }

  claim if result is none { is_out_of_numbers(parts, @limit, @taken_keys) }

  var number = 2
  loop {
    invariant number >= 2
      and every lower in 2..number { is_number_taken(parts, lower, @taken_keys) }

    end = try cut_to_fit(parts, number, @limit)
    first = first_of_width(number)
    edit next = @next_numbers.get_or_insert((parts.family(end), first), first)
    if next == number {
      numbered = parts.name(end, number)
      if not @taken_keys.has(clash_key(numbered)) { return numbered }
      next += 1
    }

    number = next
  }
}

// Returns the first number that a name can take with as many digits: 2, 10, 100 and so on.
fn first_of_width(number: Int) -> Int {
  claim if number >= 2 { 2 <= result <= number }

  var first = 1
  while first <= number / 10 { first *= 10 }
  max(first, 2)
}

// A limit that leaves no room for a number may still leave a choice of where to cut.
fn find_shorter(parts: Parts, limit: Limit, taken_keys: Set<Text>) -> Text? {
  claim if result is some(free) {
    has_room(limit, free) and not taken_keys.has(clash_key(free)) and is_made_from(parts, free)
  }

  claim if result is none {
    every end in 0..=parts.stem.size {
      if is_cut(parts.stem, end) { is_ruled_out(parts.name(end, none), limit, taken_keys) }
    }
  }

  ends = cuts(parts.stem)
  for index, end in reverse ends {
    invariant every i in index..ends.size {
      is_ruled_out(parts.name(ends[i], none), limit, taken_keys)
    }

    name = parts.name(end, none)
    if has_room(limit, name) and is_free(name, taken_keys) { return name }
  }

  none
}

fn is_free(name: Str, taken_keys: Set<Text>) -> Bool {
  not taken_keys.has(clash_key(name)) and not is_windows_device(name)
}

pub fn has_room(limit: Limit, name: Str) -> Bool {
  name.size <= max_stored_bytes and limit.allows(name)
}

// Returns where the longest start of the stem ends that leaves room for the number.
fn cut_to_fit(parts: Parts, number: Int?, limit: Limit) -> Size? {
  claim if result is some(end) {
    keeps_letters_whole(parts.stem, end) and has_room(limit, parts.name(end, number))
  }

  claim if result is none { leaves_no_room(parts, number, limit) }

  if has_room(limit, parts.name(parts.stem.size, number)) { return parts.stem.size }

  ends = cuts(parts.stem)
  fitting = ends.partition_point(end => has_room(limit, parts.name(end, number)))
  if fitting == 0 { none } else { ends[fitting - 1] }
}

// Returns each place where the stem may be cut, in order.
fn cuts(stem: Str) -> List<Size> {
  claim every end in result { is_cut(stem, end) }
  claim every end in 0..=stem.size {
    if is_cut(stem, end) { result.has(end) }
  }

  claim every end in result { result[0] <= end }

  letters = spelling.letters(stem)
  var ends = List<Size>(), end: Size = 0
  for index, letter in letters {
    invariant end == spelling.joined(letters[..index]).size
    invariant every earlier in ends { is_cut(stem, earlier) and ends[0] <= earlier <= end }
    invariant every count in 1..=index {
      at = spelling.joined(letters[..count]).size
      if is_cut(stem, at) { ends.has(at) }
    }

    end += letter.size
    prove end == spelling.joined(letters[..index + 1]).size

    // Unicode starts a new letter at a mark that follows an invisible character.
    is_before_mark =
      stem.bytes.decode_char(end) is some((next, _)) and next is '\u{300}'..='\u{36f}'
    prove is_before_mark == starts_with_mark(stem.bytes[end..])
    prove is_end_of_letter(letters, end)
    if stem[end - 1] is not ' ' | '.' and not is_before_mark { ends.push(end) }
  }

  ends
}

// Returns where an ending such as .docx or .tar.gz starts, or else the name's size.
fn extension_start(name: Str) -> Size {
  claim result == name.size or name.get(result) == '.'

  (stem, some(extension)) = name.cut_last('.') else return name.size
  is_extension = not stem.is_empty()
    and 1 <= extension.size <= max_extension_letters
    and extension.bytes.all(byte => byte.is_letter() or byte.is_digit())
  if not is_extension { return name.size }

  (archive, inner) = stem.cut_last('.')
  is_tar = inner is some(format) and format.equals_no_case_ascii("tar")
  if is_tar and not archive.is_empty() { archive.size } else { stem.size }
}

// Windows can't store these names. It's easy to reach one by cutting a title like "con mèo".
fn is_windows_device(name: Str) -> Bool {
  word = name.cut('.').0.trim_end().lower_ascii()
  if word is "con" | "prn" | "aux" | "nul" { return true }
  word.size == 4 and (word.starts_with("com") or word.starts_with("lpt")) and word[3].is_digit()
}
