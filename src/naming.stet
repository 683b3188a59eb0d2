// Makes up new names that are short enough, and that clash with nothing in their folder.
import ./length { Limit }
import ./spelling { clash_key }

// Linux can't store a longer name, whatever the editor's limit is.
const max_stored_bytes = 255

// After a last dot, anything longer is taken for part of a title.
const max_extension_letters = 10

// Chooses the new names for one folder.
pub type Namer {
  pub readonly limit: Limit,
  pub readonly taken_keys: Set<Text>,
  // Where to go on counting, for each stem, extension and size of tag. Without this, a folder of
  // names that are all cut to the same stem would take quadratic time.
  next_numbers: Map<(Text, Size), Int> = Map(),
}

pub fn Namer.new(limit: Limit, take taken_keys: Set<Text>) -> Namer { Namer { limit, taken_keys } }

// Returns a name as close to `name` as is free, or none if the limit leaves no room for one.
pub fn Namer.propose(edit self, name: Str, is_folder: Bool) -> Text? {
  claim @limit == old @limit
  claim every key in old @taken_keys { @taken_keys.has(key) }
  claim if result is some(new_name) { has_room(@limit, new_name) }
  claim if result is some(new_name) {
    not (old @taken_keys).has(clash_key(new_name)) and @taken_keys.has(clash_key(new_name))
  }

  proposed = try @find_free(name, is_folder)
  @taken_keys.add(clash_key(proposed))
  proposed
}

fn Namer.find_free(edit self, name: Str, is_folder: Bool) -> Text? {
  claim @limit == old @limit and identical(@taken_keys, old @taken_keys)
  claim if result is some(free) {
    has_room(@limit, free) and not @taken_keys.has(clash_key(free))
  }

  composed = spelling.compose(name)
  at = if is_folder { composed.size } else { extension_start(composed) }
  (stem, extension) = (composed[..at], composed[at..])

  plain = try cut_to_fit(stem, extension, @limit) + extension
  if not @taken_keys.has(clash_key(plain)) and not is_windows_device(plain) { return plain }

  var number = 2
  loop {
    tag = "_{number}"
    ending = tag + extension
    short_stem = try cut_to_fit(stem, ending, @limit)
    edit next =
      @next_numbers.get_or_insert((clash_key("{short_stem}/{extension}"), tag.size), number)
    if next == number {
      next += 1
      numbered = short_stem + ending
      if not @taken_keys.has(clash_key(numbered)) { return numbered }
    }

    number = next
  }
}

pub fn has_room(limit: Limit, name: Str) -> Bool {
  name.size <= max_stored_bytes and limit.allows(name)
}

// Returns the most whole letters from the start of `stem` that leave room for `ending`.
fn cut_to_fit(stem: Str, ending: Str, limit: Limit) -> Text? {
  claim if result is some(kept) { has_room(limit, kept + ending) }

  if has_room(limit, stem + ending) { return stem }

  // Windows drops a space or a dot from the end of a name, which could make a clash.
  var cuts = List<Int>(), end = 0
  for letter in spelling.letters(stem) {
    end += letter.size
    if letter is not " " | "." { cuts.push(end) }
  }

  fitting = cuts.partition_point(cut => has_room(limit, stem[..cut] + ending))
  if fitting == 0 { none } else { stem[..cuts[fitting - 1]] }
}

// Returns where an ending such as .docx or .tar.gz starts, or else the name's size.
fn extension_start(name: Str) -> Size {
  (stem, some(extension)) = name.cut_last('.') else return name.size
  is_extension = not stem.is_empty()
    and 1 <= extension.size <= max_extension_letters
    and extension.bytes.all(byte => byte.is_letter() or byte.is_digit())
  if not is_extension { return name.size }

  (archive, inner) = stem.cut_last('.')
  is_tar = inner is some(format) and format.equals_no_case_ascii("tar")
  if is_tar and not archive.is_empty() { archive.size } else { stem.size }
}

// Windows can't store these names. It's easy to reach one by cutting a title like "con mèo".
fn is_windows_device(name: Str) -> Bool {
  word = name.cut('.').0.trim_end().lower_ascii()
  if word is "con" | "prn" | "aux" | "nul" { return true }
  word.size == 4 and (word.starts_with("com") or word.starts_with("lpt")) and word[3].is_digit()
}
