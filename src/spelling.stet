// How another computer sees a name.
part proofs/spelling

import unicode
import ./vietnamese { Letter }

// Splits text into the letters that a person sees, each with all of its marks.
pub fn letters(text: Str) -> List<Str> {
  // Nothing is lost or added.
  claim joined(result) == text.bytes
  claim every letter in result { letter.size > 0 }

  var found = List<Str>(), graphemes = unicode.graphemes(text)
  while not graphemes.rest.is_empty() {
    invariant joined(found) + graphemes.rest.bytes == text.bytes

    found.push(graphemes.next() else panic("text that isn't empty has a first letter"))
  }

  found
}

pub spec fn joined(parts: [Str]) -> [u8] { parts.flat_map(part => part.bytes) }

// Two names clash if they have the same key. It ignores case and how accents are stored, and keeps
// every accent.
pub fn clash_key(name: Str) -> Text {
  claim result.bytes == letters(name).flat_map(letter => letter_key(letter).bytes)
  claim every letter in letters(name) { letter_key(letter) returns _ }

  var key = ""
  for letter in letters(name) { key.add(letter_key(letter)) }
  key
}

// Names in Vietnamese and ASCII clash exactly when they have the same letters with the same marks.
pub proof fn only_the_same_words_clash(a: Str, b: Str) {
  require clash_key(a) returns _, clash_key(b) returns _
  require every letter in letters(a) { is_vietnamese_or_ascii(letter) }
  require every letter in letters(b) { is_vietnamese_or_ascii(letter) }
  claim (clash_key(a) == clash_key(b)) == are_same_letters(letters(a), letters(b))

  prove clash_key(a).bytes == known_keys(letters(a))
  prove clash_key(b).bytes == known_keys(letters(b))

  keys_tell_letters(letters(a), letters(b))
}

// In names of any language, another tone or mark on one Vietnamese letter is never a clash.
pub proof fn a_tone_is_never_ignored(a: Str, b: Str, at: Size, one: Letter, other: Letter) {
  require clash_key(a) returns _, clash_key(b) returns _
  require at < letters(a).size, at < letters(b).size
  require letters(a)[..at] == letters(b)[..at], letters(a)[at + 1..] == letters(b)[at + 1..]
  require Letter.spelled(letters(a)[at]) == one, Letter.spelled(letters(b)[at]) == other
  claim (clash_key(a) == clash_key(b)) == (one.sound == other.sound)

  key_around(a, at, one)
  key_around(b, at, other)
  vietnamese.sounds_are_distinct(one.sound, other.sound)
}

spec fn is_vietnamese_or_ascii(letter: Str) -> Bool {
  Letter.spelled(letter) is not none or (letter.is_ascii() and letter.size == 1)
}

spec fn are_same_letters(a: [Str], b: [Str]) -> Bool {
  a.size == b.size and every i in 0..a.size { is_same_letter(a[i], b[i]) }
}

// A Sound is a letter with its tone and other marks, but not its case or how it's stored.
spec fn is_same_letter(a: Str, b: Str) -> Bool {
  if Letter.spelled(a) is some(one) and Letter.spelled(b) is some(other) {
    one.sound == other.sound
  } else {
    a.lower_ascii() == b.lower_ascii()
  }
}

fn letter_key(letter: Str) -> Text {
  claim if Letter.spelled(letter) is some(known) { result == known.sound.decomposed() }
  claim if letter.is_ascii() { result == letter.lower_ascii() }

  if letter.is_ascii() { return letter.lower_ascii() }
  if Letter.spelled(letter) is some(known) { return known.sound.decomposed() }
  unicode.nfd(unicode.fold_full(unicode.nfd(letter)))
}

// Returns true if the name is in Unicode's composed form, whatever its language.
pub fn is_composed(name: Str) -> Bool { unicode.nfc(name) == name }

// Stores each Vietnamese letter as one character, and leaves all others as they are.
pub fn compose(text: Str) -> Text {
  claim result.bytes == letters(text).flat_map(letter => compose_letter(letter).bytes)

  var composed = ""
  for letter in letters(text) { composed.add(compose_letter(letter)) }
  composed
}

fn compose_letter(letter: Str) -> Text {
  // It's the same letter, with the same marks and case.
  claim if Letter.spelled(letter) is some(known) {
    Letter.spelled(result) == known
  } else {
    result == letter
  }

  if not letter.is_ascii() and Letter.spelled(letter) is some(known) {
    known.composed()
  } else {
    letter
  }
}
