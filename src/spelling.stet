// How another computer sees a name.
import unicode
import ./vietnamese { Letter }

// Splits text into the letters that a person sees, each with all of its marks.
pub fn letters(text: Str) -> List<Str> { unicode.graphemes(text).list() }

// Two names clash if they have the same key. It ignores case and how accents are stored, and keeps
// every accent.
pub fn clash_key(name: Str) -> Text {
  var key = ""
  for letter in letters(name) { key.add(letter_key(letter)) }
  key
}

fn letter_key(letter: Str) -> Text {
  if letter.is_ascii() { return letter.lower_ascii() }
  if Letter.spelled(letter) is some(known) { return known.sound.decomposed() }
  unicode.nfd(unicode.fold_full(unicode.nfd(letter)))
}

// Stores each Vietnamese letter as one character, and leaves all others as they are.
pub fn compose(text: Str) -> Text {
  var composed = ""
  for letter in letters(text) {
    if not letter.is_ascii() and Letter.spelled(letter) is some(known) {
      composed.add(known.composed())
    } else {
      composed.add(letter)
    }
  }

  composed
}
