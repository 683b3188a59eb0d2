// The table was typed by hand, so these tests compare all of it with Unicode's data.
import unicode

test "each letter is composed and decomposed as Unicode says" {
  letter = Letter { sound: :vowel(each(Vowel.all), each(Tone.all)), is_upper: each(false, true) }
  text = letter.composed()
  expect text.char_count() == 1
  expect (unicode.upper(text) == text) == letter.is_upper
  expect letter.sound.decomposed() == unicode.nfd(unicode.lower(text))
}

test "a letter is known by exactly the spellings that Unicode finds equivalent" {
  marks = ["", breve, circumflex, horn, "\u{340}", "\u{341}"] + Tone.all.map(tone => tone.mark)
  characters = Set.of(by_spelling.letters.values().map(letter => letter.composed()))
  expect characters.size == 2 * (12 * 6 + 1)
  for character in characters {
    for first in marks {
      for second in marks {
        spelling = character + first + second
        standard = unicode.nfc(spelling)
        expected = if characters.has(standard) { some(standard) } else { none }
        expect Letter.spelled(spelling).map(letter => letter.composed()) == expected
      }
    }
  }
}
