import unicode
import ./samples { Piece }
import ./vietnamese { Tone, Vowel }

fn clash(a: Str, b: Str) -> Bool { clash_key(a) == clash_key(b) }

test "case and the way that accents are stored are ignored" {
  expect clash("Bìa.JPG", "bìa.jpg")
  expect clash("ĐƯỜNG", "đường")
  expect clash(
    "Việt",
    each("Vie\u{323}\u{302}t", "Vie\u{302}\u{323}t", "Viê\u{323}t", "VIẸ\u{302}T"),
  )
  expect clash("bán", "ba\u{341}n")
}

test "letters outside the table clash too" {
  expect clash("Müller", "MU\u{308}LLER")
  expect clash("Пушкин", "ПУШКИН")
  expect clash("\u{212a}im", "kim")
}

test "different words don't clash" {
  expect not clash("bán", each("bàn", "ban", "bản", "bãn", "bạn", "BA\u{300}N", "bắn", "bấn"))
  expect not clash("đa", each("da", "Ða"))
  expect not clash("thư", "thu")

  // No computer confuses a tone on another vowel, or two marks that are stacked the other way.
  expect not clash("hòa", "hoà")
  expect not clash("ấ", "a\u{301}\u{302}")
}

test "no two tones of a vowel clash, whatever their case and however they're stored" {
  vowel = each(Vowel.all)
  for tone in Tone.all {
    for other in Tone.all {
      stored_whole = Letter { sound: :vowel(vowel, tone), is_upper: true }.composed()
      stored_apart = vowel.base + vowel.shape + other.mark
      expect clash("b{stored_whole}n", "b{stored_apart}n") == (tone == other)
    }
  }
}

data Writing { tone: Tone, is_upper: Bool, is_composed: Bool }
data Syllable { before: Piece, vowel: Vowel, first: Writing, second: Writing }

fn Syllable.text(self, writing: Writing) -> Text {
  apart = "{@before.text}n{@vowel.base}{@vowel.shape}{writing.tone.mark}"
  cased = if writing.is_upper { unicode.upper(apart) } else { apart }
  if writing.is_composed { unicode.nfc(cased) } else { cased }
}

// The proofs take the library's word for where a letter ends, and this doesn't.
test "two writings of a title clash only if all their tones agree" (title: List<Syllable>) {
  first = title.map(it => it.text(it.first)).join("")
  second = title.map(it => it.text(it.second)).join("")
  with_first_tones = title.map(it => it.text(Writing { ..it.second, tone: it.first.tone })).join("")
  expect clash(first, second) == title.all(it => it.first.tone == it.second.tone)
  expect clash(first, with_first_tones)
}

test "a key is Unicode's canonical caseless form" (pieces: List<Piece>, other: Text) {
  name = samples.text(pieces) + other
  expect clash_key(name) == samples.unicode_key(name)
}

test "composing changes only how a name is stored" (pieces: List<Piece>) {
  name = samples.text(pieces)
  expect unicode.nfd(compose(name)) == unicode.nfd(name)
  expect compose(name).size <= name.size
}

expect compose("Chu\u{31b}o\u{31b}ng mo\u{323}\u{302}t u\u{308}") == "Chương một u\u{308}"
