// A key can be split back into its letters' keys in only one way, since each of those starts with
// a byte that can't come later in one.
part of spelling

// 0xcc starts each of the Vietnamese marks.
spec fn continues_letter(byte: u8) -> Bool { 0x80 <= byte <= 0xbf or byte == 0xcc }

spec fn is_one_letter(key: [u8]) -> Bool {
  key.size > 0 and every at, byte in key { continues_letter(byte) == (at > 0) }
}

spec fn known_key(letter: Str) -> [u8] {
  if Letter.spelled(letter) is some(known) {
    known.sound.decomposed().bytes
  } else {
    letter.lower_ascii().bytes
  }
}

spec fn known_keys(word: [Str]) -> [u8] { word.flat_map(letter => known_key(letter)) }

proof fn key_is_one_letter(letter: Str) {
  require is_vietnamese_or_ascii(letter)
  claim is_one_letter(known_key(letter))
}

proof fn key_tells_letter(a: Str, b: Str) {
  require is_vietnamese_or_ascii(a), is_vietnamese_or_ascii(b)
  claim (known_key(a) == known_key(b)) == is_same_letter(a, b)

  if Letter.spelled(a) is some(one) and Letter.spelled(b) is some(other) {
    vietnamese.sounds_are_distinct(one.sound, other.sound)
  }
}

proof fn splits_one_way(a: [u8], a_rest: [u8], b: [u8], b_rest: [u8]) {
  require is_one_letter(a), a_rest.is_empty() or not continues_letter(a_rest[0])
  require is_one_letter(b), b_rest.is_empty() or not continues_letter(b_rest[0])
  claim (a + a_rest == b + b_rest) == (a == b and a_rest == b_rest)

  // Where the shorter letter ends, one side would start a letter and the other continue one.
  if a + a_rest == b + b_rest and a.size != b.size {
    spec at = min(a.size, b.size)
    prove (a + a_rest)[at] != (b + b_rest)[at]
  }
}

proof fn starts_with_first_key(word: [Str]) {
  require every letter in word { is_vietnamese_or_ascii(letter) }
  claim if word.is_empty() {
    known_keys(word).is_empty()
  } else {
    known_keys(word) == known_key(word[0]) + known_keys(word[1..])
      and is_one_letter(known_key(word[0]))
  }

  if word.size > 0 { key_is_one_letter(word[0]) }
}

proof fn keys_tell_letters(a: [Str], b: [Str]) {
  require every letter in a { is_vietnamese_or_ascii(letter) }
  require every letter in b { is_vietnamese_or_ascii(letter) }
  claim (known_keys(a) == known_keys(b)) == are_same_letters(a, b)

  starts_with_first_key(a)
  if a.size > 0 and b.size > 0 {
    splits_one_way(known_key(a[0]), known_keys(a[1..]), known_key(b[0]), known_keys(b[1..]))
    key_tells_letter(a[0], b[0])
    keys_tell_letters(a[1..], b[1..])
  }
}

proof fn key_around(name: Str, at: Size, known: Letter) {
  require clash_key(name) returns _
  require at < letters(name).size, Letter.spelled(letters(name)[at]) == known
  claim clash_key(name).bytes
    == letters(name)[..at].flat_map(letter => letter_key(letter).bytes)
      + known.sound.decomposed().bytes
      + letters(name)[at + 1..].flat_map(letter => letter_key(letter).bytes)
}
