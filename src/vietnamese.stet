// The Vietnamese letters that aren't plain ASCII, and every way that each can be stored.

// The marks that are stored after a letter, when it isn't stored as one character.
const breve = "\u{306}"
const circumflex = "\u{302}"
const horn = "\u{31b}"

// The columns `lower` and `upper` have a character for each Tone, in that table's order.
pub table Vowel | base: Str | shape: Str | lower: Str | upper: Str {
  a             | "a"       | ""         | "aàáảãạ"   | "AÀÁẢÃẠ"
  a_breve       | "a"       | breve      | "ăằắẳẵặ"   | "ĂẰẮẲẴẶ"
  a_circumflex  | "a"       | circumflex | "âầấẩẫậ"   | "ÂẦẤẨẪẬ"
  e             | "e"       | ""         | "eèéẻẽẹ"   | "EÈÉẺẼẸ"
  e_circumflex  | "e"       | circumflex | "êềếểễệ"   | "ÊỀẾỂỄỆ"
  i             | "i"       | ""         | "iìíỉĩị"   | "IÌÍỈĨỊ"
  o             | "o"       | ""         | "oòóỏõọ"   | "OÒÓỎÕỌ"
  o_circumflex  | "o"       | circumflex | "ôồốổỗộ"   | "ÔỒỐỔỖỘ"
  o_horn        | "o"       | horn       | "ơờớởỡợ"   | "ƠỜỚỞỠỢ"
  u             | "u"       | ""         | "uùúủũụ"   | "UÙÚỦŨỤ"
  u_horn        | "u"       | horn       | "ưừứửữự"   | "ƯỪỨỬỮỰ"
  y             | "y"       | ""         | "yỳýỷỹỵ"   | "YỲÝỶỸỴ"
}

// Unicode has a second, obsolete code for two of the marks.
pub table Tone | mark: Str | obsolete_mark: Str = "" {
  ngang        | ""
  huyen        | "\u{300}" | "\u{340}"
  sac          | "\u{301}" | "\u{341}"
  hoi          | "\u{309}"
  nga          | "\u{303}"
  nang         | "\u{323}"
}

pub type Sound = vowel(Vowel, Tone) | d_stroke
pub data Letter { sound: Sound, is_upper: Bool }

// The only Index is a constant, so it's the build that tests this condition, for every spelling.
type Index { letters: Map<Text, Letter> }
  where every spelling, letter in letters {
    agrees_with_ascii(spelling, letter.sound) and letters.get(letter.composed()) == letter
  }

const by_spelling = Index { letters: index_spellings() }

// Only a letter that has no marks is spelled in ASCII, and so that needn't be looked up.
fn agrees_with_ascii(spelling: Str, sound: Sound) -> Bool {
  decomposed = sound.decomposed()
  if spelling.is_ascii() { decomposed == spelling.lower_ascii() } else { decomposed.size > 1 }
}

// Returns the letter that all of `spelling` stands for, if it's in the table.
pub fn Letter.spelled(spelling: Str) -> Letter? { by_spelling.letters.get(spelling) }

// Every vowel is known with every tone, in both cases, as one character or with separate marks.
claim knows_every_vowel

const knows_every_vowel: Bool =
  Vowel.all.all(vowel => Tone.all.all(tone => is_known(:vowel(vowel, tone))))

fn is_known(sound: Sound) -> Bool {
  [false, true].all(is_upper => {
    letter = Letter { sound, is_upper }
    apart = if is_upper { sound.decomposed().upper_ascii() } else { sound.decomposed() }
    Letter.spelled(letter.composed()) == letter and Letter.spelled(apart) == letter
  })
}

// Returns the letter as one character, as Windows and Linux usually store it.
pub fn Letter.composed(self) -> Text {
  :vowel(vowel, tone) = @sound else return if @is_upper { "Đ" } else { "đ" }
  row = if @is_upper { vowel.upper } else { vowel.lower }
  "{row.char_list()[Int(tone)]}"
}

// Returns the lower-case letter followed by its marks, in Unicode's standard order.
pub fn Sound.decomposed(self) -> Text {
  :vowel(vowel, tone) = self else return "đ"
  if tone is :nang and vowel.shape != horn {
    vowel.base + tone.mark + vowel.shape
  } else {
    vowel.base + vowel.shape + tone.mark
  }
}

// A tone, like any other difference between two letters of the table, always shows in this form.
pub proof fn sounds_are_distinct(a: Sound, b: Sound) {
  claim if a != b { a.decomposed() != b.decomposed() }
}

fn index_spellings() -> Map<Text, Letter> {
  var index = Map<Text, Letter>()
  for is_upper in [false, true] {
    d_stroke = Letter { sound: :d_stroke, is_upper }
    index[d_stroke.composed()] = d_stroke
    for vowel in Vowel.all {
      for tone in Tone.all {
        for spelling in spellings(vowel, tone, is_upper) {
          index[spelling] = Letter { sound: :vowel(vowel, tone), is_upper }
        }
      }
    }
  }

  index
}

fn spellings(vowel: Vowel, tone: Tone, is_upper: Bool) -> List<Text> {
  plain = Vowel.from_name(vowel.base) else panic("each base has a row")
  base = composed(plain, :ngang, is_upper)

  // Two marks above a letter are stacked in the order that they're stored, so swapping those makes
  // a different letter. A horn or a dot below may come in either order.
  may_swap = vowel.shape == horn or tone is :nang

  var found: List<Text> = [composed(vowel, tone, is_upper)]
  if may_swap { found.push(composed(plain, tone, is_upper) + vowel.shape) }
  for mark in [tone.mark, tone.obsolete_mark] {
    if mark.is_empty() and tone is not :ngang { continue }
    found.push(composed(vowel, :ngang, is_upper) + mark)
    found.push(base + vowel.shape + mark)
    if may_swap { found.push(base + mark + vowel.shape) }
  }

  found
}

fn composed(vowel: Vowel, tone: Tone, is_upper: Bool) -> Text {
  Letter { sound: :vowel(vowel, tone), is_upper }.composed()
}
