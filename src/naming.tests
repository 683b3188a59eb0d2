import unicode
import ./length { Unit }
import ./samples { LimitUpTo24, Piece }

// Proposes a name for a file in a folder that also holds `others`.
fn proposal(
  name: Str,
  maximum: length.Maximum?,
  others: [Text] = [],
  unit: Unit = :bytes,
) -> Text? {
  keys = Set.of(others.map(other => clash_key(other)) + [clash_key(name)])
  var namer = Namer.new(Limit { maximum, unit }, keys)
  namer.propose(spelling.compose(name), is_folder: false)
}

test "a clashing name gets the first free number, before its extension" {
  expect proposal("Bìa.jpg", none) == "Bìa_2.jpg"
  expect proposal("Bìa.jpg", none, ["BI\u{300}A_2.JPG", "bìa_3.jpg"]) == "Bìa_4.jpg"
  expect proposal("sách.TAR.gz", none) == "sách_2.TAR.gz"
  expect proposal(".ghi", none) == ".ghi_2"
  expect proposal("1. Mở đầu", none) == "1. Mở đầu_2"
}

test "a folder has no extension" {
  var namer = Namer.new(Limit {}, Set.of([clash_key("tập 1.2")]))
  expect namer.propose("Tập 1.2", is_folder: true) == "Tập 1.2_2"
}

test "a long name is cut between letters, in each unit" {
  name = each("Việt Nam.txt", "Vie\u{323}\u{302}t Nam.txt")
  expect proposal(name, each(6, 7, 8)) == "Vi.txt"
  expect proposal(name, 9) == "Việ.txt"
  expect proposal(name, 10, unit: :decomposed) == "Vi.txt"
  expect proposal(name, 11, unit: :decomposed) == "Việ.txt"
  expect proposal(name, 7, unit: :letters) == "Việ.txt"
}

test "a cut name makes room for its number" {
  expect proposal("chapter one.txt", 11, ["CHAPTER.txt"]) == "chapt_2.txt"
  others: List<Text> = ["abcd"] + List.filled_by(8, index => "ab_{index + 2}")
  expect proposal("abcdef", 4, others) == "a_10"
  expect proposal("xyz_2_2", 7) == "x_2_2_2"
  expect proposal("x_2_2_2", 7) is none
}

test "a cut name is one that Windows can store" {
  expect proposal("mùa. thu", each(5, 6)) == "mùa"
  expect proposal("con mèo.txt", 8) == "co_2.txt"
  expect proposal("COM1 và COM", 5) == "COM_2"
  expect proposal("COM1 và COM2", 5) == "CO2_2"
  expect proposal("..ẩn", each(1, 2, 3)) is none

  // Unicode makes one letter of this sign and the space that follows it.
  expect proposal("a\u{600} bc", 4) == "a"
}

test "a name is cut further if it would be reserved even with a number" {
  expect proposal("con ếch.1.txt", each(10, 11, 12)) == "co.1_2.txt"
  expect proposal("company1.2.txt", 12, ["compa1.2.txt"]) == "co1.2_2.txt"
}

test "a name that only looks reserved loses no letter to take a number" {
  expect proposal("con\t.1.txt", none) == "con\t.1_2.txt"
}

test "no cut, serial and number add up to a name that Windows reserves" {
  name = each("con", "AUX", "lpt", "com1")
    + each(" ếch", "\t\tx", "ệ")
    + each("", "1", ".1", " .1", "1.2")
  for maximum in 1..=name.size + 4 {
    var namer = Namer.new(Limit { maximum }, Set())
    for _ in 0..11 {
      proposed = namer.propose("{name}.c", is_folder: false) else break
      expect not windows.looks_reserved(proposed)
    }
  }
}

test "a cut doesn't come before a mark, even after an invisible space" {
  expect proposal("ba\u{200b}\u{301}n", 5) == "ba"
}

test "a number may look like the letters that were cut to make room for it" {
  expect proposal("xß_2\u{301}.pdf", 8, unit: :letters) == "xß_2.pdf"
}

test "a numbered name fits on Linux when there's no limit" {
  expect proposal("ệ".repeat(85), none) == "ệ".repeat(84) + "_2"
}

test "no name is proposed if it would lose its extension or its first letter" {
  expect proposal("ảnh.jpeg", each(1, 5, 7)) is none
  expect proposal("ab.txt", 5, ["a.txt"]) is none
}

test "a name is cut further if there's no room for a number" {
  expect proposal("abc.txt", 6, ["AB.txt"]) == "a.txt"
  expect proposal("ảnh.jpg", 8, ["ẢN.jpg"]) == "ả.jpg"
  expect proposal("xA_2.pdf", 8, unit: :letters) == "x_2.pdf"
}

test "a cut leaves the serial whole, and a free number goes after it" {
  expect proposal("Chương 12.docx", 15) == "Chươn 12.docx"
  expect proposal("Hình minh họa 3.12.tif", 15) == "Hình 3.12.tif"
  expect proposal("bản in_1 - 2.tar.gz", 14) == "b_1 - 2.tar.gz"
  expect proposal("trang bìa 12.tif", 17) == "trang b 12_2.tif"
  expect proposal("Ảnh 2027-01-05.tif", 17) is none
}

test "a name with nothing before its serial can take a number, but can't be cut" {
  expect proposal("20270105123456.jpg", 15) is none
  expect proposal("12.jpg", 8) == "12_2.jpg"
  expect proposal("12.jpg", 7) is none
}

test "a cut neither parts two digits nor brings two together" {
  expect proposal("Chương 25 bản cuối.docx", 15) == "Chương.docx"
  expect proposal("Chương 25 bản cuối.docx", 16) == "Chương 25.docx"
  expect proposal("Ảnh 300dpi12.tif", 15) == "Ảnh12.tif"
  expect proposal("Ảnh 300dpi 12.tif", 16) == "Ảnh 300 12.tif"
  expect proposal("2027 báo cáo.doc", 7) is none
}

test "a Roman number needs a separator before it, and a space or punctuation after it" {
  byte = each(1..128)
  if byte == '/' { return }
  sign = "{Char(u8(byte))}"
  is_word = u8(byte).is_letter() or u8(byte).is_digit()
  expect Parts.of("a{sign}VI", is_folder: true).serial.ends_with("VI") == " .-_".contains(sign)
  expect Parts.of("a VI{sign} b", is_folder: true).cuts.has(3)
    == (sign is not "I" | "V" | "X" and (is_word or byte < 32 or byte == 127))
}

test "each serial has its own free numbers" {
  names = ["a 1", "a 1", "a 2"]
  var namer = Namer.new(Limit {}, Set.of(names.map(name => clash_key(name))))
  expect names.filter_map(name => namer.propose(name, is_folder: false))
    == ["a 1_2", "a 1_3", "a 2_2"]
}

test "a cut never separates a letter from its marks" (
  pieces: List<Piece>,
  maximum: LimitUpTo24,
  unit: Unit,
) {
  stem = "x" + samples.text(pieces)
  proposed = proposal("{stem}.pdf", maximum, unit: unit) else return
  expect unit.measure(proposed) <= maximum and proposed.ends_with(".pdf")

  // Only the name itself is taken, so it gets a number just when it would fit without a cut, and
  // its shortest cut leaves room for one.
  composed = spelling.compose(stem)
  shortest = samples.shortenings(unicode.graphemes(composed).map(letter => "{letter}"))[0]
  limit = Limit { maximum, unit }
  is_numbered = has_room(limit, "{composed}.pdf") and has_room(limit, "{shortest}_2.pdf")
  new_stem = unicode.nfd(proposed.trim_suffix(".pdf"))
  kept = if is_numbered { new_stem.cut_last('_').0 } else { new_stem[..] }

  // What's kept starts the old stem, but for the serial, and what's dropped starts with no mark.
  whole = unicode.nfd(stem)
  start = kept.strip_suffix(samples.serial(whole)) else panic("{kept}")
  dropped = whole.strip_prefix(start) else panic("{kept}")
  expect not dropped.char_list().first_items(1).any(first => first is '\u{300}'..='\u{36f}')
}

// These are whole letters, so a test knows where each ends without asking the program.
table Whole  | stored: Str        | composed: Str {
  plain      | "b"                | "b"
  capital    | "B"                | "B"
  one_piece  | "ệ"                | "ệ"
  tone_apart | "a\u{301}"         | "á"
  all_apart  | "U\u{31b}\u{323}"  | "Ự"
  half_apart | "ô\u{309}"         | "ổ"
  two_tones  | "á\u{300}"         | "á\u{300}"
  foreign    | "n\u{303}\u{20d7}" | "n\u{303}\u{20d7}"
  flag       | "🇻🇳"               | "🇻🇳"
  space      | " "                | " "
  hyphen     | "-"                | "-"
  one        | "1"                | "1"
  seven      | "7"                | "7"
  roman_one  | "I"                | "I"
  roman_ten  | "X"                | "X"
  marked_ten | "X\u{301}"         | "X\u{301}"
  comma      | ","                | ","
}

table Extension | text: Str {
  absent        | ""
  short         | ".c"
  long          | ".docx"
  archive       | ".tar.gz"
}

type Title = List<Whole> where 1 <= it.size <= 8

test "a file or folder keeps whole letters, however much room its number takes" (
  title: Title,
  extension: Extension,
  is_folder: Bool,
  unit: Unit,
) {
  name = title.map(letter => letter.stored).join("") + extension.text
  ending = if is_folder { "" } else { extension.text }
  var letters = title.map(letter => "{letter.composed}")
  if is_folder {
    letters += extension.text.char_list().map(character => "{character}")
  }

  for maximum in 1..=unit.measure(name) + 3 {
    var namer = Namer.new(Limit { maximum, unit }, Set.of([clash_key(name)]))

    // Asking this often reaches numbers of two digits.
    for _ in 0..11 {
      proposed = namer.propose(spelling.compose(name), is_folder) else break
      expect unit.measure(proposed) <= maximum and proposed.ends_with(ending)
      expect samples.shortenings(letters).has(proposed.trim_suffix(ending).cut('_').0)
    }
  }
}

// This follows NOTES.md, and tries every name in turn.
fn model_proposal(letters: [Text], ending: Str, limit: Limit, taken: Set<Text>) -> Text? {
  stems = samples.shortenings(letters).reversed()
  plain = stems.map(stem => stem + ending).filter(name => limit.allows(name))

  var candidates = copy plain.first_items(1)
  for number in 2..=taken.size + 2 {
    numbered = stems.map(stem => "{stem}_{number}{ending}").filter(name => limit.allows(name))
    candidates.extend(numbered.first_items(1))
  }

  (candidates + plain).first_where(name => not taken.has(samples.unicode_key(name)))
}

type Copies = Int where 1 <= it <= 11
type Requests = List<(Title, Copies)> where it.size <= 4

test "each name is the first that's free, and there's none only if none is" (
  requests: Requests,
  extension: Extension,
  maximum: LimitUpTo24,
  unit: Unit,
) {
  limit = Limit { maximum, unit }
  names = requests.map(((title, _)) => title.map(letter => letter.stored).join("") + extension.text)
  var taken = Set.of(names.map(name => samples.unicode_key(name)))
  var namer = Namer.new(limit, Set.of(names.map(name => clash_key(name))))
  for index, (title, copies) in requests {
    for _ in 0..copies {
      expected =
        model_proposal(title.map(letter => "{letter.composed}"), extension.text, limit, taken)
      expect namer.propose(spelling.compose(names[index]), is_folder: false) == expected
      if expected is some(name) { taken.add(samples.unicode_key(name)) }
    }
  }
}
