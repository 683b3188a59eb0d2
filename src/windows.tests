import unicode
import ./samples { Awkward }

test "a name is reserved by its part before any dot, less closing spaces" {
  ending = each("", ".txt", "  ", " .tar.gz", ".")
  for word in ["con", "PRN", "Aux", "nuL", "com0", "COM1", "lpt9"] {
    expect is_reserved(word + ending) and unreserve(word + ending) == "_{word}{ending}"
  }

  for word in ["", "cón", "com", "com10", "com¹", "coệ", " con", "con\t", "con mèo", "a.con"] {
    expect not is_reserved(word + ending) and unreserve(word + ending) == word + ending
  }
}

fn flaws(name: Str) -> List<Flaw> { Flaw.all.filter(flaw => flaw.is_in(name)) }

test "a name has each flaw that applies" {
  expect flaws(each("Bìa.jpg", " a", ".a", "a .b", "a\u{a0}", "a\u{7f}", "Ai？")).is_empty()
  expect flaws("a{each(`<>:"\|?*`.char_list())}b") == [:forbidden]
  expect flaws(each("\u{1}", "a\u{1f}", "con\t")) == [:forbidden]
  expect flaws(each("Bìa.", "Bán ", "...")) == [:closing]
  expect flaws("nul.a?.") == [:forbidden, :closing, :reserved]
}

test "a run with a forbidden character becomes a space or a hyphen" {
  expect tidy("Chương 1: Mở đầu.docx") == "Chương 1 Mở đầu.docx"
  expect tidy("Ảnh 10:30:15.png") == "Ảnh 10-30-15.png"
  expect tidy("a  b ? * c<\t>d.?e") == "a  b c-d.-e"
}

test "it's dropped at either end and before a dot, as closing dots and spaces are" {
  expect tidy(` "Chí Phèo" .docx?`) == "Chí Phèo.docx"
  expect tidy(each("Và rồi...", "Và rồi. ?", "Và rồi ?. . ")) == "Và rồi"
}

test "an underscore mends a name that's left empty, reserved or hidden" {
  expect tidy(each("???", "...", " ", ".?")) == "_"
  expect tidy(each("con?", "*con", "con .")) == "_con"
  expect tidy("?.txt") == "_.txt" and tidy(".ghi?") == ".ghi"
}

test "flaws and tidying follow the owner's words" (pieces: List<Awkward>) {
  name = samples.awkward_text(pieces)
  expect is_fit(name) == not samples.is_unfit(name)
  expect tidy(name) == samples.tidied(name) and is_fit(tidy(name))
}

// Returns each run of letters, marks and digits.
fn words_of(text: Str) -> List<Text> {
  var spaced = ""
  for it in text.chars {
    is_kept = unicode.is_letter(it) or it.is_digit() or it is '\u{300}'..='\u{36f}'
    spaced.push_char(if is_kept { it } else { ' ' })
  }

  spaced.words().map(word => "{word}")
}

test "tidying keeps every word and number, and joins none" (pieces: List<Awkward>, other: Text) {
  name = samples.awkward_text(pieces) + other
  expect words_of(tidy(name)) == words_of(name)
}
