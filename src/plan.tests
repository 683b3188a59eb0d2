import unicode
import ./length { Unit }
import ./samples { Piece, unicode_key }

fn file(name: Str) -> Entry { Entry { name, kind: :file } }

// Returns a line for each finding.
fn summary(entries: [Entry], maximum: length.Maximum? = none) -> List<Text> {
  findings(entries, Limit { maximum }).map(finding => finding.verdicts.map(describe).join(", "))
}

fn describe(verdict: Verdict) -> Text {
  match verdict.fate {
    :stays => verdict.entry.name
    :becomes(name) => "{verdict.entry.name} -> {name}"
    :stuck => "{verdict.entry.name} stuck"
  }
}

test "different tones aren't a finding" {
  expect summary([file("bán"), file("bàn"), file("BẢN"), file("ba\u{323}n"), file("ban")])
    .is_empty()
  expect summary([]).is_empty()
}

test "one name of a clashing group stays" {
  expect summary([file("bìa"), file("BÌA"), file("Bìa"), file("bìa_2")])
    == ["BÌA, Bìa -> Bìa_3, bìa -> bìa_4"]
}

test "a folder stays before a file, a file before a link, and a composed name before another" {
  expect summary([file("A"), Entry { name: "a", kind: :folder }]) == ["a, A -> A_2"]
  expect summary([file("a"), Entry { name: "A", kind: :link }]) == ["a, A -> A_2"]
  expect summary([file("a\u{301}"), file("á")]) == ["á, a\u{301} -> á_2"]
}

test "one rename mends a name that both clashes and is too long" {
  expect summary([Entry { name: "abce\u{301}", kind: :folder }, file("abcé")], 5)
    == ["abce\u{301} -> abc_2, abcé"]
}

test "a name that fits once it's composed loses no letter" {
  expect summary([file("Vie\u{323}\u{302}t"), file("vie\u{323}\u{302}t")], 6)
    == ["Vie\u{323}\u{302}t -> Việt, vie\u{323}\u{302}t -> vi_2"]
}

test "names that are cut to the same stem don't clash" {
  expect summary([file("chapter 1"), file("Chapter 2"), file("chapter 3")], 7)
    == ["Chapter 2 -> Chapter", "chapter 1 -> chapt_2", "chapter 3 -> chapt_3"]
}

test "chapters keep their numbers when they're cut" {
  chapters = List.filled_by(24, index => file("Chương {index + 1}.docx"))
  expect summary(chapters, 15)
    == List.filled_by(15, index => "Chương {index + 10}.docx -> Chươn {index + 10}.docx")
}

expect summary([file("a.jpeg")], 5) == ["a.jpeg stuck"]

type Small = Int where 1 <= it <= 16
type ShortName = List<Piece> where 1 <= it.size <= 4

// Returns the names that keep only the entry's first letter, with no number or one up to `most`.
fn shortest_names(entry: Entry, most: Int) -> List<Text> {
  parts = entry.parts()
  letters = unicode.graphemes(parts.stem).list()
  first = letters.find_where(letter => letter is not " " | ".") else (letters.size - 1)
  stem = letters[..=first].join("")
  [stem + parts.extension]
    + List.filled_by(most - 1, index => "{stem}_{index + 2}{parts.extension}")
}

test "a plan mends a folder with the fewest renames" (
  drawn: List<(ShortName, Kind)>,
  maximum: Small?,
  unit: Unit,
) {
  kinds = Map.of(drawn, ((pieces, kind)) => (samples.text(pieces), kind))
  limit = Limit { maximum: maximum.map(small => length.Maximum(small)), unit }
  verdicts = findings(kinds.map((name, kind) => Entry { name, kind }), limit)
    .flat_map(finding => finding.verdicts)

  // At most one name of each key can stay, and only if it's within the limit.
  can_stay = Set.of(kinds.keys().filter(name => limit.allows(name)).map(name => unicode_key(name)))
  expect verdicts.count(verdict => verdict.fate is not :stays) == kinds.size - can_stay.size

  var after = Set.of(kinds.keys())
  for verdict in verdicts {
    if verdict.fate is not :stays { after.swap_remove(verdict.entry.name) }
    if verdict.fate is :becomes(name) { expect not kinds.has(name) and after.add(name) }
    if verdict.fate is :stuck { expect maximum is not none }
  }

  taken = Set.of((kinds.keys() + after.keys()).map(name => unicode_key(name)))
  for verdict in verdicts.filter(it => it.fate is :stuck) {
    expect shortest_names(verdict.entry, taken.size + 2)
      .all(name => not limit.allows(name) or taken.has(unicode_key(name)))
  }

  expect after.all(name => limit.allows(name))
  expect Set.of(after.map(name => unicode_key(name))).size == after.size
}
