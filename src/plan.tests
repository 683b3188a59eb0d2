import unicode
import ./length { Limit, Unit }
import ./samples { LimitUpTo16, LongerAwkwardName, LongerDrawnName, unicode_key, windows_key }
import ./spelling { compose }

fn file(name: Str) -> Entry { Entry { name, kind: :file } }
fn kept(name: Str) -> Entry { Entry { name, kind: :file, is_kept: true } }

// Returns a line for each finding.
fn summary(entries: [Entry], maximum: length.Maximum? = none) -> List<Text> {
  findings(entries, Rules { limit: Limit { maximum } })
    .map(finding => finding.verdicts.map(describe).join(", "))
}

fn describe(verdict: Verdict) -> Text {
  match verdict.fate {
    :stays => verdict.entry.name
    :becomes(name) => "{verdict.entry.name} -> {name}"
    :stuck => "{verdict.entry.name} stuck"
  }
}

test "different tones aren't a finding" {
  expect summary([file("bán"), file("bàn"), file("BẢN"), file("ba\u{323}n"), file("ban")])
    .is_empty()
  expect summary([]).is_empty()
}

test "one name of a clashing group stays" {
  expect summary([file("bìa"), file("BÌA"), file("Bìa"), file("bìa_2")])
    == ["BÌA, Bìa -> Bìa_3, bìa -> bìa_4"]
}

test "a folder stays before a file, a file before a link, and a composed name before another" {
  expect summary([file("A"), Entry { name: "a", kind: :folder }]) == ["a, A -> A_2"]
  expect summary([file("a"), Entry { name: "A", kind: :link }]) == ["a, A -> A_2"]
  expect summary([file("a\u{301}"), file("á")]) == ["á, a\u{301} -> á_2"]
}

test "one rename mends a name that both clashes and is too long" {
  expect summary([Entry { name: "abce\u{301}", kind: :folder }, file("abcé")], 5)
    == ["abce\u{301} -> abc_2, abcé"]
}

test "a name that fits once it's composed loses no letter" {
  expect summary([file("Vie\u{323}\u{302}t"), file("vie\u{323}\u{302}t")], 6)
    == ["Vie\u{323}\u{302}t -> Việt, vie\u{323}\u{302}t -> vi_2"]
}

test "names that are cut to the same stem don't clash" {
  expect summary([file("chapter a"), file("Chapter b"), file("chapter c")], 7)
    == ["Chapter b -> Chapter", "chapter a -> chapt_2", "chapter c -> chapt_3"]
  expect summary([file("chapter 1"), file("Chapter 2"), file("chapter 3")], 7)
    == ["Chapter 2 -> Chapt 2", "chapter 1 -> chapt 1", "chapter 3 -> chapt 3"]
}

test "chapters keep their numbers when they're cut" {
  chapters = List.filled_by(24, index => file("Chương {index + 1}.docx"))
  expect summary(chapters, 15)
    == List.filled_by(15, index => "Chương {index + 10}.docx -> Chươn {index + 10}.docx")
}

test "a reserved name that has to change gets an underscore" {
  expect summary([file("aux.txt")]).is_empty()
  expect summary([file("CON.1.txt"), file("con.1.txt")]) == ["CON.1.txt, con.1.txt -> _con.1.txt"]
  expect summary([file("NUL"), file("nul"), file("_nul")]) == ["NUL, nul -> _nul_2"]
  expect summary([file("con. mèo.txt")], 12) == ["con. mèo.txt -> _con. m.txt"]
  expect summary([file("con.me\u{300}o")], 8) == ["con.me\u{300}o -> _con.mè"]
}

test "a name that isn't reserved isn't cut to one that is" {
  expect summary([file("CON\t.1.txt"), file("con\t.1.txt")], 11)
    == ["CON\t.1.txt, con\t.1.txt -> co.1_2.txt"]
}

expect summary([file("a.jpeg")], 5) == ["a.jpeg stuck"]

test "a kept name stays ahead of a folder, composed accents and byte order" {
  expect summary([kept("A"), Entry { name: "a", kind: :folder }]) == ["a -> a_2, A"]
  expect summary([kept("a\u{301}"), file("á")]) == ["á -> á_2, a\u{301}"]
  expect summary([file("bìa"), file("BÌA"), kept("Bìa")]) == ["BÌA -> BÌA_2, Bìa, bìa -> bìa_3"]
  expect summary([kept("bán"), file("bàn")]).is_empty()
}

test "a kept name that's too long, or clashes with another that's kept, is stuck" {
  expect summary([kept("chapter")], 5) == ["chapter stuck"]
  expect summary([file("AB"), kept("Ab"), kept("ab")]) == ["AB -> AB_2, Ab, ab stuck"]
  expect summary([kept("E\u{323}\u{302}"), kept("ê\u{323}")], 4)
    == ["E\u{323}\u{302} stuck, ê\u{323}"]
}

test "no name is left to clash with a kept one that's stuck" {
  expect summary([kept("vie\u{323}\u{302}t"), file("Việt")], 6)
    == ["Việt -> Vi_2, vie\u{323}\u{302}t stuck"]
  expect summary([kept("vie\u{323}\u{302}t"), file("Vie\u{323}\u{302}t")], 6)
    == ["Vie\u{323}\u{302}t -> Vi_2, vie\u{323}\u{302}t stuck"]
}

// Returns the names that keep the least that they may of the entry's, with no number or one up to
// `most`.
fn shortest_names(entry: Entry, most: Int) -> List<Text> {
  parts = Parts.of(compose(entry.name), is_folder: entry.kind is :folder)
  letters = unicode.graphemes(parts.stem + parts.serial).map(letter => "{letter}")
  stem = samples.shortenings(letters)[0]
  [stem + parts.extension]
    + List.filled_by(most - 1, index => "{stem}_{index + 2}{parts.extension}")
}

test "a plan mends a folder with the fewest renames" (
  drawn: List<(LongerDrawnName, Kind)>,
  maximum: LimitUpTo16?,
  unit: Unit,
) {
  kinds = Map.of(drawn, ((pieces, kind)) => (samples.text(pieces), kind))
  limit = Limit { maximum: maximum.map(small => length.Maximum(small)), unit }
  verdicts = findings(kinds.map((name, kind) => Entry { name, kind }), Rules { limit })
    .flat_map(finding => finding.verdicts)

  // At most one name of each key can stay, and only if it's within the limit.
  can_stay = Set.of(kinds.keys().filter(name => limit.allows(name)).map(name => unicode_key(name)))
  expect verdicts.count(verdict => verdict.fate is not :stays) == kinds.size - can_stay.size

  var after = Set.of(kinds.keys())
  for verdict in verdicts {
    if verdict.fate is not :stays { after.swap_remove(verdict.entry.name) }
    if verdict.fate is :becomes(name) { expect not kinds.has(name) and after.add(name) }
    if verdict.fate is :stuck { expect maximum is not none }
  }

  taken = Set.of((kinds.keys() + after.keys()).map(name => unicode_key(name)))
  for verdict in verdicts.filter(it => it.fate is :stuck) {
    expect shortest_names(verdict.entry, taken.size + 2)
      .all(name => not limit.allows(name) or taken.has(unicode_key(name)))
  }

  expect after.all(name => limit.allows(name))
  expect Set.of(after.map(name => unicode_key(name))).size == after.size
}

// Returns each run of digits in the text, in order.
fn digit_runs(text: Str) -> List<Text> {
  spaced = text.bytes.map(byte => if byte.is_digit() { byte } else { ' ' })
  spaced.words().map(run => run.utf8_lossy())
}

table Numbered | text: Str {
  letter       | "a"
  tone_apart   | "e\u{301}"
  digit        | "7"
  digits       | "10"
  wide_digit   | "５"
  space        | " "
  dot          | "."
  hyphen       | "-"
  underscore   | "_"
}

type NumberedTitle = List<Numbered> where 1 <= it.size <= 8

test "a new name keeps its serial, and shows no part of a number, nor two joined" (
  titles: List<NumberedTitle>,
  kind: Kind,
  unit: Unit,
) {
  extension = if kind is :folder { "" } else { ".c" }
  names = titles.map(pieces => pieces.map(piece => piece.text).join("") + extension)
  with_twins = Set.of(names + names.map(name => unicode.upper(name)))
  entries = with_twins.map(name => Entry { name, kind })
  for maximum in 1..=16 {
    rules = Rules { limit: Limit { maximum, unit } }
    for verdict in findings(entries, rules).flat_map(it => it.verdicts) {
      :becomes(name) = verdict.fate else continue
      old_title = verdict.entry.name[..verdict.entry.name.size - extension.size]
      new_title = name[..name.size - extension.size]

      // The title may end in a free number, which is at most one for each old name and new name.
      (untagged, tag) = new_title.cut_last('_')
      may_be_tagged = tag?.parse_digits(10) is some(number) and 2 <= number <= 2 * entries.size
      expect keeps_numbers(old_title, new_title)
        or (may_be_tagged and keeps_numbers(old_title, untagged))
    }
  }
}

// The new title has the old one's first few numbers, and then its serial.
fn keeps_numbers(old_title: Str, new_title: Str) -> Bool {
  serial = samples.serial(old_title)
  start = new_title.strip_suffix(serial) else return false
  kept = digit_runs(start)
  digit_runs(old_title).first_items(kept.size) == kept
    and digit_runs(new_title) == kept + digit_runs(serial)
}

test "a plan for Windows leaves no unfit name and no clash, with the fewest renames" (
  drawn: List<(LongerAwkwardName, Kind)>,
  maximum: LimitUpTo16?,
  unit: Unit,
) {
  var kinds = Map<Text, Kind>()
  for (pieces, kind) in drawn {
    for count in 1..=pieces.size { kinds[samples.awkward_text(pieces[..count])] = kind }
  }

  limit = Limit { maximum: maximum.map(small => length.Maximum(small)), unit }
  entries = kinds.map((name, kind) => Entry { name, kind })
  verdicts = findings(entries, Rules { limit, is_for_windows: true }).flat_map(it => it.verdicts)

  can_stay = kinds.keys().filter(name => limit.allows(name) and not samples.is_unfit(name))
  changes = verdicts.filter(verdict => verdict.fate is not :stays)
  expect changes.size == kinds.size - Set.of(can_stay.map(name => windows_key(name))).size

  var after = Set.of(kinds.keys())
  for verdict in changes {
    after.swap_remove(verdict.entry.name)
    if verdict.fate is :becomes(name) { expect not kinds.has(name) and after.add(name) }
    if verdict.fate is :stuck { expect maximum is not none }
  }

  expect after.all(name => limit.allows(name) and not samples.is_unfit(name))
  expect Set.of(after.map(name => windows_key(name))).size == after.size
}

fn listed_names(found: [Finding]) -> List<List<Text>> {
  found.map(finding => finding.verdicts.map(verdict => verdict.entry.name))
}

test "keeping names doesn't reorder a plan, and keeping those that stay doesn't change it" (
  drawn: List<(LongerDrawnName, Kind, Bool)>,
  maximum: LimitUpTo16?,
  is_for_windows: Bool,
) {
  var kinds = Map<Text, Kind>(), chosen = Set<Text>()
  for (pieces, kind, is_kept) in drawn {
    name = samples.text(pieces)
    for twin in [name, unicode.upper(name), unicode.nfd(name)] { kinds[twin] = kind }
    if is_kept { chosen.add(name) }
  }

  limit = Limit { maximum: maximum.map(small => length.Maximum(small)) }
  rules = Rules { limit, is_for_windows }
  usual = findings_keeping(kinds, Set(), rules)
  expect listed_names(findings_keeping(kinds, chosen, rules)) == listed_names(usual)

  verdicts = usual.flat_map(finding => finding.verdicts)
  chosen.retain(name => verdicts.all(it => it.entry.name != name or it.fate is :stays))
  expect findings_keeping(kinds, chosen, rules).flat_map(finding => finding.verdicts.map(describe))
    == verdicts.map(describe)
}

fn findings_keeping(kinds: Map<Text, Kind>, chosen: Set<Text>, rules: Rules) -> List<Finding> {
  findings(kinds.map((name, kind) => Entry { name, kind, is_kept: chosen.has(name) }), rules)
}
