// Decides which of a folder's names have to change, and what they become.
part proofs/plan

import ./cutting { Parts, has_room }
import ./naming { Namer }
import ./rules { Rules }
import ./spelling { is_composed }
import ./windows

// An earlier kind has the better right to its name. Renaming a folder changes every path in it.
pub type Kind = folder | file | link

// An entry is kept if the editor has said that its name mustn't change.
pub data Entry { name: Text, kind: Kind, is_kept: Bool = false }

spec fn Entry.parts(self, rules: Rules) -> Parts {
  Parts.of(rules.tidy(@name), is_folder: @kind is :folder)
}

// A name is `stuck` if it has to change, but it's kept or the limit leaves no room for a new one.
pub type Fate = stays | becomes(Text) | stuck
pub data Verdict { entry: Entry, fate: Fate }

// Either several names that clash, or one that is too long or unfit.
pub data Finding { verdicts: List<Verdict> }

// Returns what's wrong in a folder that holds these entries, and how to mend it. No new name
// clashes with one of the program's `own_names`.
pub fn findings(entries: [Entry], rules: Rules, own_names: [Text] = []) -> List<Finding> {
  // The findings have every verdict that changes a name, each once, and make none up.
  claim are_findings_of(judge(entries, rules, own_names), result, rules)

  // Every name that's too long or unfit is reported, and any two that clash are reported together.
  claim every entry in entries {
    if not rules.allows(entry.name) {
      any finding in result { finding.lists(entry) }
    }
  }

  claim every a in entries {
    every b in entries {
      if a != b and clash(rules, a.name, b.name) {
        any finding in result { finding.lists(a) and finding.lists(b) }
      }
    }
  }

  // No names are reported together unless they clash.
  claim every finding in result {
    every verdict in finding.verdicts { rules.key(verdict.entry.name) == finding.key(rules) }
  }

  // Only an entry that isn't kept gets a new name.
  claim every finding in result {
    every verdict in finding.verdicts { spares_kept(verdict, entries) }
  }

  verdicts = judge(entries, rules, own_names)
  found = group(verdicts, rules)
  prove every a in verdicts {
    every b in verdicts {
      if a.fate is not :stays and clash(rules, a.entry.name, b.entry.name) {
        any finding in found { finding.lists(a.entry) and finding.lists(b.entry) }
      }
    }
  }

  found
}

spec fn spares_kept(verdict: Verdict, entries: [Entry]) -> Bool {
  if verdict.fate is :becomes(_) {
    entries.has(verdict.entry) and not verdict.entry.is_kept
  } else {
    true
  }
}

// Returns each group of clashing names in which one has to change.
fn group(verdicts: [Verdict], rules: Rules) -> List<Finding> {
  claim are_findings_of(verdicts, result, rules)

  groups = verdicts.group_by(verdict => rules.key(verdict.entry.name))
  var found = List<Finding>()
  for _, members in groups {
    invariant every finding in found {
      is_whole_group(finding, verdicts, rules)
        and finding.has_change()
        and finding.key(rules) is some(key)
        and not _rest.has(key)
    }

    invariant every key, done in groups {
      _rest.has(key)
        or done.all(verdict => verdict.fate is :stays)
        or any finding in found { finding.verdicts == done }
    }

    invariant have_different_keys(found, rules)

    if members.any(verdict => verdict.fate is not :stays) {
      found.push(Finding { verdicts: members })
    }
  }

  found
}

spec fn are_findings_of(all: [Verdict], found: [Finding], rules: Rules) -> Bool {
  (every verdict in all {
    verdict.fate is :stays or any finding in found { finding.verdicts.has(verdict) }
  })
    and (every finding in found { is_whole_group(finding, all, rules) and finding.has_change() })
    and have_different_keys(found, rules)
}

spec fn have_different_keys(found: [Finding], rules: Rules) -> Bool {
  every i in 0..found.size {
    every j in 0..i { found[i].key(rules) != found[j].key(rules) }
  }
}

spec fn Finding.key(self, rules: Rules) -> Text? {
  if @verdicts.first() is some(first) { rules.key(first.entry.name) } else { none }
}

spec fn Finding.lists(self, entry: Entry) -> Bool {
  any verdict in @verdicts { verdict.entry == entry }
}

spec fn Finding.has_change(self) -> Bool {
  any verdict in @verdicts { verdict.fate is not :stays }
}

spec fn is_whole_group(finding: Finding, all: [Verdict], rules: Rules) -> Bool {
  finding.key(rules) is some(key)
    and finding.verdicts == all.filter(verdict => rules.key(verdict.entry.name) == key)
}

// Returns each entry with the fate that `decide` gives it.
fn judge(entries: [Entry], rules: Rules, own_names: [Text]) -> List<Verdict> {
  spec judged = result.map(verdict => verdict.entry)
  claim is_permutation(judged, entries)
  claim result.map(verdict => verdict.fate) == decide(judged, rules, own_names)
  claim every entry in entries {
    any verdict in result { verdict.entry == entry }
  }

  claim every a in result {
    if a.fate is :stays {
      rules.allows(a.entry.name) and every b in result {
        if b.fate is :stays and clash(rules, a.entry.name, b.entry.name) { a == b }
      }
    }
  }

  claim every verdict in result { spares_kept(verdict, entries) }

  ranked = entries.sorted_by(entry => rank(entry))
  fates = decide(ranked, rules, own_names)
  List.filled_by(ranked.size, index => Verdict { entry: ranked[index], fate: fates[index] })
}

// Names are listed and numbered in this order, whether or not they're kept.
fn rank(entry: Entry) -> (Int, Bool, Text) {
  (Int(entry.kind), not is_composed(entry.name), entry.name)
}

// Returns each entry's fate. Of the names that clash, the first that's allowed stays. If any of
// them are kept, it has to be one of those.
//
// A new name avoids even the names that are about to change. So the renames can be made in any
// order, and stopping halfway leaves no new clash.
fn decide(entries: [Entry], rules: Rules, own_names: [Text]) -> List<Fate> {
  claim result.size == entries.size
  claim lets_only_good_names_stay(entries, result, rules)
  claim changes_the_fewest(entries, result, rules)
  claim protects_kept_names(entries, result, rules)
  claim gives_good_names(entries, result, rules)
  claim makes_no_new_clash(entries, result, rules)

  // A name is stuck only if it's kept, or the names in use leave none for it.
  claim any taken_keys: Set<Text> {
    (every key in taken_keys { is_in_use(key, entries, rules, own_names, result) })
      and are_rightly_stuck(entries, result, rules, taken_keys)
  }

  keys = entries.map(entry => rules.key(entry.name))
  own_keys = own_names.map(name => rules.key(name))
  kept_keys = keys_of_kept(entries, rules)
  stayers = find_stayers(entries, keys, kept_keys, rules)

  // The key of every name that's here now is taken, so the namer never proposes it. Some of those
  // are also vacant, and only a name that has such a key already may have it again, once tidied.
  var namer = Namer.new(rules.limit, find_taken(keys, own_keys))
  var vacant_keys = find_vacant(keys, stayers, kept_keys, own_keys)
  spec vacant_at_first = vacant_keys
  var fates = List<Fate>()
  for index, entry in entries {
    invariant fates.size == index and namer.limit == rules.limit
    invariant every i in 0..index { (fates[i] is :stays) == (stayers.get(keys[i]) == i) }
    invariant gives_good_names(entries, fates, rules) and renames_no_kept(entries, fates)
    invariant has_every_key(namer.taken_keys, keys, fates, rules) and has_no_new_twins(fates, rules)
    invariant reuses_only_vacant_keys(keys, fates, rules, vacant_at_first, vacant_keys)
    invariant every taken in namer.taken_keys { is_in_use(taken, entries, rules, own_names, fates) }
    invariant are_rightly_stuck(entries, fates, rules, namer.taken_keys)

    spec taken_before = namer.taken_keys
    fate: Fate = if stayers.get(keys[index]) == index {
      :stays
    } else {
      change(entry, keys[index], rules, edit vacant_keys, edit namer)
    }

    proof stuck_names_stay_stuck(entries, fates, entry, fate, rules, taken_before, namer.taken_keys)
    fates.push(fate)
  }

  fates
}

// Returns the keys of the names that --keep protects.
fn keys_of_kept(entries: [Entry], rules: Rules) -> Set<Text> {
  claim every i in 0..entries.size {
    if entries[i].is_kept { result.has(rules.key(entries[i].name)) }
  }

  claim every key in result {
    any i in 0..entries.size { entries[i].is_kept and rules.key(entries[i].name) == key }
  }

  Set.of(entries.filter(entry => entry.is_kept).map(entry => rules.key(entry.name)))
}

// Returns, for each key that has one, the index of the entry that stays. That's the first that's
// allowed, but for one of the `kept_keys`, only a kept entry counts.
fn find_stayers(
  entries: [Entry],
  keys: [Text],
  kept_keys: Set<Text>,
  rules: Rules,
) -> Map<Text, Int> {
  require keys.size == entries.size
  claim every key, i in result {
    0 <= i < entries.size
      and keys[i] == key
      and rules.allows(entries[i].name)
      and (entries[i].is_kept or not kept_keys.has(key))
  }

  claim every i in 0..entries.size {
    if rules.allows(entries[i].name) and (entries[i].is_kept or not kept_keys.has(keys[i])) {
      result.has(keys[i])
    }
  }

  var first = Map<Text, Int>()
  for index, entry in entries {
    if kept_keys.has(keys[index]) and not entry.is_kept { continue }
    if rules.allows(entry.name) and not first.has(keys[index]) { first[keys[index]] = index }
  }

  first
}

fn find_taken(keys: [Text], own_keys: [Text]) -> Set<Text> {
  var taken = Set.of(keys)
  taken.extend(own_keys)
  taken
}

// Returns the keys whose names are all going, other than those of the program's own names.
fn find_vacant(
  keys: [Text],
  stayers: Map<Text, Int>,
  kept_keys: Set<Text>,
  own_keys: [Text],
) -> Set<Text> {
  claim every key in result { not stayers.has(key) and not kept_keys.has(key) }

  var vacant = Set<Text>()
  for key in keys {
    if not stayers.has(key) and not kept_keys.has(key) and not own_keys.has(key) { vacant.add(key) }
  }

  vacant
}

// Returns the fate of an entry that can't stay. Its tidied name may have the old one's key if
// that's vacant. Otherwise it needs a key that isn't taken.
fn change(
  entry: Entry,
  key: Str,
  rules: Rules,
  edit vacant_keys: Set<Text>,
  edit namer: Namer,
) -> Fate {
  proved require namer.limit == rules.limit and namer.taken_keys.has(key)
  claim result is not :stays and namer.limit == rules.limit
  claim every vacant in vacant_keys { (old vacant_keys).has(vacant) }
  claim every taken in old namer.taken_keys { namer.taken_keys.has(taken) }
  claim every taken in namer.taken_keys {
    (old namer.taken_keys).has(taken) or (result is :becomes(name) and taken == rules.key(name))
  }

  claim if result is :becomes(name) { rules.allows(name) and not windows.is_reserved(name) }
  claim if result is :becomes(name) { has_whole_letters(entry, name, rules) }
  claim if result is :becomes(name) { namer.taken_keys.has(rules.key(name)) }
  claim if result is :becomes(name) and (old namer.taken_keys).has(rules.key(name)) {
    rules.key(name) == key and (old vacant_keys).has(key) and not vacant_keys.has(key)
  }

  claim if entry.is_kept { result is :stuck }
  claim if result is :stuck { has_no_free_name(entry, rules, namer.taken_keys) }

  if entry.is_kept { return :stuck }
  tidied = rules.tidy(entry.name)
  if has_room(rules.limit, tidied) and vacant_keys.has(key) and rules.key(tidied) == key {
    vacant_keys.swap_remove(key)
    return :becomes(tidied)
  }

  proposed = namer.propose(tidied, is_folder: entry.kind is :folder) else return :stuck
  :becomes(proposed)
}

// The names that stay are allowed, and no two of them clash.
spec fn lets_only_good_names_stay(entries: [Entry], fates: [Fate], rules: Rules) -> Bool {
  fates.size == entries.size and every i in 0..entries.size {
    if fates[i] is :stays {
      rules.allows(entries[i].name) and every j in 0..i {
        if fates[j] is :stays { not clash(rules, entries[i].name, entries[j].name) }
      }
    }
  }
}

// A name that's allowed gives way only to one that stays or, unless it's kept itself, to one that's
// kept. So no plan could change fewer.
spec fn changes_the_fewest(entries: [Entry], fates: [Fate], rules: Rules) -> Bool {
  fates.size == entries.size and every i in 0..entries.size {
    if rules.allows(entries[i].name) {
      any j in 0..entries.size {
        (fates[j] is :stays or (entries[j].is_kept and not entries[i].is_kept))
          and clash(rules, entries[i].name, entries[j].name)
      }
    }
  }
}

// A kept name never changes. Afterward, whatever clashes with it is stuck or is kept too.
spec fn protects_kept_names(entries: [Entry], fates: [Fate], rules: Rules) -> Bool {
  fates.size == entries.size and renames_no_kept(entries, fates) and every i in 0..entries.size {
    every j in 0..entries.size {
      if entries[i].is_kept and clash(rules, entries[i].name, final_name(entries[j], fates[j])) {
        fates[j] is :stuck or entries[j].is_kept
      }
    }
  }
}

spec fn renames_no_kept(entries: [Entry], fates: [Fate]) -> Bool {
  fates.size <= entries.size and every i in 0..fates.size {
    if entries[i].is_kept { fates[i] is not :becomes(_) }
  }
}

// A new name is allowed, and keeps each of its letters whole. Even without --windows, it isn't
// reserved.
spec fn gives_good_names(entries: [Entry], fates: [Fate], rules: Rules) -> Bool {
  fates.size <= entries.size and every i in 0..fates.size {
    if fates[i] is :becomes(name) {
      rules.allows(name)
        and has_whole_letters(entries[i], name, rules)
        and not windows.is_reserved(name)
    }
  }
}

// Afterward, a new name clashes only with one that's stuck, and that the old name clashed with too.
spec fn makes_no_new_clash(entries: [Entry], fates: [Fate], rules: Rules) -> Bool {
  fates.size == entries.size and every i in 0..entries.size {
    every j in 0..entries.size {
      if i != j
          and fates[i] is :becomes(name)
          and clash(rules, name, final_name(entries[j], fates[j])) {
        fates[j] is :stuck and clash(rules, entries[i].name, entries[j].name)
      }
    }
  }
}

spec fn clash(rules: Rules, a: Str, b: Str) -> Bool { rules.key(a) == rules.key(b) }

spec fn has_whole_letters(entry: Entry, name: Str, rules: Rules) -> Bool {
  opaque
  name == rules.tidy(entry.name) or cutting.is_made_from(entry.parts(rules), name)
}

// No new name is open to an entry that's kept.
spec fn has_no_free_name(entry: Entry, rules: Rules, taken_keys: Set<Text>) -> Bool {
  opaque
  entry.is_kept or naming.is_out_of_names(entry.parts(rules), rules.limit, taken_keys)
}

spec fn are_rightly_stuck(entries: [Entry], fates: [Fate], rules: Rules, taken: Set<Text>) -> Bool {
  opaque
  fates.size <= entries.size and every i in 0..fates.size {
    if fates[i] is :stuck { has_no_free_name(entries[i], rules, taken) }
  }
}

spec fn is_in_use(
  key: Str,
  entries: [Entry],
  rules: Rules,
  own_names: [Text],
  fates: [Fate],
) -> Bool {
  (any entry in entries { rules.key(entry.name) == key })
    or (any name in own_names { rules.key(name) == key })
    or any fate in fates { fate is :becomes(name) and rules.key(name) == key }
}

spec fn final_name(entry: Entry, fate: Fate) -> Str {
  if fate is :becomes(name) { name } else { entry.name }
}

// Once a plan with nothing stuck has been carried out, the same rules let every name stay.
pub proof fn a_mended_folder_needs_no_rename(
  before: [Entry],
  after: [Entry],
  rules: Rules,
  own_names: [Text],
) {
  require decide(before, rules, own_names) returns _, decide(after, rules, own_names) returns _

  spec fates = decide(before, rules, own_names)

  require every i in 0..before.size { fates[i] is not :stuck }
  require every entry in after {
    any i in 0..before.size { entry.name == final_name(before[i], fates[i]) }
  }

  require every i in 0..after.size {
    every j in 0..i { after[i].name != after[j].name }
  }

  claim every fate in decide(after, rules, own_names) { fate is :stays }
}
