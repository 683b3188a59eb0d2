// Decides which of a folder's names have to change, and what they become.
import ./cutting { Parts, has_room }
import ./length { Limit }
import ./naming { Namer }
import ./spelling { clash_key, compose }
import ./windows

// An earlier kind has the better right to its name. Renaming a folder changes every path in it.
pub type Kind = folder | file | link
pub data Entry { name: Text, kind: Kind }

fn tidy(name: Str) -> Text { windows.unreserve(compose(name)) }

fn Entry.parts(self) -> Parts { Parts.of(tidy(@name), is_folder: @kind is :folder) }

// A name is `stuck` if it has to change, and the limit leaves no room for a new one.
pub type Fate = stays | becomes(Text) | stuck
pub data Verdict { entry: Entry, fate: Fate }

// Either several names that clash, or one that is too long.
pub data Finding { verdicts: List<Verdict> }

// Returns what's wrong in a folder that holds these entries, and how to mend it. No new name
// clashes with a `reserved` one.
pub fn findings(entries: [Entry], limit: Limit, reserved: [Text] = []) -> List<Finding> {
  // The findings have every verdict that changes a name, each once, and make none up.
  claim are_findings_of(judge(entries, limit, reserved), result)

  // Every name that's too long is reported, and any two that clash are reported together.
  claim every entry in entries {
    if not limit.allows(entry.name) {
      any finding in result { finding.lists(entry) }
    }
  }

  claim every a in entries {
    every b in entries {
      if a != b and clash(a.name, b.name) {
        any finding in result { finding.lists(a) and finding.lists(b) }
      }
    }
  }

  // No names are reported together unless they clash.
  claim every finding in result {
    every verdict in finding.verdicts { clash_key(verdict.entry.name) == finding.key() }
  }

  verdicts = judge(entries, limit, reserved)
  found = group(verdicts)
  prove every a in verdicts {
    every b in verdicts {
      if a.fate is not :stays and clash(a.entry.name, b.entry.name) {
        any finding in found { finding.lists(a.entry) and finding.lists(b.entry) }
      }
    }
  }

  found
}

// Returns each group of clashing names in which one has to change.
fn group(verdicts: [Verdict]) -> List<Finding> {
  claim are_findings_of(verdicts, result)

  groups = verdicts.group_by(verdict => clash_key(verdict.entry.name))
  var found = List<Finding>()
  for _, members in groups {
    invariant every finding in found {
      is_whole_group(finding, verdicts)
        and finding.has_change()
        and finding.key() is some(key)
        and not _rest.has(key)
    }

    invariant every key, done in groups {
      _rest.has(key)
        or done.all(verdict => verdict.fate is :stays)
        or any finding in found { finding.verdicts == done }
    }

    invariant have_different_keys(found)

    if members.any(verdict => verdict.fate is not :stays) {
      found.push(Finding { verdicts: members })
    }
  }

  found
}

spec fn are_findings_of(all: [Verdict], found: [Finding]) -> Bool {
  (every verdict in all {
    verdict.fate is :stays or any finding in found { finding.verdicts.has(verdict) }
  })
    and (every finding in found { is_whole_group(finding, all) and finding.has_change() })
    and have_different_keys(found)
}

spec fn have_different_keys(found: [Finding]) -> Bool {
  every i in 0..found.size {
    every j in 0..i { found[i].key() != found[j].key() }
  }
}

spec fn Finding.key(self) -> Text? {
  if @verdicts.first() is some(first) { clash_key(first.entry.name) } else { none }
}

spec fn Finding.lists(self, entry: Entry) -> Bool {
  any verdict in @verdicts { verdict.entry == entry }
}

spec fn Finding.has_change(self) -> Bool {
  any verdict in @verdicts { verdict.fate is not :stays }
}

spec fn is_whole_group(finding: Finding, all: [Verdict]) -> Bool {
  finding.key() is some(key)
    and finding.verdicts == all.filter(verdict => clash_key(verdict.entry.name) == key)
}

// Returns each entry with the fate that `decide` gives it.
fn judge(entries: [Entry], limit: Limit, reserved: [Text]) -> List<Verdict> {
  spec judged = result.map(verdict => verdict.entry)
  claim is_permutation(judged, entries)
  claim result.map(verdict => verdict.fate) == decide(judged, limit, reserved)
  claim every entry in entries {
    any verdict in result { verdict.entry == entry }
  }

  claim every a in result {
    if a.fate is :stays {
      limit.allows(a.entry.name) and every b in result {
        if b.fate is :stays and clash(a.entry.name, b.entry.name) { a == b }
      }
    }
  }

  ranked = entries.sorted_by(entry => rank(entry))
  fates = decide(ranked, limit, reserved)
  List.filled_by(ranked.size, index => Verdict { entry: ranked[index], fate: fates[index] })
}

// Of the names that clash, the one with the lowest rank stays.
fn rank(entry: Entry) -> (Int, Bool, Text) {
  (Int(entry.kind), compose(entry.name) != entry.name, entry.name)
}

// Returns each entry's fate. Of the names that clash, the first that's within the limit stays.
//
// A new name avoids even the names that are about to change. So the renames can be made in any
// order, and stopping halfway leaves no new clash.
fn decide(entries: [Entry], limit: Limit, reserved: [Text]) -> List<Fate> {
  claim result.size == entries.size

  // The names that stay are within the limit, and no two of them clash.
  claim every i in 0..entries.size {
    if result[i] is :stays { limit.allows(entries[i].name) }
  }

  claim every i in 0..entries.size {
    every j in 0..i {
      if result[i] is :stays and result[j] is :stays { not clash(entries[i].name, entries[j].name) }
    }
  }

  // A name that's within the limit gives way only to one that stays, so no plan could keep more.
  claim every i in 0..entries.size {
    if limit.allows(entries[i].name) {
      any j in 0..entries.size {
        result[j] is :stays and clash(entries[i].name, entries[j].name)
      }
    }
  }

  // A new name is within the limit. Afterward, it clashes only with a name that's stuck, and that
  // the old name clashed with too.
  claim every i in 0..entries.size {
    if result[i] is :becomes(name) { limit.allows(name) }
  }

  claim every i in 0..entries.size {
    every j in 0..entries.size {
      if i != j and result[i] is :becomes(name) and clash(name, final_name(entries[j], result[j])) {
        result[j] is :stuck and clash(entries[i].name, entries[j].name)
      }
    }
  }

  // A new name keeps each of its letters whole.
  claim every i in 0..entries.size {
    if result[i] is :becomes(name) { has_whole_letters(entries[i], name) }
  }

  // A name is stuck only if the names in use leave none for it.
  claim any taken_keys: Set<Text> {
    (every key in taken_keys { is_in_use(key, entries, reserved, result) })
      and every i in 0..entries.size {
        if result[i] is :stuck {
          naming.is_out_of_names(entries[i].parts(), limit, taken_keys)
        }
      }
  }

  keys = entries.map(entry => clash_key(entry.name))
  keepers = first_within_limit(entries, keys, limit)
  var namer = Namer.new(limit, Set.of(keys + reserved.map(name => clash_key(name))))
  var recomposed_keys = Set<Text>(), fates = List<Fate>()
  for index, entry in entries {
    invariant fates.size == index and namer.limit == limit
    invariant every i in 0..entries.size { namer.taken_keys.has(keys[i]) }
    invariant every i in 0..index { (fates[i] is :stays) == (keepers.get(keys[i]) == i) }
    invariant every i in 0..index {
      if fates[i] is :becomes(name) { limit.allows(name) and namer.taken_keys.has(clash_key(name)) }
    }

    invariant every i in 0..index {
      every j in 0..entries.size {
        if fates[i] is :becomes(name) and clash_key(name) == keys[j] {
          keys[i] == keys[j] and recomposed_keys.has(keys[j]) and not keepers.has(keys[j])
        }
      }
    }

    invariant every i in 0..index {
      every j in 0..index {
        if i != j and fates[i] is :becomes(a) and fates[j] is :becomes(b) { not clash(a, b) }
      }
    }

    invariant every i in 0..index {
      if fates[i] is :becomes(name) { has_whole_letters(entries[i], name) }
    }

    invariant every taken in namer.taken_keys { is_in_use(taken, entries, reserved, fates) }
    invariant every i in 0..index {
      if fates[i] is :stuck {
        naming.is_out_of_names(entries[i].parts(), limit, namer.taken_keys)
      }
    }

    key = keys[index]
    is_key_free = not keepers.has(key) and not recomposed_keys.has(key)
    if keepers.get(key) == index {
      fates.push(:stays)
    } else if is_key_free and same_word_within(entry.name, limit) is some(composed) {
      recomposed_keys.add(key)
      fates.push(:becomes(composed))
    } else if namer.propose(tidy(entry.name), is_folder: entry.kind is :folder) is some(proposed) {
      fates.push(:becomes(proposed))
    } else {
      fates.push(:stuck)
    }

    prove every i in 0..index {
      if fates[i] is :stuck {
        naming.is_out_of_names(entries[i].parts(), limit, namer.taken_keys)
      }
    }
  }

  fates
}

// Returns, for each key that has one, the index of its first entry that's within the limit.
fn first_within_limit(entries: [Entry], keys: [Text], limit: Limit) -> Map<Text, Int> {
  require keys.size == entries.size
  claim every key, i in result {
    0 <= i < entries.size and keys[i] == key and limit.allows(entries[i].name)
  }

  claim every i in 0..entries.size {
    if limit.allows(entries[i].name) { result.has(keys[i]) }
  }

  var first = Map<Text, Int>()
  for index, entry in entries {
    if limit.allows(entry.name) and not first.has(keys[index]) { first[keys[index]] = index }
  }

  first
}

spec fn clash(a: Str, b: Str) -> Bool { clash_key(a) == clash_key(b) }

spec fn has_whole_letters(entry: Entry, name: Str) -> Bool {
  name == tidy(entry.name) or cutting.is_made_from(entry.parts(), name)
}

spec fn is_in_use(key: Str, entries: [Entry], reserved: [Text], fates: [Fate]) -> Bool {
  (any entry in entries { clash_key(entry.name) == key })
    or (any name in reserved { clash_key(name) == key })
    or any fate in fates { fate is :becomes(name) and clash_key(name) == key }
}

spec fn final_name(entry: Entry, fate: Fate) -> Str {
  if fate is :becomes(name) { name } else { entry.name }
}

// A name whose accents are stored separately may fit without losing a letter.
fn same_word_within(name: Str, limit: Limit) -> Text? {
  claim if result is some(word) {
    limit.allows(word) and clash(word, name) and word == tidy(name)
  }

  tidied = tidy(name)
  if has_room(limit, tidied) and clash_key(tidied) == clash_key(name) { tidied } else { none }
}
