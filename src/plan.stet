// Decides which of a folder's names have to change, and what they become.
import ./length { Limit }
import ./naming { Namer, has_room }
import ./spelling { clash_key, compose }

// An earlier kind has the better right to its name. Renaming a folder changes every path in it.
pub type Kind = folder | file | link
pub data Entry { name: Text, kind: Kind }

// A name is `stuck` if it has to change, and the limit leaves no room for a new one.
pub type Fate = stays | becomes(Text) | stuck
pub data Verdict { entry: Entry, fate: Fate }

// Either several names that clash, or one that is too long.
pub data Finding { verdicts: List<Verdict> }

// Returns what's wrong in a folder that holds these entries, and how to mend it. No new name
// clashes with a `reserved` one.
pub fn findings(entries: [Entry], limit: Limit, reserved: [Text] = []) -> List<Finding> {
  ranked = entries.sorted_by(entry => rank(entry))
  var groups = Map<Text, List<Verdict>>()
  for index, fate in decide(ranked, limit, reserved) {
    entry = ranked[index]
    groups.get_or_insert(clash_key(entry.name), []).push(Verdict { entry, fate })
  }

  groups.filter_map((_, verdicts) => {
    if verdicts.all(verdict => verdict.fate is :stays) { none } else { Finding { verdicts } }
  })
}

// Of the names that clash, the one with the lowest rank stays.
fn rank(entry: Entry) -> (Int, Bool, Text) {
  (Int(entry.kind), compose(entry.name) != entry.name, entry.name)
}

// Returns each entry's fate. Of the names that clash, the first that's within the limit stays.
//
// A new name avoids even the names that are about to change. So the renames can be made in any
// order, and stopping halfway leaves no new clash.
fn decide(entries: [Entry], limit: Limit, reserved: [Text]) -> List<Fate> {
  keys = entries.map(entry => clash_key(entry.name))
  var owners = Map<Text, Int>()
  for index, entry in entries {
    if limit.allows(entry.name) and not owners.has(keys[index]) { owners[keys[index]] = index }
  }

  taken_keys = Set.of(keys + reserved.map(name => clash_key(name)))
  var namer = Namer.new(limit, taken_keys), fates = List<Fate>()
  for index, entry in entries {
    owner = owners.get(keys[index])
    if owner == index {
      fates.push(:stays)
    } else if owner is none and same_word_within(entry.name, limit) is some(composed) {
      owners[keys[index]] = index
      fates.push(:becomes(composed))
    } else if namer.propose(entry.name, is_folder: entry.kind is :folder) is some(proposed) {
      fates.push(:becomes(proposed))
    } else {
      fates.push(:stuck)
    }
  }

  fates
}

// A name whose accents are stored separately may fit without losing a letter.
fn same_word_within(name: Str, limit: Limit) -> Text? {
  composed = compose(name)
  if has_room(limit, composed) and clash_key(composed) == clash_key(name) { composed } else { none }
}
