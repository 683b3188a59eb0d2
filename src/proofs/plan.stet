// What `decide` knows about the fates that it has given so far.
part of plan

// The keys of all the old names are taken, and so are those of the new ones.
spec fn has_every_key(taken: Set<Text>, keys: [Text], fates: [Fate], rules: Rules) -> Bool {
  (every i in 0..keys.size { taken.has(keys[i]) }) and every i in 0..fates.size {
    if fates[i] is :becomes(name) { taken.has(rules.key(name)) }
  }
}

spec fn has_no_new_twins(fates: [Fate], rules: Rules) -> Bool {
  every i in 0..fates.size {
    every j in 0..fates.size {
      if i != j and fates[i] is :becomes(a) and fates[j] is :becomes(b) { not clash(rules, a, b) }
    }
  }
}

// If a new name has an old one's key, that's its own entry's key, which was vacant until then.
spec fn reuses_only_vacant_keys(
  keys: [Text],
  fates: [Fate],
  rules: Rules,
  at_first: Set<Text>,
  now: Set<Text>,
) -> Bool {
  fates.size <= keys.size
    and (every key in now { at_first.has(key) })
    and every i in 0..fates.size {
      every j in 0..keys.size {
        if fates[i] is :becomes(name) and rules.key(name) == keys[j] {
          keys[i] == keys[j] and at_first.has(keys[j]) and not now.has(keys[j])
        }
      }
    }
}

proof fn stuck_names_stay_stuck(
  entries: [Entry],
  fates: [Fate],
  entry: Entry,
  next: Fate,
  rules: Rules,
  fewer: Set<Text>,
  more: Set<Text>,
) {
  require fates.size < entries.size, entries[fates.size] == entry
  require are_rightly_stuck(entries, fates, rules, fewer)
  require every key in fewer { more.has(key) }
  require if next is :stuck { has_no_free_name(entry, rules, more) }
  claim are_rightly_stuck(entries, fates + [next], rules, more)

  prove every i in 0..fates.size {
    if fates[i] is :stuck { has_no_free_name(entries[i], rules, more) }
  }

  prove every i in 0..fates.size { (fates + [next])[i] == fates[i] }
}
