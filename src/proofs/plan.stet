// What `decide` knows about the fates that it has given so far.
part of plan

proof fn stuck_names_stay_stuck(
  entries: [Entry],
  fates: [Fate],
  entry: Entry,
  next: Fate,
  rules: Rules,
  fewer: Set<Text>,
  more: Set<Text>,
) {
  require fates.size < entries.size, entries[fates.size] == entry
  require are_rightly_stuck(entries, fates, rules, fewer)
  require every key in fewer { more.has(key) }
  require if next is :stuck { has_no_free_name(entry, rules, more) }
  claim are_rightly_stuck(entries, fates + [next], rules, more)

  prove every i in 0..fates.size {
    if fates[i] is :stuck { has_no_free_name(entries[i], rules, more) }
  }
}
