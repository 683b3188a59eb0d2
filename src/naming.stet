// Makes up new names that are short enough, and that clash with nothing in their folder.
part proofs/naming

import ./cutting { Parts, cut_to_fit, has_room, is_cut, is_made_from, leaves_no_room, may_end_at }
import ./length { Limit }
import ./spelling { clash_key }
import ./windows

// Chooses the new names for one folder.
pub type Namer {
  pub readonly limit: Limit,
  pub readonly taken_keys: Set<Text>,
  // Where to go on counting, for each family and first number of a width. Without this, a folder of
  // names that are all cut to the same stem would take quadratic time.
  next_numbers: Map<(Text, Int), Int> = Map(),
}
  // Only numbers that are taken are passed over.
  claim every start, next in @next_numbers {
    next >= start.1 and every number in start.1..next { family_has(start.0, number, @taken_keys) }
  }

pub fn Namer.new(limit: Limit, take taken_keys: Set<Text>) -> Namer { Namer { limit, taken_keys } }

// Returns a name as close to the tidied `name` as is free, or none if the limit leaves no room.
pub fn Namer.propose(edit self, name: Str, is_folder: Bool) -> Text? {
  claim @limit == old @limit
  claim every key in old @taken_keys { @taken_keys.has(key) }
  claim if result is some(new_name) { has_room(@limit, new_name) }
  claim if result is some(new_name) { not windows.is_reserved(new_name) }
  claim if result is some(new_name) and windows.is_fit(name) { windows.is_fit(new_name) }
  claim if result is some(new_name) { is_made_from(Parts.of(name, is_folder), new_name) }
  claim if result is some(new_name) {
    not (old @taken_keys).has(clash_key(new_name)) and @taken_keys.has(clash_key(new_name))
  }

  claim if result is none {
    is_out_of_names(Parts.of(name, is_folder), @limit, @taken_keys)
  }

  claim every key in @taken_keys {
    (old @taken_keys).has(key) or (result is some(new_name) and key == clash_key(new_name))
  }

  proposed = try @find_free(Parts.of(name, is_folder))
  proof a_cut_keeps_characters_fit(Parts.of(name, is_folder), proposed)
  @taken_keys.add(clash_key(proposed))
  proposed
}

fn Namer.find_free(edit self, parts: Parts) -> Text? {
  claim @limit == old @limit and identical(@taken_keys, old @taken_keys)
  claim if result is some(free) {
    has_room(@limit, free) and not @taken_keys.has(clash_key(free)) and is_made_from(parts, free)
  }

  claim if result is some(free) { not windows.is_reserved(free) }
  claim if result is none { is_out_of_names(parts, @limit, @taken_keys) }

  if cut_to_fit(parts, none, @limit) is some(end) {
    longest = parts.name(end, none)
    if is_free(longest, @taken_keys) { return longest }
  }

  @find_numbered(parts) else find_shorter(parts, @limit, @taken_keys)
}

fn Namer.find_numbered(edit self, parts: Parts) -> Text? {
  claim @limit == old @limit and identical(@taken_keys, old @taken_keys)
  claim if result is some(free) {
    has_room(@limit, free) and not @taken_keys.has(clash_key(free)) and is_made_from(parts, free)
  }

  claim if result is some(free) { not windows.is_reserved(free) }
  claim if result is none { is_out_of_numbers(parts, @limit, @taken_keys) }

  var number = 2
  loop {
    invariant number >= 2
      and every lower in 2..number { is_number_taken(parts, lower, @taken_keys) }

    end = try cut_for_number(parts, number, @limit)
    first = first_of_width(number)
    edit next = @next_numbers.get_or_insert((family_of(parts, end), first), first)
    if next == number {
      numbered = parts.name(end, number)
      if not @taken_keys.has(clash_key(numbered)) { return numbered }
      next += 1
    }

    number = next
  }
}

// Returns where the longest cut ends that leaves room for the number, and makes no reserved name.
fn cut_for_number(parts: Parts, number: Int, limit: Limit) -> Size? {
  claim if result is some(end) {
    may_end_at(parts, end)
      and has_room(limit, parts.name(end, number))
      and not is_reserved_cut(parts, end, number)
  }

  claim if result is none { has_no_cut_for(parts, number, limit) }

  longest = try cut_to_fit(parts, number, limit)
  if not is_reserved_cut(parts, longest, number) { return longest }
  parts.cuts.last_where(end => can_number(parts, end, number, limit))
}

fn can_number(parts: Parts, end: Size, number: Int, limit: Limit) -> Bool {
  has_room(limit, parts.name(end, number)) and not is_reserved_cut(parts, end, number)
}

// Returns true if this cut can't take the number, because of the names that Windows reserves. A
// number doesn't mend one if the serial has a dot, as in con.1_2.txt.
fn is_reserved_cut(parts: Parts, end: Size, number: Int) -> Bool {
  numbered = parts.name(end, number)
  if not windows.looks_reserved(numbered) { return false }
  if windows.is_reserved(numbered) { return true }

  // Windows can store a name that only looks reserved. So if the editor's own name looked that way,
  // it needn't lose letters to take a number, and "con\t.1.txt" becomes "con\t.1_2.txt".
  not windows.looks_reserved(parts.name(parts.stem.size, none))
}

// Names that clash once they're cut are one family, and compete for the same numbers.
fn family_of(parts: Parts, end: Size) -> Text {
  clash_key("{parts.stem[..end]}{parts.serial}/{parts.extension}")
}

// Returns the first number that a name can take with as many digits: 2, 10, 100 and so on.
fn first_of_width(number: Int) -> Int {
  claim if number >= 2 { 2 <= result <= number }

  var first = 1
  while first <= number / 10 { first *= 10 }
  max(first, 2)
}

// A limit that leaves no room for a number may still leave a choice of where to cut.
fn find_shorter(parts: Parts, limit: Limit, taken_keys: Set<Text>) -> Text? {
  claim if result is some(free) {
    has_room(limit, free) and not taken_keys.has(clash_key(free)) and is_made_from(parts, free)
  }

  claim if result is some(free) { not windows.is_reserved(free) }
  claim if result is none {
    every end in 0..=parts.stem.size {
      if is_cut(parts.stem, parts.serial, end) {
        is_ruled_out(parts.name(end, none), limit, taken_keys)
      }
    }
  }

  ends = parts.cuts
  for index, end in reverse ends {
    invariant every i in index..ends.size {
      is_ruled_out(parts.name(ends[i], none), limit, taken_keys)
    }

    name = parts.name(end, none)
    if has_room(limit, name) and is_free(name, taken_keys) { return name }
  }

  none
}

// It's easy to reach a reserved name by cutting a title like "con mèo".
fn is_free(name: Str, taken_keys: Set<Text>) -> Bool {
  not taken_keys.has(clash_key(name)) and not windows.looks_reserved(name)
}

// Every cut that fits is taken, and so is every number, up to one that leaves no room for a letter.
pub spec fn is_out_of_names(parts: Parts, limit: Limit, taken_keys: Set<Text>) -> Bool {
  opaque
  is_out_of_cuts(parts, limit, taken_keys) and is_out_of_numbers(parts, limit, taken_keys)
}

spec fn is_out_of_cuts(parts: Parts, limit: Limit, taken_keys: Set<Text>) -> Bool {
  every end in 0..=parts.stem.size {
    if may_end_at(parts, end) { is_ruled_out(parts.name(end, none), limit, taken_keys) }
  }
}

spec fn is_ruled_out(name: Str, limit: Limit, taken_keys: Set<Text>) -> Bool {
  not has_room(limit, name) or taken_keys.has(clash_key(name)) or windows.looks_reserved(name)
}

spec fn is_out_of_numbers(parts: Parts, limit: Limit, taken_keys: Set<Text>) -> Bool {
  any number: Int {
    number >= 2
      and has_no_cut_for(parts, number, limit)
      and every lower in 2..number { is_number_taken(parts, lower, taken_keys) }
  }
}

spec fn has_no_cut_for(parts: Parts, number: Int, limit: Limit) -> Bool {
  leaves_no_room(parts, number, limit)
    or every end in parts.cuts { not can_number(parts, end, number, limit) }
}

// The number is in use on a cut of this name, or on a name that clashes with that cut.
spec fn is_number_taken(parts: Parts, number: Int, taken_keys: Set<Text>) -> Bool {
  any end in 0..=parts.stem.size { family_has(family_of(parts, end), number, taken_keys) }
}

spec fn family_has(family: Str, number: Int, taken_keys: Set<Text>) -> Bool {
  any member: Parts {
    any end in 0..=member.stem.size {
      family_of(member, end) == family and taken_keys.has(clash_key(member.name(end, number)))
    }
  }
}
