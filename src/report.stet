// Words a survey for the editor.
import ./book_paths { Escaped }
import ./plan { Finding, Verdict }
import ./record { Rename }
import ./renaming { Applied, Undone }
import ./rules { Rules }
import ./spelling
import ./survey { FolderFindings, Link, Survey, Unreadable }
import ./windows { Flaw }

pub fn of(found: Survey, rules: Rules) -> Text {
  claim every folder in found.folders {
    every finding in folder.findings {
      result.contains(describe_finding(folder.path, finding, rules))
    }
  }

  claim every rename in found.renames() { shows(result, rename, rules) }

  renames = found.renames()
  var text = describe_folders(found.folders, rules)
  text.add(describe_links(found.links, renames))
  for unreadable in found.unreadable { text.add(describe_unreadable(unreadable)) }
  for path in found.long_paths { text.add(describe_long_path(path)) }
  text + sum_up(found, renames.size)
}

// The text has a finding for the rename's folder, with a line that gives both of its names.
pub spec fn shows(text: [u8], rename: Rename, rules: Rules) -> Bool {
  any finding: Finding {
    text.contains(describe_finding(rename.folder, finding, rules))
      and any verdict in finding.verdicts {
        is_rename_line(
          describe_verdict(verdict, rules),
          rename.old_name.raw(),
          rename.new_name.raw(),
        )
      }
  }
}

spec fn is_rename_line(line: Str, old_name: [u8], new_name: [u8]) -> Bool {
  line.bytes.starts_with("rename  ".bytes + quote(old_name).bytes)
    and line.bytes.ends_with(" -> ".bytes + quote(new_name).bytes)
}

fn describe_folders(folders: [FolderFindings], rules: Rules) -> Text {
  claim every folder in folders {
    every finding in folder.findings { describes(result, folder.path, finding, rules) }
  }

  var text = ""
  for folder in folders {
    for at, finding in folder.findings {
      invariant every earlier in folder.findings[..at] {
        describes(text, folder.path, earlier, rules)
      }

      text.add(describe_finding(folder.path, finding, rules))
    }
  }

  text
}

spec fn describes(text: Str, folder: Escaped, finding: Finding, rules: Rules) -> Bool {
  text.bytes.contains(describe_finding(folder, finding, rules)) and has_rename_lines(finding, rules)
}

spec fn has_rename_lines(finding: Finding, rules: Rules) -> Bool {
  every verdict in finding.verdicts {
    if verdict.fate is :becomes(name) {
      is_rename_line(describe_verdict(verdict, rules), verdict.entry.name, name)
    }
  }
}

fn describe_finding(folder: Escaped, finding: Finding, rules: Rules) -> Text {
  // It's a heading that names the folder, and then a line for each verdict.
  claim result.bytes.ends_with(
    " in {quote_escaped(if folder == "" { "." } else { folder })}:\n".bytes
      + finding.verdicts.flat_map(
        verdict => "  ".bytes + describe_verdict(verdict, rules).bytes + "\n".bytes
      )
  )

  claim has_rename_lines(finding, rules)

  problem = name_problem(finding, rules)
  var text = "{problem} in {quote_escaped(if folder == "" { "." } else { folder })}:\n"
  for verdict in finding.verdicts { text.add("  {describe_verdict(verdict, rules)}\n") }
  text
}

fn name_problem(finding: Finding, rules: Rules) -> Text {
  [only] = finding.verdicts else return "Clash"
  if rules.finds_unfit(only.entry.name) { "Not for Windows" } else { "Too long" }
}

fn describe_verdict(verdict: Verdict, rules: Rules) -> Text {
  claim if verdict.fate is :becomes(proposed) {
    is_rename_line(result, verdict.entry.name, proposed)
  }

  name = verdict.entry.name
  var details = List<Text>()
  if verdict.entry.kind is not :file { details.push(verdict.entry.kind.name) }

  // Without this, two names that clash can look exactly alike.
  if not spelling.is_composed(name) { details.push("accents stored separately") }
  if not rules.limit.allows(name) {
    details.push("{rules.limit.unit.measure(name)} {rules.limit.unit.plural}")
  }

  for flaw in Flaw.all {
    if rules.is_for_windows and flaw.is_in(name) { details.push(flaw.reason) }
  }

  label = quote(name) + if details.is_empty() { "" } else { " ({details.join(", ")})" }
  match verdict.fate {
    :stays => "keep    {label}"
    :becomes(proposed) => "rename  {label} -> {quote(proposed)}"
    :stuck if verdict.entry.is_kept => "stuck   {label}: --keep rules out a new name"
    :stuck => "stuck   {label}: the limit leaves no room for a safe name"
  }
}

fn describe_links(links: [Link], renames: [Rename]) -> Text {
  changing = Set.of(renames.map(rename => Escaped(rename.old_name)))
  links.map(link => describe_link(link, changing)).join("")
}

// `changing` has the names that the plan renames, in any folder.
fn describe_link(link: Link, changing: Set<Escaped>) -> Text {
  start = "Link, not followed: {quote_escaped(link.path)}"
  target = link.target else return "{start}, whose target can't be read\n"
  may_break = Str(target).split('/').any(name => changing.has(Escaped(name)))
  "{start} -> {quote_escaped(target)}{if may_break { " (a rename may break it)" } else { "" }}\n"
}

fn describe_unreadable(unreadable: Unreadable) -> Text {
  match unreadable {
    :name(path) => "Unreadable name, which isn't UTF-8: {quote_escaped(path)}\n"
    :lost(path) => "Unreadable name, which the disk lists but can't find: {quote_escaped(path)}\n"
    :folder(path, reason) => "Unreadable folder, not checked: {quote_escaped(path)}: {reason}\n"
  }
}

fn describe_long_path(path: Str) -> Text {
  "Path too long: {quote(path)} ({path.utf16_size()} characters)\n"
}

fn sum_up(found: Survey, rename_count: Int) -> Text {
  var text = "Found {found.name_count.with_noun("name", "names")}: "
  if found.is_clean() { return text + "nothing to rename.\n" }
  text.add("{rename_count.with_noun("rename", "renames")} proposed")
  by_hand = found.stuck_count() + found.unreadable.size + found.long_paths.size
  if by_hand > 0 { text.add(", {by_hand.with_commas()} to mend by hand") }
  text + ".\n"
}

pub fn of_applied(rename_count: Int, applied: Applied) -> Text {
  var text = ""
  for refusal in applied.refusals {
    (from, to) = (quote_escaped(refusal.rename.old_path()), quote_escaped(refusal.rename.new_name))
    text.add("Couldn't rename {from} to {to}: {refusal.reason}\n")
  }

  text.add("Renamed {applied.renamed_count.with_commas()} of {rename_count.with_commas()}.\n")
  if applied.renamed_count > 0 {
    text.add("`vnclash undo` puts the old names back. ")
    text.add("`vnclash forget` deletes their hidden record.\n")
  }

  text + of_inner_records(applied.stopped_at, :first)
}

pub fn of_undone(undone: Undone) -> Text {
  var text = ""
  for rename in undone.skipped {
    text.add("Skipped {quote_escaped(rename.new_path())}, which is gone.\n")
  }

  for refusal in undone.refusals {
    (from, to) = (quote_escaped(refusal.rename.new_path()), quote_escaped(refusal.rename.old_name))
    why = match refusal.reason {
      :exists => "both names are in use, so move one of them away"
      :missing => "it's gone, so put it back or pass --skip-missing"
      else => "{refusal.reason}"
    }

    text.add("Couldn't rename {from} back to {to}: {why}\n")
  }

  if undone.refusals.any(refusal => refusal.reason is :missing) {
    text.add("If you've since fixed a folder around or inside this one, ")
    text.add("undo that before you skip anything.\n")
  }

  text.add("Restored {undone.restored_count.with_noun("name", "names")}.\n")
  text.add(of_inner_records(undone.stopped_at, :first))
  if undone.refusals.is_empty() { text } else { text + "The rest are still in the undo record.\n" }
}

// Whether a folder inside has to be dealt with before this one, or just as well as it.
pub type When = first | too

pub fn of_inner_records(folders: [Escaped], when: When) -> Text {
  advice = "has its own undo record, so run `vnclash undo` or `vnclash forget` on it {when.name}."
  folders.map(folder => "{quote_escaped(folder)} {advice}\n").join("")
}

fn quote_escaped(path: Escaped) -> Text { quote(path.raw()) }

// Writes \xNN for each byte that isn't UTF-8, or that could move the cursor or forge a line.
fn quote(name: [u8]) -> Text {
  // The claims about what's shown rest on this, so a name that needs no escape is shown as it is.
  claim if is_plain(name) { result.bytes == ['"'] + name + ['"'] }

  var text = "\"", at = 0
  while at < name.size {
    invariant 0 <= at <= name.size
    invariant if is_plain(name) { is_utf8(name[at..]) }

    prove if is_plain(name) { name.decode_char(at) is not none }
    if name.decode_char(at) is some((character, size)) and not character.is_unsafe_to_print() {
      if character is '"' | '\\' { text.push('\\') }
      spec before = text
      text.push_char(character)
      prove text.bytes == before.bytes + name[at..at + size]
      at += size
    } else {
      text.add("\\x{name[at].hex(2)}")
      at += 1
    }
  }

  text + "\""
}

spec fn is_plain(name: [u8]) -> Bool {
  is_utf8(name) and every at in 0..name.size {
    if name.decode_char(at) is some((character, _)) {
      not character.is_unsafe_to_print() and character is not '"' | '\\'
    }
  }
}

expect quote("bìa \"a\\b\"") == `"bìa \"a\\b\""`
expect quote("a\n\u{1b}[2J\u{202e}") == `"a\x0a\x1b[2J\xe2\x80\xae"`
expect quote([0x62, 0xe1, 0x6e]) == `"b\xe1n"`
