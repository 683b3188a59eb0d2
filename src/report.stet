// Words a survey for the editor.
import system
import ./length { Limit }
import ./plan { Finding, Verdict }
import ./renaming { Refusal, Undone }
import ./spelling
import ./survey { Link, Survey }

pub fn of(found: Survey, limit: Limit) -> Text {
  var text = ""
  for folder in found.folders {
    for finding in folder.findings { text.add(describe_finding(folder.path, finding, limit)) }
  }

  renames = found.renames()
  changing = Set.of(renames.map(rename => Text(rename.old_name)))
  for link in found.links { text.add(describe_link(link, changing)) }
  for unreadable in found.unreadable {
    text.add(match unreadable {
      :name(path) => "Unreadable name, which isn't UTF-8: {quote_path(path)}\n"
      :folder(path, reason) => "Unreadable folder, not checked: {quote_path(path)}: {reason}\n"
    })
  }

  text.add("Found {found.name_count.with_noun("name", "names")}: ")
  if found.is_clean() { return text + "nothing to rename.\n" }
  text.add("{renames.size.with_noun("rename", "renames")} proposed")
  by_hand = found.stuck_count() + found.unreadable.size
  if by_hand > 0 { text.add(", {by_hand} to mend by hand") }
  text + ".\n"
}

fn describe_finding(folder: Str, finding: Finding, limit: Limit) -> Text {
  problem = if finding.verdicts.size > 1 { "Clash" } else { "Too long" }
  var text = "{problem} in {quote_path(if folder.is_empty() { "." } else { folder })}:\n"
  for verdict in finding.verdicts { text.add("  {describe_verdict(verdict, limit)}\n") }
  text
}

fn describe_verdict(verdict: Verdict, limit: Limit) -> Text {
  name = verdict.entry.name
  var details = List<Text>()
  if verdict.entry.kind is not :file { details.push(verdict.entry.kind.name) }

  // Without this, two names that clash can look exactly alike.
  if spelling.compose(name) != name { details.push("accents stored separately") }
  if not limit.allows(name) {
    details.push("{limit.unit.measure(name)} {limit.unit.plural}")
  }

  label = quote(name) + if details.is_empty() { "" } else { " ({details.join(", ")})" }
  match verdict.fate {
    :stays => "keep    {label}"
    :becomes(proposed) => "rename  {label} -> {quote(proposed)}"
    :stuck => "stuck   {label}: the limit leaves no room for a safe name"
  }
}

// `changing` has the names that the plan renames, in any folder.
fn describe_link(link: Link, changing: Set<Text>) -> Text {
  start = "Link, not followed: {quote_path(link.path)}"
  target = link.target else return "{start}, whose target can't be read\n"
  may_break = target.split('/').any(name => changing.has(name))
  "{start} -> {quote_path(target)}{if may_break { " (a rename may break it)" } else { "" }}\n"
}

pub fn of_applied(rename_count: Int, refusals: [Refusal]) -> Text {
  var text = ""
  for refusal in refusals {
    (from, to) = (quote_path(refusal.rename.old_path()), quote_path(refusal.rename.new_name))
    text.add("Couldn't rename {from} to {to}: {refusal.reason}\n")
  }

  text.add("Renamed {rename_count - refusals.size} of {rename_count}.\n")
  if refusals.size == rename_count { return text }
  text + "`vnclash undo` puts the old names back. `vnclash forget` deletes their hidden record.\n"
}

pub fn of_undone(undone: Undone) -> Text {
  var text = ""
  for rename in undone.skipped {
    text.add("Skipped {quote_path(rename.new_path())}, which is gone.\n")
  }

  for refusal in undone.refusals {
    (from, to) = (quote_path(refusal.rename.new_path()), quote_path(refusal.rename.old_name))
    why = match refusal.reason {
      :exists => "both names are in use, so move one of them away"
      :missing => "it's gone, so put it back or pass --skip-missing"
      else => "{refusal.reason}"
    }

    text.add("Couldn't rename {from} back to {to}: {why}\n")
  }

  text.add("Restored {undone.restored_count.with_noun("name", "names")}.\n")
  if undone.refusals.is_empty() { text } else { text + "The rest are still in the undo record.\n" }
}

fn quote_path(path: Str) -> Text { quote(system.raw_name_bytes(path)) }

// Writes \xNN for each byte that isn't UTF-8, or that could move the cursor or forge a line.
fn quote(name: [u8]) -> Text {
  var text = "\"", at = 0
  while at < name.size {
    if name.decode_char(at) is some((character, size)) and not character.is_unsafe_to_print() {
      if character is '"' | '\\' { text.push('\\') }
      text.push_char(character)
      at += size
    } else {
      text.add("\\x{name[at].hex(2)}")
      at += 1
    }
  }

  text + "\""
}

expect quote("bìa \"a\\b\"") == `"bìa \"a\\b\""`
expect quote("a\n\u{1b}[2J\u{202e}") == `"a\x0a\x1b[2J\xe2\x80\xae"`
expect quote([0x62, 0xe1, 0x6e]) == `"b\xe1n"`
