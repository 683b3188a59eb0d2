import system { FakeDisk }
import ./fake_book { book_with }
import ./reading
import ./report
import ./samples { DrawnName }

with Fs, Disk, FileInfo, FileControl = FakeDisk.new()

// Surveys a book whose disk lists the `lost` names too, and then says that they don't exist. A
// damaged disk can do that, and so can a share that's mounted with the wrong character set.
fn survey_with_lost(present: [Text], lost: [Text], rules: Rules = Rules {}) -> Survey {
  book = book_with(present)
  Fs.list.answer_next(:ok((present + lost).sorted()))
  of(book, rules)
}

test "a name that's listed but can't be looked up is reported, and so is its clash" {
  expect report.of(survey_with_lost(["Bìa"], lost: ["bìa"]), Rules {}).lines() == [
    `Clash in ".":`,
    `  keep    "Bìa"`,
    `  rename  "bìa" -> "bìa_2"`,
    `Unreadable name, which the disk lists but can't find: "bìa"`,
    "Found 2 names: 1 rename proposed, 1 to mend by hand.",
  ]
}

test "the path of a name that can't be looked up isn't measured" {
  rules = Rules { is_for_windows: true, path_limit: 2 }
  expect survey_with_lost(["Bìa"], ["ảnh"], rules).long_paths == ["Bìa"]
}

test "whichever names can't be looked up, each is counted, planned for and reported" (
  drawn: List<(DrawnName, Bool)>,
) {
  is_lost = Map.of(drawn, ((pieces, lost)) => (samples.text(pieces), lost))
  names = is_lost.keys().filter(name => name is not "." | "..")
  lost = names.filter(name => is_lost.get(name) == true)
  found = survey_with_lost(names.filter(name => not lost.has(name)), lost)

  clash_count = names.size - Set.of(names.map(name => samples.unicode_key(name))).size
  expect found.name_count == names.size and found.renames().size == clash_count
  expect found.is_clean() == (lost.is_empty() and clash_count == 0)

  lines = report.of(found, Rules {}).lines().filter(line => line.starts_with("Unreadable"))
  expect lines.flat_map(line => reading.quoted_names(line)).map(name => name.utf8_lossy()).sorted()
    == lost.sorted()
}
