import system { FakeDisk }
import ./report

with Fs, Disk, FileInfo, FileControl = FakeDisk.new()

// Surveys a book whose disk lists the `lost` names too, and then says that they don't exist. A
// damaged disk can do that, and so can a share that's mounted with the wrong character set.
fn survey_with_lost(present: [Text], lost: [Text]) -> Survey {
  io.make_folders("book")
  for name in present { Fs.files["book/{name}"] = [] }
  Fs.list.answer_next(:ok((present + lost).sorted()))
  of(io.Folder.open_to_read("book"), Limit {})
}

test "a name that's listed but can't be looked up is reported, and so is its clash" {
  expect report.of(survey_with_lost(["Bìa"], lost: ["bìa"]), Limit {}).lines() == [
    `Clash in ".":`,
    `  keep    "Bìa"`,
    `  rename  "bìa" -> "bìa_2"`,
    `Unreadable name, which the disk lists but can't find: "bìa"`,
    "Found 2 names: 1 rename proposed, 1 to mend by hand.",
  ]
}
