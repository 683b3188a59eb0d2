// The book that each scene starts with, and ways to change it and to read it back.
import file_details
import server/scenarios { main_host, write_file }
import ../main
import ../record

// Runs a scene with these files in the folder "book". Each holds the path that it started with.
pub fn with_book(paths: [Text], scene: fn()) {
  scenarios.run(main.main, autostart: false, () => {
    for path in paths { add_file(path) }
    scene()
  })
}

pub fn add_file(path: Str) { write_file("book/{path}", path) }

pub fn add_link(name: Str, target: Path) {
  main_host().run_function(() => file_details.make_symlink(target, "book/{name}"))
}

// Writes a record of one run, in which each old name in the folder was given its new one. The JSON
// is spelled out here, so that a change to the record's format fails the tests.
pub fn add_record(folder: Str, renames: [(Text, Text)]) {
  written = renames.map(((old_name, new_name)) => {
    `{"folder": "", "old_name": "` + old_name + `", "new_name": "` + new_name + `"}`
  })

  write_file("{folder}/.vnclash-undo", `{"runs": [{"renames": [` + written.join(", ") + "]}]}")
}

pub fn set_mode(name: Str, mode: u32) {
  main_host().run_function(() => file_details.chmod("book/{name}", mode))
}

pub fn all_files() -> Map<Text, List<u8>> { main_host().edit_disk(disk => disk.files) }

// Returns the paths in the book, sorted. A file that has moved is written as "OLD -> NEW".
pub fn book_files() -> List<Text> {
  all_files()
    .filter_map((key, contents) => {
      path = try key.strip_prefix("book/")
      origin = contents.utf8_lossy()
      if path == record.file_name or path == origin { "{path}" } else { "{origin} -> {path}" }
    })
    .sorted()
}

pub const nested: List<Text> = ["D/x", "d/E/y", "d/e/Z", "d/e/z"]

// The names that a fix gives these, such as dd_2, can be cut again by a limit of 3.
pub const nested_longer: List<Text> = ["DD/x", "dd/EE/y", "dd/ee/ZZ", "dd/ee/zz"]

pub const nested_fixed: List<Text> = [
  ".vnclash-undo",
  "D/x",
  "d/E/y -> d_2/E/y",
  "d/e/Z -> d_2/e_2/Z",
  "d/e/z -> d_2/e_2/z_2",
]
