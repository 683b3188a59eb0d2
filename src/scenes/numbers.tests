// A new name keeps its serial, and shows no part of a number, Roman or not.
import server/scenarios { run_command }
import ./book { add_link, book_files, with_book }
import ./editor { printed, undo_hint }

test "files, folders and links keep their serials, or are stuck" with scenarios {
  paths: List<Text> = [
    "Hình minh họa 07/a.tif",
    "Trang bìa 12.tif",
    "trang bìa 12.tif",
    "Ảnh 2027-01-05.tif",
  ]
  with_book(paths, () => {
    add_link("Liên kết số 45.tif", "x")
    expect run_command("check book --limit 17") == printed(1, [
      `Too long in ".":`,
      `  rename  "Hình minh họa 07" (folder, 19 bytes) -> "Hình minh h 07"`,
      `Clash in ".":`,
      `  keep    "Trang bìa 12.tif"`,
      `  rename  "trang bìa 12.tif" -> "trang b 12_2.tif"`,
      `Too long in ".":`,
      `  stuck   "Ảnh 2027-01-05.tif" (20 bytes): the limit leaves no room for a safe name`,
      `Too long in ".":`,
      `  rename  "Liên kết số 45.tif" (link, 23 bytes) -> "Liên kế 45.tif"`,
      `Link, not followed: "Liên kết số 45.tif" -> "x"`,
      "Found 6 names: 3 renames proposed, 1 to mend by hand.",
    ])
  })
}

test "chapters keep their Roman numbers, and can be undone" with scenarios {
  paths: List<Text> = [
    "Chương I.docx", "Chương IX.docx", "Chương VI.docx", "Chương VIII.docx", "Chương XII.docx",
  ]
  with_book(paths, () => {
    expect run_command("fix book --limit 15 --yes") == printed(0, [
      `Too long in ".":`,
      `  rename  "Chương IX.docx" (16 bytes) -> "Chươn IX.docx"`,
      `Too long in ".":`,
      `  rename  "Chương VI.docx" (16 bytes) -> "Chươn VI.docx"`,
      `Too long in ".":`,
      `  rename  "Chương VIII.docx" (18 bytes) -> "Chư VIII.docx"`,
      `Too long in ".":`,
      `  rename  "Chương XII.docx" (17 bytes) -> "Chươ XII.docx"`,
      "Found 5 names: 4 renames proposed.",
      "Renamed 4 of 4.",
      undo_hint.trim_end(),
    ])
    expect run_command("undo book") == printed(0, ["Restored 4 names."])
    expect book_files() == paths
  })
}

test "a Roman number counts as a run of digits, in serials and cuts" with scenarios {
  paths: List<Text> = [
    "Phụ lục ảnh_XIV/a.tif",
    "Chương XII, bản cuối.docx",
    "Hình minh họa II.3.tif",
    "Quyển II trang12.tif",
  ]
  with_book(paths, () => {
    expect run_command("check book --limit 16") == printed(1, [
      `Too long in ".":`,
      `  rename  "Phụ lục ảnh_XIV" (folder, 21 bytes) -> "Phụ lục_XIV"`,
      `Too long in ".":`,
      `  rename  "Chương XII, bản cuối.docx" (31 bytes) -> "Chương.docx"`,
      `Too long in ".":`,
      `  rename  "Hình minh họa II.3.tif" (25 bytes) -> "Hình m II.3.tif"`,
      `Too long in ".":`,
      `  rename  "Quyển II trang12.tif" (22 bytes) -> "Quyển12.tif"`,
      "Found 5 names: 4 renames proposed.",
    ])
  })
}

test "small letters, L, marked letters and parts of words aren't Roman numbers" with scenarios {
  paths: List<Text> = [
    "Chương XL.docx",
    "Chương vi.docx",
    "Hoa mùa Xuân.docx",
    "Xem cho TIVI.docx",
    "Cái túi VI\u{301}.docx",
  ]
  with_book(paths, () => {
    expect run_command("check book --limit 15") == printed(1, [
      `Too long in ".":`,
      `  rename  "Chương XL.docx" (16 bytes) -> "Chương X.docx"`,
      `Too long in ".":`,
      `  rename  "Chương vi.docx" (16 bytes) -> "Chương v.docx"`,
      `Too long in ".":`,
      `  rename  "Hoa mùa Xuân.docx" (19 bytes) -> "Hoa mùa X.docx"`,
      `Too long in ".":`,
      `  rename  "Xem cho TIVI.docx" (17 bytes) -> "Xem cho TI.docx"`,
      `Too long in ".":`,
      "  rename  \"Cái túi VI\u{301}.docx\" (accents stored separately, 19 bytes)"
        + ` -> "Cái túi.docx"`,
      "Found 5 names: 5 renames proposed.",
    ])
  })
}

test "a free number goes after a Roman one, and a name with no room for that is stuck"
    with scenarios {
  with_book(["Tập XVIII.pdf", "Ta II.pdf", "ta II.pdf", "XXVIII hết.docx"], () => {
    expect run_command("check book --limit 10") == printed(1, [
      `Clash in ".":`,
      `  keep    "Ta II.pdf"`,
      `  rename  "ta II.pdf" -> "t II_2.pdf"`,
      `Too long in ".":`,
      `  stuck   "Tập XVIII.pdf" (15 bytes): the limit leaves no room for a safe name`,
      `Too long in ".":`,
      `  stuck   "XXVIII hết.docx" (17 bytes): the limit leaves no room for a safe name`,
      "Found 4 names: 1 rename proposed, 2 to mend by hand.",
    ])
  })
}

test "Roman numbers are found in the tidied name" with scenarios {
  with_book(["Chương XII?.docx", "Chương:VII.docx"], () => {
    expect run_command("check book --limit 15 --windows") == printed(1, [
      `Not for Windows in ".":`,
      `  rename  "Chương XII?.docx" (18 bytes, forbidden character) -> "Chươ XII.docx"`,
      `Not for Windows in ".":`,
      `  rename  "Chương:VII.docx" (17 bytes, forbidden character) -> "Chươ-VII.docx"`,
      "Found 2 names: 2 renames proposed.",
    ])
  })
}
