# vnclash

Finds filenames that would collide or run too long on another computer, and proposes the fewest safe
renames, keeping Vietnamese accents intact. Bìa.jpg and bìa.jpg clash, and so do two names whose
accents are only stored differently. bán and bàn never do.

## Running it
Build it on Linux with `stet release -o out/vnclash`, and put out/ on your PATH.

    $ mkdir sách
    $ touch sách/Bìa.jpg sách/bìa.jpg sách/bán.txt sách/bàn.txt "sách/Lời nói đầu.docx"
    $ vnclash fix sách --limit 20
    Clash in ".":
      keep    "Bìa.jpg"
      rename  "bìa.jpg" -> "bìa_2.jpg"
    Too long in ".":
      rename  "Lời nói đầu.docx" (22 bytes) -> "Lời nói đ.docx"
    Found 5 names: 2 renames proposed.
    Make these renames? [y/N]
    y
    Renamed 2 of 2.
    `vnclash undo` puts the old names back. `vnclash forget` deletes their hidden record.
    $ vnclash undo sách
    Restored 2 names.

| Command | What it does |
|-|-|
| `check FOLDER` | Prints the problems and the plan, and changes nothing. |
| `fix FOLDER` | Prints the same, and makes the renames if you approve. `--yes` approves in advance. On a shared folder, first read [Disks that can't rename safely](#disks-that-cant-rename-safely). |
| `undo FOLDER` | Gives back every name that `fix FOLDER` has changed, even after a crash. `--skip-missing` gives up on files that are gone. |
| `forget FOLDER` | Deletes the undo record, `FOLDER/.vnclash-undo`, so that it doesn't go to the printer. |

`--limit N` is the greatest length of one name, and not of a path. It counts bytes, unless you pass
`--unit letters`, for letters as you see them, or `--unit decomposed`, for bytes on a computer that stores
accents separately.

A new name keeps its serial. If a name without its extension ends in a digit from 0 to 9, that's its
longest ending of digits, spaces, dots, hyphens and underscores, such as ` 3.12` in `Hình 3.12.tif`. Only
what comes before it is cut, so `Chương 12.docx` becomes `Chươn 12.docx`, and any `_2` goes after it. A
cut never parts two digits, or brings two together. A name that can't be made to fit that way is stuck,
for you to mend by hand. A cut may still shorten a word, drop a whole number from the middle of a name,
or take `.pages` off a folder, so read the plan before you approve it.

A Roman number counts as a run of digits, so `Chương VI.docx` becomes `Chươn VI.docx`, and `Hình II.3.tif`
has the serial ` II.3`. It's a run of the unmarked capitals I, V and X, in the tidied name without its
extension, that starts the name or follows a space, dot, hyphen or underscore, and that ends the name or
comes before a space or ASCII punctuation. So `vi` and `XL` don't count, and may be cut like any word. And
a cut word may still look like a number, as when `Mùa Xuân` becomes `Mùa X`.

Links are listed, and never followed or rewritten, with a warning if a rename may break one. A name
that isn't UTF-8, one that the disk lists but can't find, and a folder that can't be opened are
reported for you to mend by hand. Names that Windows can't store, such as `aux.txt` and `hỏi?.txt`, are
only reported with [`--windows`](#a-printer-who-uses-windows). Even without it, a reserved name that has to
change gets a `_` in front, so at `--limit 11`, `con.mèo đen.txt` becomes `_con.m.txt`.

Each folder that you pass to `fix` has its own undo record, and you needn't remember their order. While
a folder inside has one, `fix` and `undo` change nothing, and name that folder so that you can run `undo`
or `forget` there first. `forget` names it too, after it has deleted the book's own record.

Commands on a book and its folders may run at the same time. One may wait for another, or stop partway
and name a folder that has just been fixed. Undo that folder first, and then the book.

If the book is moved or replaced before you approve, `fix` and `forget` stop with an error, and change
neither copy.

The exit code is 0 if all is well, 1 if problems remain or you declined, and 2 after an error.

## Saying which name stays
If your layout links to a file, give its path to `check` or `fix` with `--keep`, as many times as you need.

    $ mkdir -p thơ/Links
    $ touch thơ/Links/Bìa.tif thơ/Links/bìa.tif
    $ vnclash check thơ --keep Links/bìa.tif
    Clash in "Links":
      rename  "Bìa.tif" -> "Bìa_2.tif"
      keep    "bìa.tif"
    Found 3 names: 1 rename proposed.

That name is then *kept*, and so are the folders on the way to it. Keeping a folder says nothing of what's
inside it, and keeping a link nothing of its target. The option isn't remembered, so give it on each run.
`undo` and `forget` don't take it.

Write the path from inside the book's folder, with its names as they are now. A leading `./` and a closing
`/` are ignored. Each name means the one that's stored exactly so, or else the one that differs only in how
its Vietnamese accents are stored. Case must match. If a name has no match, or several, that's an error,
and nothing is planned or renamed.

A kept name is never renamed. If it's too long or unfit for Windows, or clashes with another kept name that
stays, it's reported as stuck, for you to mend by hand. The other renames go ahead.

## A printer who uses Windows
Give `check` or `fix` the option `--windows`. `undo` and `forget` need no option.

    $ mkdir -p truyện/"Phần 1???"
    $ touch truyện/{"Ai là ai?.docx",con.txt,Bìa,Bìa.,"Phần 1???/Hình minh họa 3.tif"}
    $ vnclash check truyện --windows --path-limit 25
    Not for Windows in ".":
      rename  "Phần 1???" (folder, forbidden character) -> "Phần 1"
    Not for Windows in ".":
      rename  "Ai là ai?.docx" (forbidden character) -> "Ai là ai.docx"
    Clash in ".":
      keep    "Bìa"
      rename  "Bìa." (closing dot or space) -> "Bìa_2"
    Not for Windows in ".":
      rename  "con.txt" (reserved name) -> "_con.txt"
    Path too long: "Phần 1/Hình minh họa 3.tif" (26 characters)
    Found 6 names: 4 renames proposed, 1 to mend by hand.

Closing dots and spaces are then ignored in finding clashes, and a name is *unfit* for any of the reasons
below. An unfit name never stays. It's tidied, and then cut or numbered like any other if it has to be.

| Reason | What it means | How it's tidied |
|-|-|-|
| forbidden character | One of `< > : " \ \| ? *`, or U+0001 to U+001F. | A run of them, with any spaces around, is dropped at either end or before a dot. Elsewhere it becomes one space if it has a space, and else a hyphen. |
| closing dot or space | The name ends in one. | They're dropped. |
| reserved name | The part before any dot, less closing spaces, is con, prn, aux, nul, or com or lpt with one digit, in any case. | It gets a `_` in front. So does a name that tidying leaves empty, or newly starting with a dot. |

A path is too long if it has over 200 characters, or over `--path-limit N`. It's measured as it will be
after the renames, from inside the book's folder, in UTF-16 units, counting slashes. It causes no rename,
and is for you to mend by hand. A path with an unreadable name in it isn't measured, so check again once
you've mended that name.

## What's proved
The proofs cover the answers that the program gives. They don't show that it never panics or hangs.

**Tones.** Names made of Vietnamese letters and printable ASCII clash exactly when they have the same
letters with the same marks, whatever their case and however they're stored. In any other name, changing
the tone of one Vietnamese letter never gives a name that clashes with it. With `--windows`, that holds of
the names without their closing dots and spaces.

**Tidying.** It never drops a letter, a mark or a digit, and never joins two words or two numbers.

**The plan for a folder.** Here a name only counts as unfit with `--windows`.
- The plan lists every name that's over the limit or unfit. It groups any two that clash, and no others.
- The names that stay are within the limit, aren't unfit and don't clash. A name that's neither too long
  nor unfit changes only if one that it clashes with stays or is kept. So no plan could rename fewer.
- A kept name gets no new name. Afterward, any name that clashes with it is stuck, or is kept too.
- Every new name is within the limit, isn't unfit, and makes no new clash. Even without `--windows`, it
  isn't reserved.
- If nothing is stuck, a plan with the same options for the names that result renames nothing.
- A new name is whole letters from the start of the old one, once composed and tidied, then its whole
  serial, any number and the extension. A cut never comes before a Vietnamese mark, after a space or a
  dot, or between two digits, and never brings two digits together. So each run of digits that it leaves
  was a whole run in the old name.
- A cut drops a Roman number whole, or keeps it whole and apart from any digit. One that closes the name
  is always kept.
- A name that isn't kept is stuck only if it has run out of both cuts and numbers:
  - Every cut that fits is in use, or is reserved by Windows once any closing tab or line break is ignored.
  - Every number is in use, up to one that's too long to fit on its shortest cut that isn't reserved. A
    number counts as in use if it's on any cut of that name, or on a name that clashes with one.

**From the folder to the renames.**
- The program tries to read every folder that it finds, and notes each name or folder that it can't read.
  It passes over only the undo record's names, and anything in a folder with one of them. That each folder's
  plan is made from all its names, with your options, is only tested.
- `check` and `fix` print every proposed rename, under its folder and with both names.
- `fix` prints the plan before it asks. It makes only those renames, and only after approval or with `--yes`.
  That it reads the book again after you answer, and stops if the plan has changed, is only tested.
- After your answer, `fix` and `forget` check that your path still leads to the same folder, and change
  nothing unless it does. The check itself is only tested.
- `fix` renames none of the paths that it found for `--keep`. Finding them, and the folders on their way,
  is only tested.
- Your files are changed only by asking the disk for a rename that refuses to replace. Not every disk
  has one, as the end of this page explains. `check` changes nothing.

**The undo record.**
- `fix` saves its renames before it makes any. Each of its saves keeps the earlier runs, and leaves out
  only renames that the system refused or that it hasn't tried.
- `undo` reverses only recorded renames. It drops one only if it has reversed it, if it found the old
  name in use and the new one free, or if you passed `--skip-missing` and the file was missing. It goes by
  names, so it can't tell whether the same file has them. That it gives every name back is only tested.
- A record that still has runs is replaced by a synced draft that holds them all, and is deleted only
  by `forget`, on approval. One that can't be read is never taken for an empty one.
- `fix` and `undo` change a name or save a record only if their latest search found no record in a folder
  inside. Nor do they rename anything until they've been granted its folder, by the code that locks the way
  there and looks for a newer record. That code and the search are only tested, and so is that fixes and
  undos keep every old name, in any order and however they overlap.

## What's only tested
- Where one letter ends, which letters outside the table clash, and lengths that aren't in bytes. The
  proofs take the Unicode library's word for those. The table is proved to have every vowel with every
  tone, and that its spellings are the right ones is tested against Unicode's data, and Python's.
- Which name of a group stays, what counts as an extension or as reserved by Windows, and that a new
  name is the longest cut with the first free number, and isn't the undo record's.
- That `--keep` leaves the report's order alone, and changes nothing for a name that would stay anyway.
- Whether tidying leaves a space, a hyphen or an underscore.
- Which paths are too long, and that `check` finds the same ones and no rename after a whole book is fixed.
- The report's `keep` and `stuck` lines, its headings, reasons and escapes, its lines about links and what
  couldn't be read, its totals and the exit code.
- That a rename's folder and names are joined into the right paths for the disk, in `fix` and in `undo`.
- Reading the command line and your answer.
- The order of the renames and syncs, and so that undo restores every name after a kill, a power cut or
  a disk error at each file operation.
- That a file which appears at any moment isn't overwritten, and that two commands can run at once on the
  same folder.

## Disks that can't rename safely
Refusing to replace is the file system's job. Linux's usual ones do it in one step, and on NFS a hard
link stands in. There a crash can leave a file with both names, and `undo` asks you to move one away.
A save of the file in the instant that it's renamed can also be lost. On a file system that offers
neither, as some shared folders don't, the name is looked up just before the rename, and a file that
arrives in that instant could be replaced. The program can't tell these disks apart, and refusing them
would shut out USB sticks too, so `fix` goes ahead and doesn't warn you. Fix a local copy instead.
