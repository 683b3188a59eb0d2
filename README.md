# vnclash

Finds filenames that would collide or run too long on another computer, and proposes the fewest safe
renames, keeping Vietnamese accents intact. Bìa.jpg and bìa.jpg clash, and so do two names whose
accents are only stored differently. bán and bàn never do.

## Running it
Build it on Linux with `stet release -o out/vnclash`, and put out/ on your PATH.

    $ mkdir sách
    $ touch sách/Bìa.jpg sách/bìa.jpg sách/bán.txt sách/bàn.txt "sách/Lời nói đầu.docx"
    $ vnclash fix sách --limit 20
    Clash in ".":
      keep    "Bìa.jpg"
      rename  "bìa.jpg" -> "bìa_2.jpg"
    Too long in ".":
      rename  "Lời nói đầu.docx" (22 bytes) -> "Lời nói đ.docx"
    Found 5 names: 2 renames proposed.
    Make these renames? [y/N]
    y
    Renamed 2 of 2.
    `vnclash undo` puts the old names back. `vnclash forget` deletes their hidden record.
    $ vnclash undo sách
    Restored 2 names.

| Command | What it does |
|-|-|
| `check FOLDER` | Prints the problems and the plan, and changes nothing. |
| `fix FOLDER` | Prints the same, and makes the renames if you approve. `--yes` approves in advance. On a shared folder, first read [Disks that can't rename safely](#disks-that-cant-rename-safely). |
| `undo FOLDER` | Gives back every name that `fix FOLDER` has changed, even after a crash. `--skip-missing` gives up on files that are gone. |
| `forget FOLDER` | Deletes the undo record, `FOLDER/.vnclash-undo`, so that it doesn't go to the printer. |

`--limit N` is the greatest length of one name, and not of a path. It counts bytes, unless you pass
`--unit letters`, for letters as you see them, or `--unit decomposed`, for bytes on a computer that stores
accents separately.

A new name keeps its serial. If a name without its extension ends in a digit from 0 to 9, that's its
longest ending of digits, spaces, dots, hyphens and underscores, such as ` 3.12` in `Hình 3.12.tif`. Only
what comes before it is cut, so `Chương 12.docx` becomes `Chươn 12.docx`, and any `_2` goes after it. A
cut never parts two digits, or brings two together. A name that can't be made to fit that way is stuck,
for you to mend by hand. A cut may still shorten a word, drop a whole number from the middle of a name,
or take `.pages` off a folder, so read the plan before you approve it.

Links are listed, and never followed or rewritten, with a warning if a rename may break one. A name
that isn't UTF-8, one that the disk lists but can't find, and a folder that can't be opened are
reported for you to mend by hand. Names that Windows can't store, such as `aux.txt` and `hỏi?.txt`, aren't
reported. Nor is `x.` beside `x`, which Windows takes for the same name.

Each folder that you pass to `fix` has its own undo record, and you needn't remember their order. While
a folder inside has one, `fix` and `undo` change nothing, and name that folder so that you can run `undo`
or `forget` there first. `forget` names it too, after it has deleted the book's own record.

The exit code is 0 if all is well, 1 if problems remain or you declined, and 2 after an error.

## What's proved
The proofs cover the answers that the program gives. They don't show that it never panics or hangs.

**Tones.** Names made of Vietnamese letters and printable ASCII clash exactly when they have the same
letters with the same marks, whatever their case and however they're stored. In any other name, changing
the tone of one Vietnamese letter never gives a name that clashes with it.

**The plan for a folder.**
- Every name over the limit is reported, any two that clash are reported together, and no others are
  reported together.
- The names that stay are within the limit and don't clash, and a name within the limit changes only if
  one that it clashes with stays. So no plan could rename fewer.
- Every new name is within the limit, and makes no new clash.
- A new name is whole letters from the start of the old one, with its accents composed, then its whole
  serial, any number and the extension. A cut never comes before a Vietnamese mark, after a space or a
  dot, or between two digits, and never brings two digits together. So each run of digits that it leaves
  was a whole run in the old name.
- A name is stuck only if every cut that fits is in use or reserved by Windows, and the numbers are in
  use up to one that leaves no room for its shortest cut, or for any that isn't reserved. A number counts
  as in use if it's on any cut of that name, or on a name that clashes with one.

**From the folder to the renames.**
- The walk tries every folder that it finds, and plans for every UTF-8 name but the record's own. It
  notes each name or folder that it can't read. `check` prints every folder's findings.
- `fix` prints the plan before it asks, and renames only after approval, or with `--yes`. Each rename was
  printed under its folder with both names, and is still in the plan when the folder is read again.
- Your files are changed only by asking the disk for a rename that refuses to replace. Not every disk
  has one, as the end of this page explains. `check` changes nothing.

**The undo record.**
- `fix` saves its renames before it makes any. Each of its saves keeps the earlier runs, and leaves out
  only renames that the system refused.
- `undo` reverses only recorded renames. It drops one only if it has reversed it, if it found the old
  name in use and the new one free, or if you passed `--skip-missing` and the file was missing. It goes by
  names, so it can't tell whether the same file has them.
- A record that still has runs is replaced by a synced draft that holds them all, and is deleted only
  by `forget`, on approval. One that can't be read is never taken for an empty one.
- `fix` and `undo` change a name or save a record only if their latest search found no record in a folder
  inside. The search is only tested, and so is that any order of fixes and undos keeps every old name.

## What's only tested
- Where one letter ends, which letters outside the table clash, and lengths that aren't in bytes. The
  proofs take the Unicode library's word for those. The table is proved to have every vowel with every
  tone, and that its spellings are the right ones is tested against Unicode's data, and Python's.
- Which name of a group stays, what counts as an extension or as reserved by Windows, and that a new
  name is the longest cut with the first free number, and isn't the undo record's.
- The report's escapes, its lines about links and what couldn't be read, its totals and the exit code.
- Reading the command line and your answer.
- The order of the renames and syncs, and so that undo restores every name after a kill, a power cut or
  a disk error at each file operation.
- That a file which appears at any moment isn't overwritten, and that two commands can run at once.

## Disks that can't rename safely
Refusing to replace is the file system's job. Linux's usual ones do it in one step, and on NFS a hard
link stands in. There a crash can leave a file with both names, and `undo` asks you to move one away.
A save of the file in the instant that it's renamed can also be lost. On a file system that offers
neither, as some shared folders don't, the name is looked up just before the rename, and a file that
arrives in that instant could be replaced. The program can't tell these disks apart, and refusing them
would shut out USB sticks too, so `fix` goes ahead and doesn't warn you. Fix a local copy instead.
