# vnclash

Finds filenames that would collide or run too long on another computer, and proposes the fewest safe
renames, keeping Vietnamese accents intact. Bìa.jpg and bìa.jpg clash, and so do two names whose
accents are only stored differently. bán and bàn never do.

## Running it
Build it on Linux with `stet release -o out/vnclash`, and put out/ on your PATH.

    $ mkdir sách
    $ touch sách/Bìa.jpg sách/bìa.jpg sách/bán.txt sách/bàn.txt "sách/Lời nói đầu.docx"
    $ vnclash fix sách --limit 20
    Clash in ".":
      keep    "Bìa.jpg"
      rename  "bìa.jpg" -> "bìa_2.jpg"
    Too long in ".":
      rename  "Lời nói đầu.docx" (22 bytes) -> "Lời nói đ.docx"
    Found 5 names: 2 renames proposed.
    Make these renames? [y/N]
    y
    Renamed 2 of 2.
    `vnclash undo` puts the old names back. `vnclash forget` deletes their hidden record.
    $ vnclash undo sách
    Restored 2 names.

| Command | What it does |
|-|-|
| `check FOLDER` | Prints the problems and the plan, and changes nothing. |
| `fix FOLDER` | Prints the same, and makes the renames if you approve. `--yes` approves in advance. |
| `undo FOLDER` | Gives back every name that `fix` has changed, even after a crash. `--skip-missing` gives up on files that are gone. |
| `forget FOLDER` | Deletes the undo record, `FOLDER/.vnclash-undo`, so that it doesn't go to the printer. |

`--limit N` is the greatest length of a name. It counts bytes, unless you pass `--unit letters`, for
letters as you see them, or `--unit decomposed`, for bytes on a computer that stores accents separately.

Links are listed, and never followed or rewritten, with a warning if a rename may break one. A name
that isn't UTF-8 and a folder that can't be opened are listed for you to mend by hand.

The exit code is 0 if all is well, 1 if problems remain or you declined, and 2 after an error.

## What's proved
- In the plan for a folder, the names that stay are within the limit and don't clash, and a name within
  the limit changes only if one that it clashes with stays. So no plan could rename fewer.
- Every new name in that plan is within the limit, and makes no new clash.
- Your files are changed only by the kind of rename that refuses to replace. `check` changes nothing.
- `fix` renames only after its question was answered with approval, or with `--yes`. It makes only
  the renames of the survey that it reported, and saves them in the undo record first.
- Two Vietnamese letters in the table that differ by a tone, or by any other mark, compare as different.

## What's only tested
- Which whole names clash. The proofs above take the program's word for that, and for lengths that
  aren't in bytes. The table and the comparison are tested against Unicode's data, and Python's.
- That shortening never separates a letter from its marks, and that a new name is found if there's room.
- The walk, the way from each folder's plan to the report and the renames, and reading your answer.
- That undo restores every name after a kill, a power cut or a disk error at each file operation.
- That a file which appears at any moment isn't overwritten, and that two commands can run at once.

Refusing to replace is the file system's job. Linux's usual ones do it in one step, and on NFS a hard
link stands in. On one that offers neither, as some shared folders don't, the name is looked up just
before the rename, and a file that arrives in that instant could be replaced. Fix a local copy instead.
