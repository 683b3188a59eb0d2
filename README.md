# vnclash

vnclash checks a book's folder before you send it to the printer. It finds the filenames that the
printer's computer would take for the same name, and those that are too long for it. It then proposes the
fewest renames that mend them, keeping Vietnamese accents intact, and makes them if you approve. You can
undo them afterward.

Two names in a folder *clash* if they differ only in case, as Bìa.jpg and bìa.jpg do, or only in how their
accents are stored. Words with different tones, such as bán and bàn, never clash.

## Running it
Build it on Linux with `stet release -o out/vnclash`, and put out/ on your PATH. This example makes a small
book, mends it with a limit of 20 bytes for each name, and then undoes that. Type `y` at the question.

    $ mkdir sách
    $ touch sách/Bìa.jpg sách/bìa.jpg sách/bán.txt sách/bàn.txt "sách/Lời nói đầu.docx"
    $ vnclash fix sách --limit 20
    Clash in ".":
      keep    "Bìa.jpg"
      rename  "bìa.jpg" -> "bìa_2.jpg"
    Too long in ".":
      rename  "Lời nói đầu.docx" (22 bytes) -> "Lời nói đ.docx"
    Found 5 names: 2 renames proposed.
    Make these renames? [y/N]
    y
    Renamed 2 of 2.
    `vnclash undo` puts the old names back. `vnclash forget` deletes their hidden record.
    $ vnclash undo sách
    Restored 2 names.

| Command | What it does |
|-|-|
| `check FOLDER` | It prints the problems and the plan, and changes nothing. |
| `fix FOLDER` | It prints the same, and makes the renames if you answer y, yes, c or có. `--yes` approves in advance. |
| `undo FOLDER` | It gives back every name that `fix FOLDER` has changed, even after a crash. |
| `forget FOLDER` | It deletes the hidden undo record, `FOLDER/.vnclash-undo`, so that it doesn't go to the printer. It asks first, unless you pass `--yes`. |

`--limit N` is the greatest length of one name, and not of a path. It counts bytes, unless you pass
`--unit letters`, for letters as you see them, or `--unit decomposed`, for bytes on a computer that stores
accents separately.

The report also tells you what to mend by hand. That includes a name that's *stuck*, because it has to
change and no safe name is open to it. It also includes a name that isn't UTF-8, a name that the disk lists
but can't find, and a folder that can't be opened. The other renames still go ahead. Links are listed, and
are never followed or rewritten. One gets a warning if its target mentions a name that the plan changes.

The exit code is 0 if all is well, 1 if problems remain or you declined, and 2 after an error.

Read the [limits](#limits) before you fix a book that's kept in Git or on a shared disk.

## How a new name is chosen
A name that clashes gets a number, such as `_2`, and one that's too long is cut short. Either way it keeps
its extension. A cut may shorten a word, drop a whole number from the middle of a name, or take `.pages` off
a folder, so read the plan before you approve it.

A new name also keeps its *serial*, which is the number that closes it. If a name without its extension ends
in a digit from 0 to 9, the serial is its longest ending of digits, spaces, dots, hyphens and underscores,
such as ` 3.12` in `Hình 3.12.tif`. Only what comes before it is cut, so `Chương 12.docx` becomes
`Chươn 12.docx`, and any `_2` goes after it. A cut never parts two digits, or brings two together. A name
that can't be made to fit that way is stuck.

A Roman number counts as a run of digits, so `Chương VI.docx` becomes `Chươn VI.docx`, and `Hình II.3.tif`
has the serial ` II.3`. A Roman number is a run of the unmarked capitals I, V and X, in the name without its
extension, after any tidying for Windows. It has to start the name or follow a space, dot, hyphen or
underscore, and to end the name or come before a space or ASCII punctuation. So `vi` and `XL` don't count,
and may be cut like any word. A cut word may still look like a number, as when `Mùa Xuân` becomes `Mùa X`.

## Undoing
`undo` goes by names, so it still works after you've edited a file or moved the book. If a renamed file is
gone, or both of its names are in use, `undo` says so and keeps that rename in the record for another try.
Pass `--skip-missing` to give up on the files that are gone.

Each folder that you pass to `fix` has its own undo record, and you needn't remember their order. While
a folder inside has one, `fix` and `undo` change nothing, and name that folder so that you can run `undo`
or `forget` there first. `forget` names it too, after it has deleted the book's own record.

Commands on a book and its folders may run at the same time. One may wait for another, or stop partway
and name a folder that has just been fixed. Undo that folder first, and then the book.

## Saying which name stays
If your layout links to a file, give its path to `check` or `fix` with `--keep`, as many times as you need.

    $ mkdir -p thơ/Links
    $ touch thơ/Links/Bìa.tif thơ/Links/bìa.tif
    $ vnclash check thơ --keep Links/bìa.tif
    Clash in "Links":
      rename  "Bìa.tif" -> "Bìa_2.tif"
      keep    "bìa.tif"
    Found 3 names: 1 rename proposed.

That name is then *kept*, and so are the folders on the way to it. Keeping a folder says nothing of what's
inside it, and keeping a link nothing of its target. The option isn't remembered, so give it on each run.
`undo` and `forget` don't take it.

Write the path from inside the book's folder, with its names as they are now. A leading `./` and a closing
`/` are ignored. Each name means the one that's stored exactly so, or else the one that differs only in how
its Vietnamese accents are stored. Case must match. If a name has no match, or several, that's an error,
and nothing is planned or renamed.

A kept name is never renamed. If it's too long or unfit for Windows, or clashes with another kept name that
stays, it's reported as stuck, for you to mend by hand. The other renames go ahead.

## A printer who uses Windows
Give `check` or `fix` the option `--windows` to find the names that Windows can't store as well. `undo` and
`forget` need no option.

    $ mkdir -p truyện/"Phần 1???"
    $ touch truyện/{"Ai là ai?.docx",con.txt,Bìa,Bìa.,"Phần 1???/Hình minh họa 3.tif"}
    $ vnclash check truyện --windows --path-limit 25
    Not for Windows in ".":
      rename  "Phần 1???" (folder, forbidden character) -> "Phần 1"
    Not for Windows in ".":
      rename  "Ai là ai?.docx" (forbidden character) -> "Ai là ai.docx"
    Clash in ".":
      keep    "Bìa"
      rename  "Bìa." (closing dot or space) -> "Bìa_2"
    Not for Windows in ".":
      rename  "con.txt" (reserved name) -> "_con.txt"
    Path too long: "Phần 1/Hình minh họa 3.tif" (26 characters)
    Found 6 names: 4 renames proposed, 1 to mend by hand.

Closing dots and spaces are then ignored in finding clashes, and a name is *unfit* for any of the reasons
below. An unfit name never stays. It's tidied, and then cut or numbered like any other if it has to be.

| Reason | What it means | How it's tidied |
|-|-|-|
| forbidden character | One of `< > : " \ \| ? *`, or U+0001 to U+001F. | A run of them, with any spaces around, is dropped at either end or before a dot. Elsewhere it becomes one space if it has a space, and else a hyphen. |
| closing dot or space | The name ends in one. | They're dropped. |
| reserved name | The part before any dot, less closing spaces, is con, prn, aux, nul, or com or lpt with one digit, in any case. | It gets a `_` in front. So does a name that tidying leaves empty, or newly starting with a dot. |

Without `--windows`, names such as `aux.txt` and `hỏi?.txt` aren't reported. But a reserved name that has to
change anyway still gets its `_`, so at `--limit 11`, `con.mèo đen.txt` becomes `_con.m.txt`.

With `--windows`, a path is too long if it has over 200 characters, or over `--path-limit N`. It's measured
as it will be after the renames, from inside the book's folder, in UTF-16 units, counting slashes. It causes
no rename, and is for you to mend by hand. A path with an unreadable name in it isn't measured, so check
again once you've mended that name.

## Limits
**What gets renamed**
- A tight `--limit` renames inside `.git` too, which breaks the repository until you run `undo`. No option
  leaves a folder out.
- A link that reaches a renamed file through another link breaks with no warning.
- The target of a kept link may be renamed. Give the target to `--keep` as well.
- Two twins whose accents are stored differently may look alike in the report, and `--keep` may not mean
  the one that your layout uses.
- `--windows` passes `COM¹.txt` and `CONIN$`, though Windows takes those for devices too.
- The names `.vnclash-undo` and `.vnclash-undo.new` are the program's own, in any folder. A folder with
  either name isn't checked, and nor is anything in it. The second name is for a draft of the record, so a
  file of yours with that name is deleted unread when `fix`, `undo` or `forget` updates the record beside it.
- If the book is moved or replaced before you approve, `fix` and `forget` stop and change neither copy. But
  a book that's moved after you approve is fixed where it has gone.

**Undoing**
- If a renamed file has been moved, and a newcomer has its old name, `undo` takes the newcomer for that file.
  It drops the rename from the record without a word.
- `--skip-missing` doesn't skip a folder that a link has replaced.

**Shared disks**

A rename relies on the disk to refuse if the new name is in use. Linux's usual disks do that in one step, but
some shared ones don't. The program can't tell them apart, and refusing them would shut out USB sticks too,
so `fix` goes ahead and doesn't warn you. Fix a local copy instead.
- On NFS, a rename takes two steps, so a crash can leave a file with both names. `undo` asks you to move one
  away, but after another `fix` the file still has two. If the file is saved in the instant that it's
  renamed, that save can be lost.
- On a shared disk that has no hard links either, the new name is looked up just before the rename. A file
  that arrives in that instant could be replaced.

## What's proved
The compiler proves these promises for every input, where a test only tries some. The proofs don't show that
the program never crashes or hangs.

**Different words are never confused.** Names made of Vietnamese letters and printable ASCII clash exactly
when they have the same letters with the same marks, whatever their case and however they're stored. In any
other name, changing the tone of one Vietnamese letter never gives a name that clashes with it. With
`--windows`, closing dots and spaces are set aside first.

**The plan finds every problem, and renames as little as it can.** These promises are about the names of one
folder, and a name only counts as unfit with `--windows`.
- The plan lists every name that's too long or unfit. It puts two names together just when they clash.
- The names that stay are short enough, aren't unfit and don't clash.
- A name that's neither too long nor unfit changes only if it clashes with one that stays or is kept. So no
  plan could rename fewer.
- A kept name gets no new name. Anything that still clashes with it afterward is stuck, or is kept too.
- If nothing is stuck, a second plan with the same options would rename nothing.

**A new name is safe, and is made from the old one.**
- It's short enough, isn't unfit and makes no new clash. Even without `--windows`, it isn't reserved.
- It has the first letters of the tidied name, each with all its marks, and then the whole serial, any new
  number and the extension. A cut never comes just after a space or a dot.
- A cut never leaves part of a number or joins two, whether they're in digits or Roman. A Roman number that
  closes the name is always kept.
- Tidying for Windows never drops a letter, a mark or a digit, and never joins two words or two numbers.
- A name that isn't kept is stuck only when there's nothing left to try. Every cut that fits is in use or
  looks like a reserved name, and the numbers are in use up to one that's too long to fit. A number counts
  as in use if any cut of that name, or a name that clashes with such a cut, has it.

**Nothing changes that you haven't seen and approved.**
- The program tries to read every folder that it finds, and notes each name or folder that it can't read.
  It passes over only the undo record's names, and what's inside a folder with one of them.
- `check` and `fix` print every proposed rename, with its folder and both names. `check` changes nothing.
- `fix` prints the plan before it asks. It makes only those renames, and only after you approve or with `--yes`.
- `fix` renames none of the paths that it found for `--keep`. Finding them is only tested.
- After your answer, `fix` and `forget` change nothing unless a check says that your path still leads to the
  same folder. That check is only tested.
- The only change ever made to your files is to ask the disk for a rename that refuses to replace. The
  [limits](#limits) say which disks don't have one.

**The undo record doesn't lose an old name.**
- `fix` writes its renames down before it makes any. It keeps the record of earlier fixes, and only strikes
  out a rename that it didn't make.
- `undo` reverses only what's in the record. It strikes out a rename only if it has reversed it, if the old
  name was in use and the new one was free, or if you passed `--skip-missing` and the file or its folder was
  missing.
- The record is written out in full before it replaces the last one. While it still lists a rename, only an
  approved `forget` deletes it. A record that can't be read is never taken for an empty one.
- `fix` and `undo` change nothing unless a search has found no other record in the folders inside. Before
  each rename they also ask for its folder to be locked and searched again, and go on only if that succeeds.
  The searches and the locks are only tested.

## What's only tested
The tests run the program on simulated and real disks, and compare it with slow models and with Python's
Unicode data. They alone cover the following.
- `undo` really gives every name back. The tests try a kill, a power cut and a disk error at each file
  operation, and they fix and undo a book and its folders in any order and at the same time.
- A file that appears at any moment isn't overwritten, and two commands can run at once on the same folder.
- `fix` reads the book again after you answer, and stops if the plan has changed.
- Each folder's plan is made from all its names and with your options, and each rename reaches the disk with
  the right path.
- The program knows where one letter ends, which letters of other languages clash, and how long a name is
  in letters or when decomposed. The proofs take the Unicode library's word for those. The table of
  Vietnamese letters is proved to have every vowel with every tone, but its spellings are only tested.
- The right name of a clashing group stays. A new name is the longest cut with the first free number, and
  isn't the undo record's.
- Extensions and reserved names are recognized, and tidying leaves a space, a hyphen or an underscore where
  it should.
- `--keep` leaves the report's order alone, and changes nothing for a name that would stay anyway.
- The right paths are reported as too long. After a whole book is fixed, `check` finds the same ones and no
  rename.
- The command line and your answer are read correctly, and the exit code is right. So is all of the report
  other than its renames, such as its headings, reasons, escapes, warnings and totals.

## Working on it
The code is in src/, and starts at main.stet. Each module's tests are beside it, and its helper lemmas are in
src/proofs/. The tests of the whole program are in src/scenes/, with a file for each subject, and
test/real_disk.py runs it on a real disk. NOTES.md has the rules that must always hold, and the fine points.
A change has to pass `stet prove --thorough` and `stet test --thorough --scripts`.
