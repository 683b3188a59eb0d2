# Reviews

## 2027-01-06, at 45d0a87
Two bugs were found. Neither is in `--keep`.

### What was tried
- 2,500 random books, with about 3,900 fixes that mixed `--keep`, `--windows` and limits, and 484 kills of
  `fix` or `undo`. Judged by Python's Unicode data, no kept path changed, no new name clashed, plans with
  nothing stuck had the fewest renames, and `undo` gave back every name.
- Paths to keep with odd slashes, dots, dashes, line breaks, bytes that aren't UTF-8, and links.
- A record that's cut short, a link or a pipe. A book reached through a link, a folder replaced after a
  fix, `check` piped into `fix`, and a full output.
- Two fixes at once, on one folder, and on a book and a folder inside it.
- 100,000 names of over 200 bytes (`fix` 14 s, `undo` 2 s), and 5,000 folders with a kept path in each (1 s).

### Bugs
**1. If a folder is fixed while its book is being fixed, neither fix can be undone without giving up an old name.**

    mkdir -p b/s/illustrations b/z
    touch b/s/illustrations/{AB,ab} b/z/{A,a}{1..20000}    # z only keeps the first fix busy
    vnclash fix b --limit 10 --yes >/dev/null &
    until [ -e b/.vnclash-undo ]; do sleep 0.01; done
    vnclash fix b/s --yes; wait
    vnclash undo b; vnclash undo b/s

- Right answer: the two undos, in some order, give back every name, or else one fix waits or refuses. Rule 8
  of NOTES.md says "In whatever order I fix and undo a book and the folders inside it, I can still get every
  old name back". The notes allow such commands to overlap, and make no exception to that rule.
- What it did, 3 times in 3: both fixes exit with 0, leaving `s/illustrati/ab_2`. Each undo then restores
  0 names, exits with 1 and points to the other. `undo b` says to undo or forget `s` first, and `undo b/s`
  says that `illustrations/ab_2` is gone. All 20,001 of the book's renames are held up.
- After `undo b/s --skip-missing` and `undo b`, which both exit with 0, `ab` is still `ab_2`, and no record
  has its old name. Moving the hidden record of `s` aside by hand, undoing `b`, putting it back and undoing
  `s` does restore everything, but nothing tells the editor so.

**2. Minor: if a letter isn't Vietnamese, the name with separate accents stays, and the plan doesn't say which is which.**

    mkdir b; touch b/$'M\xc3\xbcller.tif' b/$'Mu\xcc\x88ller.tif'
    vnclash fix b --yes

- Right answer: the first, composed name stays. NOTES.md says that letters which aren't Vietnamese clash
  too, and that "a name with composed accents stays, and then the first in byte order".
- What it did: it kept the second, and renamed the composed one. `España` goes the same way. Neither line
  has the `(accents stored separately)` that a Vietnamese pair gets, so the editor can't see which file will change:

      keep    "Müller.tif"
      rename  "Müller.tif" -> "Müller_2.tif"

### Gaps that could hurt, for the owner to decide
Each was tried, and does what README.md or NOTES.md says.
1. **A kept link can be broken.** With `Bìa.tif`, `bìa.tif` and a link `cover.tif -> bìa.tif`,
   `fix --keep cover.tif` renames `bìa.tif` and exits with 0. It warns "a rename may break it", but a later
   `check` finds nothing wrong. Where case is ignored, the link would now lead to the wrong cover.
2. **`--keep` can keep the wrong twin.** If `bìa.tif` is stored both ways, it keeps the one that the keyboard
   typed, as the ticket asks. The layout may link to the other, which looks the same.
3. **`undo` can drop an old name without a word.** Fix `Lời nói đầu.docx` at `--limit 20`, move the result into
   `cũ/`, and add a new `Lời nói đầu.docx`. `undo` restores 0 names, exits with 0 and deletes the record.
4. **`--skip-missing` doesn't skip a folder that a link or a file has replaced.** Fix a book twice, the second
   time in `d`. Move `d` away and leave a link to it. `undo --skip-missing` exits with 1, and leaves the earlier fix too.
5. **The record's names hide the editor's own files.** A clash inside a folder called `.vnclash-undo` passes
   `check` with exit 0, and `undo` deletes a file called `.vnclash-undo.new` unread.

The owner has already accepted these two, which are still so:
- On a disk with no safe rename and no hard links (imitated with strace), a file that arrived just before the
  rename was overwritten, with exit 0.
- A cut drops a number from the middle of a name. At `--limit 13`, `Hình 3.12 mới.tif` and `Hình 3.13 mới.tif`
  become `Hình 3.tif` and `Hình 3_2.tif`, which look like other figures.

## 2027-01-06, again, at 45cef13
This looked where the review above didn't, and found three more bugs. None of them loses a file's contents.

### What was tried
- 3,280 runs on a real disk, each with one system call given an error (EIO, ENOSPC, EINTR, ESTALE, ENOMEM) or
  a signal (INT, TERM, HUP) by strace, also on an imitation of NFS. None passed as fine when it wasn't, or
  overlooked an inner record. One `undo` then gave back every name, except after 23 signals on that NFS,
  which left a file with both names, as README.md warns.
- Closed, read-only and unlistable folders on a real disk, with root's exemption from file modes dropped.
- 57,214 names made from every character that has another case or a decomposed form. By Python's Unicode
  data, `fix` made the fewest renames and left no clash, and `undo` gave back every name.
- A book replaced during the question, a file or folder moved during the renames, a folder fixed during its
  book's undo, a copy of a fixed book inside itself, and a file delivered again after a fix.
- Hard links, chains of links, extreme file times and sizes, names of only dots and spaces, invisible
  characters, and odd folder arguments, limits and answers.
- Depth. 670 nested folders with a clash in each take 1 s to fix, 750 take 11 s, and 1,500 weren't done in
  200 s. No book is that deep, so it isn't counted. 1,000 clashes under a path of 5,000 bytes take 1 s.

### Bugs
**1. If a folder is fixed while its book is being undone, that folder's fix can't be undone.**

    mkdir -p b/a b/s/illustrations
    touch 'b/s/illustrations/ai?.tif' b/a/{A,a}{1..20000}    # a only keeps the undo busy
    vnclash fix b --limit 10 --yes >/dev/null
    vnclash undo b &
    until [ -e b/a/a1 ]; do sleep 0.01; done
    vnclash fix b/s --windows --yes; wait
    vnclash undo b/s; vnclash undo b

- Right answer: `ai?.tif` comes back, or else one of the two commands waits or stops. That's rule 8 of NOTES.md.
  The notes allow for a fix inside during an `undo`, and README.md warns only against two fixes at once.
- What it did, 3 times in 3: the undo and the fix both exit with 0, leaving `s/illustrations/ai.tif`. Then
  `undo b/s` exits with 1, says that `illustrati/ai.tif` is gone, and advises undoing the folder around it.
  `undo b` exits with 1 and points back to `s`. `undo b/s --skip-missing` exits with 0 and loses the old name.
- It's akin to bug 1 above, but the way out given there doesn't apply, since the book's record has been deleted.

**2. If the book is replaced during the question, `fix` renames in the old copy and reports success.**

    mkdir b; touch b/{Bìa,bìa}.tif
    (sleep 1; mv b b.old; cp -r b.old b; touch b/{X,x}; echo y) | vnclash fix b

- Right answer: it renames nothing, and says that the folder has changed. `b` now needs two renames, and
  NOTES.md says "If the plan would be different by the time it's approved, nothing is renamed". Even if
  following the moved folder is wanted, the editor has to be told that `b` wasn't fixed.
- What it did: it printed `Renamed 1 of 1.` and exited with 0. `b`, which goes to the printer, still has both
  clashes. The rename and the record are in the backup `b.old`, and `undo b` restores 0 names, with exit 0.

**3. Minor: a link that reaches a renamed file through another link breaks with no warning.**

    mkdir -p b/Links; touch b/Links/{Bìa,bìa}.tif
    ln -s b/Links/bìa.tif current.tif; ln -s ../current.tif b/cover.tif
    vnclash fix b --yes

- Right answer: the line for `cover.tif` has a warning. README.md says that links are listed "with a warning
  if a rename may break one".
- What it did: it listed the link, warned of nothing and exited with 0, and `b/cover.tif` now leads nowhere.
  If both links are inside the book, both break, and only the one that names `bìa.tif` is warned of.

### Gaps that could hurt, for the owner to decide
Each was tried, and follows from what README.md or NOTES.md says.
1. **A cut changes a chapter's Roman number.** At `--limit 15`, `Chương VI.docx` and `Chương XII.docx` become
   `Chương V.docx` and `Chương X.docx`. Among chapters I to X, IX becomes `Chương_5.docx`, between IV's `_4`
   and VI's `_6`. The owner had this harm mended for digits.
2. **Other programs' hidden folders are renamed in too.** In a book that's kept in Git, `fix --limit 30 --yes`
   cuts the names in `.git/objects` and exits with 0. `git log` then fails with `bad object HEAD`. No option
   leaves a folder's contents out.
3. **Two twins can both be "stored separately".** With `Việt.tif` stored as ê and a dot, and as e and two marks,
   both lines have the same label, and `--keep Việt.tif`, typed composed, is an error. The editor can't see
   which one will change, or easily choose.
4. **A record under a folder that can't be listed can be stranded.** With `b/s/t/illustrations/ai?.tif`, fix `b`
   at `--limit 10`, fix `b/s/t` with `--windows`, and `chmod 311 b/s`. `undo b` renames `illustrati` back, and
   then exits with 2. Once `s` is opened again, each undo refuses and points to the other, against rule 8.
5. **On NFS, fixing again after an interruption can send a file twice.** If `fix` is stopped while a file has
   both names, the next leaves it as `bìa_2.tif` and `bìa_3.tif`, with exit 0. Only `undo` points that out.
6. **`--windows` passes `COM¹.txt` and `CONIN$`.** They aren't in the owner's list, but Windows also takes them
   for devices. That wasn't tried on Windows.
