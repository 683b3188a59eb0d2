# Reviews

## 2027-01-06, at 45d0a87
Two bugs were found. Neither is in `--keep`.

### What was tried
- 2,500 random books, with about 3,900 fixes that mixed `--keep`, `--windows` and limits, and 484 kills of
  `fix` or `undo`. Judged by Python's Unicode data, no kept path changed, no new name clashed, plans with
  nothing stuck had the fewest renames, and `undo` gave back every name.
- Paths to keep with odd slashes, dots, dashes, line breaks, bytes that aren't UTF-8, and links.
- A record that's cut short, a link or a pipe. A book reached through a link, a folder replaced after a
  fix, `check` piped into `fix`, and a full output.
- Two fixes at once, on one folder, and on a book and a folder inside it.
- 100,000 names of over 200 bytes (`fix` 14 s, `undo` 2 s), and 5,000 folders with a kept path in each (1 s).

### Bugs
**1. If a folder is fixed while its book is being fixed, neither fix can be undone without giving up an old name.**

    mkdir -p b/s/illustrations b/z
    touch b/s/illustrations/{AB,ab} b/z/{A,a}{1..20000}    # z only keeps the first fix busy
    vnclash fix b --limit 10 --yes >/dev/null &
    until [ -e b/.vnclash-undo ]; do sleep 0.01; done
    vnclash fix b/s --yes; wait
    vnclash undo b; vnclash undo b/s

- Right answer: the two undos, in some order, give back every name, or else one fix waits or refuses. Rule 8
  of NOTES.md says "In whatever order I fix and undo a book and the folders inside it, I can still get every
  old name back". The notes allow such commands to overlap, and make no exception to that rule.
- What it did, 3 times in 3: both fixes exit with 0, leaving `s/illustrati/ab_2`. Each undo then restores
  0 names, exits with 1 and points to the other. `undo b` says to undo or forget `s` first, and `undo b/s`
  says that `illustrations/ab_2` is gone. All 20,001 of the book's renames are held up.
- After `undo b/s --skip-missing` and `undo b`, which both exit with 0, `ab` is still `ab_2`, and no record
  has its old name. Moving the hidden record of `s` aside by hand, undoing `b`, putting it back and undoing
  `s` does restore everything, but nothing tells the editor so.

**2. Minor: if a letter isn't Vietnamese, the name with separate accents stays, and the plan doesn't say which is which.**

    mkdir b; touch b/$'M\xc3\xbcller.tif' b/$'Mu\xcc\x88ller.tif'
    vnclash fix b --yes

- Right answer: the first, composed name stays. NOTES.md says that letters which aren't Vietnamese clash
  too, and that "a name with composed accents stays, and then the first in byte order".
- What it did: it kept the second, and renamed the composed one. `España` goes the same way. Neither line
  has the `(accents stored separately)` that a Vietnamese pair gets, so the editor can't see which file will change:

      keep    "Müller.tif"
      rename  "Müller.tif" -> "Müller_2.tif"

### Gaps that could hurt, for the owner to decide
Each was tried, and does what README.md or NOTES.md says.
1. **A kept link can be broken.** With `Bìa.tif`, `bìa.tif` and a link `cover.tif -> bìa.tif`,
   `fix --keep cover.tif` renames `bìa.tif` and exits with 0. It warns "a rename may break it", but a later
   `check` finds nothing wrong. Where case is ignored, the link would now lead to the wrong cover.
2. **`--keep` can keep the wrong twin.** If `bìa.tif` is stored both ways, it keeps the one that the keyboard
   typed, as the ticket asks. The layout may link to the other, which looks the same.
3. **`undo` can drop an old name without a word.** Fix `Lời nói đầu.docx` at `--limit 20`, move the result into
   `cũ/`, and add a new `Lời nói đầu.docx`. `undo` restores 0 names, exits with 0 and deletes the record.
4. **`--skip-missing` doesn't skip a folder that a link or a file has replaced.** Fix a book twice, the second
   time in `d`. Move `d` away and leave a link to it. `undo --skip-missing` exits with 1, and leaves the earlier fix too.
5. **The record's names hide the editor's own files.** A clash inside a folder called `.vnclash-undo` passes
   `check` with exit 0, and `undo` deletes a file called `.vnclash-undo.new` unread.

The owner has already accepted these two, which are still so:
- On a disk with no safe rename and no hard links (imitated with strace), a file that arrived just before the
  rename was overwritten, with exit 0.
- A cut drops a number from the middle of a name. At `--limit 13`, `Hình 3.12 mới.tif` and `Hình 3.13 mới.tif`
  become `Hình 3.tif` and `Hình 3_2.tif`, which look like other figures.
