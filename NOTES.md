# Notes

## Rules that must always hold
1. No rename overwrites a file, even one that appeared after the plan was made. README.md names the disks
   that can't keep this rule, on which `fix` still goes ahead.
2. Names that differ by a tone mark, like bán and bàn, are never reported as a clash.
3. Every clash and every name over the limit is reported, and so is every unfit name with `--windows`.
   No more names change than have to.
4. A proposed name is within the limit, never creates a new clash, and isn't one that Windows reserves.
   With `--windows`, no name that stays or is proposed is unfit.
5. Shortening a name never separates a letter from its marks.
6. A new name keeps its serial, and so its closing Roman number. It never shows part of a run of digits
   or of a Roman number, or two runs joined into one.
7. Tidying never drops a letter, a mark or a digit, and never joins two words or two numbers.
8. After an approved `fix --windows` with nothing stuck or refused, `check` with the same options proposes
   no rename, and lists the same long paths.
9. `fix` never changes a path that I gave to `--keep`.
10. Nothing is renamed until I approve, and then only what I was shown. If my book was replaced before I
    approved, neither copy changes.
11. I can always get every old name back: whenever the program or the computer stops, in whatever order I
    fix and undo a book and the folders inside it, and however those commands overlap.
12. The program never looks above the folder that it's given.

## Other rules
- The name of the book's own folder isn't checked.
- Case is ignored by full case folding, in any language, so Müller clashes with MÜLLER and ß with ss.
  Unicode's data decides for letters that aren't Vietnamese. hòa and hoà don't clash, and nor do đ and d.
- Of the names that clash and are neither too long nor unfit, a folder stays before a file, and a file
  before a link. Then a name in Unicode's composed form (NFC) stays, and then the first in byte order.
  Any other name, in any language, is listed after those and labelled `accents stored separately`.
- Every name that clashes with a kept one, and isn't kept itself, has to change, even if the kept one is
  stuck. Of kept names that clash, the order above says which stays.
- In a path for `--keep`, an empty name, `.`, `..` and the record's names match nothing, and nor does a name
  under a link or in a folder that can't be opened. So `./` alone is an error. Only the first bad path is shown.
- A name that the disk lists but can't find is planned for as a file. One that's deleted just as its
  folder is read is reported in the same way.
- A name that has to change first has each Vietnamese letter stored as one character. With `--windows`
  it's then tidied in the order of README.md's table. Without it, the only tidying is a reserved name's `_`.
- If the tidied name fits and still clashes with its old one, it's used as it is, unless one of its group
  stays, is kept or has already done this, or it clashes with the record's names.
- Otherwise a new name avoids every name that's in its folder now, even one that's about to change.
  It takes the first free number of `_2`, `_3` and so on, if it needs one. If there's no room for
  that number, it's cut further, to the longest name that's free.
- A new name keeps the tidied name's first letter, which may be that `_`, and is at most 255 bytes. One that
  starts with a number, Roman or not, keeps all of it.
- An extension is a last dot and 1 to 10 ASCII letters or digits, with any `.tar` before it. A folder
  has none. So a file that's just called `Hình 3.12` has the serial ` 3`, and can become `Hình 3_2.12`.
- If a cut would be reserved even with a number, as con.1_2.txt is, the name is cut further. In the rules
  for Windows a space is U+0020 and a digit is 0 to 9, so con and a tab isn't reserved. A cut avoids making
  that name all the same.
- A lone unfit name is headed `Not for Windows`, even if it's too long as well. Its reasons follow its
  other details, in the order of README.md's table.
- The paths of files, links and folders are all measured, even that of a folder that can't be opened, but
  not one with the record's names in it. A stuck name counts as it is now. Long paths are listed in byte
  order, and each is one to mend by hand, even if its name is stuck too.
- Every count of names or renames has commas, as in 1,200. A length has none.
- An answer may be in any case. Anything that isn't an approval declines, and so does the end of input.
- On approval, even by `--yes`, the path that was given has to lead to the folder that it did at first,
  through links or not. If it leads to another, even an exact copy, or to none, `fix` and `forget` say that
  `the folder has changed` and exit with 2.
- If the system refuses one rename, or a folder on the way to it can't be opened or locked, it's reported,
  and the others go ahead. `fix` leaves it out of the record.
- A record that can't be understood stops `fix` and `undo`, and is left as it is.
- If `undo` can't put a name back, it leaves alone what's inside that folder, and all earlier fixes.
- A draft in a folder inside counts as that folder's own record. No command looks for a record in a
  folder that the editor may not open, so `--skip-missing` skips nothing there. Any other error in
  looking for one stops the command.
- Commands on the same folder take turns. `fix` and `undo` also wait for any command on a folder inside,
  before they rename in it or below it, and keep others waiting until they've left it. If they stop there
  because it now has its own record, they exit with 1. The book's record then has just the renames that are
  still to be undone, even with `--skip-missing`.
