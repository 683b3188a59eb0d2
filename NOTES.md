# Notes

## Open questions
- **What does the length limit count?** The spec doesn't say. It counts the bytes of one name as it's
  stored, and not of a whole path. `--unit` chooses another way to count.
- **Should letters that aren't Vietnamese clash too?** They do, since the printer's computer would
  still confuse Müller with MÜLLER. The program's own table decides every Vietnamese letter, and
  Unicode's data decides the rest.

## Rules that must always hold
1. No rename overwrites a file, even one that appeared after the plan was made.
2. Names that differ by a tone mark, like bán and bàn, are never reported as a clash.
3. Every clash and every name over the limit is reported, and no more names change than have to.
4. A proposed name is within the limit, and never creates a new clash.
5. Shortening a name never separates a letter from its marks.
6. Nothing is renamed until I approve, and then only what I was shown.
7. Whenever the program or the computer stops, I can still get every old name back.
