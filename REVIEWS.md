# Reviews

## 2027-01-09, at 97ebeca

One small bug, in how names are shown. No wrong puzzle, key or marking row was found, and no panic.

### What was tried
- 1,860 puzzles, over all 21 sizes. Each was solved another way from the numbers on its sheet, and
  compared with its key. The slowest took 9 seconds.
- 400 random lists that mix levels, puzzle numbers and repeated names, some starting near the largest
  seed. A separate model agreed on who gets which puzzle, on all three files, and on the 114 refusals.
- About 80 odd lists: near misses of `, puzzle N`, spreadsheet exports, other encodings and line ends,
  markup and invisible characters. A class with awkward names was looked at in Chromium, which had no
  fonts for the Indic, Thai, Ethiopic or East Asian ones.
- Linked folders, lists and pages, lists from pipes, odd file names, and a full or closed output.
- 400 pairs of runs saving different lists of one name in one folder, 300 of them with a kill at a
  random moment. No file was cut short, and no sheets were left beside another list's keys or marks.
- Classes of 40 at one level. With ten objects they took 8 to 13 seconds. Finding that no candidate
  is left, for two siblings and eight objects, took 25.

### Bugs
1. **Some control characters in a name don't show as U+FFFD.** This is minor.
   - Input: `printf 'O\302\222Neil\nA\177B\nAnn\rBen\n' > l.txt`, then `envy out --class l.txt --seed 5`.
     The first name has U+0092, which is what a Windows apostrophe becomes if it's converted as Latin-1.
   - Right answer: the pages show `O�Neil`, `A�B` and `Ann�Ben`. NOTES.md and the ticket both say
     that a control character shows as U+FFFD, as U+0001 and U+001B do.
   - What it did: all three files keep U+0092, U+007F and the carriage return. Chromium draws the
     first two as empty boxes and the last as a space, so `Ann Ben` looks like an ordinary name.
   - The ticket also says that a list with no puzzle numbers gives the same files as today. For these
     names the two rules conflict, so the owner may prefer to reword the first.

### For the owner to decide
These follow the rules as written, but could hurt a teacher. The examples use `--seed 5`, and give no
warning unless one is quoted.

1. **A puzzle number that's written slightly wrong becomes part of the name, and the pupil gets another
   puzzle.** The new marking list is then wrong for the sheet that they hold. `Ann, puzzle 6, 2` gets
   puzzle 5. `Ann, puzzle 6,` and `Ann, puzzle6` and `Ann, PUZZLE 6` all get puzzle 7. The odd name
   gives those away, but an invisible character after the number (U+200B or U+200E, from pasting) has
   the same effect. Should such lines be refused?
2. **A puzzle number at another size is another puzzle.** If Ann holds puzzle 6 for three siblings,
   `Ann, puzzle 6` with `--siblings 4` still prints `puzzle 6`, but its key isn't for her sheet.
   README.md warns of this. Should a line be able to give the size?
3. **A spreadsheet's empty cells aren't ignored.** With a third column for puzzle numbers, a row that
   has none is saved as `Ben, 3,`. That's a pupil named `Ben, 3,` at level 1, not Ben at level 3.
4. **A list whose lines end in just a carriage return, as in an old Mac export, is one line.** Ann, Ben
   and Cy become one pupil, with one sheet. A class of the usual size is refused, but the message is
   "line 1: a name must have 1 to 30 characters".
