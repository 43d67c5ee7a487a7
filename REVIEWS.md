# Reviews

## 2027-01-09, at 97ebeca

One small bug, in how names are shown. No wrong puzzle, key or marking row was found, and no panic.

### What was tried
- 1,860 puzzles, over all 21 sizes. Each was solved another way from the numbers on its sheet, and
  compared with its key. The slowest took 9 seconds.
- 400 random lists that mix levels, puzzle numbers and repeated names, some starting near the largest
  seed. A separate model agreed on who gets which puzzle, on all three files, and on the 114 refusals.
- About 80 odd lists: near misses of `, puzzle N`, spreadsheet exports, other encodings and line ends,
  markup and invisible characters. A class with awkward names was looked at in Chromium, which had no
  fonts for the Indic, Thai, Ethiopic or East Asian ones.
- Linked folders, lists and pages, lists from pipes, odd file names, and a full or closed output.
- 400 pairs of runs saving different lists of one name in one folder, 300 of them with a kill at a
  random moment. No file was cut short, and no sheets were left beside another list's keys or marks.
- Classes of 40 at one level. With ten objects they took 8 to 13 seconds. Finding that no candidate
  is left, for two siblings and eight objects, took 25.

### Bugs
1. **Some control characters in a name don't show as U+FFFD.** This is minor.
   - Input: `printf 'O\302\222Neil\nA\177B\nAnn\rBen\n' > l.txt`, then `envy out --class l.txt --seed 5`.
     The first name has U+0092, which is what a Windows apostrophe becomes if it's converted as Latin-1.
   - Right answer: the pages show `O�Neil`, `A�B` and `Ann�Ben`. NOTES.md and the ticket both say
     that a control character shows as U+FFFD, as U+0001 and U+001B do.
   - What it did: all three files keep U+0092, U+007F and the carriage return. Chromium draws the
     first two as empty boxes and the last as a space, so `Ann Ben` looks like an ordinary name.
   - The ticket also says that a list with no puzzle numbers gives the same files as today. For these
     names the two rules conflict, so the owner may prefer to reword the first.

### For the owner to decide
These follow the rules as written, but could hurt a teacher. The examples use `--seed 5`, and give no
warning unless one is quoted.

1. **A puzzle number that's written slightly wrong becomes part of the name, and the pupil gets another
   puzzle.** The new marking list is then wrong for the sheet that they hold. `Ann, puzzle 6, 2` gets
   puzzle 5. `Ann, puzzle 6,` and `Ann, puzzle6` and `Ann, PUZZLE 6` all get puzzle 7. The odd name
   gives those away, but an invisible character after the number (U+200B or U+200E, from pasting) has
   the same effect. Should such lines be refused?
2. **A puzzle number at another size is another puzzle.** If Ann holds puzzle 6 for three siblings,
   `Ann, puzzle 6` with `--siblings 4` still prints `puzzle 6`, but its key isn't for her sheet.
   README.md warns of this. Should a line be able to give the size?
3. **A spreadsheet's empty cells aren't ignored.** With a third column for puzzle numbers, a row that
   has none is saved as `Ben, 3,`. That's a pupil named `Ben, 3,` at level 1, not Ben at level 3.
4. **A list whose lines end in just a carriage return, as in an old Mac export, is one line.** Ann, Ben
   and Cy become one pupil, with one sheet. A class of the usual size is refused, but the message is
   "line 1: a name must have 1 to 30 characters".

## 2027-01-09, second review, at e294fb9

This one looked where the first didn't. It found one cosmetic bug, which needs a name that no real
pupil has. No wrong puzzle or key was noticed, and no panic. The first review's findings are still open.

### What was tried
- About 35 odd command lines: bad, huge and repeated numbers, and odd folders and list paths.
- 210 seeds, ten at each size, against a build of the first finished version (be18ce3). All have the
  same people, objects, points and key today, including those with eleven or twelve objects.
- 994 timed puzzles with eleven or twelve objects. The slowest took 16 seconds.
- How many pupils fit at each level at ten small sizes, and 80 mixed classes in both orders.
- The patterns of 60 classes of 30. No card's position favors a color.
- 38 names, looked at in Chromium: right-to-left, mixed directions, stacked accents and invisible
  characters. Sheets and keys of four sizes were looked at too.
- Saving again over private, linked and hard-linked files, with a file size limit that stops each of
  the three files in turn, and in a locked folder. No sheets were left beside the wrong keys.
- Lists of up to 40 MB, two lists joined together, and the program's own output as a list.

### Bugs
1. **A name with stacked accents is drawn over other pupils' names.** This is very minor.
   - Input: `python3 -c 'print("Ann\nBen\nCy\nZ" + "\u0301\u0308\u0303" * 8 + "oe")' > l.txt`, then
     `envy out --class l.txt --seed 5`. This is the "glitch text" that people paste as a joke.
   - Right answer: the name stays in its own row of the marking list. It has three characters as a
     reader sees them, so it's allowed, and rule 9 in NOTES.md says that nothing overlaps.
   - What it did: in Chromium, the accents run up through the first letters of Cy, Ben and Ann.

### For the owner to decide
These follow the rules as written, but could hurt a teacher. The examples use `--seed 5` unless they
give another, and give no warning unless one is quoted.

1. **The program itself can lead a teacher to change a kept puzzle's size,** which makes it another
   puzzle (the first review's second case). The new key is then wrong for the sheet that's held.
   - Its advice does. With `--siblings 2 --objects 5`, the lines `Ann, puzzle 5` and `Ben, 4` are refused
     with "try more objects". With six objects the run succeeds and prints `puzzle 5` for Ann, but
     that's a different puzzle, at level 3 where hers is at level 1.
   - So do its defaults. `--siblings 5 --seed 3` makes puzzle 3 with eleven objects. `Ann, puzzle 3` with
     the same `--siblings 5` gets one with ten, and no class set can keep the one that she holds.
2. **One class's files can replace another's,** if both use the same folder, size and `--seed`. Lists
   named `Year 7.1` and `Year 7.2`, with no extension, both save `Year 7-3x7-5-marks.svg` and so on.
   `a/list.txt` and `b/list.txt` clash too. The first set can be made again from its list.
3. **A class can be refused just for its order.** This is the gap that README.md names. With
   `--siblings 2`, ten pupils each at levels 1, 2 and 3, in that order, get "no level 3 puzzle is
   left". The same list upside down gets its set. Over 20 seeds, the first order was refused 18 times
   and the second never. The default size wasn't affected. Should the message suggest putting the
   highest levels first, which wouldn't change any kept puzzle?
4. **With two siblings, copying nearly works.** No two patterns are the same, but a class of 30 at the
   usual six objects has about 40 pairs of pupils whose answers differ in just one sticker. With three
   siblings it has 1 to 6 such pairs.
5. **Running again makes private sheets readable.** After `chmod 600` on a class's three files, a second
   run keeps that mode on the marks and keys, but the sheets go back to 644. They hold no answers, but
   do have each pupil's name and, in the second hint, their level.
6. **A line that looks blank can be a pupil.** One with just U+200B gets a nameless sheet, and moves
   later pupils of that level to other puzzles. So does a byte-order mark on a blank line in the middle
   of the file, as when two lists are joined.
