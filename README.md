# Divide It Without Envy

Makes sharing puzzles that pupils solve with colored stickers. A few siblings value the same
belongings differently, and just one division leaves nobody wanting another's pile. Each puzzle is
two A4 pages of SVG, to print from a browser: a **sheet** that pictures the objects with each
sibling's points, and a **key** that shows every pile as each sibling would value it.

## Running it

    stet build -o tmp/envy

    tmp/envy puzzles                                      # a new one: 3 siblings, 7 objects
    tmp/envy puzzles --siblings 2 --objects 5             # an easy one to start with
    tmp/envy puzzles --siblings 4 --objects 9 --seed 42   # the same puzzle each time

It saves both pages in the folder and prints their names, such as `puzzles/puzzle-4x9-42-key.svg`
and `puzzles/puzzle-4x9-42-sheet.svg`. Each page's footer has the seed and the sizes that make it
again. It exits with 2 for a wrong option, and with 1 if it can't save. If it saves the pages but
can't print their names, it exits with 141 for a closed pipe, and otherwise with 101.

| Siblings | Objects | By default | Stickers               |
|----------|---------|------------|------------------------|
| 2        | 3–8     | 6          | red and blue           |
| 3        | 5–10    | 7          | those, and green       |
| 4        | 7–12    | 9          | those, and yellow      |
| 5        | 10–12   | 11         | those, and purple      |

With fewer objects there's seldom any solution, and with more it's hard to leave only one. Most
sizes take under a second. Twelve objects take a few seconds, and now and then 20 or more. Puzzles
with more than about nine objects are very hard to solve by hand.

### Levels

A puzzle's **level** is how many objects its key stars: those that go to a sibling who values them
less than somebody else does.

    tmp/envy puzzles --level 3 --seed 4   # saves puzzle 6, the first at level 3

`--level`, from 1 to 4, looks through the **candidates**: the puzzles of 2,000 seeds, counting up from
`--seed` or a fresh one. It saves the first of that level under its own seed, and the sheet has a
second hint that gives the level.

### A class set

    tmp/envy puzzles --class lists/7b.txt --seed 5

The list is in UTF-8, and has 1 to 40 pupils, one to a line. A name has 1 to 30 characters, and may
repeat. A line may end in a comma and a level. Otherwise the level is `--level`, or else 1. Blank
lines, and spaces around names and levels, are ignored. Only a comma starts an ending, such as a level
or a puzzle number. A tab or a semicolon doesn't, so `Ann;2` is all name.

A spreadsheet's empty cells are ignored: any commas and spaces at the end of a line, and any spare ones
just before an ending. So `Ben,3,` is Ben at level 3, `,,` is blank, and a name never ends in a comma.
Its other commas stay.

    Ann
    Okafor, Jo
    Okafor, Sam, 2

In list order, each pupil gets the first candidate of their level whose **pattern** no earlier pupil
has. A pattern is the answer's sticker colors, in the order of the sheet's cards. It saves three
files, replacing any that have these names, and then prints each pupil's puzzle and the paths.

| File                   | What it has                                                            |
|------------------------|------------------------------------------------------------------------|
| `7b-3x7-5-marks.svg`   | One page, with each pupil's level, puzzle number, pattern and stars    |
| `7b-3x7-5-keys.html`   | A page for each pupil: their key, with their name                      |
| `7b-3x7-5-sheets.html` | A page for each pupil: their sheet, with their name and second hint    |

Both options allow ten objects at most, so five siblings then get ten by default. They exit with 2,
and save nothing, for more objects, a bad level, a list that's unreadable or wrong, or if no candidate
is left. Small puzzles have few patterns and seldom reach the high levels, so then try more objects,
unless somebody keeps a puzzle.
A class of 40 takes under a second at the default size, and up to 15 seconds or so with ten objects.
Finding that no candidate is left can take half a minute or more.

### Keeping a puzzle

Changing one line of a list can change other pupils' puzzles too. To let a pupil keep theirs, copy the
number from their footer. End their line with a comma, `puzzle` or `Puzzle`, a space and the number.

    Ann, puzzle 900000
    Okafor, Jo, 3, puzzle 6
    Ben

That pupil gets the puzzle that this seed makes, even if it isn't a candidate. It's made at the run's
size, so use the same `--siblings` and `--objects` as before. Their level is the puzzle's own, whatever
`--level` says. Its pattern is set aside first, so no other pupil gets it, wherever they are in the list.

There are two limits:

- **A number can't tell its size.** At another size it's another puzzle, and its key is wrong for the
  sheet that the pupil holds. So if no candidate is left for somebody else, try another level or
  another seed, and not more objects.
- **A puzzle with over ten objects can't be kept,** since a class set has ten at most. That includes
  the ones that `--siblings 5` makes by itself, which have eleven.

The run exits with 2, names the line and saves nothing if:

- the number is written in another way, as in `Ann, puzzle6` or `Ann, puzzle 6, 2`. Once a line's
  proper endings are taken off, its name can't have a comma, later `puzzle` in any capitals, and later
  still a digit. `Jo Puzzle 7` and `Ann, puzzle` are names;
- there are five siblings and no `--objects`. Give it as the pupil's footer does;
- the number is too large to be a seed;
- the puzzle's level is above 4, or isn't the one on the line;
- an earlier line keeps a puzzle with the same pattern, which would let one pupil copy the other.
  Numbers that are all copied from one class set never clash.

## What's proved

The program invents each puzzle's values by trial and error. They're checked on every run, by a search
that's proved to miss no envy-free division and to count none twice. So for every puzzle that's accepted:

- Each sibling's points add up to 100.
- The answer gives each object, whole, to exactly one sibling.
- Everybody likes their own pile at least as much as anyone else's.
- No other division is free of envy.
- Giving each object to whoever values it most doesn't solve it, however ties are broken. As the
  key's footnote says, it would score more in all, but leave somebody envious.
- The hint is true: in the answer, everybody has at least 100 points over the number of siblings,
  rounded up.

The check never rejects values that keep those rules.

These are proved of levels and class sets:

- A level is exactly how many objects go to a sibling who values them less than somebody else does.
- The search for a level finds its first candidate whose answer isn't taken, if there is one.
- A class set keeps its pupils in order, and each has a puzzle of their own level.
- No two pupils have the same answer. That different answers show as different stickers is only tested.
- A pupil with a puzzle number has the puzzle that this seed makes at the run's size, and never another.
- Every other pupil has the first candidate of their level whose answer is free: no earlier pupil has
  it, and nobody in the list keeps it.
- In one version of the program, the same sizes and seed always make the same people, objects and
  puzzle. That they still do after an update is only tested, on a few seeds.

Those rules start from the pupils, levels and numbers that the program has read. Reading them from the
list and the options is only tested. So is which runs are refused: nothing proves that a class gets
its set whenever one is possible.

These are proved of the pages:

- Every sheet is drawn from an accepted puzzle's values, and has a key that's drawn from the same
  puzzle, names, objects, footer and pupil. The level for its second hint is that puzzle's own.
- Each of a class's sheets is drawn from one pupil's name, puzzle, footer and level, and the marking
  list is drawn from the same set. That every pupil gets just one sheet is only tested.
- Drawing a sheet never runs the search for the answer.
- The hint, each pile's totals, and whether an object deserves a star are worked out correctly.
- The step that saves a class's files removes the old sheets first, and only saves the new ones once the
  marks and keys are saved.
- Nothing goes to standard output until the last page is saved, so a closed pipe can't cost a page.

The proofs don't cover what a page shows, or what ends up in each file. So it's only tested that the
right numbers, stars and footer are printed, and that a sheet doesn't show its answer. Nor is it proved
that a run finishes, or that it can't crash.

## What's only tested

- That the pages put the right things in the right places. Tests find them by position, on a sheet
  and a key of each of the 21 sizes: the wording and the hint, the legend's colors, each card's
  picture and points, the checking grid's shading, and the key's columns, piles, boxes and stars.
- That each row of the marking list has its pupil's level, number, dots, initials and stars.
- That everything fits on the paper, and nothing overlaps. Words are measured as Helvetica or Arial
  would set them, and also in DejaVu Sans, the wider font that Linux usually falls back to. Pupils'
  names are given a fixed width, which a script measures in Chromium for very wide letters.
- That no name is drawn over anything else. Each has a frame that's clear of the rest of its page. A
  script checks in Chromium that this cuts off stacked accents, and leaves ordinary ones whole.
- That a name's control characters, apart from a tab, show as U+FFFD in all three files.
- That each page prints at full size on one piece of A4, and that a class's files have no blank page.
  A script prints them with Chromium, if it's installed. No other browser has been tried.
- That a class list is read by its rules, and that what should be refused is, with nothing saved. That
  includes mistyped puzzle numbers, a spreadsheet's empty cells, and any mix of line ends.
- That a number from a sheet's footer, with the options that made that sheet, gives the same puzzle or
  is refused, and that more objects aren't suggested if anybody keeps a puzzle.
- That the saved pages agree. A script reads the numbers off a sheet of every size, solves it another
  way, and compares the hint and the key. Another does so for classes of 40, with and without puzzle
  numbers, and compares each pupil's second hint, key and marking row.
- That a list with no puzzle numbers gives the same pages as before, apart from the names' unseen
  frames, and that copying each pupil's number into a list changes none of its files.
- That the program finds a puzzle at every size. It keeps trying until it does.
- That nothing is worth under 2 points, and that no two siblings nearly agree.
- That a seed makes the same pages again, and that seed 1 still makes the puzzles that earlier
  versions did, up to ten objects.
- That a crash or a failing disk never leaves a page partly saved, a sheet without its key, or a
  class's sheets beside another list's keys or marks.
- That two runs can save in one folder at the same time, even for two lists of the same name.

That each picture looks like its title was only checked by eye.
