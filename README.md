# Divide It Without Envy

This program makes sharing puzzles for an economics lesson, which pupils solve with colored stickers.
A few siblings value the same belongings differently, and just one division leaves nobody wanting
another's pile. Each puzzle is two A4 pages, which you print from a browser. The **sheet** pictures
the objects with each sibling's points, and the **key** shows every pile as each sibling would value it.

It can make one puzzle, or a set for a whole class in which no two pupils have the same answer.

## Getting started

Run these examples in order, from the project's folder. First build the program.

    stet build -o tmp/envy

### One puzzle

    tmp/envy tmp/puzzles                                      # a new one: 3 siblings, 7 objects
    tmp/envy tmp/puzzles --siblings 2 --objects 5             # an easy one to start with
    tmp/envy tmp/puzzles --siblings 4 --objects 9 --seed 42   # the same puzzle each time

Each command saves both pages as SVG in the folder that you name, and prints their paths. The last
one saves `puzzle-4x9-42-key.svg` and `puzzle-4x9-42-sheet.svg`. Each page's footer has the puzzle's
number, which is its **seed**, and its sizes. Those are enough to make it again.

### A class set

Write a list with one pupil to a line, and give it to `--class`. A number after a name is that pupil's
level, from 1 to 4.

    printf '%s\n' 'Ann' 'Okafor, Jo' 'Okafor, Sam, 2' > tmp/7b.txt
    tmp/envy tmp/puzzles --class tmp/7b.txt --seed 5

The program saves three files, and then prints each pupil's puzzle and the files' paths.

```text
Ann: level 1, puzzle 7
Okafor, Jo: level 1, puzzle 8
Okafor, Sam: level 2, puzzle 5
tmp/puzzles/7b-3x7-5-marks.svg
tmp/puzzles/7b-3x7-5-keys.html
tmp/puzzles/7b-3x7-5-sheets.html
```

Print the sheets to hand out. Each has its pupil's name, and so does each of the keys. The marks are a
one-page marking list, with each pupil's level, puzzle number, stickers and stars.

## Sizes and levels

| Siblings | Objects | By default | Stickers               |
|----------|---------|------------|------------------------|
| 2        | 3–8     | 6          | red and blue           |
| 3        | 5–10    | 7          | those, and green       |
| 4        | 7–12    | 9          | those, and yellow      |
| 5        | 10–12   | 11         | those, and purple      |

With fewer objects there's seldom any solution, and with more it's hard to leave only one. Puzzles
with more than about nine objects are very hard to solve by hand.

The key puts a star on each object that goes to a sibling who values it less than somebody else does.
A puzzle's **level** is how many of its objects are starred.

    tmp/envy tmp/puzzles --level 3 --seed 4   # saves puzzle 6, the first at level 3

`--level`, from 1 to 4, looks through the **candidates**, which are the puzzles of 2,000 seeds, counting
up from `--seed` or a fresh one. It saves the first of that level under its own seed. The sheet then has
a second hint that gives the level, as every sheet in a class set does.

A puzzle's **pattern** is its answer's sticker colors, in the order of the sheet's cards. In list
order, each pupil of a class gets the first candidate of their level whose pattern no earlier pupil has.

`--level` and `--class` allow ten objects at most, so five siblings then get ten by default. Small
puzzles have few patterns and seldom reach the high levels. So if no candidate is left, try more
objects, unless somebody keeps a puzzle.

## Writing a class list

The list is in UTF-8, and has 1 to 40 pupils. A name has 1 to 30 characters, and may repeat. A line may
end in a comma and a level. Otherwise the level is `--level`, or else 1. Blank lines are ignored, and so
are spaces around names and levels. Only a comma starts an ending, such as a level or a puzzle number.
A tab or a semicolon doesn't, so `Ann;2` is all name.

A spreadsheet's empty cells are ignored. That means any commas and spaces at the end of a line, and any
spare ones just before an ending. So `Ben,3,` is Ben at level 3, `,,` is blank, and a name never ends in
a comma. Its other commas stay. A spreadsheet's quotation marks stay in a name too, so the pupil on the
line `"Okafor, Jo",3` is named `"Okafor, Jo"`, with the marks.

### Keeping a puzzle

Changing one line of a list can change other pupils' puzzles too. To let a pupil keep theirs, copy the
number from their footer. End their line with a comma, `puzzle` or `Puzzle`, a space and the number.
Here Ann moves up a level, while the other two keep the puzzles that they got above.

    printf '%s\n' 'Ann, 2' 'Okafor, Jo, puzzle 8' 'Okafor, Sam, 2, puzzle 5' > tmp/7b.txt
    tmp/envy tmp/puzzles --class tmp/7b.txt --seed 5

A pupil with a number gets the puzzle that this seed makes, even if it isn't a candidate. It's made at
the run's size, so use the same `--siblings` and `--objects` as before. Their level is the puzzle's own,
whatever `--level` says. Its pattern is set aside first, so no other pupil gets it, wherever they are in
the list.

The program refuses the list, and names the line, in these cases:

- The number is written in another way, as in `Ann, puzzle6` or `Ann, puzzle 6, 2`. Once a line's
  proper endings are taken off, its name can't have a comma, later `puzzle` in any capitals, and later
  still a digit. `Jo Puzzle 7` and `Ann, puzzle` are names.
- There are five siblings and no `--objects`. Give it as the pupil's footer does.
- The number is too large to be a seed.
- The puzzle's level is above 4, or isn't the one on the line.
- An earlier line keeps a puzzle with the same pattern, which would let one pupil copy the other.
  Numbers that are all copied from one class set never clash.

## Limits

- A class's files replace any that have the same names. So lists with one stem, such as `Year 7.1` and
  `Year 7.2`, replace each other's files at the same folder, size and seed.
- Running again resets the permissions of a class's sheets file.
- With two siblings, a class that's listed from low levels to high is often refused. Listing the
  highest first helps.
- With two siblings, many pupils' answers differ by only one sticker.
- A line with only an invisible character, such as U+200B, is a pupil.
- A puzzle number can't tell its size. At another size it's another puzzle, and its key is wrong for
  the sheet that the pupil holds. So if somebody keeps a puzzle and no candidate is left for somebody
  else, try another level or another seed, and not more objects.
- A puzzle with over ten objects can't be kept, since a class set has ten at most. That includes the
  ones that `--siblings 5` makes by itself, which have eleven.
- Most puzzles take under a second, but twelve objects take a few seconds, and now and then 20 or more.
  A class of 40 takes under a second at the default size, and up to 15 seconds or so with ten objects.
  Finding that no candidate is left can take half a minute or more.

## Exit codes

The program exits with 2, and saves nothing, if an option is wrong, if the list is unreadable or wrong,
or if no candidate is left. It exits with 1 if it can't save. If it saves the pages but can't print
their names, it exits with 141 for a closed pipe, and otherwise with 101.

## What's proved

`stet prove` checks the claims in the source for every input. It isn't proved that a run finishes, or
that it can't crash.

### Puzzles

The program invents each puzzle's values by trial and error. They're checked on every run, by a search
that's proved to miss no envy-free division and to count none twice. The check never rejects values that
keep the rules, and these hold for every puzzle that it accepts:

- Each sibling's points add up to 100.
- The answer gives each object, whole, to exactly one sibling.
- Everybody likes their own pile at least as much as anyone else's.
- No other division is free of envy.
- Giving each object to whoever values it most doesn't solve it, however ties are broken. As the
  key's footnote says, it would score more in all, but leave somebody envious.
- The first hint is true: in the answer, everybody has at least 100 points over the number of siblings,
  rounded up.

In one version of the program, the same sizes and seed always make the same people, objects and puzzle.

### Levels and class sets

- A level is exactly how many objects go to a sibling who values them less than somebody else does.
- The search for a level finds its first candidate whose answer isn't taken, if there is one.
- A class set keeps its pupils in order, and each has a puzzle of their own level.
- No two pupils have the same answer.
- A pupil with a puzzle number has the puzzle that this seed makes at the run's size, and never another.
- Every other pupil has the first candidate of their level whose answer is free, which means that no
  earlier pupil has it and nobody in the list keeps it.

These rules start from the pupils, levels and numbers that the program has read. Nothing proves that a
class gets its set whenever one is possible.

### Pages

- Every sheet is drawn from an accepted puzzle's values, and has a key that's drawn from the same
  puzzle, names, objects, footer and pupil. The level for its second hint is that puzzle's own.
- Each of a class's sheets is drawn from one pupil's name, puzzle, footer and level, and the marking
  list is drawn from the same set.
- Drawing a sheet never runs the search for the answer.
- The first hint, each pile's totals, and whether an object is starred are worked out correctly.

These proofs don't cover what a page shows, or what ends up in each file.

### Saving

- The step that saves a class's files removes the old sheets first, and only saves the new ones once the
  marks and keys are saved.
- Nothing goes to standard output until the last page is saved, so a closed pipe can't cost a page.

## What's only tested

`stet test --scripts` tries everything below on examples. The tests of whole runs are in src/runs/, and
the scripts are in test/. That each picture looks like its title was only checked by eye.

### Puzzles

- The program finds a puzzle at every size. It keeps trying until it does.
- Nothing is worth under 2 points, and no two siblings nearly agree.
- A seed makes the same pages again. An update doesn't change a seed's puzzle, which is tried with seed 1
  at every size up to ten objects.

### Options and class lists

- The options and the list are read by their rules, and what should be refused is, with nothing saved.
  That includes mistyped puzzle numbers, a spreadsheet's empty cells, and any mix of line ends.
- A number from a sheet's footer, with the options that made that sheet, gives the same puzzle or is
  refused. More objects aren't suggested if anybody keeps a puzzle.
- Copying each pupil's number into a list changes none of its files.

### What the pages show

- Sheets and keys have the right things in the right places. Tests find them by position at each of the
  21 sizes. They cover the wording, the hints, the footer, the legend's colors, each card's picture and
  points, the checking grid's shading, and the key's columns, piles, boxes and stars.
- A sheet doesn't show its answer.
- Every pupil gets just one sheet. Their row of the marking list has their level, number, dots, initials
  and stars, and different answers show as different stickers.
- The saved pages agree. A script reads the numbers off a sheet of every size, solves it another way, and
  compares the hint and the key. Another does so for classes of 40, with and without puzzle numbers, and
  compares each pupil's second hint, key and marking row.
- One sample class's files match their checksums.
- A name's control characters, apart from a tab, show as U+FFFD in all three files.

### Printing

- Everything fits on the paper, and nothing overlaps. Words are measured as Helvetica or Arial would set
  them, and also in DejaVu Sans, the wider font that Linux usually falls back to.
- No name is drawn over anything else. Each has a fixed width, and a frame that's clear of the rest of its
  page. A script checks in Chromium that very wide letters fit, that the frame cuts off stacked accents,
  and that it leaves ordinary ones whole.
- Each page prints at full size on one piece of A4, and a class's files have no blank page. A script
  prints them with Chromium, if it's installed. No other browser has been tried.

### Saving

- A crash or a failing disk never leaves a page partly saved, a sheet without its key, or a class's
  sheets beside another list's keys or marks.
- Two runs can save in one folder at the same time, even for two lists of the same name.
