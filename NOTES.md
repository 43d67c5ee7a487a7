# Notes

## Open questions about the spec
There are none.

## Rules that must always hold
1. The answer gives every object, whole, to exactly one sibling, and everybody likes their own pile
   at least as much as anyone else's.
2. No other division is free of envy, so a pupil who finds one has found the key's.
3. Giving each object to whoever values it most never solves the puzzle, however ties are broken.
4. The sheet shows the very values that were checked, and doesn't give the answer away. They're whole
   numbers, and each sibling's add up to 100.
5. Both hints are true. In the answer, everybody has at least the first hint's number of their own
   points. Exactly the second's number of objects go to a sibling who values them less than somebody
   else does. That number is the puzzle's level, and its key has as many stars.
6. A sheet, its key and its marking row show the same puzzle. The key shows the answer, and every
   pile as each sibling would value it.
7. On every page, each name, color, picture and number stands with the sibling, the object or the
   pupil that it belongs to. Everything fits on the paper, and nothing overlaps, whatever a pupil's
   name is.
8. A footer is enough to make its puzzle again, in later versions too. A seed's puzzle depends on
   the tuner, the names and the objects, so don't change those three.
9. Copying never works: no two pupils in a class set have the same pattern of stickers. So a pupil
   without a puzzle number never gets the pattern of one who has a number, even further down the list.
10. A class's sheets are never left beside keys or marks that aren't theirs, even if the list has
    changed and a run fails part way.
11. A pupil whose line has a comma and then a puzzle number is never given any other puzzle. They get
    the one that this seed makes at the run's size, at its own level, or else the list is refused.
    Nor does the program lead a teacher to change that size: it doesn't suggest more objects for such
    a list, or guess the size where a class's default isn't a single puzzle's.

## Other rules
### Puzzles
- One sibling would have to move at least 12 of their 100 points to agree with any other.

### Class lists
- A line ends with a line feed, a carriage return, or a carriage return and then a line feed.
- Only 0 to 9 are digits, so `Ann, -1` is all name, and `Ann, 02` is at level 2. Tabs and no-break
  spaces count as spaces.
- `Ann, puzzle, 2` and `Ann, puzzle ７` keep no puzzle, and aren't refused. The first is a pupil named
  `Ann, puzzle` at level 2, and the second, with its full-width digit, is all name.
- A line with a number and no name is a bad line, not a blank one.
- If a list has several bad lines, the first is reported.

### Pupils' names
- A name's characters are counted as a reader sees them, so é is one, even if the file stores its
  accent separately.
- A name may have any control character but a line end inside it. Its pages show a tab as a space,
  and its printed line has the name as written.
- A name that's too wide for its place is set smaller, and then narrower. It's never cut short.

### Saving
- A single puzzle's key is saved before its sheet. Making it again replaces its own two files, and no
  others. They have the same names with or without `--level`, so the last run decides on the second
  hint.
- A run that fails as it saves a class set may leave no sheets, and new marks beside old keys.
- Runs that save class sets in one folder take turns.
- A run that's killed as it saves may leave a hidden file ending in `.saving~`, which can be deleted.
- A class's files are named after its list, without the list's folder or its last extension.
