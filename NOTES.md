# Notes

## Open questions about the spec
- **Should `Ann, puzzle, 2` and `Ann, puzzle ７` be refused too?** Either could be a try at keeping a
  puzzle, but neither leaves a digit from 0 to 9 in the name. So the first is a pupil named
  `Ann, puzzle` at level 2, and the second, with its full-width digit, is all name.

## Rules that must always hold
1. The answer gives every object, whole, to exactly one sibling.
2. In the answer, everybody likes their own pile at least as much as anyone else's.
3. No other division is free of envy, so a pupil who finds one has found the key's.
4. Giving each object to whoever values it most never solves the puzzle, however ties are broken.
5. The sheet shows the very values that were checked, all whole numbers, and doesn't give the answer
   away.
6. The key shows the answer to that same sheet, and every pile as each sibling would value it.
7. Each sibling's points add up to 100, as the sheet says.
8. The sheet's hint is true: in the answer, everybody has at least that many of their own points.
9. On every page, each name, color, picture and number stands with the sibling, the object or the
   pupil that it belongs to. Everything fits on the paper, and nothing overlaps.
10. A footer is enough to make its puzzle again, in later versions too. A seed's puzzle depends on
    the tuner, the names and the objects, so don't change those three.
11. The second hint is true: exactly that many objects go to a sibling who values them less than
    somebody else does. That number is the puzzle's level, and its key has as many stars.
12. Copying never works: no two pupils in a class set have the same pattern of stickers. So a pupil
    without a puzzle number never gets the pattern of one who has a number, even further down the list.
13. A pupil's sheet, key and marking row show the same puzzle.
14. A class's sheets are never left beside keys or marks that aren't theirs, even if the list has
    changed and a run fails part way.
15. A pupil with a puzzle number is never given any other puzzle. They get the one that this seed
    makes at the run's size, at its own level, or else the list is refused.
16. The program never leads a teacher to change a kept puzzle's size. It doesn't suggest more objects
    for a list that keeps one, or guess the size where a class's default isn't a single puzzle's.
17. A line with a comma and then a puzzle number gets that puzzle or is refused.
18. No name is drawn over anything else.

## Other rules
- Every object is worth at least 2 points to everybody.
- One sibling would have to move at least 12 of their 100 points to agree with any other.
- A sibling may like another pile exactly as much as their own, even in the answer.
- The sheet hints at the least that each sibling will need: 100 points over the number of siblings,
  rounded up.
- The key stars each object that somebody values more than its owner does.
- The key is saved before the sheet. Making a puzzle again replaces its own two files, and no others.
  They have the same names with or without `--level`, so the last run decides on the second hint.
- Nothing is printed until every file is saved, so a run that can't save prints no names.
- A run that's killed as it saves may leave a hidden file ending in `.saving~`, which can be deleted.
- A class's files are named after its list, without the list's folder or its last extension.
- In a list, only 0 to 9 are digits, so `Ann, -1` is all name, and `Ann, 02` is at level 2. Tabs and
  no-break spaces count as spaces.
- A line with a number and no name is a bad line, not a blank one.
- If a list has several bad lines, the first is reported.
- A name's characters are counted as a reader sees them, so é is one, even if the file stores its
  accent separately.
- A line ends with a line feed, a carriage return, or a carriage return and then a line feed.
- A name may have any other control character inside it. Its pages show a tab as a space, and the rest
  as U+FFFD. Its printed line has the name as written.
- A class's old sheets are removed before its marks and keys are saved, and the new sheets are saved
  last. So a run that fails may leave no sheets, and new marks beside old keys.
- Runs that save class sets in one folder take turns.
- A name that's too wide for its place is set smaller, and then narrower. It's never cut short.
- Accents that are stacked beyond a name's place, such as its row of the marking list, are cut off.
  Ordinary ones, as in Nguyễn and Ấn, show whole.
