# Notes

## Open questions about the spec
- **What if two siblings tie for valuing an object most?** The spec doesn't say who would get it. A
  puzzle is rejected if *any* way of breaking the ties would solve it. So every answer gives some
  object to a sibling who values it strictly less than another does.
- **How many are "a few siblings" and "a houseful"?** We take 2 to 5 siblings and up to 12 objects,
  which fit on one page.
- **Must an old sheet's footer still make its key in later versions?** We assume so. A seed's puzzle
  depends on the tuner, the names and the objects, and the footer and the file names have no version.
  So don't change those three without adding one, or a teacher could get another puzzle's key.

## Rules that must always hold
1. The answer gives every object, whole, to exactly one sibling.
2. In the answer, everybody likes their own pile at least as much as anyone else's.
3. No other division is free of envy, so a pupil who finds one has found the key's.
4. Giving each object to whoever values it most never solves the puzzle.
5. The sheet shows the very values that were checked, all whole numbers, and doesn't give the answer
   away.
6. The key shows the answer to that same sheet, and every pile as each sibling would value it.
7. Each sibling's points add up to 100, as the sheet says.
8. The sheet's hint is true: in the answer, everybody has at least that many of their own points.
9. On both pages, each name, color, picture and number stands with the sibling or the object that it
   belongs to. Everything fits on the paper, and nothing overlaps.

## Other rules
- Every object is worth at least 2 points to everybody.
- One sibling would have to move at least 12 of their 100 points to agree with any other.
- A sibling may like another pile exactly as much as their own, even in the answer.
- The sheet hints at the least that each sibling will need: 100 points over the number of siblings,
  rounded up.
- The key stars each object that somebody values more than its owner does.
- The key is saved before the sheet. Making a puzzle again replaces its own two files, and no others.
- The names are only printed once both pages are saved, so a run that can't save prints neither.
- A run that's killed as it saves may leave a hidden file ending in `.saving~`, which can be deleted.
