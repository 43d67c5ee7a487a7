#!/usr/bin/env python3
"""Makes a puzzle of every size with the built program, solves its sheet, and compares the key."""
import itertools
import re
from pathlib import Path

from running import groups, read_page, run
from solving import solve

SIZES = {2: range(3, 9), 3: range(5, 11), 4: range(7, 13), 5: range(10, 13)}


def check(siblings, objects, seed):
    key, sheet = run(f"--siblings {siblings} --objects {objects} --seed {seed}")

    cards = groups(read_page(sheet), "object")
    names = cards[0][1::2]
    columns = [[int(word) for word in card[2::2]] for card in cards]
    points = list(zip(*columns))
    assert len(cards) == objects and len(points) == siblings, sheet
    assert all(sum(row) == 100 for row in points), sheet
    assert all(min(row) >= 2 for row in points), sheet
    for row, other in itertools.combinations(points, 2):
        # Moving a point changes two values by one.
        assert sum(abs(mine - theirs) for mine, theirs in zip(row, other)) >= 2 * 12, sheet

    solutions = solve(points)
    assert len(solutions) == 1, f"{sheet} has {len(solutions)} solutions"

    hint = int(re.search(r"will need at least (\d+) of", Path(sheet).read_text("utf-8"))[1])
    for row, pile in zip(points, solutions[0]):
        assert sum(row[at] for at in range(objects) if pile >> at & 1) >= hint, sheet

    footer = f">Puzzle {seed} for {siblings} siblings and {objects} objects<"
    assert all(footer in Path(page).read_text("utf-8") for page in (sheet, key)), sheet

    expected, is_obvious = [], True
    for owner, pile in enumerate(solutions[0]):
        held = [at for at in range(objects) if pile >> at & 1]
        words = [f"{names[owner]}’s pile"] + [str(sum(row[at] for at in held)) for row in points]
        for at in held:
            is_starred = columns[at][owner] < max(columns[at])
            is_obvious = is_obvious and not is_starred
            words += [cards[at][0] + (" *" if is_starred else ""), *map(str, columns[at])]
        expected.append(words)

    assert not is_obvious, sheet
    assert groups(read_page(key), "pile") == expected, key


assert solve([[5, 5], [5, 5]]) == [[2, 1], [1, 2]]
for siblings, sizes in SIZES.items():
    for objects in sizes:
        check(siblings, objects, seed=2027)
check(3, 7, seed=2**64 - 1)
