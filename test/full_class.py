#!/usr/bin/env python3
"""Makes sets for 40 pupils with the built program, solves each sheet, and compares the rest."""
import re

from running import groups, read_booklet, read_page, run_class, words
from solving import solve


def check(pupils, siblings, objects, printed):
    """Checks the three files against the printed lines, and returns the puzzles' numbers."""
    *lines, marks, keys, sheets = printed
    rows = groups(read_page(marks), "pupil")
    keys, sheets = read_booklet(keys), read_booklet(sheets)
    assert len(lines) == len(rows) == len(keys) == len(sheets) == len(pupils)

    seeds, patterns = [], set()
    for (name, level), line, row, key, sheet in zip(pupils, lines, rows, keys, sheets):
        seed = re.fullmatch(re.escape(name) + rf": level {level}, puzzle (\d+)", line)[1]
        footer = f"Puzzle {seed} for {siblings} siblings and {objects} objects"
        assert all({f"Name: {name}", footer} <= set(words(page)) for page in (sheet, key)), line

        cards = groups(sheet, "object")
        columns = [[int(word) for word in card[2::2]] for card in cards]
        [piles] = solve(list(zip(*columns)))
        key_piles = groups(key, "pile")
        pattern, stickers = "", []
        for at, column in enumerate(columns):
            [owner] = [owner for owner, pile in enumerate(piles) if pile >> at & 1]
            star = ["*"] if column[owner] < max(column) else []
            assert " ".join([cards[at][0], *star]) in key_piles[owner], line
            pattern += "RBGYP"[owner]
            stickers += [pattern[-1], *star]

        assert row == [name, str(level), seed, *stickers], line
        assert stickers.count("*") == level, line
        assert any(text.startswith(f"Exactly {level} object") for text in words(sheet)), line
        seeds.append(int(seed))
        patterns.add(pattern)

    assert len(patterns) == len(pupils)
    return seeds


# A class of mixed levels with the longest names, where --level stands in for the 2s.
year9 = [("W" * 30, 4), ("é" * 30, 1)] + [(f"Pupil {n}", 2 if n % 5 else 3) for n in range(3, 41)]
listed = [name if level == 2 else f"{name}, {level}" for name, level in year9]
printed = run_class("year9.csv", listed, "--siblings 4 --level 2 --seed 100")
assert printed[40:] == [
    f"out/year9-4x9-100-{file}" for file in ("marks.svg", "keys.html", "sheets.html")
]
seeds = check(year9, 4, 9, printed)
assert seeds == [
    114, 118, 100, 105, 101, 106, 107, 109, 113, 102, 120, 124, 125, 131,
    103, 138, 141, 146, 150, 108, 165, 166, 170, 176, 110, 183, 187, 188,
    192, 111, 205, 218, 220, 231, 112, 232, 235, 236, 238, 116,
]

# The first pupil moves down a level, and the others keep their puzzles. The candidates of the new
# level begin with the ones that pupils further down are holding.
moved = [(year9[0][0], 3)] + year9[1:]
listed = [f"{moved[0][0]}, 3"]
listed += [f"{name}, puzzle {seed}" for (name, _), seed in zip(moved[1:], seeds[1:])]
printed = run_class("year9.csv", listed, "--siblings 4 --level 2 --seed 100")
assert check(moved, 4, 9, printed)[1:] == seeds[1:]

# The largest puzzles, with the longest numbers.
largest = [(f"<Pupil> & {n}", n % 4 + 1) for n in range(40)]
listed = [f"{name}, {level}" for name, level in largest]
printed = run_class("largest.txt", listed, f"--siblings 5 --seed {2**64 - 2000}")
seeds = check(largest, 5, 10, printed)

# All of them keep their puzzles, though none is a candidate now.
listed = [f"{line}, Puzzle {seed}" for line, seed in zip(listed, seeds)]
printed = run_class("largest.txt", listed, "--siblings 5 --objects 10 --seed 1")
assert check(largest, 5, 10, printed) == seeds
