"""Solves a puzzle for the scripts, in another way than the program does."""


def solve(points):
    """Every envy-free division, as bit sets. Unlike the program, it chooses a pile at a time."""
    siblings = len(points)
    worth = []
    for row in points:
        sums = [0]
        for value in row:
            sums += [total + value for total in sums]
        worth.append(sums)

    def choose(piles, left):
        me = len(piles)
        if me == siblings:
            yield piles
            return
        # Nobody who has less than their average pile is free of envy.
        least = max([sum(points[me]) / siblings] + [worth[me][pile] for pile in piles])
        mine = left
        while mine:
            if worth[me][mine] >= least and all(
                worth[other][mine] <= worth[other][pile] for other, pile in enumerate(piles)
            ):
                yield from choose(piles + [mine], left ^ mine)
            mine = 0 if me == siblings - 1 else (mine - 1) & left

    return list(choose([], len(worth[0]) - 1))
