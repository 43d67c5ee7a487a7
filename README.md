# Divide It Without Envy

Makes sharing puzzles that pupils solve with colored stickers. A few siblings value the same
belongings differently, and just one division leaves nobody wanting another's pile. Each puzzle is
two A4 pages of SVG, which any browser can print: a **sheet** that pictures the objects with each
sibling's points, and a **key** that shows every pile as each sibling would value it.

## Running it

    stet build -o tmp/envy

    tmp/envy puzzles                                      # a new one: 3 siblings, 7 objects
    tmp/envy puzzles --siblings 2 --objects 5             # an easy one to start with
    tmp/envy puzzles --siblings 4 --objects 9 --seed 42   # the same puzzle each time

It saves both pages in the folder and prints their names, such as `puzzles/puzzle-4x9-42-key.svg`
and `puzzles/puzzle-4x9-42-sheet.svg`. Each page's footer has the seed and the sizes that make it
again. It exits with 2 for a wrong option, and with 1 if it can't save.

| Siblings | Objects | By default | Stickers               |
|----------|---------|------------|------------------------|
| 2        | 3–8     | 6          | red and blue           |
| 3        | 5–10    | 7          | those, and green       |
| 4        | 7–12    | 9          | those, and yellow      |
| 5        | 10–12   | 11         | those, and purple      |

With fewer objects there's seldom any solution, and with more it's hard to leave only one. Most
sizes take under a second. Twelve objects take a few seconds, and now and then 20 or more. Puzzles
with more than about nine objects are very hard to solve by hand.

## What's proved

The tuner only proposes values. A search checks them on every run, and is proved to miss no
envy-free division. So for every puzzle that it accepts:

- The answer gives each object, whole, to exactly one sibling.
- Everybody likes their own pile at least as much as anyone else's.
- No other division is free of envy.
- Giving each object to whoever values it most doesn't solve it, however ties are broken.

The function that adds up the key's totals is proved too.

## What's only tested

- That the pages show those values, that answer and those totals in the right places. Tests read
  the numbers off a sheet of every size, solve it another way, and compare the key.
- That the tuner finds a puzzle at every size. It keeps trying until it does.
- That each sibling's points add up to 100, and that no two siblings nearly agree.
- That a seed makes the same pages again.

The pictures and the layout were checked by eye.
