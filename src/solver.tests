import random
import ./model

test "finds the one division of a small puzzle" {
  expect envy_free_divisions(Values { points: [[60, 30, 10], [45, 25, 30]] }, 9) == [[0, 1, 1]]
}

test "liking another pile just as much isn't envy" {
  expect envy_free_divisions(Values { points: [[5, 5], [5, 5]] }, 9) == [[0, 1], [1, 0]]
}

test "one object that both want can't be divided" {
  expect envy_free_divisions(Values { points: [[1], [1]] }, 9).is_empty()
}

type Siblings = Int where 1 <= it <= 4
type Objects = Int where 0 <= it <= 6

// Low ceilings make many ties and zeros.
test "agrees with trying every division, up to the limit" (
  siblings: Siblings,
  objects: Objects,
  ceiling: Points,
  seed: u64,
) {
  var rng = random.new(seed)
  points = List.filled_by(siblings, _ => List.filled_by(objects, _ => rng.between(0, ceiling)))
  values = Values { points: points.map(row => row.map(value => Points(value))) }
  expected = model.all_solutions(points)
  for limit in [0, 1, 2, 5000] {
    expect envy_free_divisions(values, limit) == expected.first_items(limit)
  }
}
