// Decides which values make a puzzle. Only this module can make a Puzzle, so every one has passed.
import ./fairness { Values }
import ./solver

pub type Puzzle { pub readonly values: Values, pub readonly answer: List<Int> }

pub type Rejection = no_solution | several_solutions | too_obvious

pub fn Puzzle.of(take values: Values) -> Puzzle {
  solutions = solver.envy_free_divisions(values, limit: 2)
  if solutions.is_empty() { fail Rejection.no_solution }
  [answer] = solutions else fail Rejection.several_solutions

  // Some way of breaking ties gives this answer, unless an object passes over a keener sibling.
  for object, owner in answer {
    if is_outbid(values, object, owner) { return Puzzle { values, answer } }
  }

  fail Rejection.too_obvious
}

// Whether another sibling values the object more than `owner` does.
pub fn is_outbid(values: Values, object: Int, owner: Int) -> Bool {
  values.points.any(points => points[object] > values.points[owner][object])
}
