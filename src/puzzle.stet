// Decides which values make a puzzle. Only this module can make a Puzzle, so every one has passed.
import ./fairness { Values, budget, is_division, is_envy_free, spends_budget }
import ./hint
import ./solver

pub type Puzzle { pub readonly values: Values, pub readonly answer: List<Int> }
  // Each sibling has spread exactly 100 points, as the sheet says.
  claim spends_budget(@values)
  // The answer gives each object to one sibling, and leaves nobody envious.
  claim is_envy_free(@values, @answer)
  // No other division does.
  claim every owners: List<Int> {
    if is_envy_free(@values, owners) { owners == @answer }
  }
  // A pupil who gives each object to somebody who values it most always leaves somebody envious.
  claim every owners: List<Int> {
    if is_envy_free(@values, owners) { not goes_to_keenest(@values, owners) }
  }

pub spec fn goes_to_keenest(values: Values, owners: [Int]) -> Bool {
  is_division(values, owners) and every object, owner in owners {
    every points in values.points { points[object] <= values.points[owner][object] }
  }
}

spec fn is_only_solution(values: Values, answer: [Int]) -> Bool {
  is_envy_free(values, answer) and every owners: List<Int> {
    if is_envy_free(values, owners) { owners == answer }
  }
}

pub proof fn the_hint_is_true_of_the_answer(puzzle: Puzzle) {
  claim hint.everybody_gets(puzzle.values, puzzle.answer, hint.fair_share(puzzle.values))
}

pub type Rejection = wrong_total | no_solution | several_solutions | too_obvious

pub fn Puzzle.of(take values: Values) -> Puzzle {
  claim if succeeds { result.values == old values }

  // Values that keep the rules are never rejected.
  claim every answer: List<Int> {
    if spends_budget(old values)
        and is_only_solution(old values, answer)
        and not goes_to_keenest(old values, answer) {
      succeeds
    }
  }

  if values.points.any(points => points.sum() != budget) { fail Rejection.wrong_total }

  solutions = solver.envy_free_divisions(values, limit: 2)
  if solutions.is_empty() { fail Rejection.no_solution }
  prove if solutions.size > 1 {
    solutions[0] != solutions[1]
      and is_envy_free(values, solutions[0])
      and is_envy_free(values, solutions[1])
  }

  [answer] = solutions else fail Rejection.several_solutions

  // Some way of breaking ties gives this answer, unless one of its objects is starred.
  for object, owner in answer {
    if is_starred(values, object, owner) { return Puzzle { values, answer } }
  }

  fail Rejection.too_obvious
}

// An object is starred if another sibling values it more than its `owner` does.
pub fn is_starred(values: Values, object: Int, owner: Int) -> Bool {
  claim result == any rival in 0..values.siblings() {
    rival != owner and values.points[rival][object] > values.points[owner][object]
  }

  values.points.any(points => points[object] > values.points[owner][object])
}

// Whether this object is starred in the answer, and so on the key.
pub fn Puzzle.is_starred(self, object: Int) -> Bool { is_starred(@values, object, @answer[object]) }

// How many of the answer's objects are starred.
pub fn Puzzle.level(self) -> Int {
  claim result == count_starred(@values, @answer, @answer.size)

  var stars = 0
  for object in 0..@answer.size {
    if @is_starred(object) { stars += 1 }
  }

  stars
}

// What the second hint counts: how many of the first `count` objects go to a sibling who values
// them less than somebody else does. It doesn't call `is_starred`, so that a slip there can't
// change what's proved.
pub spec fn count_starred(values: Values, owners: [Int], count: Int) -> Int {
  if count <= 0 { return 0 }
  object = count - 1
  owner_points = values.points.get(owners.get(object) else -1) else return 0
  has_star = any points in values.points {
    (owner_points.get(object) else 0) < (points.get(object) else 0)
  }

  count_starred(values, owners, object) + if has_star { 1 } else { 0 }
}

// The points that the first `count` objects earn in all, each by its own owner's values.
spec fn score(values: Values, owners: [Int], count: Int) -> Int {
  if count <= 0 { return 0 }
  object = count - 1
  points = values.points.get(owners.get(object) else -1) else return 0
  score(values, owners, object) + (points.get(object) else 0)
}

// The key's footnote says this, of every way to give each object to somebody who values it most.
pub proof fn keenest_scores_more_but_causes_envy(puzzle: Puzzle, keenest: [Int]) {
  require goes_to_keenest(puzzle.values, keenest)
  claim score(puzzle.values, keenest, keenest.size)
    > score(puzzle.values, puzzle.answer, puzzle.answer.size)
  claim not is_envy_free(puzzle.values, keenest)

  keenest_scores_most(puzzle.values, keenest, puzzle.answer, keenest.size)
}

// Another division can only draw level by giving each object to somebody who's just as keen.
proof fn keenest_scores_most(values: Values, keenest: [Int], owners: [Int], count: Int) {
  require goes_to_keenest(values, keenest), is_division(values, owners), 0 <= count <= owners.size
  claim score(values, owners, count) <= score(values, keenest, count)
  claim if score(values, owners, count) == score(values, keenest, count) {
    every object in 0..count {
      values.points[owners[object]][object] == values.points[keenest[object]][object]
    }
  }

  if count > 0 { keenest_scores_most(values, keenest, owners, count - 1) }
}
