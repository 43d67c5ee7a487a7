// Invents values and tunes them into a puzzle. It only proposes: the puzzle module decides.
import random { Rng }
import ./fairness { Points, Values, budget }
import ./puzzle { Puzzle }
import ./solver

// Nothing is worthless to anybody.
const least_points = 2

// One sibling would have to move at least this many points to agree with any other.
const least_disagreement = 12

// A first draft strays from an object's going rate by up to this percentage.
const taste_percent = 45

// A draft with this many solutions is too slow to tune, so it's dropped.
const hopeless_solutions = 500

const nudges_per_draft = 1000
const largest_nudge = 3

// With fewer objects than these, there's seldom any solution. With more, it's hard to leave just
// one unless the siblings nearly agree.
pub table Family | siblings: Size | fewest_objects: Size | usual_objects: Size
    | most_objects: Size {
  two   | 2 | 3  | 6  | 8
  three | 3 | 5  | 7  | 10
  four  | 4 | 7  | 9  | 12
  five  | 5 | 10 | 11 | 12
}

pub fn Family.can_share(self, objects: Int) -> Bool { @fewest_objects <= objects <= @most_objects }

// Drafts values until one can be tuned into a puzzle. The earlier objects tend to be worth more.
pub fn invent(family: Family, objects: Size, edit rng: Rng) -> Puzzle {
  require family.can_share(objects)

  loop {
    values = tuned(draft(family.siblings, objects, edit rng), edit rng) else continue
    return Puzzle.of(values) catch rejection {
      // Only a bug can cause the other rejections, and trying again would hide it or never end.
      if rejection is :too_obvious { continue }
      panic("tuned values should add up and have one solution, but got {rejection}")
    }
  }
}

// The siblings roughly agree on what's precious, which makes them compete for it.
fn draft(siblings: Size, objects: Size, edit rng: Rng) -> Values {
  going_rates = List.filled_by(objects, _ => rng.between(10, 70)).sorted().reversed()
  points = List.filled_by(siblings, _ => {
    tastes = going_rates.map(rate => rate * rng.between(100 - taste_percent, 100 + taste_percent))
    spend_budget(tastes, edit rng)
  })

  // allow(slow-guard): there are at most five rows to measure.
  Values { points }
}

// Shares the budget out in whole points, in proportion to the tastes.
fn spend_budget(tastes: [Int], edit rng: Rng) -> List<Points> {
  spare = budget - least_points * tastes.size
  var points = tastes.map(taste => Points(least_points + spare * taste / tastes.sum()))
  for _ in points.sum()..budget { points[rng.below(points.size)] += 1 }
  points
}

// Nudges the values until just one solution is left, keeping each nudge that leaves fewer than
// before. Returns none if this draft doesn't get there.
fn tuned(take first_draft: Values, edit rng: Rng) -> Values? {
  var values = first_draft
  if not all_disagree(values) { return none }
  var solutions = solver.envy_free_divisions(values, hopeless_solutions)
  if solutions.is_empty() or solutions.size == hopeless_solutions { return none }

  for _ in 0..nudges_per_draft {
    if solutions.size == 1 { break }
    candidate = nudged(values, edit rng) else continue

    // A search is slow, so it's kept for nudges that spoil some of the solutions but not all.
    spoiled = solutions.count(owners => candidate.causes_envy(owners))
    if spoiled == 0 or spoiled == solutions.size { continue }

    found = solver.envy_free_divisions(candidate, limit: solutions.size)
    if found.size < solutions.size {
      values = candidate
      solutions = found
    }
  }

  if solutions.size == 1 { values } else { none }
}

// Moves a few of one sibling's points to another object. Returns none if the move isn't allowed.
fn nudged(take values: Values, edit rng: Rng) -> Values? {
  sibling = rng.below(values.siblings())
  from = rng.below(values.objects())
  to = rng.below(values.objects())
  amount = rng.between(1, largest_nudge)
  if from == to or values.points[sibling][from] - amount < least_points { return none }

  values.points[sibling][from] -= amount
  values.points[sibling][to] += amount
  if all_disagree(values) { values } else { none }
}

fn all_disagree(values: Values) -> Bool {
  for sibling, points in values.points {
    for others in values.points[..sibling] {
      if disagreement(points, others) < least_disagreement { return false }
    }
  }

  true
}

// How many points one sibling would have to move to match the other's.
fn disagreement(points: [Points], others: [Points]) -> Int {
  var moved = 0
  for object, value in points { moved += max(value - others[object], 0) }
  moved
}
