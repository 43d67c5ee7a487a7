// Works out the sheet's hint, and proves that it's true.
import ./fairness { Points, Values, budget, is_envy_free, spends_budget, worth }

// Whether every sibling's pile is worth at least this much by their own points.
pub spec fn everybody_gets(values: Values, owners: [Int], least: Int) -> Bool {
  every judge in 0..values.siblings() { worth(values.points[judge], owners, judge) >= least }
}

// The least that each sibling's own pile will be worth to them.
pub fn fair_share(values: Values) -> Int {
  proved require spends_budget(values)

  // It's an equal share of the points, rounded up.
  claim (result - 1) * values.siblings() < budget <= result * values.siblings()

  // A pupil who trusts it never misses a solution.
  claim every owners: List<Int> {
    if is_envy_free(values, owners) { everybody_gets(values, owners, result) }
  } by {
    no_envy_means_an_equal_share(values, owners, result)
  }

  budget.ceil_div(values.siblings())
}

test "a fair share is 100 points over the number of siblings, rounded up" {
  shares = [2, 3, 4, 5].map(count => fair_share(Values { points: List.filled(count, [60, 40]) }))
  expect shares == [50, 34, 25, 20]
}

// What the piles of the first `count` siblings are worth together.
spec fn first_piles_worth(points: [Points], owners: [Int], count: Int) -> Int {
  if count <= 0 { return 0 }
  first_piles_worth(points, owners, count - 1) + worth(points, owners, count - 1)
}

// Dealing an object adds its points to one pile.
proof fn one_pile_gains(points: [Points], owners: [Int], count: Int) {
  require 0 < owners.size <= points.size
  claim first_piles_worth(points, owners, count)
    == first_piles_worth(points, owners[..owners.size - 1], count)
      + if 0 <= owners[owners.size - 1] < count { points[owners.size - 1] } else { 0 }

  if count > 0 { one_pile_gains(points, owners, count - 1) }
}

proof fn piles_hold_every_point(points: [Points], owners: [Int], siblings: Int) {
  require owners.size <= points.size, siblings > 0, every owner in owners { 0 <= owner < siblings }
  claim first_piles_worth(points, owners, siblings) == points[..owners.size].sum()

  if not owners.is_empty() {
    one_pile_gains(points, owners, siblings)
    piles_hold_every_point(points, owners[..owners.size - 1], siblings)
  }
}

proof fn piles_are_limited(points: [Points], owners: [Int], count: Int, most: Int) {
  require count >= 0, every owner in 0..count { 0 <= worth(points, owners, owner) <= most }
  claim 0 <= first_piles_worth(points, owners, count) <= count * most

  if count > 0 { piles_are_limited(points, owners, count - 1, most) }
}

// By one sibling's points the piles add up to the budget, and their own is the best of them.
proof fn no_envy_means_an_equal_share(values: Values, owners: [Int], share: Int) {
  require spends_budget(values), (share - 1) * values.siblings() < budget
  claim if is_envy_free(values, owners) { everybody_gets(values, owners, share) }

  if is_envy_free(values, owners) {
    prove every judge in 0..values.siblings() {
      worth(values.points[judge], owners, judge) >= share
    } by {
      spec points = values.points[judge]
      piles_hold_every_point(points, owners, values.siblings())
      piles_are_limited(points, owners, values.siblings(), worth(points, owners, judge))
    }
  }
}
