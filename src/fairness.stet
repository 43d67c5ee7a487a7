// What the siblings' values are, and what it means to divide the objects without envy.
//
// Siblings and objects are numbered from 0. A division is a list of owners: one sibling for each
// object. So no object can be split or shared.

// Every sibling spreads this many points over the objects.
pub const budget = 100

pub type Points = Int where 0 <= it <= 100

// `points[sibling][object]` is what that object is worth to that sibling.
pub data Values { points: List<List<Points>> }
  where points.size > 0 and every row in points { row.size == points[0].size }

pub fn Values.siblings(self) -> Size { @points.size }
pub fn Values.objects(self) -> Size { @points[0].size }

// This has its own 100, so that a slip in `budget` can't change what's proved.
pub spec fn spends_budget(values: Values) -> Bool {
  every points in values.points { points.sum() == 100 }
}

// What `owner`'s pile is worth by one sibling's points. If there are fewer owners than objects, the
// later objects are in no pile yet.
pub spec fn worth(points: [Points], owners: [Int], owner: Int) -> Int {
  claim result >= 0

  last = owners.last() else return 0
  object = owners.size - 1
  gain = if last == owner { points.get(object) else 0 } else { 0 }
  worth(points, owners[..object], owner) + gain
}

pub spec fn is_division(values: Values, owners: [Int]) -> Bool {
  owners.size == values.objects() and every owner in owners { 0 <= owner < values.siblings() }
}

// Whether this is a division in which everybody likes their own pile at least as much as any other.
pub spec fn is_envy_free(values: Values, owners: [Int]) -> Bool {
  is_division(values, owners) and every judge in 0..values.siblings() {
    every other in 0..values.siblings() {
      worth(values.points[judge], owners, other) <= worth(values.points[judge], owners, judge)
    }
  }
}

// What `owner`'s pile is worth to `judge`.
pub fn Values.pile_worth(self, owners: [Int], judge: Int, owner: Int) -> Int {
  require 0 <= judge < @siblings(), owners.size <= @objects()
  claim result == worth(@points[judge], owners, owner)

  var total = 0
  for object, holder in owners {
    if holder == owner { total += @points[judge][object] }
  }

  total
}

pub fn Values.causes_envy(self, owners: [Int]) -> Bool {
  require owners.size == @objects()
  claim if is_division(self, owners) { result == not is_envy_free(self, owners) }

  for judge in 0..@siblings() {
    own = @pile_worth(owners, judge, judge)
    for other in 0..@siblings() {
      if @pile_worth(owners, judge, other) > own { return true }
    }
  }

  false
}

test "envy is wanting another pile more, and not just as much" {
  values = Values { points: [[50, 30, 20], [45, 25, 30]] }
  expect not values.causes_envy([0, 1, 1])
  expect values.causes_envy([0, 0, 1])
}

test "each sibling adds up a pile by their own points" {
  values = Values { points: [[60, 30, 10], [45, 25, 30]] }
  expect values.pile_worth([0, 1, 1], judge: 0, owner: 0) == 60
  expect values.pile_worth([0, 1, 1], judge: 0, owner: 1) == 40
  expect values.pile_worth([0, 1, 1], judge: 1, owner: 0) == 45
  expect values.pile_worth([0, 1, 1], judge: 1, owner: 1) == 55
  expect values.pile_worth([0, 0, 0], judge: 1, owner: 1) == 0
}
