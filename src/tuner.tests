import random
import ./model
import ./samples

fn expect_good_puzzle(family: Family, objects: Size, seed: u64) {
  var rng = random.new(seed)
  made = invent(family, objects, edit rng)
  points = samples.plain_points(made.values)

  expect points.size == family.siblings
  expect points.all(
    row => row.size == objects and row.sum() == 100 and row.all(value => value >= 2)
  )
  expect model.all_solutions(points) == [made.answer]
  expect not model.goes_to_keenest(points, made.answer)

  // Moving a point changes two values by one.
  for sibling, row in points {
    for other in points[..sibling] {
      var gap = 0
      for object, value in row { gap += (value - other[object]).abs() }
      expect gap >= 2 * 12
    }
  }
}

// The larger sizes have too many divisions to try here, so a script in test/ runs them.
test "each of the smaller sizes makes a good puzzle" {
  family = each(Family.all)
  for objects in family.fewest_objects..=family.most_objects {
    if family.siblings.pow(objects) < 100_000 { expect_good_puzzle(family, objects, seed: 1) }
  }
}

test "any seed makes a good puzzle" (seed: u64) {
  expect_good_puzzle(:two, 5, seed)
  expect_good_puzzle(:three, 6, seed)
}

test "each family's usual size is one that it can share" {
  expect Family.all.all(family => family.can_share(family.usual_objects))
}

test "the usual sizes are those that README.md lists" {
  expect Family.all.map(family => family.usual_objects) == [6, 7, 9, 11]
}
