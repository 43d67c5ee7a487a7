// A slow, plain reading of the spec for tests to compare with. It calls none of the program's code.

// What each sibling's pile is worth by one sibling's points.
pub fn pile_totals(points: [Int], owners: [Int], siblings: Size) -> List<Int> {
  var totals = List.filled(siblings, 0)
  for object, owner in owners { totals[owner] += points[object] }
  totals
}

pub fn nobody_envies(points: [List<Int>], owners: [Int]) -> Bool {
  for sibling, own_points in points {
    totals = pile_totals(own_points, owners, points.size)
    if totals.any(total => total > totals[sibling]) { return false }
  }

  true
}

// Tries every division in turn, counting like an odometer.
pub fn all_solutions(points: [List<Int>]) -> List<List<Int>> {
  var owners = List.filled(points[0].size, 0), solutions = List<List<Int>>()
  loop {
    if nobody_envies(points, owners) { solutions.push(owners) }
    wheel = owners.find_last_where(owner => owner < points.size - 1) else return solutions
    owners[wheel] += 1
    for later in wheel + 1..owners.size { owners[later] = 0 }
  }
}

// Whether each object has gone to somebody who values it most, with ties broken in any way.
pub fn goes_to_keenest(points: [List<Int>], owners: [Int]) -> Bool {
  for object, owner in owners {
    if points.map(row => row[object]).max() != points[owner][object] { return false }
  }

  true
}

// How many objects go to a sibling who values them less than somebody else does.
pub fn level(points: [List<Int>], owners: [Int]) -> Int {
  var count = 0
  for object, owner in owners {
    if points.map(row => row[object]).max() != points[owner][object] { count += 1 }
  }

  count
}
