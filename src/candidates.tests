fn first_seed(objects: Size, from: u64, level: Level, taken: [Pattern] = []) -> u64? {
  var search = Candidates.new(Recipe { family: :three, objects, seed: from })
  search.first(level, taken)?.recipe.seed
}

// With five objects, level 4 is so rare that no seed from 4,000 to 6,466 has it.
test "the search tries 2,000 seeds, beginning with its own" {
  expect first_seed(5, from: 6467, level: 4) == 6467
  expect first_seed(5, from: 4468, level: 4) == 6467
  expect first_seed(5, from: 4467, level: 4) is none
}

test "the search ends at the largest seed, and doesn't wrap around" {
  largest = u64.max_value()
  expect first_seed(7, from: largest, level: 3) == largest
  expect first_seed(7, from: largest - 1, level: 1) is none
}

test "a taken pattern is skipped, but is there for a later search" {
  var search = Candidates.new(Recipe { family: :three, objects: 7, seed: 5 })
  seventh = Recipe { family: :three, objects: 7, seed: 7 }.make()
  expect search.first(1, taken: [seventh.pattern()])?.recipe.seed == 8
  expect search.first(1, taken: [])?.recipe.seed == 7
}
