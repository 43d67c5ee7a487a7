import ./candidates { Level }
import ./model
import ./samples

fn pupils_at(levels: [Level]) -> List<Pupil> {
  List.filled_by(levels.size, at => Pupil { name: "Pupil {at + 1}", level: levels[at] })
}

fn seeds_of(pupils: [Pupil], start: Recipe) -> List<u64> {
  assign(pupils, start).assignments.map(given => given.exercise.recipe.seed)
}

fn seeds_for(levels: [Level], start: Recipe) -> List<u64> { seeds_of(pupils_at(levels), start) }

test "each pupil gets the first candidate of their level that's left" {
  expect seeds_for([1, 1, 3, 2, 4, 2], Recipe { family: :three, objects: 7, seed: 5 })
    == [7, 8, 6, 5, 13, 10]
}

test "a pattern that's taken at one level is taken at all of them" {
  start = Recipe { family: :three, objects: 5, seed: 3 }
  expect seeds_for([3, 1, 1, 1], start) == [3, 4, 6, 11]
  expect seeds_for([1, 1, 1], start) != [4, 6, 11]
}

test "names the first pupil for whom no pattern is left" {
  expect seeds_for(List.filled(6, 1), Recipe { family: :two, objects: 3, seed: 1 }) fails NoneLeft {
    pupil: Pupil { name: "Pupil 6", level: 1, kept: none },
  }
}

fn keeping(seed: u64, start: Recipe) -> Pupil {
  kept = Recipe { ..start, seed }.make()
  Pupil { name: "Keeper of {seed}", level: Level(kept.puzzle.level()), kept }
}

test "a pupil keeps their puzzle in their place, whether or not it's a candidate" {
  start = Recipe { family: :three, objects: 7, seed: 5 }
  pupils = [keeping(900000, start)] + pupils_at([1]) + [keeping(2, start), keeping(6, start)]
  expect seeds_of(pupils, start) == [900000, 7, 2, 6]
}

// Puzzle 15 is at level 3, and has the same pattern as puzzle 18, at level 2.
test "nobody else gets a kept pattern, whether they're above or below its pupil" {
  start = Recipe { family: :three, objects: 7, seed: 18 }
  expect seeds_for([2], start) == [18]

  seed = u64(each(15, 18))
  expect seeds_of([keeping(seed, start)] + pupils_at([2]), start) == [seed, 20]
  expect seeds_of(pupils_at([2]) + [keeping(seed, start)], start) == [20, seed]
}

test "a kept puzzle stays with its pupil, even if that leaves none for an earlier one" {
  start = Recipe { family: :two, objects: 3, seed: 1 }
  last_seed = seeds_for(List.filled(5, 1), start)[4]
  expect seeds_of(
    pupils_at(List.filled(5, 1)) + [keeping(last_seed, start)],
    start,
  ) fails NoneLeft { pupil: Pupil { name: "Pupil 5", level: 1, kept: none } }
}

// A seed's level and sticker colors, found by solving its values slowly.
fn model_puzzle(seed: u64, start: Recipe) -> (Int, List<Text>) {
  made = Recipe { ..start, seed }.make()
  points = samples.plain_points(made.puzzle.values)
  owners = model.all_solutions(points)[0]
  (model.level(points, owners), owners.map(owner => Text(made.house.siblings[owner].sticker.name)))
}

// A slow reading of who gets which puzzle. Kept patterns are set aside, and then each other pupil
// gets the first of 2,000 seeds that has their level and a free pattern.
fn model_seeds(pupils: [Pupil], start: Recipe) -> List<u64>? {
  numbers = pupils.filter_map(pupil => pupil.kept?.recipe.seed)
  var seeds = List<u64>(), patterns = numbers.map(seed => model_puzzle(seed, start).1)
  for pupil in pupils {
    if pupil.kept is some(kept) {
      seeds.push(kept.recipe.seed)
      continue
    }

    var seed = start.seed
    loop {
      (level, colors) = model_puzzle(seed, start)
      if level == pupil.level and not patterns.has(colors) {
        seeds.push(seed)
        patterns.push(colors)
        break
      }

      if seed == u64.max_value() or seed - start.seed == 1999 { return none }
      seed += 1
    }
  }

  seeds
}

fn expect_as_modeled(pupils: [Pupil], start: Recipe) {
  match model_seeds(pupils, start) {
    some(seeds) => expect seeds_of(pupils, start) == seeds
    none => expect seeds_of(pupils, start) fails NoneLeft { .. }
  }
}

test "matches a slow reading of the rule" (seed: u64, is_harder: [Bool; 6]) {
  levels = is_harder.map(harder => Level(if harder { 2 } else { 1 }))
  expect_as_modeled(pupils_at(levels), Recipe { family: :two, objects: 5, seed })
}

// With five objects there are so few patterns that the kept ones are often in the way.
test "matches it when some pupils keep puzzles" (seed: u64, numbers: [u64?; 6]) {
  start = Recipe { family: :two, objects: 5, seed }
  var pupils = pupils_at([1, 2, 1, 1, 2, 1])
  for at, number in numbers {
    keeper = keeping(number else continue, start)

    // A list that keeps one pattern twice is refused as it's read.
    if pupils.all(pupil => pupil.kept?.pattern() != keeper.kept?.pattern()) { pupils[at] = keeper }
  }

  expect_as_modeled(pupils, start)
}
