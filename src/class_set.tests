import ./candidates { Level }
import ./model

fn pupils_at(levels: [Level]) -> List<Pupil> {
  List.filled_by(levels.size, at => Pupil { name: "Pupil {at + 1}", level: levels[at] })
}

fn seeds_for(levels: [Level], start: Recipe) -> List<u64> {
  assign(pupils_at(levels), start).assignments.map(given => given.exercise.recipe.seed)
}

test "each pupil gets the first candidate of their level that's left" {
  expect seeds_for([1, 1, 3, 2, 4, 2], Recipe { family: :three, objects: 7, seed: 5 })
    == [7, 8, 6, 5, 13, 10]
}

test "a pattern that's taken at one level is taken at all of them" {
  start = Recipe { family: :three, objects: 5, seed: 3 }
  expect seeds_for([3, 1, 1, 1], start) == [3, 4, 6, 11]
  expect seeds_for([1, 1, 1], start) != [4, 6, 11]
}

test "names the first pupil for whom no pattern is left" {
  expect seeds_for(List.filled(6, 1), Recipe { family: :two, objects: 3, seed: 1 }) fails NoneLeft {
    pupil: Pupil { name: "Pupil 6", level: 1 },
  }
}

// The ticket's rule, read slowly: it solves each seed's values itself, and compares colors.
fn model_seeds(levels: [Level], start: Recipe) -> List<u64>? {
  var seeds = List<u64>(), patterns = List<List<Text>>()
  for level in levels {
    var seed = start.seed
    loop {
      made = Recipe { ..start, seed }.make()
      points = made.puzzle.values.points.map(row => row.map(value => Int(value)))
      owners = model.all_solutions(points)[0]
      colors = owners.map(owner => Text(made.house.siblings[owner].sticker.name))
      if model.level(points, owners) == level and not patterns.has(colors) {
        seeds.push(seed)
        patterns.push(colors)
        break
      }

      if seed == u64.max_value() or seed - start.seed == 1999 { return none }
      seed += 1
    }
  }

  seeds
}

test "matches a slow reading of the rule" (seed: u64, is_harder: [Bool; 6]) {
  levels = is_harder.map(harder => Level(if harder { 2 } else { 1 }))
  start = Recipe { family: :two, objects: 5, seed }
  match model_seeds(levels, start) {
    some(seeds) => expect seeds_for(levels, start) == seeds
    none => expect seeds_for(levels, start) fails NoneLeft { .. }
  }
}
