// Searches a run of seeds for a puzzle of a given level.
import ./recipe { Exercise, Pattern, Recipe }

// How many objects a puzzle's key stars.
pub type Level = Int where 1 <= it <= 4, "must be from 1 to 4"

// With more objects than this, making so many puzzles could take hours.
pub const most_objects = 10

const most_seeds = 2000

// The puzzles of the seeds from `start` up. Each is made once, and only when a search reaches it.
pub type Candidates { pub readonly start: Recipe, made: List<Exercise> }
  claim every at, exercise in @made {
    is_candidate(exercise, @start) and exercise.recipe.seed == @start.seed + at
  }

// Whether one of the 2,000 seeds from `start` up makes this puzzle, at the same size.
pub spec fn is_candidate(exercise: Exercise, start: Recipe) -> Bool {
  exercise.recipe.is_same_size(start) and 0 <= Int(exercise.recipe.seed) - Int(start.seed) < 2000
}

pub fn Candidates.new(start: Recipe) -> Candidates { Candidates { start, made: [] } }

// Returns the first candidate of this level whose pattern isn't `taken`.
pub fn Candidates.first(edit self, level: Level, taken: [Pattern]) -> Exercise? {
  claim @start == old @start
  claim if result is some(found) { is_candidate(found, @start) and suits(found, level, taken) }

  // No candidate that would suit is skipped.
  claim every other: Exercise {
    if is_candidate(other, @start) and suits(other, level, taken) {
      result is some(found) and found.recipe.seed <= other.recipe.seed
    }
  }

  for at in 0..seed_count(@start.seed) {
    invariant every other: Exercise {
      if is_candidate(other, @start) and other.recipe.seed < @start.seed + at {
        not suits(other, level, taken)
      }
    }

    if at == @made.size { @made.push(candidate(@start, at)) }
    exercise = @made[at]
    if exercise.puzzle.level() == level and not taken.has(exercise.pattern()) { return exercise }
  }

  none
}

pub spec fn suits(exercise: Exercise, level: Int, taken: [Pattern]) -> Bool {
  exercise.puzzle.level() == level and not taken.has(exercise.pattern())
}

// The seeds stop at the largest one, and don't wrap around.
fn seed_count(first_seed: u64) -> Int { Int(min(u64.max_value() - first_seed, most_seeds - 1)) + 1 }

fn candidate(start: Recipe, at: Int) -> Exercise {
  Recipe { ..start, seed: start.seed + u64(at) }.make()
}
