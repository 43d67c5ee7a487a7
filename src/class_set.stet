// Decides which pupil gets which puzzle. Only this module can make a ClassSet.
import ./candidates { Candidates, is_candidate }
import ./class_list { Pupil }
import ./recipe { Exercise, Recipe }

pub data Assignment { pupil: Pupil, exercise: Exercise }

// A sibling's sticker color depends only on their number, and the cards are in the objects' order.
// So two puzzles have the same pattern of stickers just when they have the same answer.
pub fn Assignment.pattern(self) -> List<Int> { @exercise.puzzle.answer }

pub type ClassSet { pub readonly start: Recipe, pub readonly assignments: List<Assignment> }
  // Copying never works: no two pupils have the same pattern.
  claim every later in 0..@assignments.size {
    every earlier in 0..later {
      @assignments[earlier].exercise.puzzle.answer != @assignments[later].exercise.puzzle.answer
    }
  }
  // Each pupil's puzzle is at their own level.
  claim every given in @assignments { given.exercise.puzzle.level() == given.pupil.level }
  // It's the first candidate of that level whose pattern no earlier pupil has.
  claim every given in @assignments { is_candidate(given.exercise, @start) }
  claim every at, given in @assignments {
    every other: Exercise {
      if is_candidate(other, @start)
          and other.puzzle.level() == given.pupil.level
          and other.recipe.seed < given.exercise.recipe.seed {
        any earlier in 0..at {
          @assignments[earlier].exercise.puzzle.answer == other.puzzle.answer
        }
      }
    }
  }

pub data NoneLeft { pupil: Pupil }

// In list order, each pupil gets the first candidate of their level whose pattern is still free.
pub fn assign(pupils: [Pupil], start: Recipe) -> ClassSet {
  claim if succeeds {
    result.assignments.map(given => given.pupil) == pupils and result.start == start
  }

  var search = Candidates.new(start), assignments = List<Assignment>()
  for pupil in pupils {
    taken = assignments.map(given => given.pattern())
    exercise = search.first(pupil.level, taken) else fail NoneLeft { pupil }
    assignments.push(Assignment { pupil, exercise })
  }

  ClassSet { start, assignments }
}
