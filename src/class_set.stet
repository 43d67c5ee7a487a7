// Decides which pupil gets which puzzle. Only this module can make a ClassSet.
import ./candidates { Candidates, is_candidate }
import ./recipe { Exercise, Pattern, Recipe }
import ./roster { Pupil, can_all_keep }

pub data Assignment { pupil: Pupil, exercise: Exercise }

pub type ClassSet { pub readonly start: Recipe, pub readonly assignments: List<Assignment> }
  // Copying never works: no two pupils have the same pattern.
  claim every later in 0..@assignments.size {
    every earlier in 0..later {
      @assignments[earlier].exercise.pattern() != @assignments[later].exercise.pattern()
    }
  }
  // Each pupil's puzzle is at their own level.
  claim every given in @assignments { given.exercise.puzzle.level() == given.pupil.level }
  // A pupil with a puzzle number is never given any other puzzle.
  claim every given in @assignments {
    if given.pupil.kept is some(kept) {
      given.exercise == kept and kept.recipe.is_same_size(@start)
    }
  }
  // Any other has the first candidate of their level whose pattern isn't an earlier pupil's, or one
  // that's kept anywhere in the list.
  claim every given in @assignments {
    if given.pupil.kept is none { is_candidate(given.exercise, @start) }
  }
  claim every at, given in @assignments {
    every other: Exercise {
      if given.pupil.kept is none
          and is_candidate(other, @start)
          and other.puzzle.level() == given.pupil.level
          and other.recipe.seed < given.exercise.recipe.seed {
        any holder_at, holder in @assignments {
          (holder_at < at or holder.pupil.kept is not none)
            and holder.exercise.pattern() == other.pattern()
        }
      }
    }
  }

spec fn is_kept(pattern: Pattern, pupils: [Pupil]) -> Bool {
  any pupil in pupils { pupil.kept is some(kept) and kept.pattern() == pattern }
}

pub data NoneLeft { pupil: Pupil }

// In list order, each pupil who doesn't keep a puzzle gets the first candidate of their level whose
// pattern is still free.
pub fn assign(pupils: [Pupil], start: Recipe) -> ClassSet {
  proved require can_all_keep(pupils, start)
  claim if succeeds {
    result.assignments.map(given => given.pupil) == pupils and result.start == start
  }

  // Kept patterns are taken from the start, or a pupil higher in the list could be given one.
  var taken = pupils.filter_map(pupil => pupil.kept?.pattern())
  var search = Candidates.new(start), assignments = List<Assignment>()
  for at, pupil in pupils {
    invariant assignments.size == at
    invariant every done, given in assignments {
      given.pupil == pupils[done] and taken.has(given.exercise.pattern())
    }

    invariant every keeper in pupils {
      if keeper.kept is some(kept) { taken.has(kept.pattern()) }
    }

    // Nobody has a pattern that's kept further down the list.
    invariant every later in at..pupils.size {
      if pupils[later].kept is some(kept) {
        every given in assignments { given.exercise.pattern() != kept.pattern() }
      }
    }

    // A candidate is only skipped for a pattern that somebody really has.
    invariant every pattern in taken {
      is_kept(pattern, pupils) or any given in assignments { given.exercise.pattern() == pattern }
    }

    invariant every done, given in assignments {
      every other: Exercise {
        if given.pupil.kept is none
            and is_candidate(other, start)
            and other.puzzle.level() == given.pupil.level
            and other.recipe.seed < given.exercise.recipe.seed {
          is_kept(other.pattern(), pupils)
            or any earlier in 0..done { assignments[earlier].exercise.pattern() == other.pattern() }
        }
      }
    }

    exercise = pupil.kept else search.first(pupil.level, taken) else fail NoneLeft { pupil }
    taken.push(exercise.pattern())
    assignments.push(Assignment { pupil, exercise })
  }

  ClassSet { start, assignments }
}
