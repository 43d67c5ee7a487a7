// Turns a class list's entries into pupils. It makes the puzzles that they keep, and refuses any
// that can't be kept.
import ./candidates { Level }
import ./class_list { Entry }
import ./list_problem { Fault }
import ./options { Request }
import ./recipe { Exercise, Pattern, Recipe }

// `kept` is the puzzle whose number is on the pupil's line, if there's one.
pub data Pupil { name: Text, level: Level, kept: Exercise? = none }

// Whether every kept puzzle is at the run's size and its pupil's level, and no two have the same
// pattern.
pub spec fn can_all_keep(pupils: [Pupil], start: Recipe) -> Bool {
  every later, pupil in pupils {
    if pupil.kept is some(kept) {
      kept.recipe.is_same_size(start)
        and kept.puzzle.level() == pupil.level
        and every earlier in 0..later {
          if pupils[earlier].kept is some(other) { other.pattern() != kept.pattern() }
        }
    }
  }
}

pub fn enroll(file: [u8], request: Request) -> List<Pupil> {
  claim if succeeds {
    1 <= result.size <= 40 and can_all_keep(result, request.start)
  }

  claim if succeeds and not request.is_size_known() {
    every pupil in result { pupil.kept is none }
  }

  var pupils = List<Pupil>(), line_keeping = Map<Pattern, Int>()
  class_list.for_each_entry(file, (entry, line) => {
    // Every kept pattern is in the map, so no clash is missed.
    invariant every other in pupils {
      if other.kept is some(kept) { line_keeping.has(kept.pattern()) }
    }

    pupil = pupil_for(entry, request)
    if pupil.kept?.pattern() is some(pattern) {
      // Neither pupil may be given another puzzle, so only the teacher can settle this.
      if line_keeping.get(pattern) is some(earlier) { fail Fault.same_pattern(earlier) }
      line_keeping[pattern] = line
    }

    pupils.push(pupil)
  })

  pupils
}

fn pupil_for(entry: Entry, request: Request) -> Pupil {
  // A pupil keeps a puzzle just when their entry has a number. It's that seed's, at the run's size.
  claim if succeeds {
    match entry.number {
      none => result.kept is none
      some(digits) => request.is_size_known()
        and result.kept is some(kept)
        and kept.recipe.seed == digits.to_u64()
        and kept.recipe.is_same_size(request.start)
        and kept.puzzle.level() == result.level
    }
  }

  digits = entry.number
    else return Pupil { name: entry.name, level: entry.level else request.level else 1 }

  if not request.is_size_known() { fail Fault.unknown_size }
  kept = Recipe { ..request.start, seed: digits.to_u64() else fail Fault.bad_seed }.make()
  stars = kept.puzzle.level()
  level = Level.of(stars) else fail Fault.too_hard(stars)
  if entry.level is some(written) and written != level { fail Fault.other_level(level) }
  Pupil { name: entry.name, level, kept }
}
