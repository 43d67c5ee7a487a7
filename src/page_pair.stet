// Draws an exercise's key and its sheet together, so that they show the same puzzle.
import markup
import ./key
import ./recipe { Exercise }
import ./sheet

pub data PagePair { key: Html, sheet: Html }

pub fn draw(exercise: Exercise, has_second_hint: Bool, pupil: Str? = none) -> PagePair {
  footer = exercise.recipe.footer()
  level: Int? = if has_second_hint { exercise.puzzle.level() } else { none }
  PagePair {
    key: key.draw(exercise.house, exercise.puzzle, footer, pupil),
    sheet: sheet.draw(exercise.house, exercise.puzzle.values, footer, level, pupil),
  }
}
