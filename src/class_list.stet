// Reads a class list: one pupil to a line, as in "Ann", "Okafor, Sam, 2" or "Lee, puzzle 7".
import unicode
import ./candidates { Level }
import ./list_problem { Fault, Problem }
import ./recipe { Exercise, Recipe }

pub const most_pupils = 40
pub const longest_name = 30

// `kept` is the puzzle whose number is on the pupil's line, if there's one.
pub data Pupil { name: Text, level: Level, kept: Exercise? = none }

// Whether every kept puzzle is at the run's size and its pupil's level, and no two have the same
// pattern.
pub spec fn can_all_keep(pupils: [Pupil], start: Recipe) -> Bool {
  every later, pupil in pupils {
    if pupil.kept is some(kept) {
      kept.recipe.is_same_size(start)
        and kept.puzzle.level() == pupil.level
        and every earlier in 0..later {
          if pupils[earlier].kept is some(other) { other.pattern() != kept.pattern() }
        }
    }
  }
}

// A pupil whose line has no level or puzzle number gets `usual_level`. Numbered puzzles are made at
// the size of `start`, each as its line is read, so that the first bad line is the one reported.
// Unless `is_size_known`, pupils may hold puzzles of another size, so no line may have a number.
pub fn parse(file: [u8], usual_level: Level, start: Recipe, is_size_known: Bool) -> List<Pupil> {
  claim if succeeds { 1 <= result.size <= 40 and can_all_keep(result, start) }
  claim if succeeds and not is_size_known {
    every pupil in result { pupil.kept is none }
  }

  contents = with_plain_line_ends(file.strip_prefix("\u{feff}") else file)
  var pupils = List<Pupil>(), line_numbers = List<Int>()
  for at, bytes in contents.split('\n').list() {
    line = trim_cells(bytes.utf8() else fail Problem.bad_line(at + 1, :not_utf8))
    if line.is_empty() { continue }
    if pupils.size == most_pupils { fail Problem.bad_line(at + 1, :too_many) }
    pupil = parse_pupil(line, usual_level, start, is_size_known) catch fault {
      fail Problem.bad_line(at + 1, fault)
    }

    // Neither pupil may be given another puzzle, so only the teacher can settle this.
    if pupil.kept?.pattern() is some(pattern)
        and pupils.find_where(other => other.kept?.pattern() == pattern) is some(earlier) {
      fail Problem.bad_line(at + 1, :same_pattern(line_numbers[earlier]))
    }

    pupils.push(pupil)
    line_numbers.push(at + 1)
  }

  if pupils.is_empty() { fail Problem.no_pupils }
  pupils
}

// Windows ends a line with a carriage return and a line feed, and a Mac export with just the first.
fn with_plain_line_ends(file: [u8]) -> List<u8> { file.replace("\r\n", "\n").replace("\r", "\n") }

fn parse_pupil(line: Str, usual_level: Level, start: Recipe, is_size_known: Bool) -> Pupil {
  // A pupil keeps a puzzle just when their line has a number. It's that seed's, at the run's size.
  claim if succeeds {
    match cut_ending(line, :puzzle).1 {
      none => result.kept is none
      some(digits) => is_size_known
        and result.kept is some(kept)
        and kept.recipe.seed == digits.to_u64()
        and kept.recipe.is_same_size(start)
        and kept.puzzle.level() == result.level
    }
  }

  (rest, seed_digits) = cut_ending(line, :puzzle)
  (name, level_digits) = cut_ending(rest, :level)
  if has_stray_number(name) { fail Fault.stray_number }
  if not 1 <= unicode.grapheme_count(name) <= longest_name { fail Fault.bad_name }
  written_level = level_digits.map(digits => parse_level(digits))
  number = seed_digits else return Pupil { name, level: written_level else usual_level }

  if not is_size_known { fail Fault.unknown_size }
  kept = Recipe { ..start, seed: number.to_u64() else fail Fault.bad_seed }.make()
  stars = kept.puzzle.level()
  level = Level.of(stars) else fail Fault.too_hard(stars)
  if written_level is some(written) and written != level { fail Fault.other_level(level) }
  Pupil { name, level, kept }
}

fn parse_level(digits: Str) -> Level {
  number = digits.to_int() else fail Fault.bad_level
  Level.of(number) else fail Fault.bad_level
}

// A line may end as in ", 2", as in ", puzzle 6", or with both in that order.
type Ending = level | puzzle

// Returns what comes before an ending of this kind, and its digits if the line has one.
fn cut_ending(line: Str, ending: Ending) -> (Str, Str?) {
  (before, some(after)) = line.cut_last(',') else return (line, none)
  digits = match unicode.words(after) {
    [word] if ending is :level => word
    ["puzzle" | "Puzzle", word] if ending is :puzzle => word
    else => return (line, none)
  }

  if not digits.bytes.all(byte => byte.is_digit()) { return (line, none) }
  (trim_cells(before), digits)
}

// Takes off the spaces around text, and any commas that a spreadsheet's empty cells left after it.
fn trim_cells(text: Str) -> Str {
  unicode.trim(unicode.split_suffix_where(text, char => char == ',' or char.is_space()).0)
}

// Whether a name has a comma, later "puzzle" in any capitals, and later still a digit. Its pupil
// was surely meant to keep a puzzle, and mustn't be given another.
fn has_stray_number(name: Str) -> Bool {
  after_comma = (name.cut(',').1 else return false).lower_ascii()
  after_word = after_comma.cut_text("puzzle").1 else return false
  after_word.bytes.any(byte => byte.is_digit())
}
