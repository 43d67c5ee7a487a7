// Reads a class list: one pupil to a line, as in "Ann" or "Okafor, Sam, 2".
import unicode
import ./candidates { Level }
import ./recipe { Exercise }

pub const most_pupils = 40
const longest_name = 30

// `kept` is the puzzle whose number is on the pupil's line, if there's one.
pub data Pupil { name: Text, level: Level, kept: Exercise? = none }

pub fn Pupil.kept_pattern(self) -> List<Int>? { @kept?.puzzle.answer }

// Whether every kept puzzle is at its pupil's level, and no two have the same pattern.
pub spec fn can_all_keep(pupils: [Pupil]) -> Bool {
  every later, pupil in pupils {
    if pupil.kept is some(kept) {
      kept.puzzle.level() == pupil.level and every earlier in 0..later {
        if pupils[earlier].kept is some(other) { other.puzzle.answer != kept.puzzle.answer }
      }
    }
  }
}

pub table Fault | message: LogLine {
  not_utf8      | "it isn't UTF-8"
  bad_level     | "a level must be from 1 to 4"
  bad_name      | "a name must have 1 to 30 characters"
  too_many      | "a class has 40 pupils at most"
}

// Lines are numbered from 1, counting blank ones.
pub type Problem = no_pupils | bad_line(Int, Fault)

Problem is Shown {
  fn text(self) -> LogLine {
    match self {
      :no_pupils => "it lists no pupils"
      :bad_line(number, fault) => "line {number}: {fault.message}"
    }
  }
}

// A pupil whose line has no level gets `usual_level`.
pub fn parse(file: [u8], usual_level: Level) -> List<Pupil> {
  claim if succeeds { 1 <= result.size <= 40 }

  var pupils = List<Pupil>()
  for at, bytes in (file.strip_prefix("\u{feff}") else file).split('\n').list() {
    line = unicode.trim(bytes.utf8() else fail Problem.bad_line(at + 1, :not_utf8))
    if line.is_empty() { continue }
    if pupils.size == most_pupils { fail Problem.bad_line(at + 1, :too_many) }
    pupils.push(parse_pupil(line, usual_level) catch fault { fail Problem.bad_line(at + 1, fault) })
  }

  if pupils.is_empty() { fail Problem.no_pupils }
  pupils
}

fn parse_pupil(line: Str, usual_level: Level) -> Pupil {
  (name, digits) = cut_level(line)
  if not 1 <= unicode.grapheme_count(name) <= longest_name { fail Fault.bad_name }
  written = digits else return Pupil { name, level: usual_level }
  number = written.to_int() else fail Fault.bad_level
  Pupil { name, level: Level.of(number) else fail Fault.bad_level }
}

// Returns the name, and the digits after the last comma if the line ends that way.
fn cut_level(line: Str) -> (Str, Str?) {
  (before, some(after)) = line.cut_last(',') else return (line, none)
  digits = unicode.trim(after)
  if digits.is_empty() or not digits.bytes.all(byte => byte.is_digit()) { return (line, none) }
  (unicode.trim(before), digits)
}
