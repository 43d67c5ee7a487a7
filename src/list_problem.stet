// What can be wrong with a class list, and how a teacher is told.
import ./candidates { Level, most_objects }
import ./class_list { longest_name, most_pupils }

pub type Fault =
  | not_utf8
  | bad_level
  | bad_name
  | too_many
  | stray_number
  | unknown_size
  | bad_seed
  | too_hard(level: Int)
  | other_level(level: Level)
  | same_pattern(earlier_line: Int)

fn Fault.message(self) -> LogLine {
  match self {
    :not_utf8 => "it isn't UTF-8"
    :bad_level => "a level must be from 1 to 4"
    :bad_name => "a name must have 1 to {longest_name} characters"
    :too_many => "a class has {most_pupils} pupils at most"
    :stray_number => "write a puzzle number as in \"Ann, 2, puzzle 6\""
    :unknown_size => "that number doesn't tell the puzzle's size, so give --objects as the pupil's footer does; a puzzle with over {most_objects} can't be kept"
    :bad_seed => "a puzzle's number can't be above {u64.max_value()}"
    :too_hard(level) => "that puzzle is at level {level}, and a level must be from 1 to 4"
    :other_level(level) => "that puzzle is at level {level}, which isn't the line's level"
    :same_pattern(earlier_line) =>
      "that puzzle has the same answer as the one on line {earlier_line}, so it could be copied"
  }
}

// Lines are numbered from 1, counting blank ones.
pub type Problem = no_pupils | bad_line(Int, Fault)

Problem is Shown {
  fn text(self) -> LogLine {
    match self {
      :no_pupils => "it lists no pupils"
      :bad_line(number, fault) => "line {number}: {fault.message()}"
    }
  }
}
