// Why a run is refused before it saves anything, and what the teacher is advised to do.
import io
import system
import ./candidates { Level }
import ./list_problem { Problem }
import ./roster { Pupil }
import ./tuner { Family }

pub type Refusal =
  | bad_siblings
  | bad_objects(family: Family, most: Int)
  | none_found(level: Level)
  | unreadable_list(failure: io.Error)
  | bad_list(list: Path, problem: Problem)
  | none_left(pupil: Pupil, is_any_kept: Bool)

pub fn Refusal.message(self) -> LogLine {
  match self {
    :bad_siblings => "--siblings must be from 2 to 5"
    :bad_objects(family, most) => {
      cause: LogLine = if most < family.most_objects { " with --level or --class" } else { "" }
      "--objects must be from {family.fewest_objects} to {most} for {family.siblings} siblings{cause}"
    }
    :none_found(level) => "found no level {level} puzzle; try more objects, or another seed"
    :unreadable_list(failure) => "{failure}"
    :bad_list(list, problem) => "{list}: {problem}"
    :none_left(pupil, is_any_kept) => {
      name = system.unquoted_line(pupil.name)

      // At another size, a kept number would stand for another puzzle.
      change: LogLine = if is_any_kept { "another level" } else { "more objects" }
      "no level {pupil.level} puzzle is left for {name}; try {change}, or another seed"
    }
  }
}
