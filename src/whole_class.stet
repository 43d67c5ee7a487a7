// Runs the job of a class: reads its list, gives out the puzzles, saves them, and prints who has
// which.
import cli
import io
import system { Stdout }
import ./class_files
import ./class_set
import ./options { Request }
import ./refusal { Refusal }
import ./roster { Pupil }

pub fn run(request: Request, list: cli.File, folder: Path) {
  pupils = read_pupils(list.path(), request)
  set = class_set.assign(pupils, request.start) catch class_set.NoneLeft { pupil } {
    fail Refusal.none_left(pupil, is_any_kept: pupils.any(other => other.kept is not none))
  }

  paths = class_files.save(set, list.setting().path_text(), folder)
  for given in set.assignments {
    Console.print(
      "{given.pupil.name}: level {given.pupil.level}, puzzle {given.exercise.recipe.seed}"
    )
  }

  Stdout.write(system.raw_name_bytes("{paths.marks}\n{paths.keys}\n{paths.sheets}\n"))
}

fn read_pupils(list: Path, request: Request) -> List<Pupil> {
  file = io.read(list) catch failure { fail Refusal.unreadable_list(failure) }
  roster.enroll(file, request) catch problem { fail Refusal.bad_list(list, problem) }
}
