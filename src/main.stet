// envy FOLDER [--siblings N] [--objects N] [--seed N] [--level N] [--class FILE]
import cli
import io
import system { Stdout }
import ./candidates { Candidates }
import ./class_files
import ./class_list { Pupil }
import ./class_set
import ./key
import ./options { Options, Request }
import ./page_pair
import ./recipe { Recipe }
import ./refusal { Refusal }
import ./sheet

// A sheet is only drawn from the values of an accepted puzzle, whose key has been drawn with the
// same names, objects, footer and pupil. If it has a second hint, that gives the puzzle's level.
claim before sheet.draw(house, values, footer, level, pupil) {
  any key.draw(keyed_house, solved, keyed_footer, keyed_pupil) returned _ {
    keyed_house == house
      and solved.values == values
      and keyed_footer == footer
      and keyed_pupil == pupil
      and (level is none or level == solved.level())
  }
}

// Printing to a closed pipe ends the program, so nothing is printed while a page is still unsaved.
claim before io.save(_, _) {
  Console.print never called and Stdout.write never called and Stdout.write_unbuffered never called
}

// No page is written in another way, which that rule wouldn't see.
claim never uses files except [io.save, io.make_folders, io.read, io.lock, io.remove]

fn save_puzzle(recipe: Recipe, has_second_hint: Bool, folder: Path) {
  io.make_folders(folder)

  pages = page_pair.draw(recipe.make(), has_second_hint)
  key_path: Path = "{folder}/puzzle-{recipe.file_tag()}-key.svg"
  sheet_path: Path = "{folder}/puzzle-{recipe.file_tag()}-sheet.svg"

  // The key goes first, so that a failure can't leave a sheet that has no key.
  io.save(key_path, pages.key.xml())
  io.save(sheet_path, pages.sheet.xml())
  Stdout.write(system.raw_name_bytes("{key_path}\n{sheet_path}\n"))
}

fn read_pupils(list: Path, request: Request) -> List<Pupil> {
  file = io.read(list) catch failure { fail Refusal.unreadable_list(failure) }
  class_list.parse(
    file,
    request.level else 1,
    request.start,
    request.is_size_known(),
  ) catch problem {
    fail Refusal.bad_list(list, problem)
  }
}

fn save_class(list: cli.File, request: Request, folder: Path) {
  pupils = read_pupils(list.path(), request)
  set = class_set.assign(pupils, request.start) catch class_set.NoneLeft { pupil } {
    fail Refusal.none_left(pupil, is_any_kept: pupils.any(other => other.kept is not none))
  }

  paths = class_files.save(set, list.setting().path_text(), folder)
  for given in set.assignments {
    Console.print(
      "{given.pupil.name}: level {given.pupil.level}, puzzle {given.exercise.recipe.seed}"
    )
  }

  Stdout.write(system.raw_name_bytes("{paths.marks}\n{paths.keys}\n{paths.sheets}\n"))
}

fn run(options: Options) {
  request = options.request()
  folder = options.folder.path()
  if options.class is some(list) {
    save_class(list, request, folder)
  } else if request.level is some(level) {
    var search = Candidates.new(request.start)
    found = search.first(level, taken: []) else fail Refusal.none_found(level)
    save_puzzle(found.recipe, has_second_hint: true, folder)
  } else {
    save_puzzle(request.start, has_second_hint: false, folder)
  }
}

fn main() -> u8 {
  options = cli.read<Options>("envy") catch e { return cli.report(e) }
  run(options) catch e {
    return match e {
      Refusal(refusal) => cli.report(cli.invalid("envy", refusal.message()))
      io.Error(failure) => io.report(1, "envy: {failure}")
    }
  }

  0
}
