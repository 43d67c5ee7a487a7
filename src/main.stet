// envy FOLDER [--siblings N] [--objects N] [--seed N] [--level N] [--class FILE]
import cli
import io
import system { Stdout }
import ./candidates { Candidates, Level }
import ./class_files
import ./class_list { Pupil }
import ./class_set
import ./key
import ./recipe { Recipe }
import ./sheet
import ./tuner { Family }

// A sheet is only drawn from the values of an accepted puzzle, whose key has been drawn with the
// same names, objects, footer and pupil. If it has a second hint, that gives the puzzle's level.
claim before sheet.draw(house, values, footer, level, pupil) {
  any key.draw(keyed_house, solved, keyed_footer, keyed_pupil) returned _ {
    keyed_house == house
      and solved.values == values
      and keyed_footer == footer
      and keyed_pupil == pupil
      and (level is none or level == solved.level())
  }
}

// Printing to a closed pipe ends the program, so nothing is printed while a page is still unsaved.
claim before io.save(_, _) {
  Console.print never called and Stdout.write never called and Stdout.write_unbuffered never called
}

// No page is written in another way, which that rule wouldn't see.
claim never uses files except [io.save, io.make_folders, io.read, io.lock, io.remove]

// Invents a sharing puzzle with just one envy-free division, and saves its sheet and its key as SVG
// files in FOLDER. With --class, it saves a whole class's sheets, keys and marking list.
data Options {
  folder: cli.File,
  siblings: Int = 3,  // how many siblings, from 2 to 5
  // how many objects: 3-8 for two siblings, 5-10 for three, 7-12 for four, 10-12 for five
  objects: Int?,
  seed: u64?,  // the number in a puzzle's footer, to make it again
  // from 1 to 4: find a puzzle whose key stars this many objects (ten objects at most)
  level: Level?,
  // a list of up to 40 pupils, with a line such as "Ann" or "Ann, 2" for each (ten objects at
  // most). End a line as in "Ann, puzzle 42" for that pupil to keep the puzzle with that number.
  class: cli.File?,
}

Options is cli.Cli { folder as "FOLDER" }

// A fresh seed is short enough to copy from a printed page.
const fresh_seeds = 1_000_000

fn read_recipe(options: Options) -> Recipe {
  family = Family.all.first_where(family => family.siblings == options.siblings)
    else fail cli.invalid("envy", "--siblings must be from 2 to 5")

  is_search = options.level is not none or options.class is not none
  most = if is_search {
    min(family.most_objects, candidates.most_objects)
  } else {
    family.most_objects
  }

  objects = options.objects else min(family.usual_objects, most)
  if not family.fewest_objects <= objects <= most {
    cause: LogLine = if most < family.most_objects { " with --level or --class" } else { "" }
    fail cli.invalid(
      "envy",
      "--objects must be from {family.fewest_objects} to {most} for {family.siblings} siblings{cause}",
    )
  }

  Recipe { family, objects, seed: options.seed else u64(Random.below(fresh_seeds)) }
}

fn save_puzzle(recipe: Recipe, has_second_hint: Bool, folder: Path) {
  io.make_folders(folder)

  made = recipe.make()
  level: Int? = if has_second_hint { made.puzzle.level() } else { none }
  key_path: Path = "{folder}/puzzle-{recipe.file_tag()}-key.svg"
  sheet_path: Path = "{folder}/puzzle-{recipe.file_tag()}-sheet.svg"

  // The key goes first, so that a failure can't leave a sheet that has no key.
  io.save(key_path, key.draw(made.house, made.puzzle, recipe.footer()).xml())
  io.save(sheet_path, sheet.draw(made.house, made.puzzle.values, recipe.footer(), level).xml())
  Stdout.write(system.raw_name_bytes("{key_path}\n{sheet_path}\n"))
}

fn read_pupils(list: Path, options: Options, start: Recipe) -> List<Pupil> {
  // Where a class's default size isn't a single puzzle's, a pupil could be holding either.
  is_size_known = options.objects is not none or start.objects == start.family.usual_objects

  file = io.read(list) catch e { fail cli.invalid("envy", "{e}") }
  class_list.parse(file, usual_level: options.level else 1, start, is_size_known) catch problem {
    fail cli.invalid("envy", "{list}: {problem}")
  }
}

fn save_class(list: cli.File, options: Options, start: Recipe, folder: Path) {
  pupils = read_pupils(list.path(), options, start)
  set = class_set.assign(pupils, start) catch class_set.NoneLeft { pupil } {
    name = system.unquoted_line(pupil.name)

    // At another size, a kept number would stand for another puzzle.
    is_any_kept = pupils.any(other => other.kept is not none)
    change: LogLine = if is_any_kept { "another level" } else { "more objects" }
    fail cli.invalid(
      "envy",
      "no level {pupil.level} puzzle is left for {name}; try {change}, or another seed",
    )
  }

  paths = class_files.save(set, list.setting().path_text(), folder)
  for given in set.assignments {
    Console.print(
      "{given.pupil.name}: level {given.pupil.level}, puzzle {given.exercise.recipe.seed}"
    )
  }

  Stdout.write(system.raw_name_bytes("{paths.marks}\n{paths.keys}\n{paths.sheets}\n"))
}

fn run(options: Options) {
  start = read_recipe(options)
  folder = options.folder.path()
  if options.class is some(list) {
    save_class(list, options, start, folder)
  } else if options.level is some(level) {
    var search = Candidates.new(start)
    found = search.first(level, taken: []) else fail cli.invalid(
      "envy",
      "found no level {level} puzzle; try more objects, or another seed",
    )

    save_puzzle(found.recipe, has_second_hint: true, folder)
  } else {
    save_puzzle(start, has_second_hint: false, folder)
  }
}

fn main() -> u8 {
  options = cli.read<Options>("envy") catch e { return cli.report(e) }
  run(options) catch e {
    return match e {
      cli.Error(refusal) => cli.report(refusal)
      io.Error(failure) => io.report(1, "envy: {failure}")
    }
  }

  0
}
