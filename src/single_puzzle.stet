// Runs the job of one puzzle: chooses it, saves its key and sheet, and prints their paths.
import io
import system { Stdout }
import ./candidates { Candidates }
import ./options { Request }
import ./page_pair
import ./recipe { Recipe }
import ./refusal { Refusal }

pub fn run(request: Request, folder: Path) {
  save(choose(request), has_second_hint: request.level is not none, folder)
}

fn choose(request: Request) -> Recipe {
  level = request.level else return request.start
  var search = Candidates.new(request.start)
  found = search.first(level, taken: []) else fail Refusal.none_found(level)
  found.recipe
}

fn save(recipe: Recipe, has_second_hint: Bool, folder: Path) {
  io.make_folders(folder)

  pages = page_pair.draw(recipe.make(), has_second_hint)
  key_path: Path = "{folder}/puzzle-{recipe.file_tag()}-key.svg"
  sheet_path: Path = "{folder}/puzzle-{recipe.file_tag()}-sheet.svg"

  // The key goes first, so that a failure can't leave a sheet that has no key.
  io.save(key_path, pages.key.xml())
  io.save(sheet_path, pages.sheet.xml())
  Stdout.write(system.raw_name_bytes("{key_path}\n{sheet_path}\n"))
}
