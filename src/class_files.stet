// Draws a class set's three files, and saves them so that sheets never lie beside another set's
// keys.
import io
import markup
import ./booklet
import ./class_set { ClassSet }
import ./marks
import ./page_pair
import ./sheet

pub data Paths { marks: Path, keys: Path, sheets: Path }

// `list` is the path of the class list, which the files are named after.
pub fn save(set: ClassSet, list: Str, folder: Path) -> Paths {
  // The marking list is drawn from the same set as the pages. Each sheet has one of its pupils'
  // names, with that pupil's own puzzle, footer and level.
  claim before marks.draw(marked) { marked == set }
  claim before sheet.draw(house, values, footer, level, name) {
    any given in set.assignments {
      name == given.pupil.name
        and level == given.pupil.level
        and house == given.exercise.house
        and values == given.exercise.puzzle.values
        and footer == given.exercise.recipe.footer()
    }
  }

  prefix = "{stem(list)}-{set.start.file_tag()}"
  paths = Paths {
    marks: "{folder}/{prefix}-marks.svg",
    keys: "{folder}/{prefix}-keys.html",
    sheets: "{folder}/{prefix}-sheets.html",
  }

  var keys = List<Html>(), sheets = List<Html>()
  for given in set.assignments {
    pages = page_pair.draw(given.exercise, has_second_hint: true, given.pupil.name)
    keys.push(pages.key)
    sheets.push(pages.sheet)
  }

  io.make_folders(folder)

  // Two lists may have the same name, so another run mustn't save between these three files.
  _lock = io.lock("{folder}/")
  replace_files(
    paths,
    marks.draw(set).xml(),
    booklet.of("Divide It Without Envy: the keys", keys),
    booklet.of("Divide It Without Envy", sheets),
  )

  paths
}

// The old sheets go first and the new ones come last, so there are none while the rest changes.
fn replace_files(paths: Paths, marks_file: [u8], keys_file: [u8], sheets_file: [u8]) {
  claim before io.save(_, _) { io.remove(paths.sheets) returned _ }
  claim before io.save(path, _) {
    identical(path, paths.marks)
      or identical(path, paths.keys)
      or (io.save(paths.marks, marks_file) returned _ and io.save(paths.keys, keys_file) returned _)
  }

  io.remove(paths.sheets)
  io.save(paths.marks, marks_file)
  io.save(paths.keys, keys_file)
  io.save(paths.sheets, sheets_file)
}

// A file's name, without its folder or its extension.
fn stem(path: Str) -> Str {
  name = path.cut_last('/').1 else path
  before_dot = name.cut_last('.').0
  if before_dot.is_empty() { name } else { before_dot }
}

test "a list's stem has no folder, and loses only its last extension" {
  expect stem("lists/7b.txt") == "7b"
  expect stem("../2027.spring/7b") == "7b"
  expect stem("7b.new.csv") == "7b.new"
  expect stem("lists/.7b") == ".7b"
}
