// These tests find things in the marking list by where they are, as a teacher would.
import ./candidates { Level }
import ./paper { Mark, color_name }
import ./recipe { Recipe }
import ./roster { Pupil }
import ./samples { awkward_names, sticker_colors }

fn class_of(size: Size, start: Recipe, name: fn(Int) -> Text) -> ClassSet {
  pupils = List.filled_by(size, at => Pupil { name: name(at), level: Level(2 + at % 2) })
  class_set.assign(pupils, start)
}

test "a full class fits one page, with the widest names and numbers" {
  start = Recipe { family: :four, objects: 7, seed: u64.max_value() - 1999 }
  set = class_of(40, start, at => awkward_names[at % awkward_names.size])
  svg = draw(set).xml()
  paper.expect_legible(svg)

  shown = paper.words_in(paper.read(svg)).filter(words => awkward_names.has(words))
  expect shown == set.assignments.map(given => given.pupil.name)
}

// The words in a pupil's row that are under this heading.
fn cell(marks: [Mark], name: Mark, heading: Str) -> Mark {
  heading_mark = paper.find(marks, :words).first_where(mark => mark.content == heading)
    else panic("{heading} heads no column")

  paper.only(paper.in_cell(marks, :words, name, heading_mark))
}

test "each row has its pupil's level, puzzle number, stickers and stars" {
  start = each(
    Recipe { family: :two, objects: 5, seed: 1 },
    Recipe { family: :three, objects: 7, seed: 5 },
    Recipe { family: :five, objects: 10, seed: u64.max_value() - 1999 },
  )

  set = class_of(4, start, at => "Pupil {at}")
  svg = draw(set).xml()
  paper.expect_legible(svg)

  marks = paper.read(svg)
  for given in set.assignments {
    name = paper.labeled(marks, given.pupil.name)
    expect cell(marks, name, "Level").content == "{given.pupil.level}"
    expect cell(marks, name, "Puzzle").content == "{given.exercise.recipe.seed}"

    solved = given.exercise.puzzle
    dots = paper.find(marks, :circle).filter(dot => dot.area.is_level_with(name.area))
    expect dots.map(dot => Text(color_name(dot.fill)))
      == solved.answer.map(owner => sticker_colors[owner])

    var starred = List<Mark>()
    for object, owner in solved.answer {
      initial = cell(marks, name, "{object + 1}")
      expect initial.content == ["R", "B", "G", "Y", "P"][owner]
      expect dots[object].area.contains(initial.area)

      points = solved.values.points.map(row => row[object])
      if points.max() != points[owner] { starred.push(dots[object]) }
    }

    stars = paper.find(marks, :words)
      .filter(mark => mark.content == "*" and mark.area.is_level_with(name.area))
    expect stars.map(star => paper.beside(marks, :circle, star)) == starred
  }
}

test "the footer says how to make the set again" {
  set = class_of(1, Recipe { family: :three, objects: 7, seed: 4 }, _ => "Ann")
  expect paper.words_in(paper.read(draw(set).xml())).last()
    == "Class set from seed 4, for 3 siblings and 7 objects"
}
