// These tests find things on the sheet by where they are, as a pupil would.
import ./paper { Area, Mark, color_name }
import ./samples { sticker_colors }

fn marks_for(house: Household, values: Values, level: Int?) -> List<Mark> {
  paper.read(draw(house, values, "The footer", level).xml())
}

test "at every size, in each font and with one hint or two, the sheet fits and nothing overlaps" (
  seed: u64,
) {
  level: Int? = each(none, 4)
  for values in samples.all() {
    house = samples.household_for(values, seed)
    paper.expect_legible(draw(house, values, samples.longest_footer, level).xml())
  }
}

// Tries a sheet of every size, with other names and objects for each. The second hint moves all
// that's below it, so this tries with and without one.
fn for_each_sheet(check: fn(Household, Values, [Mark])) {
  level: Int? = each(none, 2)
  for at, values in samples.all() {
    house = samples.household_for(values, seed: u64(at))
    check(house, values, marks_for(house, values, level))
  }
}

const hints: List<(Int, Int)> = [(2, 50), (3, 34), (4, 25), (5, 20)]

test "the sheet states the rules and the hint, and ends with its footer" {
  for_each_sheet((house, _, marks) => {
    lines = paper.words_in(marks)
    share = Map.of_pairs(hints)[house.siblings.size]
    expect lines.first_items(7) == [
      "Divide It Without Envy",
      "Name: ______________________",
      "These siblings are clearing out the family house. Each has spread 100 points over the {house.things.size} objects,",
      "to show what each one is worth to them. Give every object to one sibling by putting a sticker on it.",
      "Nobody may envy anybody: by their own points, each sibling’s pile must be worth at least as much",
      "as each other pile. Just one way works, and it isn’t giving each object to whoever values it most.",
      "Hint: everybody will need at least {share} of their own points.",
    ]

    expect lines.last() == "The footer"
  })
}

test "only a sheet with a level has a second hint, which follows the first" {
  values = samples.all()[0]
  house = samples.household_for(values, seed: 0)
  plain = paper.words_in(marks_for(house, values, level: none))
  expect not plain.any(line => line.contains("Exactly"))

  (level, words) = each(
    (1, "Exactly 1 object goes to a sibling who values it less than somebody else does."),
    (2, "Exactly 2 objects go to a sibling who values them less than somebody else does."),
    (4, "Exactly 4 objects go to a sibling who values them less than somebody else does."),
  )

  expect paper.words_in(marks_for(house, values, level)) == plain[..7] + [Text(words)] + plain[7..]
}

test "the legend names each sibling's own color, beside a dot of that color" {
  for_each_sheet((house, _, marks) => {
    for at, sibling in house.siblings {
      label = paper.labeled(marks, "{sibling.name}: {sticker_colors[at]}")
      expect color_name(label.fill) == sticker_colors[at]
      expect color_name(paper.beside(marks, :circle, label).fill) == sticker_colors[at]
    }
  })
}

// A card is a box with a picture in it.
fn cards_in(marks: [Mark]) -> List<Area> {
  paper.find(marks, :box)
    .map(box => box.area)
    .filter(area => not paper.find(marks, :picture, area).is_empty())
}

test "each card has its object's title and picture, and each sibling's points under their name" {
  for_each_sheet((house, values, marks) => {
    cards = cards_in(marks)
    expect cards.size == house.things.size
    for object, card in cards {
      title = house.things[object].title
      expect paper.words_in(marks, card)[0] == title
      expect paper.only(paper.find(marks, :picture, card)).content == samples.picture_of(title)

      chips = paper.find(marks, :box, card).filter(box => box.area != card)
      expect chips.size == house.siblings.size
      for at, chip in chips {
        expect paper.words_in(marks, chip.area)
          == [house.siblings[at].name, "{values.points[at][object]}"]
        expect paper.find(marks, :words, chip.area)
          .all(words => color_name(words.fill) == sticker_colors[at])
        expect color_name(chip.fill) == sticker_colors[at]
      }
    }
  })
}

test "each card has an empty spot for a 16 mm sticker, and no other words to point to an owner" {
  for_each_sheet((house, _, marks) => {
    for card in cards_in(marks) {
      spot = paper.only(paper.find(marks, :circle, card))
      expect spot.fill == "none" and color_name(spot.stroke) == "gray"
      expect spot.area.right - spot.area.left >= 16 * 4
      expect paper.words_in(marks, card).size == 1 + 2 * house.siblings.size
    }
  })
}

test "the checking grid is empty, and shades each sibling's own pile by their own points" {
  for_each_sheet((house, _, marks) => {
    for owner, holder in house.siblings {
      row_label = paper.labeled(marks, "{holder.name}’s pile")
      expect color_name(paper.beside(marks, :circle, row_label).fill) == sticker_colors[owner]

      for judge, sibling in house.siblings {
        heading = paper.labeled(marks, "{sibling.name}’s points")
        cell = paper.only(paper.in_cell(marks, :box, row_label, heading))
        expect color_name(heading.fill) == sticker_colors[judge]
        expect color_name(cell.fill) == if judge == owner { sticker_colors[owner] } else { "none" }
        expect color_name(cell.stroke) == "gray" and paper.words_in(marks, cell.area).is_empty()
      }
    }
  })
}

test "a pupil's name takes the place of the blank line, as written, and fits" {
  values = samples.all()[0]
  house = samples.household_for(values, seed: 0)
  name = each(samples.awkward_names)
  svg = draw(house, values, "The footer", level: 2, pupil: name).xml()
  paper.expect_legible(svg)

  var expected = paper.words_in(marks_for(house, values, level: 2))
  expected[1] = "Name: {name}"
  expect paper.words_in(paper.read(svg)) == expected
}

test "an ordinary name is hardly stretched or squeezed" {
  values = samples.all()[0]
  name = each("Ann", "Lili", "Okafor, Jo", "Mary-Jane O'Sullivan", "WILLIAM", "Mohammed")
  svg = draw(samples.household_for(values, seed: 0), values, "The footer", pupil: name).xml()
  area = paper.labeled(paper.read(svg), "Name: {name}").area
  natural = paper.natural_width("Name: {name}", 16, :helvetica, is_bold: false)
  expect (area.right - area.left - natural).abs() * 20 <= natural
}
