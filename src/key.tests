// These tests find things in the key by where they are, as a teacher would.
import ./model
import ./paper { Mark, color_name }
import ./samples { sticker_colors }

fn marks_for(house: Household, solved: Puzzle) -> List<Mark> {
  paper.read(draw(house, solved, "The footer").xml())
}

test "at every size and in each font, the key fits its page and nothing overlaps" (seed: u64) {
  for values in samples.all() {
    house = samples.household_for(values, seed)
    paper.expect_legible(draw(house, Puzzle.of(values), samples.longest_footer).xml())
  }
}

// Tries a key of every size, with other names and objects for each.
fn for_each_key(check: fn(Household, Puzzle, [Mark])) {
  for at, values in samples.all() {
    house = samples.household_for(values, seed: u64(at))
    solved = Puzzle.of(values)
    check(house, solved, marks_for(house, solved))
  }
}

// The words that are level with the label, under each sibling's name in turn.
fn read_row(marks: [Mark], house: Household, label: Mark) -> List<Mark> {
  house.siblings.map(sibling => {
    heading = paper.labeled(marks, "{sibling.name}’s points")
    paper.only(paper.in_cell(marks, :words, label, heading))
  })
}

test "each pile's totals stand under the names of the siblings who'd value it so" {
  for_each_key((house, solved, marks) => {
    totals = samples.plain_points(solved.values).map(points => {
      model.pile_totals(points, solved.answer, house.siblings.size)
    })

    for owner, sibling in house.siblings {
      row = read_row(marks, house, paper.labeled(marks, "{sibling.name}’s pile"))
      expect row.map(total => total.content) == totals.map(piles => "{piles[owner]}")
    }
  })
}

test "just the owner's total is boxed in each pile, and nothing in its column beats it" {
  for_each_key((house, _, marks) => {
    rows = house.siblings.map(
      sibling => read_row(marks, house, paper.labeled(marks, "{sibling.name}’s pile"))
    )

    frames = paper.find(marks, :box).filter(box => box.stroke != "none")
    expect frames.size == house.siblings.size
    for owner, frame in frames {
      expect paper.find(marks, :words, frame.area) == [rows[owner][owner]]
      column = rows.map(row => row[owner].content.to_int() else panic("it isn't a whole number"))
      expect column.max() == column[owner]
    }
  })
}

test "each object is in its owner's pile, with its picture, its points and any star" {
  for_each_key((house, solved, marks) => {
    piles = house.siblings.map(sibling => paper.labeled(marks, "{sibling.name}’s pile"))
    expect paper.find(marks, :picture).size == house.things.size

    for object, thing in house.things {
      owner = solved.answer[object]
      points = solved.values.points.map(row => row[object])
      star = if points.max() == points[owner] { "" } else { " *" }
      label = paper.labeled(marks, "{thing.title}{star}")

      piles_above = piles.filter(pile => pile.area.bottom <= label.area.top)
      expect piles_above.max_by(pile => pile.area.bottom) == piles[owner]
      expect paper.beside(marks, :picture, label).content == samples.picture_of(thing.title)
      expect read_row(marks, house, label).map(cell => cell.content)
        == points.map(value => "{value}")
    }
  })
}

test "each sibling's pile and column are in their sticker's color" {
  for_each_key((house, _, marks) => {
    for at, sibling in house.siblings {
      label = paper.labeled(marks, "{sibling.name}’s pile")
      band = paper.only(paper.find(marks, :box).filter(box => box.area.contains(label.area)))
      heading = paper.labeled(marks, "{sibling.name}’s points")
      for mark in [label, band, heading, paper.beside(marks, :circle, label)] {
        expect color_name(mark.fill) == sticker_colors[at]
      }
    }
  })
}

test "the key explains its boxes and stars, and ends with its footer" {
  for_each_key((_, _, marks) => {
    lines = paper.words_in(marks)
    expect lines.first_items(3) == [
      "Divide It Without Envy: the key",
      "This is the only division that’s free of envy. Read down a column to see every pile through one",
      "sibling’s eyes: the boxed total is their own pile, and no other total in that column beats it.",
    ]

    expect lines.last_items(3) == [
      "* Somebody else values this object more than its owner does. That’s the price of fairness here:",
      "giving each object to whoever values it most would score more in all, but leave someone envious.",
      "The footer",
    ]
  })
}

test "a pupil's key has their name above the table, as written, and it fits" {
  name = each(samples.awkward_names)
  for values in samples.all() {
    house = samples.household_for(values, seed: 0)
    solved = Puzzle.of(values)
    svg = draw(house, solved, "The footer", pupil: name).xml()
    paper.expect_legible(svg)

    plain = paper.words_in(marks_for(house, solved))
    expect paper.words_in(paper.read(svg)) == plain[..3] + ["Name: {name}"] + plain[3..]
  }
}
