// Draws the teacher's key: every pile of the answer, as each sibling would value it.
import markup
import ./fitting { Room }
import ./household { Household }
import ./page { Style, inner_width, margin }
import ./puzzle { Puzzle }

const name_room = Room { across: inner_width, top: 136, bottom: 178 }
const table_top = 204
const table_bottom = 1076
const label_width = 200
const total_height = 42
const tallest_row = 84
const gap = 12

// The table has a column for each sibling, and a row for each object.
data Grid { column_width: Int, row_height: Int }

fn Grid.column_middle(self, judge: Int) -> Int {
  margin + label_width + judge * @column_width + @column_width / 2
}

pub fn draw(house: Household, solved: Puzzle, footer: Str, pupil: Str? = none) -> Html {
  require house.siblings.size == solved.values.siblings()
  require house.things.size == solved.values.objects()

  siblings = house.siblings.size
  room = table_bottom - table_top - siblings * (total_height + gap)
  grid = Grid {
    column_width: (inner_width - label_width) / siblings,
    row_height: min(room / house.things.size, tallest_row),
  }

  var body: List<Html> = [
    page.paragraph(page.first_paragraph_top, [
      "This is the only division that’s free of envy. Read down a column to see every pile through one",
      "sibling’s eyes: the boxed total is their own pile, and no other total in that column beats it.",
    ]),
  ]

  if pupil is some(name) {
    body.push(fitting.text(margin, 162, "Name: {name}", name_room))
  }

  var top = table_top
  for at, sibling in house.siblings {
    body.push(
      page.judge_heading(grid.column_middle(at), table_top - 12, grid.column_width, sibling)
    )
    body.push(pile(house, solved, at, grid, top))
    top += total_height + solved.answer.count(owner => owner == at) * grid.row_height + gap
  }

  body.push(page.paragraph(top + 22, [
    "* Somebody else values this object more than its owner does. That’s the price of fairness here:",
    "giving each object to whoever values it most would score more in all, but leave someone envious.",
  ]))

  page.document("Divide It Without Envy: the key", footer, body)
}

// A band with the pile's totals, above a row for each object in it.
fn pile(house: Household, solved: Puzzle, owner: Int, grid: Grid, top: Int) -> Html {
  var parts: List<Html> = [totals_band(house, solved, owner, grid, top)]
  var row_top = top + total_height
  for object, holder in solved.answer {
    if holder != owner { continue }
    parts.push(object_row(house, solved, object, grid, row_top))
    row_top += grid.row_height
  }

  "<g class='pile'>{parts}</g>\n"
}

fn totals_band(house: Household, solved: Puzzle, owner: Int, grid: Grid, top: Int) -> Html {
  sibling = house.siblings[owner]
  var parts: List<Html> = [
    page.box(margin, top, inner_width, total_height, sibling.sticker.tint),
    page.box(
      grid.column_middle(owner) - 32,
      top + 4,
      64,
      total_height - 8,
      "#fff",
      sibling.sticker.ink,
    ),
    page.tag(margin + 12, top + total_height / 2, sibling, "{sibling.name}’s pile"),
  ]

  for judge in 0..house.siblings.size {
    total = solved.values.pile_worth(solved.answer, judge, owner)
    style = Style { size: 22, anchor: :middle, is_bold: true }
    parts.push(page.text(grid.column_middle(judge), top + 29, "{total}", style))
  }

  Html.join(parts)
}

fn object_row(house: Household, solved: Puzzle, object: Int, grid: Grid, top: Int) -> Html {
  thing = house.things[object]
  side = grid.row_height - 8
  baseline = top + grid.row_height / 2 + 8
  mark = if solved.is_starred(object) { " *" } else { "" }
  var parts: List<Html> = [
    thing.picture(margin + 12, top + 6, side),
    page.text(margin + side + 24, baseline, "{thing.title}{mark}"),
  ]

  for judge, points in solved.values.points {
    style = Style { size: 17, color: page.faint_ink, anchor: :middle }
    parts.push(page.text(grid.column_middle(judge), baseline, "{points[object]}", style))
  }

  Html.join(parts)
}
