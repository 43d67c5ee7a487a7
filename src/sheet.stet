// Draws the pupils' sheet. It's given the values but not the answer, so it can't give that away.
import markup
import ./fairness { Values, budget, spends_budget }
import ./fitting { Room }
import ./hint
import ./household { Household, Sibling }
import ./page { Style, inner_width, margin }
import ./solver

// The title takes the rest of its line.
const name_room = Room { across: 320, top: 32, bottom: 92 }
const gap = 10
const tallest_card = 250
const values_height = 48
const sticker_radius = 32
const least_working_room = 80

const grid_bottom = 1128
const grid_row_height = 32
const grid_label_width = 150

data Card { x: Int, y: Int, width: Int, height: Int }

// With a `level`, the sheet has a second hint that gives it.
pub fn draw(
  house: Household,
  values: Values,
  footer: Str,
  level: Int? = none,
  pupil: Str? = none,
) -> Html {
  require house.siblings.size == values.siblings(), house.things.size == values.objects()
  proved require spends_budget(values)
  claim never uses solver.envy_free_divisions

  lines = instructions(values, level)
  legend_middle = page.first_paragraph_top + page.line_height * lines.size + 10
  grid_top = grid_bottom - grid_row_height * (values.siblings() + 1)
  var body: List<Html> = [
    name_line(pupil),
    page.paragraph(page.first_paragraph_top, lines),
    legend(house.siblings, legend_middle),
  ]
  cards_bottom = grid_top - 44
  cards = lay_out_cards(values.objects(), legend_middle + 26, cards_bottom)
  for object, card in cards { body.push(object_card(house, values, object, card)) }

  last_card = cards[cards.size - 1]
  spare_top = last_card.y + last_card.height + gap
  if cards_bottom - spare_top >= least_working_room {
    body.push(working_room(spare_top, cards_bottom))
  }

  body.push(checking_grid(house.siblings, grid_top))
  page.document("Divide It Without Envy", footer, body)
}

fn name_line(pupil: Str?) -> Html {
  if pupil is some(name) {
    return fitting.text(margin + inner_width, 72, "Name: {name}", name_room, Style { anchor: :end })
  }

  page.text(margin + inner_width, 72, "Name: ______________________", Style {
    color: page.faint_ink,
    anchor: :end,
  })
}

fn instructions(values: Values, level: Int?) -> List<Text> {
  proved require spends_budget(values)

  var lines: List<Text> = [
    "These siblings are clearing out the family house. Each has spread {budget} points over the {values.objects()} objects,",
    "to show what each one is worth to them. Give every object to one sibling by putting a sticker on it.",
    "Nobody may envy anybody: by their own points, each sibling’s pile must be worth at least as much",
    "as each other pile. Just one way works, and it isn’t giving each object to whoever values it most.",
    "Hint: everybody will need at least {hint.fair_share(values)} of their own points.",
  ]

  if level is some(stars) { lines.push(second_hint(stars)) }
  lines
}

fn second_hint(level: Int) -> Text {
  if level == 1 {
    "Exactly 1 object goes to a sibling who values it less than somebody else does."
  } else {
    "Exactly {level} objects go to a sibling who values them less than somebody else does."
  }
}

fn legend(siblings: [Sibling], y: Int) -> Html {
  Html.join(List.filled_by(siblings.size, at => {
    sibling = siblings[at]
    page.tag(margin + at * 152, y, sibling, "{sibling.name}: {sibling.sticker.name}")
  }))
}

// Fills even rows of up to four cards, and centers a short last row.
fn lay_out_cards(count: Size, top: Int, bottom: Int) -> List<Card> {
  rows = max(count.ceil_div(4), 2)
  columns = count.ceil_div(rows)
  across = (inner_width + gap) / columns
  down = min((bottom - top + gap) / rows, tallest_card + gap)

  List.filled_by(count, at => {
    row = at / columns
    missing = max((row + 1) * columns - count, 0)
    Card {
      x: margin + at % columns * across + missing * across / 2,
      y: top + row * down,
      width: across - gap,
      height: down - gap,
    }
  })
}

// The object's name, then its picture beside a place for a sticker, then each sibling's points.
fn object_card(house: Household, values: Values, object: Int, card: Card) -> Html {
  thing = house.things[object]
  values_top = card.y + card.height - values_height - 6
  middle = (card.y + 34 + values_top) / 2
  side = min(card.width - 2 * sticker_radius - 24, values_top - card.y - 46)
  space = (card.width - side - 2 * sticker_radius) / 3
  var parts: List<Html> = [
    page.box(card.x, card.y, card.width, card.height, fill: "none", stroke: page.line_color),
    page.text(card.x + card.width / 2, card.y + 28, thing.title, Style {
      size: 18,
      anchor: :middle,
      is_bold: true,
    }),
    thing.picture(card.x + space, middle - side / 2, side),
    sticker_spot(card.x + card.width - space - sticker_radius, middle),
  ]

  step = (card.width - 8) / values.siblings()
  left = card.x + (card.width - step * values.siblings()) / 2
  for at, sibling in house.siblings {
    parts.push(points_chip(left + at * step, values_top, step, sibling, values.points[at][object]))
  }

  "<g class='object'>{parts}</g>\n"
}

fn sticker_spot(x: Int, y: Int) -> Html {
  """
    <circle cx="{x}" cy="{y}" r="{sticker_radius}" fill="none" stroke="{page.faint_ink}" stroke-dasharray="4 5"/>
    """
}

fn points_chip(x: Int, y: Int, width: Int, sibling: Sibling, points: Int) -> Html {
  style = Style { color: sibling.sticker.ink, anchor: :middle }
  Html.join([
    page.box(x + 1, y, width - 2, values_height, sibling.sticker.tint),
    page.text(x + width / 2, y + 16, sibling.name, Style { ..style, size: min(width / 3, 13) }),
    page.text(x + width / 2, y + 40, "{points}", Style { ..style, size: 21, is_bold: true }),
  ])
}

fn working_room(top: Int, bottom: Int) -> Html {
  Html.join([
    page.box(margin, top, inner_width, bottom - top, fill: "none", stroke: page.line_color),
    page.text(margin + 12, top + 22, "Room for working", Style { size: 13, color: page.faint_ink }),
  ])
}

// An empty table of piles by siblings, laid out like the key's.
fn checking_grid(siblings: [Sibling], top: Int) -> Html {
  advice = "Check your answer: add up each pile by each sibling’s points. Nothing may beat the shaded box in its column."
  var parts: List<Html> = [page.text(margin, top - 10, advice, Style { size: 13 })]
  step = (inner_width - grid_label_width) / siblings.size
  for at, sibling in siblings {
    x = margin + grid_label_width + at * step
    parts.push(page.judge_heading(x + step / 2, top + 22, step, sibling))
    parts.push(
      page.tag(margin, top + (at + 1) * grid_row_height + 15, sibling, "{sibling.name}’s pile")
    )
    for owner in 0..siblings.size {
      fill = if owner == at { sibling.sticker.tint } else { "none" }
      y = top + (owner + 1) * grid_row_height
      parts.push(page.box(x + 2, y, step - 4, grid_row_height - 3, fill, page.line_color))
    }
  }

  Html.join(parts)
}
