// Draws the teacher's marking list: a row for each pupil, with the stickers of their answer.
import markup
import ./class_list { most_pupils }
import ./class_set { Assignment, ClassSet }
import ./fitting { Room }
import ./household { Sticker }
import ./page { Style, inner_width, margin }

const rows_top = 172
const rows_bottom = 1132
const row_height = (rows_bottom - rows_top) / most_pupils
const stripe_color: Str = "#f0eff1"

// The columns leave room for a seed of 20 digits, and for ten stickers that all have stars.
const name_left = margin + 6
const name_width = 210
const level_middle = 284
const number_middle = 384
const pattern_left = 466
const sticker_step = 33
const sticker_radius = 10

pub fn draw(set: ClassSet) -> Html {
  start = set.start
  var body: List<Html> = [
    page.paragraph(page.first_paragraph_top, [
      "Each row has a pupil’s answer: its stickers, in the order of the cards on their sheet.",
      "For a clue, give away one with a * after it: somebody values that object more than its owner does.",
    ]),
    headings(start.objects),
  ]

  for at, given in set.assignments {
    top = rows_top + at * row_height
    if at % 2 == 0 {
      body.push(page.box(margin, top, inner_width, row_height, stripe_color))
    }

    body.push(row(given, top))
  }

  footer = "Class set from seed {start.seed}, for {start.family.siblings} siblings and {start.objects} objects"
  page.document("Divide It Without Envy: marking list", footer, body)
}

fn sticker_middle(object: Int) -> Int { pattern_left + object * sticker_step + sticker_radius }

// Each sticker's column is headed by the number of its card.
fn headings(objects: Size) -> Html {
  baseline = rows_top - 8
  style = Style { size: 13, anchor: :middle, is_bold: true }
  var parts: List<Html> = [
    page.text(name_left, baseline, "Name", Style { ..style, anchor: :start }),
    page.text(level_middle, baseline, "Level", style),
    page.text(number_middle, baseline, "Puzzle", style),
  ]

  for object in 0..objects {
    parts.push(page.text(sticker_middle(object), baseline, "{object + 1}", style))
  }

  Html.join(parts)
}

fn row(given: Assignment, top: Int) -> Html {
  made = given.exercise
  middle = top + row_height / 2
  name_room = Room { across: name_width, top, bottom: top + row_height }
  style = Style { size: 12, anchor: :middle }
  var parts: List<Html> = [
    fitting.text(name_left, middle + 5, given.pupil.name, name_room, Style { size: 15 }),
    page.text(level_middle, middle + 5, "{given.pupil.level}", style),
    page.text(number_middle, middle + 5, "{made.recipe.seed}", style),
  ]

  for object, owner in made.pattern() {
    x = sticker_middle(object)
    parts.push(dot(x, middle, made.house.siblings[owner].sticker))
    if made.puzzle.is_starred(object) {
      parts.push(page.text(x + sticker_radius, middle + 4, "*", Style { size: 18, is_bold: true }))
    }
  }

  "<g class='pupil'>{parts}</g>\n"
}

// The color's initial is for black-and-white printers.
fn dot(x: Int, y: Int, sticker: Sticker) -> Html {
  style = Style { size: 13, color: "#000", anchor: :middle, is_bold: true }
  initial = page.text(x, y + 5, sticker.name[..1].upper_ascii(), style)
  """
    <circle cx="{x}" cy="{y}" r="{sticker_radius}" fill="{sticker.color}"/>{initial}
    """
}
