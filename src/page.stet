// What the sheet and the key share: an A4 page, measured in quarters of a millimeter.
import markup
import unicode
import ./household { Sibling }

pub const width = 840
pub const height = 1188
pub const margin = 44
pub const inner_width = width - 2 * margin
pub const line_height = 22

pub const ink: Str = "#2b2630"
pub const faint_ink: Str = "#6b6672"
pub const line_color: Str = "#c4bfc9"

// Without this, a browser would shrink the page to add margins, or split it over other paper. In an
// SVG a style is read as markup, so keep it fixed text, with no < or &.
const print_style: Html = "<style>@page \{ size: 210mm 297mm; margin: 0 }</style>"

pub type Anchor = start | middle | end

pub data Style { size: Int = 16, color: Str = ink, anchor: Anchor = :start, is_bold: Bool = false }

// `y` is the baseline.
pub fn text(x: Int, y: Int, words: Str, style: Style = Style {}) -> Html {
  weight = if style.is_bold { 700 } else { 400 }
  """
    <text x="{x}" y="{y}" font-size="{style.size}" font-weight="{weight}" fill="{style.color}" text-anchor="{style.anchor}">{words}</text>

    """
}

// The space that's kept for some words: `across` units wide, and from `top` down to `bottom`.
pub data Room { across: Int, top: Int, bottom: Int }

// A letter such as j or Ĩ may reach a little way past the end of its word.
const overhang = 6

// Sets words that may be in any script, such as a pupil's name, in their room. Their real size
// depends on the reader's fonts, so the browser is told what width to give them, and to cut off
// any accents that are stacked too high or too low.
pub fn fitted_text(x: Int, y: Int, words: Str, room: Room, style: Style = Style {}) -> Html {
  require not words.is_empty()

  shown = with_controls_replaced(words)
  natural = unicode.graphemes(shown).map(letter => likely_width(letter)).sum()
  size = (room.across * 1000 / natural).clamp(style.size * 3 / 4, style.size)
  length = min((natural * size).ceil_div(1000), room.across)
  weight = if style.is_bold { 700 } else { 400 }

  left = x - overhang - match style.anchor {
    :start => 0
    :middle => room.across / 2
    :end => room.across
  }

  (across, down) = (room.across + 2 * overhang, room.bottom - room.top)
  """
    <svg x="{left}" y="{room.top}" width="{across}" height="{down}" viewBox="{left} {room.top} {across} {down}" overflow="hidden">
    <text x="{x}" y="{y}" font-size="{size}" font-weight="{weight}" fill="{style.color}" text-anchor="{style.anchor}" textLength="{length}" lengthAdjust="spacingAndGlyphs" xml:space="preserve">{shown}</text>
    </svg>

    """
}

// A browser would draw a control character as an empty box, or as a space. A tab is meant as one.
fn with_controls_replaced(words: Str) -> Text {
  unicode
    .split_where(words, char => unicode.category(char) is :control and char != '\t')
    .join("\u{fffd}")
}

// Roughly how wide Helvetica sets a letter, in thousandths of the font's size. A poor guess only
// stretches or squeezes it.
fn likely_width(letter: Str) -> Int {
  unaccented = unicode.nfd(letter).char_list()[0]
  match unaccented {
    'i' | 'j' | 'l' | '\'' | '’' => 220
    ' ' | '.' | ',' | ':' | 'f' | 't' | 'I' => 280
    'r' | '-' | '(' | ')' => 330
    'w' => 720
    'm' | 'M' => 830
    'W' => 940
    else => if unicode.is_upper(unaccented) {
      690
    } else {
      540 * max(unicode.display_width(letter), 1)
    }
  }
}

pub fn paragraph(y: Int, lines: [Text]) -> Html {
  style = Style { size: 15 }
  Html.join(List.filled_by(lines.size, at => text(margin, y + line_height * at, lines[at], style)))
}

pub fn box(x: Int, y: Int, across: Int, down: Int, fill: Str, stroke: Str = "none") -> Html {
  """
    <rect x="{x}" y="{y}" width="{across}" height="{down}" rx="6" fill="{fill}" stroke="{stroke}" stroke-width="1.5"/>

    """
}

// A dot in the sibling's color with words beside it, both centered on the line `y`.
pub fn tag(x: Int, y: Int, sibling: Sibling, words: Str) -> Html {
  label = text(x + 26, y + 6, words, Style { color: sibling.sticker.ink, is_bold: true })
  """
    <circle cx="{x + 10}" cy="{y}" r="10" fill="{sibling.sticker.color}"/>{label}
    """
}

// Heads a column of values that are all by this sibling's points.
pub fn judge_heading(x: Int, y: Int, column_width: Int, sibling: Sibling) -> Html {
  size = min(column_width / 8, 15)  // In a wide font, the longest heading is nearly 8 ems across.
  style = Style { size, color: sibling.sticker.ink, anchor: :middle, is_bold: true }
  text(x, y, "{sibling.name}’s points", style)
}

// `footer` says which puzzle this is, so that a sheet can be matched with its key.
pub fn document(title: Str, footer: Str, body: [Html]) -> Html {
  heading = text(margin, 72, title, Style { size: 32, is_bold: true })
  small_print = text(margin, height - 34, footer, Style { size: 12, color: faint_ink })
  """
    <svg xmlns="http://www.w3.org/2000/svg" width="210mm" height="297mm" viewBox="0 0 {width} {height}" font-family="Helvetica, Arial, sans-serif">
    <title>{title}</title>
    {print_style}
    <rect width="{width}" height="{height}" fill="#fff"/>
    {heading}{Html.join(body)}{small_print}</svg>

    """
}

// A break comes before each page but the first, since one after the last would add a blank page.
const booklet_style: Html = """
  <style>
  @page \{ size: 210mm 297mm; margin: 0 }
  body \{ margin: 0 }
  body > svg \{ display: block }
  body > svg + svg \{ break-before: page }
  </style>
  """

// An HTML file that prints each of these documents on a page of its own.
pub fn booklet(title: Str, pages: [Html]) -> Html {
  """
    <!doctype html>
    <html lang="en">
    <head>
    <meta charset="utf-8">
    <title>{title}</title>
    {booklet_style}
    </head>
    <body>
    {Html.join(pages)}</body>
    </html>

    """
}
