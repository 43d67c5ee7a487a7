// An A4 page of SVG, measured in quarters of a millimeter, and the parts that the sheet, the key
// and the marking list are drawn with.
import markup
import ./household { Sibling }

pub const width = 840
pub const height = 1188
pub const margin = 44
pub const inner_width = width - 2 * margin
pub const line_height = 22

// The baseline of the first line under the title.
pub const first_paragraph_top = 108

pub const ink: Str = "#2b2630"
pub const faint_ink: Str = "#6b6672"
pub const line_color: Str = "#c4bfc9"

// Without this, a browser would shrink the page to add margins, or split it over other paper. In an
// SVG a style is read as markup, so keep it fixed text, with no < or &.
const print_style: Html = "<style>@page \{ size: 210mm 297mm; margin: 0 }</style>"

// The same rule without its tags, for a file that holds several pages.
pub const print_rule: Text = print_style.text().trim_prefix("<style>").trim_suffix("</style>")

pub type Anchor = start | middle | end

pub data Style { size: Int = 16, color: Str = ink, anchor: Anchor = :start, is_bold: Bool = false }

// `y` is the baseline. With a `length`, the words are stretched or squeezed to just that width, and
// keep all of their spaces.
pub fn text(x: Int, y: Int, words: Str, style: Style = Style {}, length: Int? = none) -> Html {
  weight = if style.is_bold { 700 } else { 400 }

  // An attribute is left out if it's none.
  adjust: Literal? = if length is none { none } else { "spacingAndGlyphs" }
  space: Literal? = if length is none { none } else { "preserve" }
  """
    <text x="{x}" y="{y}" font-size="{style.size}" font-weight="{weight}" fill="{style.color}" text-anchor="{style.anchor}" textLength="{length}" lengthAdjust="{adjust}" xml:space="{space}">{words}</text>

    """
}

pub fn paragraph(y: Int, lines: [Text]) -> Html {
  style = Style { size: 15 }
  Html.join(List.filled_by(lines.size, at => text(margin, y + line_height * at, lines[at], style)))
}

pub fn box(x: Int, y: Int, across: Int, down: Int, fill: Str, stroke: Str = "none") -> Html {
  """
    <rect x="{x}" y="{y}" width="{across}" height="{down}" rx="6" fill="{fill}" stroke="{stroke}" stroke-width="1.5"/>

    """
}

// A dot in the sibling's color with words beside it, both centered on the line `y`.
pub fn tag(x: Int, y: Int, sibling: Sibling, words: Str) -> Html {
  label = text(x + 26, y + 6, words, Style { color: sibling.sticker.ink, is_bold: true })
  """
    <circle cx="{x + 10}" cy="{y}" r="10" fill="{sibling.sticker.color}"/>{label}
    """
}

// Heads a column of values that are all by this sibling's points.
pub fn judge_heading(x: Int, y: Int, column_width: Int, sibling: Sibling) -> Html {
  size = min(column_width / 8, 15)  // In a wide font, the longest heading is nearly 8 ems across.
  style = Style { size, color: sibling.sticker.ink, anchor: :middle, is_bold: true }
  text(x, y, "{sibling.name}’s points", style)
}

// `footer` says which puzzle this is, so that a sheet can be matched with its key.
pub fn document(title: Str, footer: Str, body: [Html]) -> Html {
  heading = text(margin, 72, title, Style { size: 32, is_bold: true })
  small_print = text(margin, height - 34, footer, Style { size: 12, color: faint_ink })
  """
    <svg xmlns="http://www.w3.org/2000/svg" width="210mm" height="297mm" viewBox="0 0 {width} {height}" font-family="Helvetica, Arial, sans-serif">
    <title>{title}</title>
    {print_style}
    <rect width="{width}" height="{height}" fill="#fff"/>
    {heading}{Html.join(body)}{small_print}</svg>

    """
}
