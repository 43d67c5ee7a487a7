// Reads a page as it would look on paper: what's drawn, where, and in what color. It calls none of
// the program's code, and panics at any SVG whose effect it doesn't know.

// This is measured in quarters of a millimeter, from the page's top left corner.
pub data Area { left: Int, top: Int, right: Int, bottom: Int }

pub fn Area.contains(self, other: Area) -> Bool {
  @left <= other.left and other.right <= @right and @top <= other.top and other.bottom <= @bottom
}

pub fn Area.overlaps(self, other: Area) -> Bool {
  @left < other.right and other.left < @right and @top < other.bottom and other.top < @bottom
}

// Whether this reaches across the line through the other's middle.
pub fn Area.is_level_with(self, other: Area) -> Bool {
  @top <= (other.top + other.bottom) / 2 <= @bottom
}

// Rounding may leave the two middles a unit apart.
pub fn Area.is_centered_under(self, other: Area) -> Bool {
  other.bottom <= @top and ((@left + @right) - (other.left + other.right)).abs() <= 2
}

pub type Kind = words | box | circle | picture

// `content` is the words, or the source of a picture's shapes. `reach` is how far its ink could go,
// which for a pupil's name is beyond the `area` of its letters.
pub data Mark { kind: Kind, area: Area, reach: Area, fill: Text, stroke: Text, content: Text = "" }

// The pages ask for Helvetica or Arial, which are equally wide. On Linux, a browser that has
// neither usually falls back to DejaVu Sans, which is much wider.
pub type Font = helvetica | dejavu

// Returns the marks in the order that they're painted.
pub fn read(svg: Str, font: Font = :helvetica) -> List<Mark> {
  (root, after_root) = next_tag(svg)
  expect root.get("width") == "210mm" and root.get("height") == "297mm"
  expect root.get("viewBox") == "0 0 840 1188"
  expect root.get("font-family") == "Helvetica, Arial, sans-serif"

  // The first rectangle is the paper.
  (head, some(body)) = after_root.cut_text(`fill="#fff"/>`) else panic("no paper")

  // These measurements only hold in print if the page asks for paper of its own size, with no
  // margin. Otherwise a browser shrinks it, or splits it in two.
  expect print_settings(head)
    == Map.of_pairs([("size", "{root.get("width")} {root.get("height")}"), ("margin", "0")])

  var marks = List<Mark>(), rest = body, frame = whole_page
  while rest.trim() != "</svg>" {
    (tag, after) = next_tag(rest)
    rest = after
    match tag.name[..] {
      "g" | "/g" => {}
      "rect" => marks.push(tag.mark(:box, tag.rectangle()))
      "circle" => marks.push(tag.mark(:circle, tag.square_around_circle()))
      "text" => {
        (source, after_words) = cut_at(after, "</text>")
        words = tag.shown(source)
        var mark = tag.mark(:words, tag.area_of(words, font), words)

        // Words that need a width come from outside, so they may have any number of accents.
        if tag.attributes.has("textLength") { mark.reach = frame }
        expect frame.contains(mark.area)
        marks.push(mark)
        rest = after_words
      }
      "svg" if tag.get("overflow") == "hidden" => {
        // A frame cuts off what's outside it. With this view, it moves and scales nothing.
        expect tag.get("viewBox")
          == ["x", "y", "width", "height"].map(side => tag.get(side)).join(" ")
        frame = tag.rectangle()
      }
      "/svg" => frame = whole_page
      "svg" => {
        expect tag.get("viewBox") == "0 0 64 64"
        (shapes, after_shapes) = cut_at(after, "</svg>")
        marks.push(tag.mark(:picture, tag.rectangle(), shapes.trim()))
        rest = after_shapes
      }
      else => panic("can't read a {tag.name}")
    }
  }

  marks
}

// What the style sheet asks of the printer, which is all that it may do.
fn print_settings(head: Str) -> Map<Text, Text> {
  after = head.cut_text("<style>").1 else return Map()
  rule = cut_at(after, "</style>").0.strip_prefix("@page \{") else panic("can't read that style")
  Map.of(rule.trim_suffix("}").split(';').list(), setting => {
    (name, value) = cut_at(setting, ":")
    (Text(name.trim()), Text(value.trim()))
  })
}

data Tag { name: Text, attributes: Map<Text, Text> }

const known_attributes: Str = """
  class cx cy fill font-family font-size font-weight height lengthAdjust overflow r rx stroke
  stroke-dasharray stroke-linecap stroke-linejoin stroke-width text-anchor textLength viewBox width
  x xml:space xmlns y
  """

fn cut_at(source: Str, end: Str) -> (Str, Str) {
  (before, some(after)) = source.cut_text(end) else panic("{end} is missing")
  (before, after)
}

fn next_tag(source: Str) -> (Tag, Str) {
  (inside, rest) = cut_at(source.trim_start().strip_prefix("<") else panic("stray words"), ">")
  (name, listed) = inside.cut(' ')
  var attributes = Map<Text, Text>()
  for pair in (listed else "").replace("'", `"`).split('"').list().chunks(2) {
    [label, value] = pair else continue
    attribute = label.trim().trim_suffix("=")
    if not known_attributes.words().has(attribute) { panic("can't read {attribute}") }
    attributes[attribute] = value
  }

  (Tag { name, attributes }, rest)
}

fn Tag.get(self, attribute: Str) -> Text { @attributes.get(attribute) else "none" }
fn Tag.number(self, attribute: Str) -> Int { @get(attribute).to_int() else panic("no {attribute}") }

fn Tag.mark(self, kind: Kind, area: Area, content: Str = "") -> Mark {
  Mark { kind, area, reach: area, fill: @get("fill"), stroke: @get("stroke"), content }
}

fn Tag.rectangle(self) -> Area {
  (left, top) = (@number("x"), @number("y"))
  Area { left, top, right: left + @number("width"), bottom: top + @number("height") }
}

fn Tag.square_around_circle(self) -> Area {
  (x, y, radius) = (@number("cx"), @number("cy"), @number("r"))
  Area { left: x - radius, top: y - radius, right: x + radius, bottom: y + radius }
}

const escapes: List<(Text, Text)> = [
  ("&lt;", "<"),
  ("&gt;", ">"),
  ("&quot;", "\""),
  ("&#39;", "'"),
  ("&amp;", "&"),
]

// The words that a browser shows for a text element's source.
fn Tag.shown(self, source: Str) -> Text {
  expect not source.contains("<")
  var words = if @get("xml:space") == "preserve" {
    Text(source)
  } else {
    source.words().list().join(" ")
  }

  for (escape, meaning) in escapes { words = words.replace(escape, meaning) }
  words
}

// How wide ASCII words are when they're neither stretched nor squeezed.
pub fn natural_width(words: Str, size: Int, font: Font, is_bold: Bool) -> Int {
  widths = widths_in(font, is_bold)

  // A curly apostrophe is no wider than a comma.
  (words.replace("’", ",").bytes.sum(byte => widths[Int(byte) - 32]) * size).ceil_div(1000)
}

fn Tag.area_of(self, words: Str, font: Font) -> Area {
  size = @number("font-size")
  width = if @attributes.has("textLength") {
    expect @get("lengthAdjust") == "spacingAndGlyphs"  // Otherwise letters could overlap.
    @number("textLength")
  } else {
    natural_width(words, size, font, is_bold: @number("font-weight") >= 700)
  }

  left = @number("x") - match @get("text-anchor")[..] {
    "start" => 0
    "middle" => width / 2
    "end" => width
    else => panic("can't read that anchor")
  }

  baseline = @number("y")
  Area { left, top: baseline - size * 3 / 4, right: left + width, bottom: baseline + size / 4 }
}

// The widths of the printable ASCII characters, at a font size of 1,000.
table widths_in(font: Font, is_bold: Bool) -> List<Int> {
  :helvetica | false => helvetica_widths
  :helvetica | true  => helvetica_bold_widths
  :dejavu    | false => dejavu_widths
  :dejavu    | true  => dejavu_bold_widths
}

const helvetica_widths: List<Int> = [
  278, 278, 355, 556, 556, 889, 667, 191, 333, 333, 389, 584, 278, 333, 278, 278, 556, 556, 556,
  556, 556, 556, 556, 556, 556, 556, 278, 278, 584, 584, 584, 556, 1015, 667, 667, 722, 722, 667,
  611, 778, 722, 278, 500, 667, 556, 833, 722, 778, 667, 778, 722, 667, 611, 722, 667, 944, 667,
  667, 611, 278, 278, 278, 469, 556, 333, 556, 556, 500, 556, 556, 278, 556, 556, 222, 222, 500,
  222, 833, 556, 556, 556, 556, 333, 500, 278, 556, 500, 722, 500, 500, 500, 334, 260, 334, 584,
]

const helvetica_bold_widths: List<Int> = [
  278, 333, 474, 556, 556, 889, 722, 238, 333, 333, 389, 584, 278, 333, 278, 278, 556, 556, 556,
  556, 556, 556, 556, 556, 556, 556, 333, 333, 584, 584, 584, 611, 975, 722, 722, 722, 722, 667,
  611, 778, 722, 278, 556, 722, 611, 833, 722, 778, 667, 778, 722, 667, 611, 722, 667, 944, 667,
  667, 611, 333, 278, 333, 584, 556, 333, 556, 611, 556, 611, 556, 333, 611, 611, 278, 278, 556,
  278, 889, 611, 611, 611, 611, 389, 556, 333, 611, 556, 778, 556, 556, 500, 389, 280, 389, 584,
]

const dejavu_widths: List<Int> = [
  318, 401, 460, 838, 636, 950, 780, 275, 390, 390, 500, 838, 318, 361, 318, 337, 636, 636, 636,
  636, 636, 636, 636, 636, 636, 636, 337, 337, 838, 838, 838, 531, 1000, 684, 686, 698, 770, 632,
  575, 775, 752, 295, 295, 656, 557, 863, 748, 787, 603, 787, 695, 635, 611, 732, 684, 989, 685,
  611, 685, 390, 337, 390, 838, 500, 500, 613, 635, 550, 635, 615, 352, 635, 634, 278, 278, 579,
  278, 974, 634, 612, 635, 635, 411, 521, 392, 634, 592, 818, 592, 592, 525, 636, 337, 636, 838,
]

const dejavu_bold_widths: List<Int> = [
  348, 456, 521, 838, 696, 1002, 872, 306, 457, 457, 523, 838, 380, 415, 380, 365, 696, 696, 696,
  696, 696, 696, 696, 696, 696, 696, 400, 400, 838, 838, 838, 580, 1000, 774, 762, 734, 830, 683,
  683, 821, 837, 372, 372, 775, 637, 995, 837, 850, 733, 850, 770, 720, 682, 812, 774, 1103, 771,
  724, 725, 457, 365, 457, 838, 500, 500, 675, 716, 593, 716, 678, 435, 716, 712, 343, 343, 665,
  343, 1042, 712, 687, 716, 716, 493, 595, 478, 712, 652, 924, 645, 652, 582, 712, 365, 712, 838,
]

// The red, green and blue in "#rgb" or "#rrggbb", from 0 to 255.
fn channels(color: Str) -> List<Int> {
  color[1..].bytes.chunks(color.size / 3).map(digits => {
    value = digits.parse_digits(16) else panic("{color} isn't a color")
    if digits.size == 1 { value * 17 } else { value }
  })
}

fn brightness(color: Str) -> Int { channels(color).sum() / 3 }

// What anybody would call a color, going by its hue.
pub fn color_name(color: Str) -> Str {
  if color == "none" { return "none" }
  [red, green, blue] = channels(color) else panic("{color} isn't a color")
  strongest = max(red, max(green, blue))
  range = strongest - min(red, min(green, blue))
  if range < 16 {
    return if strongest == 255 { "white" } else { "gray" }
  }

  hue = if strongest == red {
    60 * (green - blue) / range
  } else if strongest == green {
    120 + 60 * (blue - red) / range
  } else {
    240 + 60 * (red - green) / range
  }

  name_of_hue(hue.floor_mod(360))
}

table name_of_hue(degrees: Int) -> Str {
  0..=15 or 345..=359 => "red"
  40..=65             => "yellow"
  90..=160            => "green"
  200..=240           => "blue"
  260..=300           => "purple"
  else                => "hard to name"
}

// The marks of one kind in an area, from the top down and then from left to right.
pub fn find(marks: [Mark], kind: Kind, area: Area = printable) -> List<Mark> {
  marks
    .filter(mark => mark.kind == kind and area.contains(mark.area))
    .sorted_by(mark => (mark.area.top, mark.area.left))
}

pub fn words_in(marks: [Mark], area: Area = printable) -> List<Text> {
  find(marks, :words, area).map(mark => mark.content)
}

pub fn only(marks: [Mark]) -> Mark {
  expect marks.size == 1
  marks[0]
}

pub fn labeled(marks: [Mark], words: Str) -> Mark {
  only(marks.filter(mark => mark.kind is :words and mark.content == words))
}

// The nearest mark of this kind that's level with the label, and to its left.
pub fn beside(marks: [Mark], kind: Kind, label: Mark) -> Mark {
  find(marks, kind)
      .filter(mark => mark.area.is_level_with(label.area) and mark.area.right <= label.area.left)
      .max_by(mark => mark.area.right)
    else panic("no {kind} is beside {label.content}")
}

// The marks of this kind that are in a table's cell.
pub fn in_cell(marks: [Mark], kind: Kind, row_label: Mark, heading: Mark) -> List<Mark> {
  find(marks, kind).filter(mark => {
    mark.area.is_level_with(row_label.area) and mark.area.is_centered_under(heading.area)
  })
}

const whole_page = Area { left: 0, top: 0, right: 840, bottom: 1188 }

// Printers can't reach the edge, so this leaves 7 mm all around.
const printable = Area { left: 28, top: 28, right: 812, bottom: 1160 }

// In each font, everything is on the paper and big enough to see, and nothing runs into anything
// else or hides it.
pub fn expect_legible(svg: Str) {
  for font in Font.all { expect_marks_legible(read(svg, font)) }
}

fn expect_marks_legible(marks: [Mark]) {
  for at, mark in marks {
    expect printable.contains(mark.reach)

    // A letter by itself may be as thin as an I, and may be written on a colored dot.
    is_letter = mark.kind is :words and mark.content.size == 1 and mark.content[0].is_letter()
    least = if mark.kind is :words { 6 } else { 20 }
    expect mark.area.bottom - mark.area.top >= least
    expect is_letter or mark.area.right - mark.area.left >= least

    var background: Str = "#fff"
    for earlier in marks[..at] {
      if not earlier.reach.overlaps(mark.reach) { continue }
      is_on_dot = is_letter and earlier.kind == :circle and earlier.fill != "none"
      expect (earlier.kind == :box or is_on_dot) and earlier.area.contains(mark.reach)
      if earlier.fill != "none" { background = earlier.fill }
    }

    if mark.kind is :words { expect brightness(background) - brightness(mark.fill) >= 100 }
  }
}
