// A ready-made puzzle of every size, so that the pages' tests needn't wait for the tuner.
import random
import ./fairness { Points, Values }
import ./household { Household }
import ./puzzle { Puzzle }
import ./things { Thing }
import ./tuner { Family }

// Each paragraph is the puzzle that seed 1 makes, with a line of points for each sibling.
const file: [u8] = embed "samples.txt"

fn read_points(line: Str) -> List<Points> {
  line.words().map(word => Points(word.to_int() else panic("{word} isn't a whole number")))
}

pub fn all() -> List<Values> {
  file.utf8_lossy()
    .split_text("\n\n")
    .map(paragraph => Values { points: paragraph.lines().map(line => read_points(line)) })
}

// Each sibling's points as plain numbers, which is how the slow model takes them.
pub fn plain_points(values: Values) -> List<List<Int>> {
  values.points.map(row => row.map(value => Int(value)))
}

// These are in the siblings' order, as README.md lists them.
pub const sticker_colors: List<Text> = ["red", "blue", "green", "yellow", "purple"]

pub const longest_footer: Str = "Puzzle 18446744073709551615 for 5 siblings and 12 objects"

// Pupils' names that are hard to show: the narrowest, the widest, the tallest, and some that look
// like markup.
pub const awkward_names: List<Text> = [
  "I",
  "W".repeat(30),
  "e\u{301}".repeat(30),
  "李".repeat(30),
  "Z{"\u{301}\u{308}\u{303}".repeat(8)}oe",
  "Zoë O'Neil <Z&Z>",
  `</text>"&amp;"  </svg>`,
]

pub fn household_for(values: Values, seed: u64) -> Household {
  var rng = random.new(seed)
  household.invent(values.siblings(), values.objects(), edit rng)
}

// The shapes that are drawn for the object with this title.
pub fn picture_of(title: Str) -> Text {
  thing = Thing.all.first_where(thing => thing.title == title) else panic("no {title} is known")
  source = thing.picture(0, 0, 64).xml()
  (source.cut('>').1 else panic("no shapes")).trim_suffix("</svg>").trim()
}

test "there's a sample of every size, and each is a puzzle" {
  sizes = Family.all.flat_map(family => {
    List.filled_by(family.most_objects - family.fewest_objects + 1, extra => {
      (family.siblings, Size(family.fewest_objects + extra))
    })
  })

  expect all().map(values => (values.siblings(), values.objects())) == sizes
  for values in all() { expect Puzzle.of(values) succeeds }
}
