// Invents the people and the objects that a puzzle is about.
import random { Rng }
import ./things { Thing }

// Each sibling has a sticker color, which is also named for pages printed in black and white.
// `ink` is dark enough to write in, and `tint` is pale enough to write on.
pub table Sticker | color: Str | ink: Str  | tint: Str {
  red             | "#e5393f"  | "#b8262c" | "#fbe3e2"
  blue            | "#2c7be0"  | "#1b5aab" | "#dfeafa"
  green           | "#35a457"  | "#1e7038" | "#dff2e1"
  yellow          | "#f8cb2e"  | "#7d6000" | "#fdf3c8"
  purple          | "#9857d3"  | "#7239a8" | "#eee2f8"
}

// The names for each sticker share an initial, so that no two siblings do.
const names: List<List<Text>> = [
  ["Ada", "Ali", "Amy", "Ari", "Ava"],
  ["Bao", "Bea", "Ben", "Bo", "Bram"],
  ["Cal", "Chen", "Cleo", "Cora", "Cy"],
  ["Dana", "Dev", "Dina", "Dot", "Drew"],
  ["Eli", "Ella", "Emi", "Enzo", "Eva"],
]

pub data Sibling { name: Text, sticker: Sticker }

// The things are in order from the grandest to the humblest.
pub data Household { siblings: List<Sibling>, things: List<Thing> }

pub fn invent(siblings: Size, objects: Size, edit rng: Rng) -> Household {
  require siblings <= Sticker.all.size, objects <= Thing.all.size

  Household {
    siblings: List.filled_by(siblings, at => Sibling {
      name: names[at][rng.below(names[at].size)],
      sticker: Sticker.all[at],
    }),
    things: rng.sample(Thing.all, objects).sorted_by(thing => Int(thing)),
  }
}

test "no two siblings or objects can be mixed up" (seed: u64) {
  var rng = random.new(seed)
  house = invent(5, 12, edit rng)
  expect Set.of(house.siblings.map(sibling => sibling.name[0])).size == 5
  expect Set.of(house.siblings.map(sibling => sibling.sticker)).size == 5
  expect Set.of(house.things.map(thing => Text(thing.title))).size == 12
  expect Set.of(house.things.map(thing => thing.picture(0, 0, 64).xml())).size == 12
}
