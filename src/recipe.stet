// Makes the puzzle that a seed stands for, and the footer that says how to make it again.
import random
import ./household { Household }
import ./puzzle { Puzzle }
import ./tuner { Family }

// Everything that decides which puzzle is made.
pub data Recipe { family: Family, objects: Size, seed: u64 } where family.can_share(objects)

// A puzzle with its people and objects. Only this module can make one, so its recipe is its own.
pub type Exercise {
  pub readonly recipe: Recipe,
  pub readonly house: Household,
  pub readonly puzzle: Puzzle,
}
  // The recipe is enough to make the same people, objects and puzzle again.
  claim invent(@recipe) == (@house, @puzzle)

// The color of sticker for each of a sheet's cards, as its sibling's number.
pub type Pattern = List<Int>

// A sibling's sticker color depends only on their number, and the cards are in the objects' order.
// So two puzzles have the same pattern just when they have the same answer.
pub fn Exercise.pattern(self) -> Pattern {
  claim result == @puzzle.answer

  @puzzle.answer
}

pub fn Recipe.make(self) -> Exercise {
  claim result.recipe == self

  (house, puzzle) = invent(self)
  Exercise { recipe: self, house, puzzle }
}

fn invent(recipe: Recipe) -> (Household, Puzzle) {
  Recipe { family, objects, seed } = recipe
  var rng = random.new(seed)
  house = household.invent(family.siblings, objects, edit rng)
  (house, tuner.invent(family, objects, edit rng))
}

pub spec fn Recipe.is_same_size(self, other: Recipe) -> Bool {
  @family == other.family and @objects == other.objects
}

pub fn Recipe.footer(self) -> Text {
  "Puzzle {@seed} for {@family.siblings} siblings and {@objects} objects"
}

// The whole recipe goes in a file's name, so that one puzzle's page never replaces another's.
pub fn Recipe.file_tag(self) -> Text { "{@family.siblings}x{@objects}-{@seed}" }

// So a footer, which gives the whole recipe, is enough to make its puzzle again.
pub proof fn a_recipe_makes_one_puzzle(first: Exercise, second: Exercise) {
  claim if first.recipe == second.recipe {
    first.house == second.house and first.puzzle == second.puzzle
  }
}
