// Makes the puzzle that a seed stands for, and the footer that says how to make it again.
import random
import ./household { Household }
import ./puzzle { Puzzle }
import ./tuner { Family }

// Everything that decides which puzzle is made.
pub data Recipe { family: Family, objects: Size, seed: u64 } where family.can_share(objects)

// A puzzle with its people and objects. Only this module can make one, so its recipe is its own.
pub type Exercise {
  pub readonly recipe: Recipe,
  pub readonly house: Household,
  pub readonly puzzle: Puzzle,
}

pub fn Recipe.make(self) -> Exercise {
  claim result.recipe == self

  var rng = random.new(@seed)
  house = household.invent(@family.siblings, @objects, edit rng)
  puzzle = tuner.invent(@family, @objects, edit rng)
  Exercise { recipe: self, house, puzzle }
}

pub fn Recipe.footer(self) -> Text {
  "Puzzle {@seed} for {@family.siblings} siblings and {@objects} objects"
}

// The whole recipe goes in a file's name, so that one puzzle's page never replaces another's.
pub fn Recipe.file_tag(self) -> Text { "{@family.siblings}x{@objects}-{@seed}" }
