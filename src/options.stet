// Declares the command line, and checks what it asks for.
import cli
import ./candidates { Level }
import ./recipe { Recipe }
import ./refusal { Refusal }
import ./tuner { Family }

// Invents a sharing puzzle with just one envy-free division, and saves its sheet and its key as SVG
// files in FOLDER. With --class, it saves a whole class's sheets, keys and marking list.
pub data Options {
  folder: cli.File,
  siblings: Int = 3,  // how many siblings, from 2 to 5
  // how many objects: 3-8 for two siblings, 5-10 for three, 7-12 for four, 10-12 for five
  objects: Int?,
  seed: u64?,  // the number in a puzzle's footer, to make it again
  // from 1 to 4: find a puzzle whose key stars this many objects (ten objects at most)
  level: Level?,
  // a list of up to 40 pupils, with a line such as "Ann" or "Ann, 2" for each (ten objects at
  // most). End a line as in "Ann, puzzle 42" for that pupil to keep the puzzle with that number.
  class: cli.File?,
}

pub Options is cli.Cli { folder as "FOLDER" }

// What the options ask for, once they're checked. `start` has the run's size and its first seed.
pub data Request { start: Recipe, level: Level?, is_objects_given: Bool }

// A fresh seed is short enough to copy from a printed page.
const fresh_seeds = 1_000_000

pub fn Options.request(self) -> Request {
  family =
    Family.all.first_where(family => family.siblings == @siblings) else fail Refusal.bad_siblings

  is_search = @level is not none or @class is not none
  most = if is_search {
    min(family.most_objects, candidates.most_objects)
  } else {
    family.most_objects
  }

  objects = @objects else min(family.usual_objects, most)
  if not family.fewest_objects <= objects <= most { fail Refusal.bad_objects(family, most) }

  Request {
    start: Recipe { family, objects, seed: @seed else u64(Random.below(fresh_seeds)) },
    level: @level,
    is_objects_given: @objects is not none,
  }
}

// Whether a pupil's puzzle number can be taken to mean a puzzle of the run's size. Where a class's
// default size isn't a single puzzle's, they could be holding either.
pub fn Request.is_size_known(self) -> Bool {
  @is_objects_given or @start.objects == @start.family.usual_objects
}
