// These tests find things in the key by where they are, as a teacher would.
import ./paper { Mark }
import ./samples

fn marks_for(house: Household, solved: Puzzle) -> List<Mark> {
  paper.read(draw(house, solved, "The footer"))
}

test "at every size, the key fits its page and nothing overlaps" (seed: u64) {
  for values in samples.all() {
    paper.expect_legible(marks_for(samples.household_for(values, seed), Puzzle.of(values)))
  }
}
