// These tests find things on the sheet by where they are, as a pupil would.
import ./paper { Mark }
import ./samples

fn marks_for(house: Household, values: Values) -> List<Mark> {
  paper.read(draw(house, values, "The footer"))
}

test "at every size, the sheet fits its page and nothing overlaps" (seed: u64) {
  for values in samples.all() {
    paper.expect_legible(marks_for(samples.household_for(values, seed), values))
  }
}
