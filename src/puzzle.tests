import ./fairness { Points }
import ./model
import ./samples

fn answer_for(take points: List<List<Points>>) -> List<Int> { Puzzle.of(Values { points }).answer }

test "accepts values whose only solution has a starred object" {
  expect answer_for([[60, 30, 10], [45, 25, 30]]) == [0, 1, 1]
}

// But for their totals, each of these would be accepted.
test "rejects values unless every sibling has spread exactly 100 points" {
  expect answer_for([[60, 30, 9], [45, 25, 30]]) fails :wrong_total
  expect answer_for([[60, 30, 10], [45, 25, 31]]) fails :wrong_total
  expect answer_for([[60, 30, 9], [45, 25, 31]]) fails :wrong_total
}

test "rejects values with no solution, or with several" {
  expect answer_for([[80, 10, 10], [70, 20, 10]]) fails :no_solution
  expect answer_for([[60, 30, 10], [10, 30, 60]]) fails :several_solutions
}

test "rejects values that giving each object to its keenest sibling would solve" {
  expect answer_for([[60, 20, 20], [45, 25, 30]]) fails :too_obvious
}

test "rejects them however a tie for the keenest would have to be broken" {
  expect answer_for([[60, 25, 15], [45, 25, 30]]) fails :too_obvious
  expect answer_for([[45, 25, 30], [60, 25, 15]]) fails :too_obvious
}

test "a puzzle's level counts its starred objects" {
  expect Puzzle.of(Values { points: [[60, 30, 10], [45, 25, 30]] }).level() == 1
  for values in samples.all() {
    solved = Puzzle.of(values)
    expect solved.level() == model.level(samples.plain_points(values), solved.answer)
  }
}
