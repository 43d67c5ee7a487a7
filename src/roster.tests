pub fn request_at(level: Level) -> Request {
  Request { start: Recipe { family: :three, objects: 7, seed: 5 }, level, is_objects_given: true }
}

// Each pupil's name and level.
pub fn read(file: [u8], usual_level: Level = 1) -> List<(Text, Int)> {
  enroll(file, request_at(usual_level)).map(pupil => (pupil.name, Int(pupil.level)))
}

// Each pupil's name, level and puzzle number, where lines with neither are at level 2.
pub fn read_kept(file: [u8]) -> List<(Text, Int, u64?)> {
  enroll(file, request_at(2)).map(pupil => (pupil.name, Int(pupil.level), pupil.kept?.recipe.seed))
}

test "a puzzle number can be any seed, but no more" {
  expect read_kept("Ann, puzzle 000")[0].2 == 0
  expect read_kept("Ann, puzzle 18446744073709551615") == [("Ann", 3, u64.max_value())]
  expect read("Ann\n\nBen, puzzle 18446744073709551616") fails :bad_line(3, :bad_seed)
}

test "a kept puzzle's level can't be above 4, or differ from the line's" {
  expect read("Ann, 4, puzzle 13") == [("Ann", 4)]
  expect read("Ann\nBen, puzzle 64") fails :bad_line(2, :too_hard(5))
  expect read("Ann, {each(1, 2, 4)}, puzzle 6") fails :bad_line(1, :other_level(3))
}

// Puzzle 15 is at level 3, and has the same pattern as puzzle 18, at level 2.
test "two pupils can't keep the same puzzle, or the same pattern" {
  expect read("Cy\n\nAnn, puzzle 15\nDi, puzzle 6\n\nBen, puzzle {each(15, 18)}") fails :bad_line(
    6,
    :same_pattern(3),
  )
}

test "the first bad line is reported, whatever is wrong with the later ones" {
  expect read("Ann, puzzle 64\nBen, 9") fails :bad_line(1, :too_hard(5))
  expect read("Ann, 9\nBen, puzzle 64") fails :bad_line(1, :bad_level)
}
