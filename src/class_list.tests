fn read(file: [u8], usual_level: Level = 1) -> List<(Text, Int)> {
  parse(file, usual_level).map(pupil => (pupil.name, Int(pupil.level)))
}

test "ignores blank lines, spaces, Windows line ends and a byte-order mark" {
  file =
    "\u{feff}Ann\r\nOkafor, Jo\r\n\r\n  Zoë O'Neil <Z&Z> ,  3 \r\nOkafor, Sam,2\r\nAnn, 4\r\nLee, 2"
  expect read(file) == [
    ("Ann", 1),
    ("Okafor, Jo", 1),
    ("Zoë O'Neil <Z&Z>", 3),
    ("Okafor, Sam", 2),
    ("Ann", 4),
    ("Lee", 2),
  ]

  expect read("\u{feff}\n \t\n\u{a0}Jo  Ann\t,\u{a0}02\u{a0}\n\n") == [("Jo  Ann", 2)]
}

test "a line is all name unless it ends in a comma and digits" {
  line = each("Ann,", "Ann 2", "Ann, -1", "Ann, +2", "Ann, 2nd", "Ann, 1 2", "Ann, 2.0", "3", ",")
  expect read(line, usual_level: 4) == [(Text(line), 4)]
  expect read("{line}, 2", usual_level: 4) == [(Text(line), 2)]
}

test "only the last comma can start a level" { expect read("Ann, 1, 2") == [("Ann, 1", 2)] }

test "a bad level names its line, counting blank ones" {
  level = each("0", "5", "10", "99999999999999999999999")
  expect read("Ann, 1\n\nBen, {level}\n") fails :bad_line(3, :bad_level)
}

test "a name has 1 to 30 characters, however many bytes each takes" {
  letter = each("W", "é", "e\u{301}", "李", "😀")
  expect read("{letter}\n{letter.repeat(30)} , 2") == [(Text(letter), 1), (letter.repeat(30), 2)]
  expect read(letter.repeat(31)) fails :bad_line(1, :bad_name)
  expect read("Ann\n , 2") fails :bad_line(2, :bad_name)
}

test "a class has 1 to 40 pupils" {
  expect read("") fails :no_pupils
  expect read("\u{feff} \r\n\n") fails :no_pupils
  expect read("Ann\n\n".repeat(40)).size == 40
  expect read("Ann\n\n".repeat(41)) fails :bad_line(81, :too_many)
}

test "a line that isn't UTF-8 is named" {
  expect read(concat(["Ann\r\n\r\nZo", [0xeb], "\r\n"])) fails :bad_line(3, :not_utf8)
}

test "no file makes it panic, or give a name with spaces around it" (file: List<u8>) {
  pupils = parse(file, usual_level: 1) catch _ { return }
  expect pupils.all(pupil => not pupil.name.is_empty() and unicode.trim(pupil.name) == pupil.name)
}
