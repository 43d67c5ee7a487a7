// These tests judge how a list is read by the pupils that it gives.
import ./roster { read, read_kept, request_at }

test "ignores blank lines, spaces, Windows line ends and a byte-order mark" {
  file =
    "\u{feff}Ann\r\nOkafor, Jo\r\n\r\n  Zoë O'Neil <Z&Z> ,  3 \r\nOkafor, Sam,2\r\nAnn, 4\r\nLee, 2"
  expect read(file) == [
    ("Ann", 1),
    ("Okafor, Jo", 1),
    ("Zoë O'Neil <Z&Z>", 3),
    ("Okafor, Sam", 2),
    ("Ann", 4),
    ("Lee", 2),
  ]

  expect read("\u{feff}\n \t\n\u{a0}Jo  Ann\t,\u{a0}02\u{a0}\n\n") == [("Jo  Ann", 2)]
}

test "a line is all name unless it ends in a comma and digits" {
  line = each(",Ann", "Ann 2", "Ann, -1", "Ann, +2", "Ann, 2nd", "Ann, 1 2", "Ann, 2.0", "3")
  expect read(line, usual_level: 4) == [(Text(line), 4)]
  expect read("{line}, 2", usual_level: 4) == [(Text(line), 2)]
}

test "only the last comma can start a level" { expect read("Ann, 1, 2") == [("Ann, 1", 2)] }

test "a bad level names its line, counting blank ones" {
  level = each("0", "5", "10", "99999999999999999999999")
  expect read("Ann, 1\n\nBen, {level}\n") fails :bad_line(3, :bad_level)
}

test "a name has 1 to 30 characters, however many bytes each takes" {
  letter = each("W", "é", "e\u{301}", "李", "😀")
  expect read("{letter}\n{letter.repeat(30)} , 2") == [(Text(letter), 1), (letter.repeat(30), 2)]
  expect read(letter.repeat(31)) fails :bad_line(1, :bad_name)
  expect read("Ann\n{each(" , 2", ",2,")}") fails :bad_line(2, :bad_name)
}

test "a class has 1 to 40 pupils" {
  expect read("") fails :no_pupils
  expect read("\u{feff} \r\n\n") fails :no_pupils
  expect read(",\n, ,") fails :no_pupils
  expect read("Ann\n\n".repeat(40)).size == 40
  expect read("Ann,\n,\n".repeat(40)).size == 40
  expect read("Ann\n\n".repeat(41)) fails :bad_line(81, :too_many)
}

table LineEnd | text: Str {
  unix        | "\n"
  windows     | "\r\n"
  mac         | "\r"
}

test "any mix of line ends gives the same pupils and line numbers" (lines: [(Bool, LineEnd); 6]) {
  var file = "Ann\n", expected: List<(Text, Int)> = [("Ann", 1)]
  for at, (is_blank, end) in lines {
    if not is_blank {
      file.add("Pupil {at}, 2")
      expected.push(("Pupil {at}", 2))
    }

    // Without a space between them, these two would be one Windows line end.
    if file.ends_with("\r") and end is :unix { file.add(" ") }
    file.add(end.text)
  }

  expect read(file) == expected
  expect read("{file}Ben, 9") fails :bad_line(8, :bad_level)
  expect read(concat([file, [0xeb]])) fails :bad_line(8, :not_utf8)
}

test "a line that isn't UTF-8 is named" {
  expect read(concat(["Ann\r\n\r\nZo", [0xeb], "\r\n"])) fails :bad_line(3, :not_utf8)
}

test "a line may end in a puzzle number, whose puzzle sets the level" {
  ending = each(
    ", puzzle 6",
    ",Puzzle 6",
    " ,  puzzle   006 \r",
    "\u{a0},\tPuzzle\u{a0}6\t",
    ", puzzle 0000000000000000000000000000006",
    ", puzzle 6,",
    ",, puzzle 6",
    ", 3, puzzle 6",
    " , 03 , puzzle 6",
  )

  name = each("Ann", "Okafor, Jo", ",Ann", "3", "puzzle 7", "Ann, puzzle", "W".repeat(30))
  expect read_kept("{name}{ending}") == [(Text(name), 3, 6)]
}

test "a name may have a comma, the word puzzle and a digit, except in that order" {
  line = each(
    "Jo Puzzle 7",
    "puzzle 7",
    "Ann, puzzle",
    "Puzzle, Jo 7",
    "Jo Puzzle 7, Ann",
    "Ann, 7 puzzle",
    "Ann 7, puzzle",
    "Ann, puzzle ７",
  )

  expect read_kept(line) == [(Text(line), 2, none)]
  expect read_kept("{line}, 4") == [(Text(line), 4, none)]
}

test "what's left of a line after its endings can't have a puzzle number" {
  line = each(
    "Ann, puzzle7",
    "Ann, PUZZLE 7",
    "Ann, puzzles 7",
    "Ann, my puzzle 7",
    "Ann, puzzle 7 8",
    "Ann, puzzle 7th",
    "Ann, puzzle -7",
    "Ann, puzzle +7",
    "Ann, puzzle 6, 3",
    "Ann, puzzle 7, puzzle 6",
    "Ann, puzzle 7, Jo",
    "Ann, 3; puzzle 6",
    "{"W".repeat(30)}, puzzle6",
  )

  expect read(line) fails :bad_line(1, :stray_number)
}

test "only a comma starts an ending" {
  line = each("Ann\t2", "Ann;2", "Ann\tpuzzle 6", "Ann; puzzle 6")
  expect read_kept(line) == [(Text(line), 2, none)]
}

// What a teacher might type or paste by mistake.
table Slip  | text: Str {
  space     | " "
  tab       | "\t"
  comma     | ","
  semicolon | ";"
  hash      | "#"
  letter    | "s"
  accent    | "\u{301}"
  invisible | "\u{200b}"
  level     | ", 2 "
}

test "a line with a comma and then a puzzle number gets that puzzle or is refused" (
  slips: [Slip?; 4],
  is_capital: [Bool; 6],
) {
  typed = slips.map(slip => Text(slip?.text else ""))
  var word = ""
  for at, letter in "puzzle".bytes {
    word.push_char(Char(if is_capital[at] { letter.upper_ascii() } else { letter }))
  }

  name = each("Ann", "Okafor, Jo", "Puzzle 7")
  line = "{name},{typed[0]}{word}{typed[1]}{each(" ", "")}6{typed[2]}{typed[3]}"
  pupils = read_kept(line) catch :bad_line(1, _) { return }
  expect pupils.map(pupil => pupil.2) == [6]
}

table Filler | text: Str {
  comma      | ","
  space      | " "
  tab        | "\t"
  no_break   | "\u{a0}"
}

test "spare commas and spaces never change a pupil, or make one" (fillers: [List<Filler>; 4]) {
  spare = fillers.map(run => run.map(filler => Text(filler.text)).join(""))
  name = each("Ann", "Okafor,, Jo", ",Ann")
  (endings, level, number) = each(
    ("", 2, none),
    (",{spare[0]}4", 4, none),
    (",{spare[0]}puzzle 6", 3, some(u64(6))),
    (",{spare[0]}3,{spare[1]}puzzle 6", 3, some(u64(6))),
  )

  expect read_kept("{spare[2]}\n{name}{endings}{spare[3]}") == [(Text(name), level, number)]
  if not endings.is_empty() {
    expect read("{spare[2]}{endings}{spare[3]}") fails :bad_line(1, :bad_name)
  }
}

test "what comes before a puzzle number has the usual rules" {
  expect read("Ann\n, puzzle 6") fails :bad_line(2, :bad_name)
  expect read(", 3, puzzle 6") fails :bad_line(1, :bad_name)
  expect read("{"W".repeat(31)}, puzzle 6") fails :bad_line(1, :bad_name)
  expect read("Ann, 5, puzzle 64") fails :bad_line(1, :bad_level)
}

test "no file makes it panic, or give a name with spaces around it or a comma after it" (
  file: List<u8>,
) {
  pupils = roster.enroll(file, request_at(1)) catch _ { return }
  expect pupils.all(pupil => not pupil.name.is_empty() and unicode.trim(pupil.name) == pupil.name)
  expect pupils.all(pupil => not pupil.name.ends_with(","))
}
