// Lists as teachers write or export them. class_list.tests has the finer points of reading a line.
import server/scenarios { run_command }
import ../main { class_paths, refusal, run_list, saved, saved_class, was_made, with_tool }

test "refuses a list that's missing, empty or wrong, and saves nothing" with scenarios {
  too_long = List.filled_by(41, at => "\nP{at + 1}").join("")
  with_tool(() => {
    expect run_command("out --class lost.txt") == refusal(`"lost.txt": no such file or folder`)
    expect run_list("empty.txt", "\n") == refusal(`"empty.txt": it lists no pupils`)
    expect run_list("bad.txt", "Ann, 1\n\nBen, 5\n", "--seed 1")
      == refusal(`"bad.txt": line 3: a level must be from 1 to 4`)
    expect run_list("long.txt", "W".repeat(31))
      == refusal(`"long.txt": line 1: a name must have 1 to 30 characters`)
    expect run_list("big.txt", "{too_long}\n", "--seed 5")
      == refusal(`"big.txt": line 42: a class has 40 pupils at most`)
    expect not was_made("out")
  })
}

test "a spreadsheet's empty cells are ignored" with scenarios {
  list = "Ann,1,puzzle 7\r\nBen,3,\r\nCy,,\r\n,,\r\nDi,,puzzle 13\r\nOkafor, Jo, puzzle 8 , \r\nEd, ,2\r\n"
  with_tool(() => {
    expect run_list("7d.csv", list, "--seed 5") == saved_class("out/7d-3x7-5", [
      "Ann: level 1, puzzle 7",
      "Ben: level 3, puzzle 6",
      "Cy: level 1, puzzle 21",
      "Di: level 4, puzzle 13",
      "Okafor, Jo: level 1, puzzle 8",
      "Ed: level 2, puzzle 5",
    ])
  })
}

test "quotation marks, semicolons and what only looks like a puzzle number stay in a name"
    with scenarios {
  list = "Ann, puzzle, 2\nAnn, puzzle ７\nBen;2\n\"Okafor, Jo\",3\n"
  with_tool(() => {
    expect run_list("Year 7.1", list, "--seed 5") == saved_class("out/Year 7-3x7-5", [
      "Ann, puzzle: level 2, puzzle 5",
      "Ann, puzzle ７: level 1, puzzle 7",
      "Ben;2: level 1, puzzle 8",
      "\"Okafor, Jo\": level 3, puzzle 6",
    ])
  })
}

test "a name may mention a puzzle, and the longest name may have the largest number"
    with scenarios {
  longest = "W".repeat(30)
  list = "Jo Puzzle 7\nAnn, puzzle\n{longest}, puzzle 18446744073709551615\n"
  with_tool(() => {
    expect run_list("names.txt", list, "--seed 5") == saved_class("out/names-3x7-5", [
      "Jo Puzzle 7: level 1, puzzle 7",
      "Ann, puzzle: level 1, puzzle 8",
      "{longest}: level 3, puzzle 18446744073709551615",
    ])
  })
}

test "a Mac export has a pupil on each line, and its control characters are only printed"
    with scenarios {
  list = "Ann\rBen, 2\rO\u{92}Neil\rA\u{7f}B\r"
  with_tool(() => {
    expect run_list("mac.txt", list, "--seed 5") == saved_class("out/mac-3x7-5", [
      "Ann: level 1, puzzle 7",
      "Ben: level 2, puzzle 5",
      "O\u{92}Neil: level 1, puzzle 8",
      "A\u{7f}B: level 1, puzzle 21",
    ])

    for path in class_paths("out/mac-3x7-5") {
      expect saved(path).contains("O\u{fffd}Neil<") and saved(path).contains("A\u{fffd}B<")
    }

    expect run_list("caps.txt", "Ben\r\rAnn,\r\nCy, PUZZLE6\r", "--seed 5")
      == refusal(`"caps.txt": line 4: write a puzzle number as in "Ann, 2, puzzle 6"`)
  })
}

test "in all three files, a name's control characters show as U+FFFD, and the rest as written"
    with scenarios {
  with_tool(() => {
    // The last few are invisible, but some scripts and emoji need them.
    for code in List.filled_by(0xa1, at => at) + [0xad, 0x200c, 0x200d, 0x200f] {
      char = Char.of(u32(code)) else panic("{code} isn't a character")
      if char is '\n' | '\r' | '!'..='~' { continue }

      result = run_list("7b.txt", "A{char}B{char}C", "--siblings 2 --objects 4 --seed 1")
      expect result.stdout.starts_with("A{char}B{char}C: level 1, ")

      is_control = (code < 0x20 or 0x7f <= code <= 0x9f) and char != '\t'
      shown = if is_control { '\u{fffd}' } else { char }
      for path in class_paths("out/7b-2x4-1") {
        name = saved(path).cut_text("C</text>").0.cut_last('>').1 else panic("no name")
        expect name.trim_prefix("Name: ") == "A{shown}B{shown}"
      }
    }
  })
}

test "a name may have stacked accents" with scenarios {
  zoe = "Z{"\u{301}\u{308}\u{303}".repeat(8)}oe"
  list = "Ann\nNguyễn\nẤn\n{zoe}\n"
  with_tool(() => {
    expect run_list("accents.txt", list, "--seed 5") == saved_class("out/accents-3x7-5", [
      "Ann: level 1, puzzle 7",
      "Nguyễn: level 1, puzzle 8",
      "Ấn: level 1, puzzle 21",
      "{zoe}: level 1, puzzle 24",
    ])
  })
}
