// These tests run the real main on a simulated machine, and read its pages as a pupil would.
import crc
import server/scenarios { CommandResult, read_file, run_command, write_file }
import ./model
import ./runs/reader { expected_pile, groups, pages_of, read_sheet }

pub fn with_tool(scene: fn()) { scenarios.run(main, autostart: false, scene) }

pub fn saved(path: Str) -> Text { read_file(path) else panic("{path} wasn't saved") }

pub fn was_made(folder: Str) -> Bool {
  scenarios.main_host().edit_disk(disk => disk.is_folder(folder))
}

pub fn refusal(message: Str) -> CommandResult {
  CommandResult { exit_code: 2, stderr: "envy: {message} (see --help)\n" }
}

const list_7b: Str =
  "\u{feff}Ann\r\nOkafor, Jo\r\n\r\n  Zoë O'Neil <Z&Z> ,  3 \r\nOkafor, Sam,2\r\nAnn, 4\r\nLee, 2"

pub fn class_paths(name: Str) -> List<Text> {
  ["{name}-marks.svg", "{name}-keys.html", "{name}-sheets.html"]
}

fn success(lines: [Text]) -> CommandResult { CommandResult { stdout: "{lines.join("\n")}\n" } }

test "--class saves just three files, and prints each pupil's puzzle and then the paths"
    with scenarios {
  with_tool(() => {
    write_file("lists/7b.txt", list_7b)
    pupils: List<Text> = [
      "Ann: level 1, puzzle 7",
      "Okafor, Jo: level 1, puzzle 8",
      "Zoë O'Neil <Z&Z>: level 3, puzzle 6",
      "Okafor, Sam: level 2, puzzle 5",
      "Ann: level 4, puzzle 13",
      "Lee: level 2, puzzle 10",
    ]

    paths = class_paths("out/7b-3x7-5")
    expect run_command("out --class lists/7b.txt --seed 5") == success(pupils + paths)
    files = scenarios.main_host().edit_disk(disk => disk.files.keys())
    expect files.filter(path => path.starts_with("out/")).sorted() == paths.sorted()
  })
}

// Takes away the frame around each name, which only cuts off accents that don't fit.
fn without_frames(file: Str) -> Text {
  (before, some(after)) = file.cut_text(" overflow=\"hidden\">\n") else return file
  (name, some(rest)) = after.cut_text("</svg>\n") else panic("a frame isn't closed")
  "{before.cut_last('<').0}{name}{without_frames(rest)}"
}

// These checksums are from before a list could have puzzle numbers, or a name had a frame.
test "a list with no puzzle numbers gives the same pages as it did" with scenarios {
  with_tool(() => {
    write_file("7b.txt", list_7b)
    expect run_command("out --class 7b.txt --seed 5").exit_code == 0
    expect class_paths("out/7b-3x7-5").map(path => crc.crc32(0, without_frames(saved(path))))
      == [0xf2b23551, 0x126f95b4, 0xf5e3c4f1]
  })
}

test "a pattern isn't given out twice, even at another level" with scenarios {
  with_tool(() => {
    write_file("small.txt", "Ann, 3\nBen\nCy\nDi\n")
    pupils: List<Text> = [
      "Ann: level 3, puzzle 3",
      "Ben: level 1, puzzle 4",
      "Cy: level 1, puzzle 6",
      "Di: level 1, puzzle 11",
    ]

    expect run_command("out --class small.txt --objects 5 --seed 3")
      == success(pupils + class_paths("out/small-3x5-3"))
  })
}

test "--level is for the pupils whose lines have none, and five siblings get ten objects"
    with scenarios {
  with_tool(() => {
    write_file("two", "Ann, 1\nBen\n")
    lines = run_command("out --class two --siblings 5 --level 3 --seed 1").stdout.lines()
    expect lines[0] == "Ann: level 1, puzzle 11" and lines[1].starts_with("Ben: level 3, ")
    expect lines[2] == "out/two-5x10-1-marks.svg"
  })
}

test "refuses a class that it can't make, and saves nothing" with scenarios {
  with_tool(() => {
    write_file("six.txt", "Ann\nBen\nCy\nDi\nEd\nFay\n")
    expect run_command("out --class six.txt --siblings 2 --objects 3 --seed 1")
      == refusal("no level 1 puzzle is left for Fay; try more objects, or another seed")
    expect run_command("out --class six.txt --siblings 5 --objects 11")
      == refusal("--objects must be from 10 to 10 for 5 siblings with --level or --class")

    write_file("bad.txt", "Ann, 1\n\nBen, 5\n")
    expect run_command("out --class bad.txt --seed 1")
      == refusal(`"bad.txt": line 3: a level must be from 1 to 4`)

    write_file("empty.txt", "\n")
    expect run_command("out --class empty.txt") == refusal(`"empty.txt": it lists no pupils`)
    expect run_command("out --class lost.txt") == refusal(`"lost.txt": no such file or folder`)
    expect not was_made("out")
  })
}

test "each pupil's sheet, key and marking row show the puzzle that their footer makes"
    with scenarios {
  with_tool(() => {
    write_file("7b.txt", "Ann\nBen, 3\nAnn, 2\nCy, 3\n")
    [marks_path, keys_path, sheets_path] =
      run_command("out --class 7b.txt").stdout.lines().last_items(3) else panic("no paths")

    (rows, keys, sheets) =
      (groups(saved(marks_path), "pupil"), pages_of(saved(keys_path)), pages_of(saved(sheets_path)))
    expect rows.size == 4 and keys.size == 4 and sheets.size == 4
    for at, (name, level) in [("Ann", 1), ("Ben", 3), ("Ann", 2), ("Cy", 3)] {
      printed = read_sheet(sheets[at])
      solution = model.all_solutions(printed.points)[0]
      expect model.level(printed.points, solution) == level
      expect sheets[at].contains(">Exactly {level} object")
        and groups(sheets[at], "pile").is_empty()
      expect groups(keys[at], "pile")
        == List.filled_by(3, owner => expected_pile(printed, solution, owner))

      seed = rows[at][2]
      expect rows[at].filter(words => words != "*")
        == [Text(name), "{level}", seed] + solution.map(owner => Text(["R", "B", "G"][owner]))
      for page in [sheets[at], keys[at]] {
        expect page.contains(">Name: {name}<")
        expect page.contains(">Puzzle {seed} for 3 siblings and 7 objects<")
      }

      expect run_command("again --seed {seed}").exit_code == 0
      expect read_sheet(saved("again/puzzle-3x7-{seed}-sheet.svg")) == printed
    }
  })
}

test "a pupil with a puzzle number keeps that puzzle, in their place in the list" with scenarios {
  with_tool(() => {
    write_file("lists/7b.txt", "Ann, puzzle 900000\nOkafor, Jo, 3, puzzle 6\nBen\n")
    pupils: List<Text> = [
      "Ann: level 1, puzzle 900000",
      "Okafor, Jo: level 3, puzzle 6",
      "Ben: level 1, puzzle 7",
    ]
    expect run_command("out --class lists/7b.txt --seed 5")
      == success(pupils + class_paths("out/7b-3x7-5"))
  })
}

test "--level doesn't apply to a pupil with a puzzle number" with scenarios {
  with_tool(() => {
    write_file("7c.txt", "Di\r\n  Okafor, Sam ,  Puzzle  013 \r\n\r\nLee,puzzle 7\r\nMo, 3\r\n")
    pupils: List<Text> = [
      "Di: level 2, puzzle 20",
      "Okafor, Sam: level 4, puzzle 13",
      "Lee: level 1, puzzle 7",
      "Mo: level 3, puzzle 22",
    ]

    expect run_command("out --class 7c.txt --level 2 --seed 20")
      == success(pupils + class_paths("out/7c-3x7-20"))
  })
}

test "a kept puzzle is made at the run's size" with scenarios {
  with_tool(() => {
    write_file("five.txt", "Ann, 4\nBen, puzzle 5\nCy, 3\n")
    pupils: List<Text> = [
      "Ann: level 4, puzzle 1",
      "Ben: level 2, puzzle 5",
      "Cy: level 3, puzzle 3",
    ]
    expect run_command("out --class five.txt --siblings 5 --objects 10 --seed 1")
      == success(pupils + class_paths("out/five-5x10-1"))
  })
}

test "a name may mention a puzzle, and the longest name may have the largest number"
    with scenarios {
  longest = "W".repeat(30)
  with_tool(() => {
    write_file("names.txt", "Jo Puzzle 7\nAnn, puzzle\n{longest}, puzzle 18446744073709551615\n")
    pupils: List<Text> = [
      "Jo Puzzle 7: level 1, puzzle 7",
      "Ann, puzzle: level 1, puzzle 8",
      "{longest}: level 3, puzzle 18446744073709551615",
    ]

    expect run_command("out --class names.txt --seed 5")
      == success(pupils + class_paths("out/names-3x7-5"))
  })
}

test "copying each pupil's number into the list gives the very same files" with scenarios {
  with_tool(() => {
    write_file("7b.txt", "Ann\nBen, 3\nCy, 2\nDi\n")
    expect run_command("plain --class 7b.txt --seed 5").exit_code == 0
    write_file("7b.txt", "Ann, puzzle 7\nBen, puzzle 6\nCy, 2, puzzle 5\nDi, puzzle 8\n")
    expect run_command("kept --class 7b.txt --seed 5 --level 4").exit_code == 0
    expect class_paths("kept/7b-3x7-5").map(path => saved(path))
      == class_paths("plain/7b-3x7-5").map(path => saved(path))
  })
}

test "refuses a puzzle that can't be kept, and saves nothing" with scenarios {
  (list, message) = each(
    (
      "Ann\n\nBen, 2, puzzle 6\n",
      "line 3: that puzzle is at level 3, which isn't the line's level",
    ),
    ("Ann\nBen, puzzle 64\n", "line 2: that puzzle is at level 5, and a level must be from 1 to 4"),
    (
      "Ann, puzzle 18446744073709551616\nBen\n",
      "line 1: a puzzle's number can't be above 18446744073709551615",
    ),
    (
      "Ann, puzzle 15\nBen, puzzle 18\n",
      "line 2: that puzzle has the same answer as the one on line 1, so it could be copied",
    ),
  )

  with_tool(() => {
    write_file("bad.txt", list)
    expect run_command("out --class bad.txt --seed 5") == refusal("\"bad.txt\": {message}")
    expect not was_made("out")
  })
}

test "the help shows how to keep a puzzle" with scenarios {
  with_tool(() => {
    expect run_command("--help").stdout.contains(`"Ann, puzzle 42"`)
  })
}

test "if a pupil keeps a puzzle, running out of others doesn't call for more objects"
    with scenarios {
  with_tool(() => {
    write_file("kept.txt", "Ann, puzzle 5\nBen, 4\n")
    expect run_command("out --class kept.txt --siblings 2 --objects 5 --seed 5")
      == refusal("no level 4 puzzle is left for Ben; try another level, or another seed")
  })
}

test "with five siblings, a puzzle number needs --objects" with scenarios {
  with_tool(() => {
    write_file("five.txt", "Ann, 4\nBen, puzzle 5\nCy, 3\n")
    advice = "give --objects as the pupil's footer does; a puzzle with over 10 can't be kept"
    expect run_command("out --class five.txt --siblings 5 --seed 1")
      == refusal("\"five.txt\": line 2: that number doesn't tell the puzzle's size, so {advice}")
    expect not was_made("out")
  })
}

test "with the options that made a pupil's sheet, their number gives that puzzle or is refused"
    with scenarios {
  family = each(Family.all)
  (search, list_search) = each(("", ""), ("", " --level 2"), (" --level 1", ""))
  size = "--siblings {family.siblings}{each("", " --objects {family.fewest_objects}")}"
  with_tool(() => {
    held = saved(run_command("held {size}{search} --seed 1").stdout.lines()[1])
    footer = held.split_text(">Puzzle ")[1].cut('<').0
    write_file("7b.txt", "Ann, puzzle {footer.cut(' ').0}\n")

    result = run_command("out --class 7b.txt {size}{list_search}")
    if result.exit_code == 2 {
      expect size == "--siblings 5" and result.stderr.contains("give --objects")
    } else {
      sheets = saved(result.stdout.lines()[3])
      expect sheets.contains(">Puzzle {footer}<") and read_sheet(sheets) == read_sheet(held)
    }
  })
}

// With the largest seed there's just one candidate, and three objects never reach level 4.
test "more objects are suggested just when nobody keeps a puzzle, wherever they're listed"
    with scenarios {
  above = each("", "Ann, puzzle 1\n")
  below = each("", "Cy, puzzle 2\n")
  with_tool(() => {
    write_file("7b.txt", "{above}Ben, 4\n{below}")
    result = run_command("out --class 7b.txt --siblings 2 --objects 3 --seed {u64.max_value()}")
    expect result.exit_code == 2 and result.stderr.contains("is left for Ben")
    expect result.stderr.contains("objects") == (above.is_empty() and below.is_empty())
  })
}

test "a slightly wrong puzzle number is refused, and the message shows the right form"
    with scenarios {
  (list, line) = each(
    ("Ben\nAnn, puzzle 6, 2\n", 2),
    ("Ann, puzzle6\n", 1),
    ("Ann, PUZZLE 6\n", 1),
    ("Jo Puzzle 7\nAnn, puzzle\nCy, puzzle 6\u{200b}\n", 3),
  )

  with_tool(() => {
    write_file("bad.txt", list)
    expect run_command("out --class bad.txt --seed 5")
      == refusal("\"bad.txt\": line {line}: write a puzzle number as in \"Ann, 2, puzzle 6\"")
    expect not was_made("out")
  })
}

test "a spreadsheet's empty cells are ignored" with scenarios {
  with_tool(() => {
    write_file(
      "7d.csv",
      "Ann,1,puzzle 7\r\nBen,3,\r\nCy,,\r\n,,\r\nDi,,puzzle 13\r\nOkafor, Jo, puzzle 8 , \r\nEd, ,2\r\n",
    )

    pupils: List<Text> = [
      "Ann: level 1, puzzle 7",
      "Ben: level 3, puzzle 6",
      "Cy: level 1, puzzle 21",
      "Di: level 4, puzzle 13",
      "Okafor, Jo: level 1, puzzle 8",
      "Ed: level 2, puzzle 5",
    ]

    expect run_command("out --class 7d.csv --seed 5")
      == success(pupils + class_paths("out/7d-3x7-5"))
  })
}

test "a Mac export has a pupil on each line, and its control characters are only printed"
    with scenarios {
  with_tool(() => {
    write_file("mac.txt", "Ann\rBen, 2\rO\u{92}Neil\rA\u{7f}B\r")
    pupils: List<Text> = [
      "Ann: level 1, puzzle 7",
      "Ben: level 2, puzzle 5",
      "O\u{92}Neil: level 1, puzzle 8",
      "A\u{7f}B: level 1, puzzle 21",
    ]

    paths = class_paths("out/mac-3x7-5")
    expect run_command("out --class mac.txt --seed 5") == success(pupils + paths)
    for path in paths {
      expect saved(path).contains("O\u{fffd}Neil<") and saved(path).contains("A\u{fffd}B<")
    }

    write_file("caps.txt", "Ben\r\rAnn,\r\nCy, PUZZLE6\r")
    expect run_command("out --class caps.txt --seed 5")
      == refusal(`"caps.txt": line 4: write a puzzle number as in "Ann, 2, puzzle 6"`)
  })
}

test "in all three files, a name's control characters show as U+FFFD, and the rest as written"
    with scenarios {
  with_tool(() => {
    // The last few are invisible, but some scripts and emoji need them.
    for code in List.filled_by(0xa1, at => at) + [0xad, 0x200c, 0x200d, 0x200f] {
      char = Char.of(u32(code)) else panic("{code} isn't a character")
      if char is '\n' | '\r' | '!'..='~' { continue }

      write_file("7b.txt", "A{char}B{char}C")
      result = run_command("out --class 7b.txt --siblings 2 --objects 4 --seed 1")
      expect result.stdout.starts_with("A{char}B{char}C: level 1, ")

      is_control = (code < 0x20 or 0x7f <= code <= 0x9f) and char != '\t'
      shown = if is_control { '\u{fffd}' } else { char }
      for path in class_paths("out/7b-2x4-1") {
        name = saved(path).cut_text("C</text>").0.cut_last('>').1 else panic("no name")
        expect name.trim_prefix("Name: ") == "A{shown}B{shown}"
      }
    }
  })
}

test "a name may have stacked accents" with scenarios {
  zoe = "Z{"\u{301}\u{308}\u{303}".repeat(8)}oe"
  with_tool(() => {
    write_file("accents.txt", "Ann\nNguyễn\nẤn\n{zoe}\n")
    pupils: List<Text> = [
      "Ann: level 1, puzzle 7",
      "Nguyễn: level 1, puzzle 8",
      "Ấn: level 1, puzzle 21",
      "{zoe}: level 1, puzzle 24",
    ]

    expect run_command("out --class accents.txt --seed 5")
      == success(pupils + class_paths("out/accents-3x7-5"))
  })
}
