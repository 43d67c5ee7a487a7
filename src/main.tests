// These tests run the real main on a simulated machine, and read its pages as a pupil would.
import server/scenarios { CommandResult, read_file, run_command, write_file }
import ./runs/reader { read_sheet }

pub fn with_tool(scene: fn()) { scenarios.run(main, autostart: false, scene) }

pub fn saved(path: Str) -> Text { read_file(path) else panic("{path} wasn't saved") }

pub fn was_made(folder: Str) -> Bool {
  scenarios.main_host().edit_disk(disk => disk.is_folder(folder))
}

pub fn refusal(message: Str) -> CommandResult {
  CommandResult { exit_code: 2, stderr: "envy: {message} (see --help)\n" }
}

pub fn class_paths(name: Str) -> List<Text> {
  ["{name}-marks.svg", "{name}-keys.html", "{name}-sheets.html"]
}

// Writes a class list, and asks for its set in the folder "out".
pub fn run_list(path: Str, list: Str, options: Str = "") -> CommandResult {
  write_file(path, list)
  run_command("out --class '{path}' {options}")
}

// What's printed when a class set is saved: a line for each pupil, and then the paths.
pub fn saved_class(name: Str, pupils: [Text]) -> CommandResult {
  CommandResult { stdout: "{(pupils + class_paths(name)).join("\n")}\n" }
}

fn success(lines: [Text]) -> CommandResult { CommandResult { stdout: "{lines.join("\n")}\n" } }

test "a pupil with a puzzle number keeps that puzzle, in their place in the list" with scenarios {
  with_tool(() => {
    write_file("lists/7b.txt", "Ann, puzzle 900000\nOkafor, Jo, 3, puzzle 6\nBen\n")
    pupils: List<Text> = [
      "Ann: level 1, puzzle 900000",
      "Okafor, Jo: level 3, puzzle 6",
      "Ben: level 1, puzzle 7",
    ]
    expect run_command("out --class lists/7b.txt --seed 5")
      == success(pupils + class_paths("out/7b-3x7-5"))
  })
}

test "--level doesn't apply to a pupil with a puzzle number" with scenarios {
  with_tool(() => {
    write_file("7c.txt", "Di\r\n  Okafor, Sam ,  Puzzle  013 \r\n\r\nLee,puzzle 7\r\nMo, 3\r\n")
    pupils: List<Text> = [
      "Di: level 2, puzzle 20",
      "Okafor, Sam: level 4, puzzle 13",
      "Lee: level 1, puzzle 7",
      "Mo: level 3, puzzle 22",
    ]

    expect run_command("out --class 7c.txt --level 2 --seed 20")
      == success(pupils + class_paths("out/7c-3x7-20"))
  })
}

test "a kept puzzle is made at the run's size" with scenarios {
  with_tool(() => {
    write_file("five.txt", "Ann, 4\nBen, puzzle 5\nCy, 3\n")
    pupils: List<Text> = [
      "Ann: level 4, puzzle 1",
      "Ben: level 2, puzzle 5",
      "Cy: level 3, puzzle 3",
    ]
    expect run_command("out --class five.txt --siblings 5 --objects 10 --seed 1")
      == success(pupils + class_paths("out/five-5x10-1"))
  })
}

test "copying each pupil's number into the list gives the very same files" with scenarios {
  with_tool(() => {
    write_file("7b.txt", "Ann\nBen, 3\nCy, 2\nDi\n")
    expect run_command("plain --class 7b.txt --seed 5").exit_code == 0
    write_file("7b.txt", "Ann, puzzle 7\nBen, puzzle 6\nCy, 2, puzzle 5\nDi, puzzle 8\n")
    expect run_command("kept --class 7b.txt --seed 5 --level 4").exit_code == 0
    expect class_paths("kept/7b-3x7-5").map(path => saved(path))
      == class_paths("plain/7b-3x7-5").map(path => saved(path))
  })
}

test "refuses a puzzle that can't be kept, and saves nothing" with scenarios {
  (list, message) = each(
    (
      "Ann\n\nBen, 2, puzzle 6\n",
      "line 3: that puzzle is at level 3, which isn't the line's level",
    ),
    ("Ann\nBen, puzzle 64\n", "line 2: that puzzle is at level 5, and a level must be from 1 to 4"),
    (
      "Ann, puzzle 18446744073709551616\nBen\n",
      "line 1: a puzzle's number can't be above 18446744073709551615",
    ),
    (
      "Ann, puzzle 15\nBen, puzzle 18\n",
      "line 2: that puzzle has the same answer as the one on line 1, so it could be copied",
    ),
  )

  with_tool(() => {
    write_file("bad.txt", list)
    expect run_command("out --class bad.txt --seed 5") == refusal("\"bad.txt\": {message}")
    expect not was_made("out")
  })
}

test "the help shows how to keep a puzzle" with scenarios {
  with_tool(() => {
    expect run_command("--help").stdout.contains(`"Ann, puzzle 42"`)
  })
}

test "if a pupil keeps a puzzle, running out of others doesn't call for more objects"
    with scenarios {
  with_tool(() => {
    write_file("kept.txt", "Ann, puzzle 5\nBen, 4\n")
    expect run_command("out --class kept.txt --siblings 2 --objects 5 --seed 5")
      == refusal("no level 4 puzzle is left for Ben; try another level, or another seed")
  })
}

test "with five siblings, a puzzle number needs --objects" with scenarios {
  with_tool(() => {
    write_file("five.txt", "Ann, 4\nBen, puzzle 5\nCy, 3\n")
    advice = "give --objects as the pupil's footer does; a puzzle with over 10 can't be kept"
    expect run_command("out --class five.txt --siblings 5 --seed 1")
      == refusal("\"five.txt\": line 2: that number doesn't tell the puzzle's size, so {advice}")
    expect not was_made("out")
  })
}

test "with the options that made a pupil's sheet, their number gives that puzzle or is refused"
    with scenarios {
  family = each(Family.all)
  (search, list_search) = each(("", ""), ("", " --level 2"), (" --level 1", ""))
  size = "--siblings {family.siblings}{each("", " --objects {family.fewest_objects}")}"
  with_tool(() => {
    held = saved(run_command("held {size}{search} --seed 1").stdout.lines()[1])
    footer = held.split_text(">Puzzle ")[1].cut('<').0
    write_file("7b.txt", "Ann, puzzle {footer.cut(' ').0}\n")

    result = run_command("out --class 7b.txt {size}{list_search}")
    if result.exit_code == 2 {
      expect size == "--siblings 5" and result.stderr.contains("give --objects")
    } else {
      sheets = saved(result.stdout.lines()[3])
      expect sheets.contains(">Puzzle {footer}<") and read_sheet(sheets) == read_sheet(held)
    }
  })
}

// With the largest seed there's just one candidate, and three objects never reach level 4.
test "more objects are suggested just when nobody keeps a puzzle, wherever they're listed"
    with scenarios {
  above = each("", "Ann, puzzle 1\n")
  below = each("", "Cy, puzzle 2\n")
  with_tool(() => {
    write_file("7b.txt", "{above}Ben, 4\n{below}")
    result = run_command("out --class 7b.txt --siblings 2 --objects 3 --seed {u64.max_value()}")
    expect result.exit_code == 2 and result.stderr.contains("is left for Ben")
    expect result.stderr.contains("objects") == (above.is_empty() and below.is_empty())
  })
}

test "a slightly wrong puzzle number is refused, and the message shows the right form"
    with scenarios {
  (list, line) = each(
    ("Ben\nAnn, puzzle 6, 2\n", 2),
    ("Ann, puzzle6\n", 1),
    ("Ann, PUZZLE 6\n", 1),
    ("Jo Puzzle 7\nAnn, puzzle\nCy, puzzle 6\u{200b}\n", 3),
  )

  with_tool(() => {
    write_file("bad.txt", list)
    expect run_command("out --class bad.txt --seed 5")
      == refusal("\"bad.txt\": line {line}: write a puzzle number as in \"Ann, 2, puzzle 6\"")
    expect not was_made("out")
  })
}
