// Pupils who keep a puzzle by its number, and the lists that are refused for it.
import server/scenarios { run_command, write_file }
import ../main { class_paths, refusal, run_list, saved, saved_class, was_made, with_tool }
import ../tuner { Family }
import ./reader { read_sheet }

test "the help shows how to keep a puzzle" with scenarios {
  with_tool(() => {
    expect run_command("--help").stdout.contains(`"Ann, puzzle 42"`)
  })
}

test "a pupil with a puzzle number keeps that puzzle, in their place in the list" with scenarios {
  list = "Ann, puzzle 900000\nOkafor, Jo, 3, puzzle 6\nBen\n"
  with_tool(() => {
    expect run_list("lists/7b.txt", list, "--seed 5") == saved_class("out/7b-3x7-5", [
      "Ann: level 1, puzzle 900000",
      "Okafor, Jo: level 3, puzzle 6",
      "Ben: level 1, puzzle 7",
    ])
  })
}

// Ann would get puzzle 18, but it has the same pattern as puzzle 15.
test "a pupil higher in the list doesn't get a kept pattern" with scenarios {
  with_tool(() => {
    expect run_list("above.txt", "Ann, 2\nBen, puzzle 15\n", "--seed 18")
      == saved_class("out/above-3x7-18", ["Ann: level 2, puzzle 20", "Ben: level 3, puzzle 15"])
  })
}

test "--level doesn't apply to a pupil with a puzzle number" with scenarios {
  list = "Di\r\n  Okafor, Sam ,  Puzzle  013 \r\n\r\nLee,puzzle 7\r\nMo, 3\r\n"
  with_tool(() => {
    expect run_list("7c.txt", list, "--level 2 --seed 20") == saved_class("out/7c-3x7-20", [
      "Di: level 2, puzzle 20",
      "Okafor, Sam: level 4, puzzle 13",
      "Lee: level 1, puzzle 7",
      "Mo: level 3, puzzle 22",
    ])
  })
}

test "copying each pupil's number into the list gives the very same files" with scenarios {
  with_tool(() => {
    expect run_list("7b.txt", "Ann\nBen, 3\nCy, 2\nDi\n", "--seed 5").exit_code == 0
    write_file("7b.txt", "Ann, puzzle 7\nBen, puzzle 6\nCy, 2, puzzle 5\nDi, puzzle 8\n")
    expect run_command("kept --class 7b.txt --seed 5 --level 4").exit_code == 0
    expect class_paths("kept/7b-3x7-5").map(path => saved(path))
      == class_paths("out/7b-3x7-5").map(path => saved(path))
  })
}

test "refuses a puzzle that can't be kept, and saves nothing" with scenarios {
  (list, message) = each(
    (
      "Ann\n\nBen, 2, puzzle 6\n",
      "line 3: that puzzle is at level 3, which isn't the line's level",
    ),
    ("Ann\nBen, puzzle 64\n", "line 2: that puzzle is at level 5, and a level must be from 1 to 4"),
    (
      "Ann, puzzle 18446744073709551616\nBen\n",
      "line 1: a puzzle's number can't be above 18446744073709551615",
    ),
    (
      "Ann, puzzle 15\nBen, puzzle 18\n",
      "line 2: that puzzle has the same answer as the one on line 1, so it could be copied",
    ),
    (
      "Ann, puzzle 15\n\nBen, puzzle 18\nCy, 9\n",
      "line 3: that puzzle has the same answer as the one on line 1, so it could be copied",
    ),
  )

  with_tool(() => {
    expect run_list("bad.txt", list, "--seed 5") == refusal("\"bad.txt\": {message}")
    expect not was_made("out")
  })
}

test "a slightly wrong puzzle number is refused, and the message shows the right form"
    with scenarios {
  (list, line) = each(
    ("Ben\nAnn, puzzle 6, 2\n", 2),
    ("Ann, puzzle6\n", 1),
    ("Ann, PUZZLE 6\n", 1),
    ("Jo Puzzle 7\nAnn, puzzle\nCy, puzzle 6\u{200b}\n", 3),
  )

  with_tool(() => {
    expect run_list("bad.txt", list, "--seed 5")
      == refusal("\"bad.txt\": line {line}: write a puzzle number as in \"Ann, 2, puzzle 6\"")
    expect not was_made("out")
  })
}

const list_for_five: Str = "Ann, 4\nBen, puzzle 5\nCy, 3\n"

test "a kept puzzle is made at the run's size" with scenarios {
  with_tool(() => {
    expect run_list("four.txt", "Ann, puzzle 3\nBen, 2\n", "--siblings 4 --seed 5")
      == saved_class("out/four-4x9-5", ["Ann: level 3, puzzle 3", "Ben: level 2, puzzle 6"])

    result = run_list("five.txt", list_for_five, "--siblings 5 --objects 10 --seed 1")
    expect result == saved_class("out/five-5x10-1", [
      "Ann: level 4, puzzle 1",
      "Ben: level 2, puzzle 5",
      "Cy: level 3, puzzle 3",
    ])
  })
}

test "with five siblings, a puzzle number needs --objects" with scenarios {
  list = each(list_for_five, "Ann\nBen, puzzle 18446744073709551616\n")
  advice = "give --objects as the pupil's footer does; a puzzle with over 10 can't be kept"
  with_tool(() => {
    expect run_list("five.txt", list, "--siblings 5 --seed 1")
      == refusal("\"five.txt\": line 2: that number doesn't tell the puzzle's size, so {advice}")
    expect not was_made("out")
  })
}

test "with the options that made a pupil's sheet, their number gives that puzzle or is refused"
    with scenarios {
  family = each(Family.all)
  (search, list_search) = each(("", ""), ("", " --level 2"), (" --level 1", ""))
  size = "--siblings {family.siblings}{each("", " --objects {family.fewest_objects}")}"
  with_tool(() => {
    held = saved(run_command("held {size}{search} --seed 1").stdout.lines()[1])
    footer = held.split_text(">Puzzle ")[1].cut('<').0
    result = run_list("7b.txt", "Ann, puzzle {footer.cut(' ').0}\n", "{size}{list_search}")
    if result.exit_code == 2 {
      expect size == "--siblings 5" and result.stderr.contains("give --objects")
    } else {
      sheets = saved(result.stdout.lines()[3])
      expect sheets.contains(">Puzzle {footer}<") and read_sheet(sheets) == read_sheet(held)
    }
  })
}

test "if a pupil keeps a puzzle, running out of others doesn't call for more objects"
    with scenarios {
  with_tool(() => {
    expect run_list("kept.txt", "Ann, puzzle 5\nBen, 4\n", "--siblings 2 --objects 5 --seed 5")
      == refusal("no level 4 puzzle is left for Ben; try another level, or another seed")
  })
}

// With the largest seed there's just one candidate, and three objects never reach level 4.
test "more objects are suggested just when nobody keeps a puzzle, wherever they're listed"
    with scenarios {
  above = each("", "Ann, puzzle 1\n")
  below = each("", "Cy, puzzle 2\n")
  with_tool(() => {
    options = "--siblings 2 --objects 3 --seed {u64.max_value()}"
    result = run_list("7b.txt", "{above}Ben, 4\n{below}", options)
    expect result.exit_code == 2 and result.stderr.contains("is left for Ben")
    expect result.stderr.contains("objects") == (above.is_empty() and below.is_empty())
  })
}
