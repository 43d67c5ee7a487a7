// Who gets which puzzle with --class, and what the three files show.
import crc
import server/scenarios { run_command }
import ../main { class_paths, refusal, run_list, saved, saved_class, was_made, with_tool }
import ../model
import ./reader { expected_pile, groups, pages_of, read_sheet }

const list_7b: Str =
  "\u{feff}Ann\r\nOkafor, Jo\r\n\r\n  Zoë O'Neil <Z&Z> ,  3 \r\nOkafor, Sam,2\r\nAnn, 4\r\nLee, 2"

test "--class saves just three files, and prints each pupil's puzzle and then the paths"
    with scenarios {
  with_tool(() => {
    expect run_list("lists/7b.txt", list_7b, "--seed 5") == saved_class("out/7b-3x7-5", [
      "Ann: level 1, puzzle 7",
      "Okafor, Jo: level 1, puzzle 8",
      "Zoë O'Neil <Z&Z>: level 3, puzzle 6",
      "Okafor, Sam: level 2, puzzle 5",
      "Ann: level 4, puzzle 13",
      "Lee: level 2, puzzle 10",
    ])

    files = scenarios.main_host().edit_disk(disk => disk.files.keys())
    expect files.filter(path => path.starts_with("out/")).sorted()
      == class_paths("out/7b-3x7-5").sorted()
  })
}

// Only change these checksums if the pages are meant to change.
test "a list and a seed always give the same files, byte for byte" with scenarios {
  with_tool(() => {
    expect run_list("7b.txt", list_7b, "--seed 5").exit_code == 0
    expect class_paths("out/7b-3x7-5").map(path => crc.crc32(0, saved(path)))
      == [0xb5cbf878, 0x160b7bf9, 0x1ace39c0]
  })
}

test "each pupil's sheet, key and marking row show the puzzle that their footer makes"
    with scenarios {
  with_tool(() => {
    result = run_list("7b.txt", "Ann\nBen, 3\nAnn, 2\nCy, 3\n")
    [marks_path, keys_path, sheets_path] =
      result.stdout.lines().last_items(3) else panic("no paths")

    (rows, keys, sheets) =
      (groups(saved(marks_path), "pupil"), pages_of(saved(keys_path)), pages_of(saved(sheets_path)))
    expect rows.size == 4 and keys.size == 4 and sheets.size == 4
    for at, (name, level) in [("Ann", 1), ("Ben", 3), ("Ann", 2), ("Cy", 3)] {
      printed = read_sheet(sheets[at])
      solution = model.all_solutions(printed.points)[0]
      expect model.level(printed.points, solution) == level
      expect sheets[at].contains(">Exactly {level} object")
        and groups(sheets[at], "pile").is_empty()
      expect groups(keys[at], "pile")
        == List.filled_by(3, owner => expected_pile(printed, solution, owner))

      seed = rows[at][2]
      expect rows[at].filter(words => words != "*")
        == [Text(name), "{level}", seed] + solution.map(owner => Text(["R", "B", "G"][owner]))
      for page in [sheets[at], keys[at]] {
        expect page.contains(">Name: {name}<")
        expect page.contains(">Puzzle {seed} for 3 siblings and 7 objects<")
      }

      expect run_command("again --seed {seed}").exit_code == 0
      expect read_sheet(saved("again/puzzle-3x7-{seed}-sheet.svg")) == printed
    }
  })
}

test "a pattern isn't given out twice, even at another level" with scenarios {
  with_tool(() => {
    result = run_list("small.txt", "Ann, 3\nBen\nCy\nDi\n", "--objects 5 --seed 3")
    expect result == saved_class("out/small-3x5-3", [
      "Ann: level 3, puzzle 3",
      "Ben: level 1, puzzle 4",
      "Cy: level 1, puzzle 6",
      "Di: level 1, puzzle 11",
    ])
  })
}

test "--level is for the pupils whose lines have none, and five siblings get ten objects"
    with scenarios {
  with_tool(() => {
    lines = run_list("two", "Ann, 1\nBen\n", "--siblings 5 --level 3 --seed 1").stdout.lines()
    expect lines[0] == "Ann: level 1, puzzle 11" and lines[1].starts_with("Ben: level 3, ")
    expect lines[2] == "out/two-5x10-1-marks.svg"
  })
}

test "refuses a class that it can't make, and saves nothing" with scenarios {
  six = "Ann\nBen\nCy\nDi\nEd\nFay\n"
  with_tool(() => {
    expect run_list("six.txt", six, "--siblings 2 --objects 3 --seed 1")
      == refusal("no level 1 puzzle is left for Fay; try more objects, or another seed")
    expect run_list("six.txt", six, "--siblings 5 --objects 11")
      == refusal("--objects must be from 10 to 10 for 5 siblings with --level or --class")
    expect not was_made("out")
  })
}
