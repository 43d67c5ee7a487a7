// Finding one puzzle with --level.
import server/scenarios { CommandResult, run_command }
import ../main { refusal, saved, was_made, with_tool }
import ../model
import ./reader { read_sheet }

test "--level saves the first puzzle of that level, under its own seed" with scenarios {
  with_tool(() => {
    expect run_command("out --level 3 --seed 4")
      == CommandResult { stdout: "out/puzzle-3x7-6-key.svg\nout/puzzle-3x7-6-sheet.svg\n" }

    // The footer makes the same puzzle, with or without the second hint.
    expect saved("out/puzzle-3x7-6-sheet.svg").contains("Puzzle 6 for 3 siblings and 7 objects")
    expect run_command("plain --seed 6").exit_code == 0
    expect saved("plain/puzzle-3x7-6-key.svg") == saved("out/puzzle-3x7-6-key.svg")
    expect read_sheet(saved("plain/puzzle-3x7-6-sheet.svg"))
      == read_sheet(saved("out/puzzle-3x7-6-sheet.svg"))
    expect not saved("plain/puzzle-3x7-6-sheet.svg").contains("Exactly")

    expect run_command("again --level 3 --seed 6").exit_code == 0
    expect saved("again/puzzle-3x7-6-sheet.svg") == saved("out/puzzle-3x7-6-sheet.svg")
  })
}

test "the second hint is true of the sheet's own numbers, and the key has as many stars"
    with scenarios {
  level = each(1..=4)
  with_tool(() => {
    [key_path, sheet_path] =
      run_command("out --level {level}").stdout.lines() else panic("no pages")
    points = read_sheet(saved(sheet_path)).points
    expect model.level(points, model.all_solutions(points)[0]) == level
    expect saved(sheet_path).contains(">Exactly {level} object")
    expect saved(key_path).count(" *</text>") == level
  })
}

test "with --level there are ten objects at most, which five siblings get by default"
    with scenarios {
  with_tool(() => {
    expect run_command("no --siblings 4 --objects 11 --level 2 --seed 1")
      == refusal("--objects must be from 7 to 10 for 4 siblings with --level or --class")
    expect run_command("no --siblings 2 --objects 9 --level 2")
      == refusal("--objects must be from 3 to 8 for 2 siblings")
    expect not was_made("no")

    expect run_command("out --siblings 5 --level 1 --seed 1")
      == CommandResult { stdout: "out/puzzle-5x10-11-key.svg\nout/puzzle-5x10-11-sheet.svg\n" }
    expect run_command("out --siblings 5 --seed 1").stdout.starts_with("out/puzzle-5x11-1-")
  })
}

test "refuses a bad level, or one that no candidate has, and saves nothing" with scenarios {
  with_tool(() => {
    for level in [-1, 0, 5] {
      expect run_command("out --level {level}") == refusal("--level: must be from 1 to 4")
    }

    expect run_command("out --siblings 2 --objects 3 --level 4 --seed 1")
      == refusal("found no level 4 puzzle; try more objects, or another seed")
    expect not was_made("out")
  })
}
