// One puzzle's sheet and key, and the sizes and seeds that make them.
import server/scenarios { CommandResult, run_command }
import ../main { refusal, saved, with_tool }
import ../model
import ../samples
import ./reader { expected_pile, groups, read_sheet }

test "the numbers on the sheet have one solution, which isn't the obvious one" with scenarios {
  (siblings, objects) = each((2, 3), (2, 6), (3, 7), (4, 7))
  with_tool(() => {
    expect run_command("out --seed 5 --siblings {siblings} --objects {objects}").exit_code == 0
    printed = read_sheet(saved("out/puzzle-{siblings}x{objects}-5-sheet.svg"))
    expect printed.names.size == siblings and printed.titles.size == objects

    solutions = model.all_solutions(printed.points)
    expect solutions.size == 1
    expect not model.goes_to_keenest(printed.points, solutions[0])
  })
}

test "the key shows the sheet's solution, with every pile valued by every sibling" with scenarios {
  (siblings, objects) = each((2, 3), (2, 6), (3, 7), (4, 7))
  name = "out/puzzle-{siblings}x{objects}-8"
  with_tool(() => {
    expect run_command("out --seed 8 --siblings {siblings} --objects {objects}")
      == CommandResult { stdout: "{name}-key.svg\n{name}-sheet.svg\n" }

    printed = read_sheet(saved("{name}-sheet.svg"))
    solution = model.all_solutions(printed.points)[0]
    expect groups(saved("{name}-key.svg"), "pile")
      == List.filled_by(siblings, owner => expected_pile(printed, solution, owner))
  })
}

test "a fresh puzzle can be made again from the number in its footer" with scenarios {
  with_tool(() => {
    path = run_command("a").stdout.lines()[1]
    seed = path.trim_prefix("a/puzzle-3x7-").trim_suffix("-sheet.svg")
    expect saved(path).contains("Puzzle {seed} for 3 siblings and 7 objects")
    expect run_command("b --seed {seed}").exit_code == 0
    expect saved("b/puzzle-3x7-{seed}-sheet.svg") == saved(path)
    expect saved("b/puzzle-3x7-{seed}-key.svg") == saved("a/puzzle-3x7-{seed}-key.svg")
  })
}

test "without a seed, it makes other puzzles each time" with scenarios {
  with_tool(() => {
    expect Set.of(List.filled_by(3, _ => run_command("out").stdout)).size == 3
  })
}

// A teacher who has lost a key makes it again from the sheet's footer. If this fails, they'd get
// the key to another puzzle, under the same footer and file name. See NOTES.md.
test "a seed makes the puzzle that earlier versions printed for it" with scenarios {
  with_tool(() => {
    for values in samples.all().filter(values => values.objects() <= 10) {
      (siblings, objects) = (values.siblings(), values.objects())
      expect run_command("out --seed 1 --siblings {siblings} --objects {objects}").exit_code == 0
      expect read_sheet(saved("out/puzzle-{siblings}x{objects}-1-sheet.svg")).points
        == samples.plain_points(values)
    }

    usual = read_sheet(saved("out/puzzle-3x7-1-sheet.svg"))
    expect usual.names == ["Ari", "Ben", "Cleo"]
    expect usual.titles
      == ["Tall clock", "Painting", "Sofa", "Guitar", "Camera", "Lamp", "Teddy bear"]
  })
}

test "there are 2 to 5 siblings" with scenarios {
  with_tool(() => {
    for siblings in [-1, 1, 6] {
      expect run_command("out --siblings {siblings}") == refusal("--siblings must be from 2 to 5")
    }
  })
}

test "each family takes the numbers of objects that README.md lists" with scenarios {
  (options, siblings, fewest, most) = each(
    ("out", 3, 5, 10),
    ("out --siblings 2", 2, 3, 8),
    ("out --siblings 3", 3, 5, 10),
    ("out --siblings 4", 4, 7, 12),
    ("out --siblings 5", 5, 10, 12),
  )

  with_tool(() => {
    for objects in [-1, fewest - 1, most + 1] {
      expect run_command("{options} --objects {objects}")
        == refusal("--objects must be from {fewest} to {most} for {siblings} siblings")
    }
  })
}

test "four siblings get nine objects by default" with scenarios {
  with_tool(() => {
    expect run_command("out --siblings 4 --seed 42")
      == CommandResult { stdout: "out/puzzle-4x9-42-key.svg\nout/puzzle-4x9-42-sheet.svg\n" }
  })
}
