// Saving one puzzle's pages, whatever fails and whatever else is running.
import system
import server/scenarios {
  CommandResult, check_concurrent, read_file, run_command, start_command, write_file,
}
import ../main { saved, with_tool }

test "says so if it can't save" with scenarios {
  with_tool(() => {
    write_file("taken", "a file\n")
    expect run_command("taken{each("", " --seed 1")}")
      == CommandResult { exit_code: 1, stderr: "envy: \"taken\": it isn't a folder\n" }
  })
}

test "whatever fails, a page is never partly saved, and a sheet never lacks its key"
    with scenarios {
  options = "--siblings 2 --objects 3 --seed 8"
  with_tool(() => {
    expect run_command("whole {options}").exit_code == 0
    exit_code = simulate(() => run_command("out {options}").exit_code)

    key_page = read_file("out/puzzle-2x3-8-key.svg")
    sheet_page = read_file("out/puzzle-2x3-8-sheet.svg")
    expect key_page is none or key_page == saved("whole/puzzle-2x3-8-key.svg")
    expect sheet_page is none or sheet_page == saved("whole/puzzle-2x3-8-sheet.svg")
    expect sheet_page is none or key_page is not none
    expect exit_code != 0 or sheet_page is not none
  })
}

test "both pages are saved even if nobody reads their names" with scenarios {
  with_tool(() => {
    tool = start_command("out --seed 1")
    tool.close_output()
    expect tool.wait_for_exit(10s) == 141
    expect read_file("out/puzzle-3x7-1-key.svg") is not none
    expect read_file("out/puzzle-3x7-1-sheet.svg") is not none
  })
}

test "it prints the pages' real names, even if the folder's isn't UTF-8" with scenarios {
  folder = concat(["caf", [0xe9]])  // This is café in Latin-1.
  with_tool(() => {
    tool = start_command("{system.decode_file_name(folder)} --seed 1")
    expect tool.wait_for_exit(10s) == 0
    expect tool.stdout_bytes()
      == concat([folder, "/puzzle-3x7-1-key.svg\n", folder, "/puzzle-3x7-1-sheet.svg\n"])
  })
}

test "two runs can share a new folder, for the same puzzle or different ones" with scenarios {
  seed = each(1, 2)
  with_tool(() => {
    check_concurrent("out --objects 5 --seed 1", "out --objects 5 --seed {seed}")
  })
}

test "making a puzzle again replaces its own two files, and no others" with scenarios {
  with_tool(() => {
    // Each of the others differs from the first in one part of its recipe.
    paths = [(2, 5, 1), (3, 5, 1), (2, 6, 1), (2, 5, 2)].flat_map(((siblings, objects, seed)) => {
      run_command("out --siblings {siblings} --objects {objects} --seed {seed}").stdout
        .lines()
        .map(line => Text(line))
    })

    expect Set.of(paths).size == 8
    first_pages = paths.first_items(2).map(path => saved(path))
    for path in paths { write_file(path, "marked") }

    expect run_command("out --siblings 2 --objects 5 --seed 1").exit_code == 0
    expect paths.map(path => saved(path)) == first_pages + List.filled(6, Text("marked"))
  })
}
