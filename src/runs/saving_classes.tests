// Saving a class's three files, whatever fails and whatever else is running.
import system
import server/scenarios { check_concurrent, read_file, run_command, start_command, write_file }
import ../main { class_paths, with_tool }

// Both lists have the same name, so they make files of the same names.
const old_list: Str = "old/7b.txt"
const new_list: Str = "new/7b.txt"

fn write_two_lists() {
  write_file(old_list, "Ann\nBen\n")
  write_file(new_list, "Ben, 2\nCy\nAnn\n")
}

// These options make a set that's quick to find.
const small_set: Str = "--siblings 2 --objects 4 --seed 1"

// The marks, the keys and the sheets that those options have saved for either list.
fn small_set_in(folder: Str) -> List<Text?> {
  class_paths("{folder}/7b-2x4-1").map(path => read_file(path))
}

test "whatever fails as a changed list is saved, no sheets are left beside others' keys or marks"
    with scenarios {
  with_tool(() => {
    write_two_lists()
    for (folder, list) in [("before", old_list), ("after", new_list), ("out", old_list)] {
      expect run_command("{folder} --class {list} {small_set}").exit_code == 0
    }

    result = simulate(() => run_command("out --class {new_list} {small_set}"))

    (left, before, after) = (small_set_in("out"), small_set_in("before"), small_set_in("after"))
    expect left[2] is none or left == before or left == after
    for at in 0..2 { expect left[at] == before[at] or left[at] == after[at] }
    if result.exit_code == 0 or not result.stdout.is_empty() { expect left == after }

    expect run_command("out --class {new_list} {small_set}").exit_code == 0
    expect small_set_in("out") == after
  })
}

test "two runs with different lists of one name never mix their files" with scenarios {
  with_tool(() => {
    write_two_lists()
    check_concurrent("out --class {old_list} {small_set}", "out --class {new_list} {small_set}")
  })
}

test "a refused run leaves the class's old files alone" with scenarios {
  with_tool(() => {
    write_two_lists()
    expect run_command("out --class {old_list} {small_set}").exit_code == 0
    before = small_set_in("out")
    write_file(new_list, "Ann, 4\n")
    expect run_command("out --class {new_list} {small_set}").exit_code == 2
    expect small_set_in("out") == before
  })
}

test "a class's files are saved even if nobody reads their names" with scenarios {
  with_tool(() => {
    write_two_lists()
    tool = start_command("out --class {old_list} {small_set}")
    tool.close_output()
    expect tool.wait_for_exit(10s) == 141
    expect small_set_in("out").all(file => file is not none)
  })
}

test "it prints a class's real paths, even if the list's name isn't UTF-8" with scenarios {
  stem = concat(["caf", [0xe9]])
  with_tool(() => {
    list = "{system.decode_file_name(stem)}.txt"
    write_file(list, "Zoë\n")
    tool = start_command("out --class {list} --seed 5")
    expect tool.wait_for_exit(10s) == 0
    expect tool.stdout_bytes()
      .starts_with(concat(["Zoë: level 1, puzzle 7\nout/", stem, "-3x7-5-marks.svg\n"]))
  })
}
