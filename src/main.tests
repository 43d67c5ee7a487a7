// Helpers that run the real main on a simulated machine. The tests that use them are in runs/, with
// a file for each subject.
import server/scenarios { CommandResult, read_file, run_command, write_file }

pub fn with_tool(scene: fn()) { scenarios.run(main, autostart: false, scene) }

pub fn saved(path: Str) -> Text { read_file(path) else panic("{path} wasn't saved") }

pub fn was_made(folder: Str) -> Bool {
  scenarios.main_host().edit_disk(disk => disk.is_folder(folder))
}

pub fn refusal(message: Str) -> CommandResult {
  CommandResult { exit_code: 2, stderr: "envy: {message} (see --help)\n" }
}

pub fn class_paths(name: Str) -> List<Text> {
  ["{name}-marks.svg", "{name}-keys.html", "{name}-sheets.html"]
}

// Writes a class list, and asks for its set in the folder "out".
pub fn run_list(path: Str, list: Str, options: Str = "") -> CommandResult {
  write_file(path, list)
  run_command("out --class '{path}' {options}")
}

// What's printed when a class set is saved: a line for each pupil, and then the paths.
pub fn saved_class(name: Str, pupils: [Text]) -> CommandResult {
  CommandResult { stdout: "{(pupils + class_paths(name)).join("\n")}\n" }
}
