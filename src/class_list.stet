// Reads a class list: one pupil to a line, as in "Ann", "Okafor, Sam, 2" or "Lee, puzzle 7".
import unicode
import ./candidates { Level }
import ./list_problem { Fault, Problem }

pub const most_pupils = 40
pub const longest_name = 30

// What one line says. `number` is the digits of its puzzle number.
pub data Entry { name: Str, level: Level?, number: Str? }

// Passes on each entry and its line's number before it reads the next. So the first bad line is the
// one reported, whether it can't be read or `handle` finds fault with it.
pub fn for_each_entry(file: [u8], handle: fn(Entry, Int) fails Fault) {
  contents = with_plain_line_ends(file.strip_prefix("\u{feff}") else file)
  var count = 0
  for at, bytes in contents.split('\n').list() {
    line = trim_cells(bytes.utf8() else fail Problem.bad_line(at + 1, :not_utf8))
    if line.is_empty() { continue }
    if count == most_pupils { fail Problem.bad_line(at + 1, :too_many) }
    handle(parse_entry(line), at + 1) catch fault { fail Problem.bad_line(at + 1, fault) }
    count += 1
  }

  if count == 0 { fail Problem.no_pupils }
}

// Windows ends a line with a carriage return and a line feed, and a Mac export with just the first.
fn with_plain_line_ends(file: [u8]) -> List<u8> { file.replace("\r\n", "\n").replace("\r", "\n") }

fn parse_entry(line: Str) -> Entry {
  // An entry has a puzzle number just when its line does.
  claim if succeeds { result.number == cut_ending(line, :puzzle).1 }

  (rest, number) = cut_ending(line, :puzzle)
  (name, level_digits) = cut_ending(rest, :level)
  if has_stray_number(name) { fail Fault.stray_number }
  if not 1 <= unicode.grapheme_count(name) <= longest_name { fail Fault.bad_name }
  Entry { name, level: level_digits.map(digits => parse_level(digits)), number }
}

fn parse_level(digits: Str) -> Level {
  number = digits.to_int() else fail Fault.bad_level
  Level.of(number) else fail Fault.bad_level
}

// A line may end as in ", 2", as in ", puzzle 6", or with both in that order.
type Ending = level | puzzle

// Returns what comes before an ending of this kind, and its digits if the line has one.
fn cut_ending(line: Str, ending: Ending) -> (Str, Str?) {
  (before, some(after)) = line.cut_last(',') else return (line, none)
  digits = match unicode.words(after) {
    [word] if ending is :level => word
    ["puzzle" | "Puzzle", word] if ending is :puzzle => word
    else => return (line, none)
  }

  if not digits.bytes.all(byte => byte.is_digit()) { return (line, none) }
  (trim_cells(before), digits)
}

// Takes off the spaces around text, and any commas that a spreadsheet's empty cells left after it.
fn trim_cells(text: Str) -> Str {
  unicode.trim(unicode.split_suffix_where(text, char => char == ',' or char.is_space()).0)
}

// Whether a name has a comma, later "puzzle" in any capitals, and later still a digit. Its pupil
// was surely meant to keep a puzzle, and mustn't be given another.
fn has_stray_number(name: Str) -> Bool {
  after_comma = (name.cut(',').1 else return false).lower_ascii()
  after_word = after_comma.cut_text("puzzle").1 else return false
  after_word.bytes.any(byte => byte.is_digit())
}
