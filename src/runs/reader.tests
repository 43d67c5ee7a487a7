// Reads the words and numbers off saved pages, as a pupil would.
import ../model

// The words of each text element, for each group of this class.
pub fn groups(svg: Str, class: Str) -> List<List<Text>> {
  var found = List<List<Text>>(), inside = false
  for line in svg.lines() {
    if line.contains("<g class='{class}'>") {
      found.push([])
      inside = true
    } else if line.starts_with("</g>") {
      inside = false
    }

    if inside
        and line.strip_suffix("</text>") is some(start)
        and start.cut_last('>').1 is some(words) {
      found[found.size - 1].push(words)
    }
  }

  found
}

fn number(words: Str) -> Int { words.to_int() else panic("{words} isn't a whole number") }

pub data Sheet { names: List<Text>, titles: List<Text>, points: List<List<Int>> }

// Each card reads as its title, and then a name and a number for each sibling.
pub fn read_sheet(svg: Str) -> Sheet {
  cards = groups(svg, "object")
  siblings = cards[0].size / 2
  Sheet {
    names: List.filled_by(siblings, at => cards[0][1 + 2 * at]),
    titles: cards.map(card => card[0]),
    points: List.filled_by(siblings, at => cards.map(card => number(card[2 + 2 * at]))),
  }
}

// A pile reads as its name and totals, and then each object's title and points.
pub fn expected_pile(printed: Sheet, solution: [Int], owner: Int) -> List<Text> {
  var words: List<Text> = ["{printed.names[owner]}’s pile"]
  for points in printed.points {
    words.push("{model.pile_totals(points, solution, printed.names.size)[owner]}")
  }

  for object, title in printed.titles {
    if solution[object] != owner { continue }
    column = printed.points.map(points => points[object])
    words.push(if column.max() == column[owner] { title } else { "{title} *" })
    words.append(column.map(value => "{value}"))
  }

  words
}

// A booklet's pages, each from just after the start of its outermost tag.
pub fn pages_of(booklet: Str) -> List<Text> {
  booklet.split_text("<svg xmlns=").map(part => Text(part)).split_off(1)
}
