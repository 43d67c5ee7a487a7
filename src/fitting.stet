// Fits a pupil's name, which may be in any script, into the room that a page keeps for it.
import markup
import unicode
import ./page { Anchor, Style }

// The space that's kept for some words: `across` units wide, and from `top` down to `bottom`.
pub data Room { across: Int, top: Int, bottom: Int }

// A letter such as j or Ĩ may reach a little way past the end of its word.
const overhang = 6

// The words' real size depends on the reader's fonts, so the browser is told what width to give
// them. They're set smaller if they're too wide, and then narrower.
pub fn text(x: Int, y: Int, words: Str, room: Room, style: Style = Style {}) -> Html {
  require not words.is_empty()

  shown = with_controls_replaced(words)
  (size, length) = measure(shown, room.across, style.size)
  framed(page.text(x, y, shown, Style { ..style, size }, length), x, style.anchor, room)
}

// A browser would draw a control character as an empty box, or as a space. A tab is meant as one.
fn with_controls_replaced(words: Str) -> Text {
  unicode
    .split_where(words, char => unicode.category(char) is :control and char != '\t')
    .join("\u{fffd}")
}

// Returns the font size and the width for words that have to fit in `across` units.
fn measure(words: Str, across: Int, usual_size: Int) -> (Int, Int) {
  natural = unicode.graphemes(words).map(letter => likely_width(letter)).sum()
  size = (across * 1000 / natural).clamp(usual_size * 3 / 4, usual_size)
  (size, min((natural * size).ceil_div(1000), across))
}

// Roughly how wide Helvetica sets a letter, in thousandths of the font's size. A poor guess only
// stretches or squeezes it.
fn likely_width(letter: Str) -> Int {
  unaccented = unicode.nfd(letter).char_list()[0]
  match unaccented {
    'i' | 'j' | 'l' | '\'' | '’' => 220
    ' ' | '.' | ',' | ':' | 'f' | 't' | 'I' => 280
    'r' | '-' | '(' | ')' => 330
    'w' => 720
    'm' | 'M' => 830
    'W' => 940
    else => if unicode.is_upper(unaccented) {
      690
    } else {
      540 * max(unicode.display_width(letter), 1)
    }
  }
}

// An unseen frame around the room cuts off any accents that are stacked too high or too low.
fn framed(line: Html, x: Int, anchor: Anchor, room: Room) -> Html {
  left = x - overhang - match anchor {
    :start => 0
    :middle => room.across / 2
    :end => room.across
  }

  (across, down) = (room.across + 2 * overhang, room.bottom - room.top)
  """
    <svg x="{left}" y="{room.top}" width="{across}" height="{down}" viewBox="{left} {room.top} {across} {down}" overflow="hidden">
    {line}</svg>

    """
}
