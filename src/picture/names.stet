// Fits an object's name into its box, or its place in a queue.
import markup
import unicode
import ./direction
import ./font { Font }

const smallest_size = 10

// An object's name, centered on x. A long one shrinks, and is cut short when it can shrink no more.
pub fn label(text: Str, x: Int, y: Int, full_size: Int, width: Int) -> Html {
  var size = full_size
  while size > smallest_size and Font.code(size).width(text) > width { size -= 1 }
  is_smallest = size == smallest_size
  cut: Text = if is_smallest { without_middle(text, font.code_columns(size, width)) } else { text }
  shown = direction.isolate(cut, text)

  // If its first and last letters alone are too wide, they're squeezed.
  length: Int? = if is_smallest and Font.code(size).width(cut) > width { width } else { none }
  squeeze: Str? = if length is none { none } else { "spacingAndGlyphs" }
  "<text class='name' x='{x}' y='{y + size / 3}' font-size='{size}' textLength='{length}' lengthAdjust='{squeeze}'>{shown}</text>"
}

// The start and the end share the columns beside the …, and an odd one goes to the end. The first
// and last letters always stay, so one that's wider than its half takes room from the other side.
fn without_middle(text: Str, columns: Int) -> Text {
  if unicode.display_width(text) <= columns { return text }
  letters = letters_in(text)
  if letters.size <= 2 { return text }

  widths = letters.map(letter => unicode.display_width(letter))
  (first, last, room) = (widths[0], widths[widths.size - 1], columns - 1)
  start_room = max(first, min(room / 2, room - last))
  start = count_fitting(widths[..widths.size - 2], start_room)
  end = count_fitting(widths[start + 1..].reversed(), max(last, room - start_room))
  "{letters[..start].join("")}…{letters.last_items(end).join("")}"
}

fn count_fitting(widths: [Int], room: Int) -> Size {
  var used = 0
  for count, width in widths {
    used += width
    if used > room { return count }
  }

  widths.size
}

// Each letter with its marks. Unicode's graphemes leave out some vowel signs, as in Burmese.
fn letters_in(text: Str) -> List<Text> {
  var letters = List<Text>()
  for grapheme in unicode.graphemes(text) {
    is_sign = unicode.category(grapheme.char_list()[0]) is :spacing_mark
    if is_sign and edit letters.last() is some(letter) {
      letter += grapheme
    } else {
      letters.push(grapheme)
    }
  }

  letters
}
