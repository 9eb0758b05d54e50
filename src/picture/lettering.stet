// Fits text into a width. SVG doesn't wrap text, and the viewer chooses the font, so widths are
// estimates that lean toward too wide.
import markup
import unicode
import unicode/wrapping
import ./direction

pub type Font = prose(size: Int) | code(size: Int)

const smallest_size = 10

// In hundredths of the font's size.
const code_width = 61
const w_width = 92

table prose_width(letter: Char) -> Int {
  ' ' or 'i' or 'j' or 'l' or 'f' or 't' or '.' or ',' or ':' or ';' or '\'' or '!' => 30
  'r'                                    => 38
  'm' or 'w' or 'M' or 'W' or '@' or '%' => w_width
  'A'..='Z'                              => 74
  ' '..='~'                              => 57
  else                                   => width_beyond_ascii(letter)
}

// No estimate suits every font, so any capital is taken to be at least as wide as a W.
fn width_beyond_ascii(letter: Char) -> Int {
  usual = 66 * unicode.char_width(letter)
  is_capital = unicode.is_upper(letter) or unicode.category(letter) is :titlecase_letter
  if is_capital { max(usual, w_width) } else { usual }
}

pub fn Font.width(self, text: Str) -> Int {
  hundredths = match self {
    :prose(size) => size * text.char_list().sum(prose_width)
    :code(size) => size * code_width * unicode.display_width(text)
  }

  hundredths.ceil_div(100)
}

pub fn Font.wrap(self, text: Str, width: Int) -> List<Text> {
  wrapping
    .at_spaces(text, F64(width), word => F64(@width(word)))
    .flat_map(row => @split(row, width))
}

// Wraps text that names objects. They stay in the order written, whatever their language.
pub fn Font.wrap_in_order(self, text: Str, width: Int) -> List<Text> {
  direction.isolate_words(text, @wrap(text, width))
}

// Breaks a word that's too wide for a row of its own.
fn Font.split(self, row: Str, width: Int) -> List<Text> {
  if @width(row) <= width { return [row] }
  var pieces = List<Text>(), piece = ""
  for grapheme in unicode.graphemes(row) {
    if not piece.is_empty() and @width(piece + grapheme) > width {
      pieces.push(replace(edit piece, ""))
    }

    piece += grapheme
  }

  pieces + [piece]
}

// An object's name, centered on x. A long one shrinks, and is cut short when it can shrink no more.
pub fn name(text: Str, x: Int, y: Int, full_size: Int, width: Int) -> Html {
  var size = full_size
  while size > smallest_size and Font.code(size).width(text) > width { size -= 1 }
  cut = without_middle(text, width * 100 / (size * code_width))
  shown = direction.isolate(cut, text)
  baseline = y + size / 3
  if Font.code(size).width(cut) <= width {
    return "<text class='name' x='{x}' y='{baseline}' font-size='{size}'>{shown}</text>"
  }

  // Its first and last letters alone are too wide, so they're squeezed.
  "<text class='name' x='{x}' y='{baseline}' font-size='{size}' textLength='{width}' lengthAdjust='spacingAndGlyphs'>{shown}</text>"
}

// The start and the end share the columns beside the …, and an odd one goes to the end. The first
// and last letters always stay, so one that's wider than its half takes room from the other side.
fn without_middle(text: Str, columns: Int) -> Text {
  if unicode.display_width(text) <= columns { return text }
  letters = letters_in(text)
  if letters.size <= 2 { return text }

  widths = letters.map(letter => unicode.display_width(letter))
  (first, last, room) = (widths[0], widths[widths.size - 1], columns - 1)
  start_room = max(first, min(room / 2, room - last))
  start = count_fitting(widths[..widths.size - 2], start_room)
  end = count_fitting(widths[start + 1..].reversed(), max(last, room - start_room))
  "{letters[..start].join("")}…{letters.last_items(end).join("")}"
}

fn count_fitting(widths: [Int], room: Int) -> Size {
  var used = 0
  for count, width in widths {
    used += width
    if used > room { return count }
  }

  widths.size
}

// Each letter with its marks. Unicode's graphemes leave out some vowel signs, as in Burmese.
fn letters_in(text: Str) -> List<Text> {
  var letters = List<Text>()
  for grapheme in unicode.graphemes(text) {
    is_sign = unicode.category(grapheme.char_list()[0]) is :spacing_mark
    if is_sign and edit letters.last() is some(letter) {
      letter += grapheme
    } else {
      letters.push(grapheme)
    }
  }

  letters
}

// The lecturer's own words. If they run from right to left, each row starts at the far side.
pub fn Font.paragraph(self, text: Str, class: Str, width: Int, row_height: Int) -> Html {
  lines = @wrap(text, width)
  if not direction.runs_right_to_left(text) { return rows(lines, class, row_height) }
  Html.join(List.filled_by(lines.size, row => {
    "<text class='{class}' x='{width}' y='{row * row_height}' direction='rtl'>{lines[row]}</text>"
  }))
}

pub fn rows(lines: [Text], class: Str, row_height: Int) -> Html {
  var parts = List<Html>()
  for row, line in lines {
    parts.push("<text class='{class}' y='{row * row_height}'>{line}</text>")
  }

  Html.join(parts)
}
