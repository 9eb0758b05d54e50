// Fits text into a width. SVG doesn't wrap text, and the viewer chooses the font, so widths are
// estimates that lean toward too wide.
import markup
import unicode
import unicode/wrapping

pub type Font = prose(size: Int) | code(size: Int)

const smallest_size = 10

// In hundredths of the font's size.
const code_width = 61

table prose_width(letter: Char) -> Int {
  ' ' or 'i' or 'j' or 'l' or 'f' or 't' or '.' or ',' or ':' or ';' or '\'' or '!' => 30
  'r'                                    => 38
  'm' or 'w' or 'M' or 'W' or '@' or '%' => 92
  'A'..='Z'                              => 74
  ' '..='~'                              => 57
  else                                   => 66 * unicode.char_width(letter)
}

pub fn Font.width(self, text: Str) -> Int {
  hundredths = match self {
    :prose(size) => size * text.char_list().sum(prose_width)
    :code(size) => size * code_width * unicode.display_width(text)
  }

  hundredths.ceil_div(100)
}

pub fn Font.wrap(self, text: Str, width: Int) -> List<Text> {
  wrapping
    .at_spaces(text, F64(width), word => F64(@width(word)))
    .flat_map(row => @split(row, width))
}

// Breaks a word that's too wide for a row of its own.
fn Font.split(self, row: Str, width: Int) -> List<Text> {
  if @width(row) <= width { return [row] }
  var pieces = List<Text>(), piece = ""
  for grapheme in unicode.graphemes(row) {
    if not piece.is_empty() and @width(piece + grapheme) > width {
      pieces.push(replace(edit piece, ""))
    }

    piece += grapheme
  }

  pieces + [piece]
}

// An object's name, centered on x. A long one shrinks, and is cut short when it can shrink no more.
pub fn name(text: Str, x: Int, y: Int, full_size: Int, width: Int) -> Html {
  var size = full_size
  while size > smallest_size and Font.code(size).width(text) > width { size -= 1 }
  fitted = unicode.truncate(text, width * 100 / (size * code_width))
  "<text class='name' x='{x}' y='{y + size / 3}' font-size='{size}'>{fitted}</text>"
}

pub fn rows(lines: [Text], class: Str, row_height: Int) -> Html {
  var parts = List<Html>()
  for row, line in lines {
    parts.push("<text class='{class}' y='{row * row_height}'>{line}</text>")
  }

  Html.join(parts)
}
