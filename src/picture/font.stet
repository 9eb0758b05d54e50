// Measures text, and wraps it to a width. SVG doesn't wrap text, and the viewer chooses the font,
// so widths are estimates that lean toward too wide.
import unicode
import unicode/wrapping
import ./direction

pub type Font = prose(size: Int) | code(size: Int)

// In hundredths of the font's size.
const code_width = 61
const w_width = 92

table prose_width(letter: Char) -> Int {
  ' ' or 'i' or 'j' or 'l' or 'f' or 't' or '.' or ',' or ':' or ';' or '\'' or '!' => 30
  'r'                                    => 38
  'm' or 'w' or 'M' or 'W' or '@' or '%' => w_width
  'A'..='Z'                              => 74
  ' '..='~'                              => 57
  else                                   => width_beyond_ascii(letter)
}

// No estimate suits every font, so any capital is taken to be at least as wide as a W.
fn width_beyond_ascii(letter: Char) -> Int {
  usual = 66 * unicode.char_width(letter)
  is_capital = unicode.is_upper(letter) or unicode.category(letter) is :titlecase_letter
  if is_capital { max(usual, w_width) } else { usual }
}

pub fn Font.width(self, text: Str) -> Int {
  hundredths = match self {
    :prose(size) => size * text.char_list().sum(prose_width)
    :code(size) => size * code_width * unicode.display_width(text)
  }

  hundredths.ceil_div(100)
}

// How many columns of code of this size fit in the width.
pub fn code_columns(size: Int, width: Int) -> Int { width * 100 / (size * code_width) }

// Only the spaces change, which `direction.isolate_words` relies on.
pub fn Font.wrap(self, text: Str, width: Int) -> List<Text> {
  wrapping
    .at_spaces(text, F64(width), word => F64(@width(word)))
    .flat_map(row => @split(row, width))
}

// Wraps text that names objects. They stay in the order written, whatever their language.
pub fn Font.wrap_in_order(self, text: Str, width: Int) -> List<Text> {
  direction.isolate_words(text, @wrap(text, width))
}

// Breaks a word that's too wide for a row of its own.
fn Font.split(self, row: Str, width: Int) -> List<Text> {
  if @width(row) <= width { return [row] }
  var pieces = List<Text>(), piece = ""
  for grapheme in unicode.graphemes(row) {
    if not piece.is_empty() and @width(piece + grapheme) > width {
      pieces.push(replace(edit piece, ""))
    }

    piece += grapheme
  }

  pieces + [piece]
}
