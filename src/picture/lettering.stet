// Writes wrapped text as rows.
import markup
import ./direction
import ./font { Font }

// The lecturer's own words. If they run from right to left, each row starts at the far side.
pub fn paragraph(font: Font, text: Str, class: Str, width: Int, row_height: Int) -> Html {
  lines = font.wrap(text, width)
  if not direction.runs_right_to_left(text) { return rows(lines, class, row_height) }
  Html.join(List.filled_by(lines.size, row => {
    "<text class='{class}' x='{width}' y='{row * row_height}' direction='rtl'>{lines[row]}</text>"
  }))
}

pub fn rows(lines: [Text], class: Str, row_height: Int) -> Html {
  var parts = List<Html>()
  for row, line in lines {
    parts.push("<text class='{class}' y='{row * row_height}'>{line}</text>")
  }

  Html.join(parts)
}
