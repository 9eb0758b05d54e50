// Writes wrapped text as rows.
import markup
import ./direction
import ./font { Font }

// The lecturer's own words. If they run from right to left, each row starts at the far side.
pub fn paragraph(font: Font, text: Str, class: Str, width: Int, row_height: Int) -> Html {
  right_edge: Int? = if direction.runs_right_to_left(text) { width } else { none }
  rows(font.wrap(text, width), class, row_height, right_edge)
}

// The rows run leftward from `right_edge` if there is one, and otherwise rightward from 0.
pub fn rows(lines: [Text], class: Str, row_height: Int, right_edge: Int? = none) -> Html {
  way: Str? = if right_edge is none { none } else { "rtl" }
  Html.join(List.filled_by(lines.size, row => {
    "<text class='{class}' x='{right_edge}' y='{row * row_height}' direction='{way}'>{lines[row]}</text>"
  }))
}
