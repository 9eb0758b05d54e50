// The script's panel, which scrolls to keep the current line in view.
import markup
import ../script { Line }
import ./film { Sprite }
import ./font { Font }

pub const width = 254
const heading_height = 46
const row_pitch = 24
const text_left = 42
const text_width = width - text_left - 14
const continuation_indent = 10
const code_font = Font.code(14)

pub type Listing { rows: List<Row>, left: Int, top: Int, height: Int, first_shown: Size = 0 }

// A long line takes several rows.
data Row { line_number: Int, text: Text, is_continuation: Bool }

// What the lecturer says is shown above the panels, so it isn't listed.
pub fn Listing.new(lines: [Line], left: Int, top: Int, height: Int) -> Listing {
  var rows = List<Row>()
  for line in lines {
    if line.actions is [:say(_)] { continue }
    for at, text in code_font.wrap_in_order(line.text, text_width) {
      rows.push(Row { line_number: line.number, text, is_continuation: at > 0 })
    }
  }

  Listing { rows, left, top, height }
}

pub fn Listing.backdrop(self) -> Html {
  """
    <rect class='panel' x='{@left}' y='{@top}' width='{width}' height='{@height}' rx='10'/>
    <text class='heading' x='{@left + 14}' y='{@top + 29}'>Script</text>

    """
}

// Scrolls to the line, if it's listed, and returns what's then in view.
pub fn Listing.show(edit self, line_number: Int?) -> List<Sprite> {
  room = min(@rows.size, (@height - heading_height - 8) / row_pitch)
  if @rows.find_where(row => row.line_number == line_number) is some(current) {
    @first_shown = (current - room / 2).clamp(0, @rows.size - room)
  }

  shown = @rows[@first_shown..@first_shown + room]
  var sprites = List.filled_by(room, at => Sprite {
    key: "row {@first_shown + at}",
    layer: :boxes,
    look: :drawing(shown[at].drawing()),
    pose: @pose(at),
  })

  if shown.find_where(row => row.line_number == line_number) is some(at) {
    height = shown.count(row => row.line_number == line_number) * row_pitch
    highlight: Html = "<rect class='current' x='4' width='{width - 8}' height='{height}' rx='5'/>"
    sprites.push(Sprite {
      key: "current line",
      layer: :back,
      look: :drawing(highlight),
      pose: @pose(at),
    })
  }

  sprites
}

fn Listing.pose(self, position: Int) -> List<Int> {
  [@left, @top + heading_height + position * row_pitch]
}

fn Row.drawing(self) -> Html {
  if @is_continuation {
    return "<text class='code' x='{text_left + continuation_indent}' y='17'>{@text}</text>"
  }

  "<text class='address' x='22' y='16'>{@line_number}</text><text class='code' x='{text_left}' y='17'>{@text}</text>"
}
