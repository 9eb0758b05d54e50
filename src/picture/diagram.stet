// Draws one collector's memory: a column of slots for each area, a rail for the roots, and arrows.
// Links run down the right of a column and up its left, so that a ring looks like one.
import markup
import ../frame { Frame, Occupant, Status }
import ../memory { ObjectSize }
import ./film { Layer, Sprite }
import ./names

pub const slot_width = 140
pub const slot_pitch = 50
const slot_height = 42
const label_height = 24

// A box leaves room on its left for the slot's number.
const box_left = 26
const box_width = slot_width - box_left - 3
const box_height = slot_height - 6
const box_top = -box_height / 2
const box_middle = box_left + box_width / 2
const badge_width = 28

// Links leave and arrive this far above or below a slot's middle, which is kept for roots.
const port_offset = 12

pub data Diagram { key: Text, top: Int, rail_x: Int, area_lefts: List<Int>, area_size: Size }

data Point { x: Int, y: Int }

pub fn height(area_size: Size) -> Int { label_height + area_size * slot_pitch }

// The middle of the slot's left edge.
fn Diagram.anchor(self, slot: Size) -> Point {
  Point {
    x: @area_lefts[slot / @area_size],
    y: @top + label_height + slot % @area_size * slot_pitch + slot_height / 2,
  }
}

// The part that never changes.
pub fn Diagram.backdrop(self) -> Html {
  rail_height = (@area_size - 1) * slot_pitch + slot_height
  var drawing: Html = """
    <text class='label middle' x='{@rail_x}' y='{@top + 14}'>roots</text>
    <rect class='rail' x='{@rail_x - 4}' y='{@top + label_height}' width='8' height='{rail_height}' rx='4'/>

    """
  for slot in 0..@area_size * @area_lefts.size {
    at = @anchor(slot)
    drawing.add("""
      <rect class='slot' x='{at.x}' y='{at.y - slot_height / 2}' width='{slot_width}' height='{slot_height}' rx='7'/>
      <text class='address' x='{at.x + box_left / 2}' y='{at.y + 4}'>{slot}</text>

      """)
  }

  drawing
}

pub fn Diagram.sprites(self, frame: Frame) -> List<Sprite> {
  var sprites = List<Sprite>()
  for area, title in frame.area_titles {
    at = Point { x: @area_lefts[area] + slot_width / 2, y: @top + 14 }
    sprites.push(@drawing("area {area}", :back, at, "<text class='label middle'>{title}</text>"))
  }

  // Boxes and arrows are keyed by names and not slots, so they glide when an object moves.
  for slot, cell in frame.cells {
    at = @anchor(slot)
    match cell {
      :free | :continued(_) => {}
      :just_freed(name, size) => {
        remains = box("freed", freed_outline(size), name, "✕")
        sprites.push(@drawing("remains {slot}", :back, at, remains))
      }
      :forwarding(name, size, to) => {
        stub = box("forwarding", outline(size), "→ slot {to}", none)
        sprites.push(@drawing("remains {slot}", :back, at, stub))
        sprites.push(@arrow("forwarding {name}", "forwarding", @across(slot, to, -port_offset)))
      }
      :object(occupant) => {
        sprites.push(@drawing("box {occupant.name}", :boxes, at, object_box(occupant)))
        for target in occupant.links { sprites.push(@link_arrow(frame, slot, target)) }
      }
    }
  }

  for root in frame.roots { sprites.push(@root_arrow(frame, root)) }
  if frame.focus is some(slot) {
    sprites.push(@drawing("focus", :front, @anchor(slot), focus_outline(frame.cells[slot].size())))
  }

  sprites
}

fn Diagram.drawing(self, key: Str, layer: Layer, at: Point, drawing: Html) -> Sprite {
  Sprite { key: "{@key} {key}", layer, look: :drawing(drawing), pose: [at.x, at.y] }
}

table box_class(status: Status, is_reachable: Bool) -> Str {
  :queued | _     => "queued"
  :kept   | _     => "kept"
  :leaked | _     => "leaked"
  :idle   | true  => "live"
  :idle   | false => "garbage"
}

fn object_box(occupant: Occupant) -> Html {
  badge: Text? = if occupant.status is :kept { "✓" } else { occupant.count.map(count => "{count}") }
  class = box_class(occupant.status, occupant.is_reachable)
  box(class, outline(occupant.size), occupant.name, badge)
}

// How far a box reaches below its first slot.
fn overhang(size: ObjectSize) -> Int { (size - 1) * slot_pitch }

fn outline(size: ObjectSize) -> Html {
  "<rect x='{box_left}' y='{box_top}' width='{box_width}' height='{box_height + overhang(size)}' rx='5'/>"
}

// The freed class hides a box's outline, since a slot's own will do. Several slots need one to join
// them. It's written out again because Html takes no text in a style.
fn freed_outline(size: ObjectSize) -> Html {
  if size == 1 { return outline(size) }
  "<rect x='{box_left}' y='{box_top}' width='{box_width}' height='{box_height + overhang(size)}' rx='5' style='stroke: currentColor; fill: #fafafa'/>"
}

// The name and the badge are in the first slot, where the arrows arrive.
fn box(class: Str, take shape: Html, name: Str, badge: Text?) -> Html {
  var inside = shape
  reserved = if badge is none { 0 } else { badge_width }
  inside.add(names.label(name, box_middle - reserved / 2, 0, 18, box_width - reserved - 10))
  if badge is some(text) {
    x = box_left + box_width - badge_width / 2 - 3
    inside.add("<circle cx='{x}' r='12'/><text class='badge' x='{x}' y='5'>{text}</text>")
  }

  "<g class='box {class}'>{inside}</g>"
}

fn focus_outline(size: ObjectSize) -> Html {
  "<rect class='focus' x='-1' y='{-slot_height / 2 - 1}' width='{slot_width + 2}' height='{slot_height + 2 + overhang(size)}' rx='8'/>"
}

fn Diagram.arrow(self, key: Str, class: Str, curve: [Point]) -> Sprite {
  Sprite {
    key: "{@key} {key}",
    layer: :arrows,
    look: :arrow(class),
    pose: curve.flat_map(point => [point.x, point.y]),
    entrance: curve.flat_map(_ => [curve[0].x, curve[0].y]),
  }
}

fn Diagram.root_arrow(self, frame: Frame, slot: Size) -> Sprite {
  at = @anchor(slot)
  end = Point { x: if at.x > @rail_x { at.x } else { at.x + slot_width }, y: at.y }
  @arrow("root {frame.name_at(slot)}", "root", s_curve(Point { x: @rail_x, y: at.y }, end))
}

fn Diagram.link_arrow(self, frame: Frame, from: Size, to: Size) -> Sprite {
  owner = frame.occupant(from)
  is_across = from / @area_size != to / @area_size
  class = if owner.status is :leaked {
    "leaked"
  } else if not owner.is_reachable {
    "garbage"
  } else if is_across {
    "queued"
  } else {
    "live"
  }

  curve = if is_across { @across(from, to, port_offset) } else { @arc(from, to) }
  @arrow("link {owner.name} {frame.name_at(to)}", class, curve)
}

// A curve beside a column. A longer one bulges further, so that it clears the shorter ones.
fn Diagram.arc(self, from: Size, to: Size) -> List<Point> {
  (start, end) = (@anchor(from), @anchor(to))
  (side, edge) = if to >= from { (1, start.x + slot_width) } else { (-1, start.x) }
  distance = max(1, (to - from).abs())
  bulge = edge + side * (90 - 162 / (distance + 2))
  (start_y, end_y) = (start.y + side * port_offset, end.y - side * port_offset)
  [
    Point { x: edge, y: start_y },
    Point { x: bulge, y: start_y },
    Point { x: bulge, y: end_y },
    Point { x: edge, y: end_y },
  ]
}

// A curve between the facing edges of the two areas.
fn Diagram.across(self, from: Size, to: Size, drop: Int) -> List<Point> {
  var start = @anchor(from), end = @anchor(to)
  if start.x < end.x { start.x += slot_width } else { end.x += slot_width }
  start.y += drop
  end.y += drop
  s_curve(start, end)
}

fn s_curve(start: Point, end: Point) -> List<Point> {
  middle = (start.x + end.x) / 2
  [start, Point { x: middle, y: start.y }, Point { x: middle, y: end.y }, end]
}
