// Reads the shapes in view as the audience would: a panel by its heading, a box by the slot that
// it's in, an arrow by what its ends touch, and a color by the legend.
import ./viewer { Shape, Viewer }

// A box is read in its first slot, and a later one that it covers is read as "|".
pub data Panel {
  slots: List<Text>,   // In the order of their numbers, as in "a 2 (reachable)", or "" if empty.
  arrows: List<Text>,  // Sorted, as in "0 → 1 (reachable)" and "root → 0".
  area_titles: List<Text>,
  focus: List<Size>,
  queue_title: Text,
  queue: List<Text>,
  bars: List<Text>,  // The meter's, in slots, as in "0..2 (reachable)".
  figures: List<Text>,
  caption: Text,
  warning: Text,
}

// The shapes in view at one step.
pub type View { audience: Audience, page: List<Shape> }

// A still, or else an animation's last step.
pub fn still(svg: Str) -> View {
  viewer = Viewer(svg)
  View { audience: Audience(viewer), page: viewer.without_animation() }
}

pub fn steps(svg: Str) -> List<View> {
  viewer = Viewer(svg)
  audience = Audience(viewer)
  viewer.steps().map(page => View { audience, page })
}

pub fn View.panel(self, heading: Str) -> Panel { @audience.panel(@page, heading) }

type Audience { colors: Map<Text, Text>, fills: Map<Text, Text>, meanings: Map<Text, Text> }

// Learns from the legend what each color means.
fn Audience.new(viewer: Viewer) -> Audience {
  var audience = Audience {
    colors: viewer.styles("color"),
    fills: viewer.styles("fill"),
    meanings: Map(),
  }

  shapes = viewer.without_animation()
  panels = shapes.filter(shape => shape.is_a("rect", "panel"))
  for at, shape in shapes {
    if shape.is_a("rect", "box") and not panels.any(panel => panel.covers(shape.x, shape.y)) {
      paint = audience.paint(shape)
      expect not audience.meanings.has(paint)
      audience.meanings[paint] = shapes[at + 1].text
    }
  }

  audience
}

fn Audience.paint(self, shape: Shape) -> Text {
  class = shape.classes.last_where(each_class => @colors.has(each_class)) else return ""
  "{@colors[class]} on {@fills.get(class) else "nothing"}"
}

// This is empty for a color that isn't in the legend, such as that of a root's arrow.
fn Audience.meaning(self, shape: Shape) -> Text {
  if @meanings.get(@paint(shape)) is some(meaning) { " ({meaning})" } else { "" }
}

fn inside(shapes: [Shape], area: Shape) -> List<Shape> {
  shapes.filter(shape => match shape.curve {
    [x, y, ..] => area.covers(x, y)
    else => area.covers(shape.x, shape.y)
  })
}

fn texts(shapes: [Shape], class: Str) -> List<Text> {
  shapes.filter(shape => shape.is_a("text", class)).map(shape => "{shape.text}")
}

fn left_to_right(shapes: [Shape]) -> List<Shape> { shapes.sorted_by(shape => shape.x) }

fn only<T: Copy>(items: [T]) -> T {
  [item] = items else panic("there should be just one")
  item
}

pub fn narration(page: [Shape]) -> Text { texts(page, "narration").join(" ") }

// The number of the script's line that's highlighted.
pub fn current_line(page: [Shape]) -> Int? {
  highlight = try page.first_where(shape => shape.is_a("rect", "current"))
  only(texts(inside(page, highlight), "address")).to_int()
}

pub fn current_rows(page: [Shape]) -> List<Shape> {
  highlight = page.first_where(shape => shape.is_a("rect", "current")) else return []
  inside(page, highlight).filter(shape => shape.is_a("text", "code"))
}

fn Audience.panel(self, page: [Shape], heading: Str) -> Panel {
  title = only(page.filter(shape => shape.is_a("text", "heading") and shape.text == heading))
  outline =
    only(page.filter(shape => shape.is_a("rect", "panel") and shape.covers(title.x, title.y)))
  shapes = inside(page, outline)

  // Below the numbered slots are two more outlines, the queue's and the meter's.
  outlines = shapes.filter(shape => shape.is_a("rect", "slot"))
  addresses = shapes.filter(shape => shape.is_a("text", "address"))
  [tray, meter] = outlines.filter(slot => inside(addresses, slot).is_empty()) else {
    panic("the queue or the meter is missing")
  }

  slots = List.filled_by(addresses.size, number => {
    only(outlines.filter(slot => texts(inside(addresses, slot), "address") == ["{number}"]))
  })

  boxes = shapes.filter(shape => shape.classes.has("box"))
  expect boxes.all(box => tray.covers(box.x, box.y) or slots.any(slot => slot.covers(box.x, box.y)))

  expect not boxes.any(box => addresses.any(number => box.covers(number.x, number.y)))

  rail = only(shapes.filter(shape => shape.is_a("rect", "rail")))
  arrows = shapes.filter(shape => shape.is_a("path", "arrow"))
  rings = shapes.filter(shape => shape.is_a("rect", "focus"))
  bars = shapes.filter(shape => shape.is_a("rect", "bar") and shape.width > 0)
  Panel {
    slots: slots.map(slot => @box(boxes, slot)),
    arrows: arrows.map(arrow => @arrow(arrow, rail, slots)).sorted(),
    area_titles: texts(left_to_right(shapes), "middle").filter(text => text != "roots"),
    focus: rings.flat_map(ring => slots_within(slots, ring)),
    queue_title: only(texts(shapes, "label").filter(text => text.starts_with("work queue"))),
    queue: texts(left_to_right(inside(boxes, tray)), "name"),
    bars: bars.map(bar => @bar(bar, meter, slots.size)),
    figures: texts(shapes, "figures") + texts(shapes.filter(shape => shape.y > meter.y), "label"),
    caption: texts(shapes, "caption").join(" "),
    warning: texts(shapes, "warning").join(" "),
  }
}

fn slots_within(slots: [Shape], ring: Shape) -> List<Size> {
  var found = List<Size>()
  for number, slot in slots {
    if ring.covers(slot.x, slot.y) and ring.covers(slot.x + slot.width, slot.y + slot.height) {
      found.push(number)
    }
  }

  if found.is_empty() { panic("it's around no slot") }
  found
}

fn Audience.box(self, boxes: [Shape], slot: Shape) -> Text {
  shapes = inside(boxes, slot)
  covering = boxes.count(
    box => box.covers(slot.x + slot.width / 2, slot.y + slot.height * 3 / 4) and box.tag == "rect"
  )
  if shapes.is_empty() { return "|".repeat(covering) }
  expect covering == 1
  words = texts(shapes, "name") + texts(shapes, "badge")
  words.join(" ") + @meaning(only(shapes.filter(shape => shape.tag == "rect")))
}

fn Audience.arrow(self, arrow: Shape, rail: Shape, slots: [Shape]) -> Text {
  [from_x, from_y, _, _, _, _, to_x, to_y] = arrow.curve else panic("an arrow is one curve")
  from = if rail.covers(from_x, from_y) { "root" } else { "{slot_touching(slots, from_x, from_y)}" }
  "{from} → {slot_touching(slots, to_x, to_y)}{@meaning(arrow)}"
}

fn slot_touching(slots: [Shape], x: Int, y: Int) -> Size {
  slots.find_where(slot => slot.covers(x, y) and (x == slot.x or x == slot.x + slot.width))
    else panic("an arrow ends in the air")
}

fn Audience.bar(self, bar: Shape, meter: Shape, slot_count: Size) -> Text {
  ends = [bar.x, bar.x + bar.width].map(x => {
    (F64(x - meter.x) / F64(meter.width) * F64(slot_count)).round()
  })

  "{ends[0]}..{ends[1]}{@meaning(bar)}"
}
