// Plays a finished SVG as a browser would, and lists the shapes that are in view at each step. It
// knows only the SVG's text, and shares no code with the program.
import html

// Positions are on the page. `classes` has those of the enclosing groups too, outermost first.
pub data Shape {
  tag: Text,
  classes: List<Text>,
  x: Int,
  y: Int,
  width: Int = 0,
  height: Int = 0,
  text: Text = "",
  is_right_to_left: Bool = false,  // Then the text starts at x, and runs to the left.
  curve: List<Int> = [],
}

pub fn Shape.is_a(self, tag: Str, class: Str) -> Bool {
  @tag == tag and @classes.any(own => own == class)
}

pub fn Shape.covers(self, x: Int, y: Int) -> Bool {
  @x <= x <= @x + @width and @y <= y <= @y + @height
}

pub type Viewer { elements: List<Element> = [], style: Text = "", pub readonly seconds: F64 = 0.0 }

// A child of the <svg>, with all that's in it. Only these can be animated.
data Element { shapes: List<Shape> = [], opacity: Track, position: Track, curve: Track }

// An attribute's own value, and any animation of it. Times are fractions of the whole.
data Track { own: List<Int>, times: List<F64> = [], values: List<List<Int>> = [] }

// What a tag passes on to the tags inside it.
data Context { classes: List<Text> = [], x: Int = 0, y: Int = 0 }

pub fn Viewer.new(svg: Str) -> Viewer {
  (head, some(body)) = svg.cut_text("</defs>") else panic("the picture has no style")
  var viewer = Viewer { style: head }, open = List<Context>()
  tokens = html.tokens("<svg>{body}")
  for token in tokens[1..] {
    match token {
      :start(tag) => {
        inner = viewer.read_tag(tag, open.last())
        if not tag.is_self_closing { open.push(inner) }
      }
      :end(_) => _ = open.pop()
      :text(text) => if not open.is_empty() and not text.is_blank() {
        edit shape = viewer.latest().shapes.last() else panic("there's text outside a shape")
        shape.text += text
      }
      :comment(_) => {}
    }
  }

  viewer
}

fn Viewer.latest(self) -> edit Element { @elements[@elements.size - 1] }

fn numbers_in(text: Str) -> List<Int> {
  text.split_in(ascii_set(" ()MC")).filter_map(word => word.to_int())
}

fn number(tag: html.Tag, name: Str) -> Int {
  (tag.get(name) else "0").to_int() else panic("the program only writes whole numbers")
}

fn Viewer.read_tag(edit self, tag: html.Tag, outer: read Context?) -> Context {
  var context = outer else Context {}
  offset = numbers_in(tag.get("transform") else "0 0")
  if outer is none {
    @elements.push(Element {
      opacity: Track { own: numbers_in(tag.get("opacity") else "1") },
      position: Track { own: offset },
      curve: Track { own: numbers_in(tag.get("d") else "") },
    })
  } else {
    context.x += offset[0]
    context.y += offset[1]
  }

  for class in (tag.get("class") else "").words() { context.classes.push(class) }
  match tag.name {
    "g" => {}
    "animate" | "animatetransform" => @read_animation(tag)
    else => @latest().shapes.push(Shape {
      tag: tag.name,
      classes: context.classes,
      x: context.x + number(tag, "x"),
      y: context.y + number(tag, "y"),
      width: number(tag, "width"),
      height: number(tag, "height"),
      is_right_to_left: tag.get("direction") == "rtl",
    })
  }

  context
}

fn Viewer.read_animation(edit self, tag: html.Tag) {
  seconds = tag.get("dur")?.strip_suffix("s")?.to_float() else panic("it has no length")
  expect @seconds == 0.0 or @seconds == seconds
  expect tag.get("repeatcount") == "indefinite"
  @seconds = seconds

  edit element = @latest()
  edit track = match tag.get("attributename") else "" {
    "opacity" => element.opacity
    "transform" if tag.get("type") == "translate" => element.position
    "d" => element.curve
    else => panic("the viewer doesn't know this animation")
  }

  track.times = (tag.get("keytimes") else "").split(';').filter_map(time => time.to_float())
  track.values = (tag.get("values") else "").split(';').map(numbers_in)
  expect track.times.size == track.values.size
}

// With no time, it's the value for a viewer that can't animate.
fn Track.at(self, time: F64?) -> read List<Int> {
  if @times.is_empty() { return @own }
  now = time else return @own
  next = @times.partition_point(earlier => earlier <= now)
  if @values[next - 1] != @values[next] { panic("something is still fading or gliding") }
  @values[next]
}

fn Viewer.shapes_at(self, time: F64?) -> List<Shape> {
  var shapes = List<Shape>()
  for element in @elements {
    if element.opacity.at(time)[0] != 1 { continue }
    offset = element.position.at(time)
    for shape in element.shapes {
      (x, y) = (shape.x + offset[0], shape.y + offset[1])
      shapes.push(Shape { ..shape, x, y, curve: element.curve.at(time) })
    }
  }

  shapes
}

pub fn Viewer.without_animation(self) -> List<Shape> { @shapes_at(none) }

// The picture's own step counter says when each step begins. At the usual speed, everything has
// come to rest within a second of that, and then stays as it is until the next step.
pub fn Viewer.steps(self) -> List<List<Shape>> {
  counters = @elements.filter(element => element.shapes.any(shape => is_counter(shape)))
  var start = 0.0, steps = List<List<Shape>>()
  for counter in counters {
    last = counter.opacity.values.find_last_where(value => value[0] == 1) else panic("it's hidden")
    end = counter.opacity.times[last]
    steps.push(@shapes_at(start + 1.0 / @seconds))
    expect @shapes_at(end - 0.01 / @seconds) == steps[steps.size - 1]
    start = end
  }

  steps
}

pub fn is_counter(shape: Shape) -> Bool {
  shape.is_a("text", "label") and shape.text.starts_with("step ")
}

// What the style sheet sets this property to, for each class that has a rule of its own.
pub fn Viewer.styles(self, property: Str) -> Map<Text, Text> {
  var values = Map<Text, Text>()
  for line in @style.lines() {
    [selector, "\{", ..] = line.words().list() else continue
    class = selector.strip_prefix(".") else continue
    value = line.cut_text(" {property}: ").1 else continue
    values[class] = value.cut(' ').0.trim_suffix(";")
  }

  values
}
