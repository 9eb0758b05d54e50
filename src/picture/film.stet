// Turns a series of stills into looping SVG animation. A sprite that keeps its key from one still
// to the next glides to its new pose, and fades from its old look to its new one.
import markup

// Layers are drawn in this order, so the last is on top.
pub type Layer = back | boxes | arrows | front

// A drawing's pose is its x and y. An arrow's is the x and y of a cubic curve's four points.
pub type Pose = List<Int>
pub type Look = drawing(Html) | arrow(class: Text)

pub data Sprite {
  key: Text,
  layer: Layer,
  look: Look,
  pose: Pose,
  entrance: Pose? = none,  // Where it glides in from when it appears.
}

const fade_ms = 250
const glide_ms = 800

// A still has to last until its glides have ended.
pub type StillMs = Int where it >= glide_ms

pub type Film { tracks: Map<Text, Track> = Map(), length_ms: Int = 0 }

data Track {
  layer: Layer,
  poses: List<Keyframe>,
  appearances: Map<Text, Appearance> = Map(),
  visible_until_ms: Int = 0,
}

data Keyframe { at_ms: Int, numbers: List<Int> }
data Appearance { look: Look, spans: List<Span> = [] }
data Span { from_ms: Int, until_ms: Int }

pub fn Film.new() -> Film { Film {} }

pub fn Film.add_still(edit self, sprites: [Sprite], duration_ms: StillMs) {
  span = Span { from_ms: @length_ms, until_ms: @length_ms + duration_ms }
  for sprite in sprites {
    edit track = @tracks.get_or_insert_by(sprite.key, () => Track(sprite))
    track.show(sprite, span)
  }

  @length_ms = span.until_ms
}

fn Track.new(sprite: Sprite) -> Track {
  Track { layer: sprite.layer, poses: [Keyframe { at_ms: 0, numbers: sprite.pose }] }
}

fn Track.show(edit self, sprite: Sprite, span: Span) {
  if @visible_until_ms > span.from_ms { panic("two sprites in one still have the same key") }

  previous = last_numbers(@poses)
  start = if @visible_until_ms == span.from_ms {
    previous
  } else {
    sprite.entrance else sprite.pose
  }

  if start != sprite.pose or previous != sprite.pose {
    @poses.push(Keyframe { at_ms: span.from_ms, numbers: previous })
    if start != previous {
      @poses.push(Keyframe { at_ms: span.from_ms, numbers: start })
    }

    @poses.push(Keyframe { at_ms: span.from_ms + glide_ms, numbers: sprite.pose })
  }

  edit appearance =
    @appearances.get_or_insert(sprite.look.source(), Appearance { look: sprite.look })
  if edit appearance.spans.last() is some(last) and last.until_ms == span.from_ms {
    last.until_ms = span.until_ms
  } else {
    appearance.spans.push(span)
  }

  @visible_until_ms = span.until_ms
}

fn Look.source(self) -> Str {
  match self {
    :drawing(drawing) => drawing.text()
    :arrow(class) => class
  }
}

fn last_numbers(keyframes: [Keyframe]) -> List<Int> { keyframes[keyframes.size - 1].numbers }

// The elements' own attributes describe the last still, which a viewer that can't animate shows.
pub fn Film.elements(self, speed: F64) -> List<Html> {
  timing = Timing { length_ms: @length_ms, speed }
  var elements = List<Html>()
  for layer in Layer.all {
    for _, track in @tracks {
      if track.layer != layer { continue }
      for _, appearance in track.appearances {
        elements.push(timing.element(appearance, track.poses))
      }
    }
  }

  elements
}

data Timing { length_ms: Int, speed: F64 }

table Property | tag: Str {
  opacity      | "animate attributeName='opacity'"
  position     | "animateTransform attributeName='transform' type='translate'"
  curve        | "animate attributeName='d'"
}

fn Timing.element(self, appearance: Appearance, poses: [Keyframe]) -> Html {
  fades = @fades(appearance.spans)
  opacity = last_numbers(fades)[0]
  fade = @animate(:opacity, fades)
  match appearance.look {
    :drawing(drawing) => {
      position = Property.position.format(last_numbers(poses))
      "<g transform='translate({position})' opacity='{opacity}'>{drawing}{fade}{@animate(:position, poses)}</g>\n"
    }
    :arrow(class) => {
      curve = Property.curve.format(last_numbers(poses))
      "<path class='arrow {class}' d='{curve}' opacity='{opacity}'>{fade}{@animate(:curve, poses)}</path>\n"
    }
  }
}

fn Timing.fades(self, spans: [Span]) -> List<Keyframe> {
  var keyframes: List<Keyframe> = [Keyframe { at_ms: 0, numbers: [Int(spans[0].from_ms == 0)] }]
  for span in spans {
    if span.from_ms > 0 { keyframes += fade_to(1, span.from_ms) }
    if span.until_ms < @length_ms { keyframes += fade_to(0, span.until_ms) }
  }

  keyframes
}

fn fade_to(opacity: Int, at_ms: Int) -> List<Keyframe> {
  [
    Keyframe { at_ms, numbers: [1 - opacity] },
    Keyframe { at_ms: at_ms + fade_ms, numbers: [opacity] },
  ]
}

fn Timing.animate(self, property: Property, changes: [Keyframe]) -> Html {
  if changes.size == 1 { return "" }
  keyframes = changes + [Keyframe { at_ms: @length_ms, numbers: last_numbers(changes) }]
  values = keyframes.map(keyframe => property.format(keyframe.numbers)).join(";")
  times = keyframes.map(keyframe => decimal(F64(keyframe.at_ms) / F64(@length_ms))).join(";")
  seconds = decimal(F64(@length_ms) / 1000.0 / @speed)

  // Html takes no data in `values`. This is made only from numbers, so no script can inject markup.
  markup.any_html(
    "<{property.tag} dur='{seconds}s' repeatCount='indefinite' keyTimes='{times}' values='{values}'/>"
  )
}

fn Property.format(self, numbers: [Int]) -> Text {
  if self is :curve { "M{spaced(numbers[..2])}C{spaced(numbers[2..])}" } else { spaced(numbers) }
}

fn spaced(numbers: [Int]) -> Text { numbers.map(number => "{number}").join(" ") }

fn decimal(number: F64) -> Text { number.to_fixed(6).without_trailing_zeros() }
