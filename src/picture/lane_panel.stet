// One method's panel: its memory, and below that its work queue, its use of slots and its captions.
import markup
import ../frame { Frame }
import ../methods { Method }
import ./diagram { Diagram, slot_width }
import ./film { Sprite }
import ./font { Font }
import ./lettering
import ./names

const padding = 14
const heading_height = 42
const arc_room = 72
const queue_height = 62
const meter_height = 64
const meter_pitch = 21
const caption_font = Font.prose(16)
const caption_pitch = 21
const warning_padding = 9
const chip_width = 62
const chip_pitch = chip_width + 4

pub data LanePanel { method: Method, left: Int, top: Int, memory_size: Size, shows_free_run: Bool }

pub table width(method: Method) -> Int {
  :counting or :marking => 360
  :copying              => 556
}

fn LanePanel.inner_width(self) -> Int { width(@method) - 2 * padding }
fn LanePanel.queue_top(self) -> Int { @top + heading_height + diagram.height(@memory_size) }
fn LanePanel.meter_top(self) -> Int { @queue_top() + queue_height }

fn LanePanel.caption_top(self) -> Int {
  @meter_top() + meter_height + if @shows_free_run { meter_pitch } else { 0 }
}

fn LanePanel.diagram(self) -> Diagram {
  right_area = @left + width(@method) - arc_room - slot_width
  has_two_areas = @method is :copying
  Diagram {
    key: @method.name,
    top: @top + heading_height,
    rail_x: if has_two_areas { @left + width(@method) / 2 } else { @left + 3 * padding },
    area_lefts: if has_two_areas { [@left + arc_room, right_area] } else { [right_area - padding] },
    area_size: @memory_size,
  }
}

// Where the panel has to reach to hold this frame's captions.
pub fn LanePanel.bottom(self, frame: Frame) -> Int {
  @warning_top(frame)
    + (frame.warning.map(warning => warning_height(@warning_rows(warning))) else 0)
    + padding
}

pub fn LanePanel.backdrop(self, bottom: Int) -> Html {
  x = @left + padding
  """
    <rect class='panel' x='{@left}' y='{@top}' width='{width(@method)}' height='{bottom - @top}' rx='10'/>
    <text class='heading' x='{x}' y='{@top + 29}'>{@method.title}</text>
    {@diagram().backdrop()}<text class='label' x='{x}' y='{@queue_top() + 12}'>{queue_title(@method)}</text>
    <rect class='slot' x='{x}' y='{@queue_top() + 19}' width='{@inner_width()}' height='32' rx='7'/>
    <rect class='slot' x='{x}' y='{@meter_top()}' width='{@inner_width()}' height='10'/>
    <path class='panel' d='M{@left} {@caption_top()}h{width(@method)}'/>

    """
}

table queue_title(method: Method) -> Str {
  :counting => "work queue: count is 0, not yet freed"
  :marking  => "work queue: marked, links not yet followed"
  :copying  => "work queue: moved, links not yet updated"
}

pub fn LanePanel.sprites(self, frame: Frame) -> List<Sprite> {
  var sprites = @diagram().sprites(frame) + @queue(frame)
  sprites.push(@sprite("meter", 0, @meter_top(), @meter(frame)))

  caption = lettering.rows(@caption_rows(frame), "caption", caption_pitch)
  sprites.push(@sprite("caption", 0, @caption_top() + caption_pitch + 4, caption))
  if frame.warning is some(warning) {
    sprites.push(@sprite("warning", 0, @warning_top(frame), @warning_box(warning)))
  }

  sprites
}

fn LanePanel.sprite(self, key: Str, indent: Int, y: Int, drawing: Html) -> Sprite {
  Sprite {
    key: "{@method.name} {key}",
    layer: :boxes,
    look: :drawing(drawing),
    pose: [@left + padding + indent, y],
  }
}

// If the queue doesn't fit, its last chip says how many more there are.
fn LanePanel.queue(self, frame: Frame) -> List<Sprite> {
  room = @inner_width() / chip_pitch
  var labels = frame.queue.map(slot => "{frame.name_at(slot)}")
  if labels.size > room {
    labels.truncate(room - 1)
    labels.push("+{frame.queue.size - labels.size}")
  }

  List.filled_by(labels.size, at => {
    name = names.label(labels[at], chip_width / 2, 13, 15, chip_width - 6)
    chip: Html = "<g class='box queued'><rect width='{chip_width}' height='26' rx='5'/>{name}</g>"
    var sprite = @sprite("queued {labels[at]}", 3 + at * chip_pitch, @queue_top() + 22, chip)

    // A newcomer slides in from behind, so that it doesn't cover a chip that's moving up.
    if at + 1 < room {
      sprite.entrance = [sprite.pose[0] + chip_pitch, sprite.pose[1]]
    }

    sprite
  })
}

fn LanePanel.meter(self, frame: Frame) -> Html {
  usage = frame.usage()
  size = frame.cells.size
  live = usage.used - usage.garbage
  live_end = @inner_width() * live / size
  leaked_end = @inner_width() * (live + usage.leaked) / size
  used_end = @inner_width() * usage.used / size
  var drawing: Html = """
    <rect class='bar live' width='{live_end}' height='10'/>
    <rect class='bar leaked' x='{live_end}' width='{leaked_end - live_end}' height='10'/>
    <rect class='bar garbage' x='{leaked_end}' width='{used_end - leaked_end}' height='10'/>
    <text class='figures' y='31'>{usage.used} used + {usage.free} free = {size.with_noun("slot", "slots")}</text>
    <text class='label' y='52'>freed {frame.totals.freed} · moved {frame.totals.moved} · garbage kept {frame.garbage_count()}</text>
    """
  if @shows_free_run {
    drawing.add(
      "<text class='label' y='{52 + meter_pitch}'>longest free run {frame.longest_free_run()}</text>"
    )
  }

  drawing
}

fn LanePanel.caption_rows(self, frame: Frame) -> List<Text> {
  caption_font.wrap_in_order(frame.caption, @inner_width())
}

fn LanePanel.warning_rows(self, warning: Str) -> List<Text> {
  caption_font.wrap_in_order(warning, @inner_width() - 2 * warning_padding)
}

// This leaves room for a usual caption, so that the warning doesn't bob up and down.
fn LanePanel.warning_top(self, frame: Frame) -> Int {
  @caption_top() + padding + max(2, @caption_rows(frame).size) * caption_pitch
}

fn warning_height(rows: [Text]) -> Int { rows.size * caption_pitch + 2 * warning_padding }

fn LanePanel.warning_box(self, warning: Str) -> Html {
  rows = @warning_rows(warning)
  """
    <rect class='alarm' width='{@inner_width()}' height='{warning_height(rows)}' rx='7'/>
    <g transform='translate({warning_padding} {warning_padding + 16})'>{lettering.rows(rows, "warning", caption_pitch)}</g>
    """
}
