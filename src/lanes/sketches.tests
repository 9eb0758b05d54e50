// Helpers that let a test play a script on one lane, and read a frame as a line of text.
import ../frame { Cell, Frame, Status }
import ../program { Program }
import ../script { Action }

// Returns the frames of the script's last action.
pub fn last_frames(source: Str, play: fn(Action, Int, Set<Text>) -> List<Frame>) -> List<Frame> {
  parsed = script.parse(source)
  var program = Program(parsed.memory_size), frames = List<Frame>()
  for line in parsed.lines {
    for action in line.actions {
      program.apply(action)
      frames = play(action, line.number, program.reachable())
    }
  }

  frames
}

// The cells, then the roots, then the queue.
pub fn sketch(frame: Frame) -> Text {
  "{frame.cells.map(sketch_cell).join(" ")} | {frame.roots} | {frame.queue}"
}

fn sketch_cell(cell: Cell) -> Text {
  match cell {
    :free => "."
    :continued(_) => "="
    :just_freed(name, _) => "-{name}"
    :forwarding(_, _, to) => "@{to}"
    :object(occupant) => {
      links = occupant.links.map(slot => ">{slot}").join("")
      "{occupant.name}{status_sign(occupant.status)}{links}"
    }
  }
}

table status_sign(status: Status) -> Str {
  :idle   => ""
  :queued => "?"
  :kept   => "+"
  :leaked => "!"
}
