// Each method's memory at the script's end, as text for an answer key.
import ./frame { Frame }
import ./methods { Method }
import ./script { Script }
import ./storyboard

pub fn text(script: Script) -> Text {
  last = storyboard.play_to_end(script, _ => {})
  Method.all.map(method => row(method, last.frame(method))).join("")
}

fn row(method: Method, shown: Frame) -> Text {
  var written = "{method.name}:"

  // A method that has stopped goes on showing its memory as it was then.
  for cell in shown.active_cells() {
    written += match shown.start_of(cell) {
      :free | :just_freed(_, _) => " ."
      :object(occupant) => " {occupant.name}"
      else => panic("a script can't end in the middle of a pass")
    }
  }

  if shown.stopped_at is some(number) { written += " (out of memory at line {number})" }
  written + "\n"
}
