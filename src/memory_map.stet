// Each method's memory at the script's end, as text for an answer key.
import ./storyboard { Method, Scene }

pub fn text(scenes: [Scene]) -> Text { Method.all.map(method => row(scenes, method)).join("") }

fn row(scenes: [Scene], method: Method) -> Text {
  var written = "{method.name}:", owner = ""

  // A method that has stopped goes on showing its memory as it was then.
  for cell in scenes[scenes.size - 1].frame(method).active_cells() {
    match cell {
      :free | :just_freed(_, _) => owner = "."
      :object(occupant) => owner = occupant.name
      :continued => {}
      :forwarding(_, _) => panic("a script can't end in the middle of a pass")
    }

    written += " {owner}"
  }

  stopped_at = scenes.first_where(scene => scene.frame(method).has_stopped)?.line_number
  if stopped_at is some(number) { written += " (out of memory at line {number})" }
  written + "\n"
}
