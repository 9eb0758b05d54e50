// Takes a test's script to its scenes and its picture, as the command does.
import ../script { Script }
import ../storyboard { Scene }
import ./picture
import ./viewer { Shape, Viewer }

pub data Played { script: Script, scenes: List<Scene> }

pub fn Played.new(source: Str) -> Played {
  parsed = script.parse(source)
  Played { script: parsed, scenes: storyboard.play(parsed) }
}

pub fn Played.svg(self) -> Text { picture.draw(@script, @scenes, 1.0) }

// What's in the still of a step. Steps count from 1, as they do for --step.
pub fn Played.shapes_at_step(self, step: Int) -> List<Shape> {
  Viewer(picture.draw_still(@script, @scenes, step - 1)).without_animation()
}

pub fn Played.rows_at_step(self, step: Int, classes: [Str]) -> List<Shape> {
  @shapes_at_step(step).filter(shape => classes.any(class => shape.is_a("text", class)))
}
