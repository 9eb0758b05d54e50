// Plays a script under all three methods, and lines their frames up as scenes.
import ./frame { Frame }
import ./lanes/lanes { Lanes }
import ./methods { Method }
import ./program { Program }
import ./script { Mistake, Script }

pub data Scene {
  frames: List<Frame>,       // One for each method, which `frame` finds.
  line_number: Int? = none,  // The opening and closing scenes are at no line.
  narration: Text = "",
  is_routine: Bool = false,  // It only builds the objects up: nothing is lost, collected or said.
}

pub fn Scene.frame(self, method: Method) -> edit Frame { @frames[Int(method)] }

pub fn play(script: Script) -> List<Scene> {
  var scenes = List<Scene>()
  last = play_to_end(script, scene => scenes.push(scene))
  scenes.push(last)
  scenes
}

// Returns the closing scene, once `watch` has seen each of the others. Every scene has three whole
// memories, so this holds on to no more than one action's frames.
pub fn play_to_end(script: Script, watch: fn(Scene)) -> Scene {
  var program = Program(script.memory_size), lanes = Lanes(script.memory_size)
  var scene = Scene { frames: Method.all.map(method => lanes.opening(method)) }
  var reachable = Set<Text>()
  watch(scene)

  for line in script.lines {
    scene.line_number = line.number
    for action in line.actions {
      program.apply(action) catch e {
        fail Mistake { line_number: line.number, message: e.message }
      }

      if action is :say(words) {
        scene.narration = words
        scene.is_routine = false
        watch(scene)
        continue
      }

      reachable_before = replace(edit reachable, program.reachable())
      turns = Method.all.map(method => {
        // A method that has stopped goes on showing the frame in which it did.
        if scene.frame(method).has_stopped() { return Turn { method, frames: [] } }
        Turn { method, frames: lanes.play(method, action, line.number, reachable) }
      })

      scene.is_routine = action is :create(_, _) | :change(_)
        and reachable.has_all(reachable_before)
        and turns.all(turn => turn.is_plain())
      side_by_side(edit scene, turns, watch)
    }
  }

  closing(scene)
}

// What one method shows of one action.
data Turn { method: Method, frames: List<Frame> }

// It takes no more than one step, in which the method doesn't stop.
fn Turn.is_plain(self) -> Bool {
  @frames.size <= 1 and not @frames.any(shown => shown.has_stopped())
}

// The methods start each action together, and one that finishes early waits for the others.
// `scene` is left as the last of the scenes.
fn side_by_side(edit scene: Scene, take turns: List<Turn>, watch: fn(Scene)) {
  var step = 0
  while step == 0 or turns.any(turn => step < turn.frames.size) {
    for edit turn in turns {
      // A frame is large and is only shown once, so it's swapped in and not copied.
      if step < turn.frames.size { swap(edit scene.frame(turn.method), edit turn.frames[step]) }
    }

    watch(scene)
    step += 1
  }
}

fn closing(take scene: Scene) -> Scene {
  scene.is_routine = false
  scene.line_number = none
  for edit shown in scene.frames {
    if shown.has_stopped() { continue }
    shown.focus = none
    shown.caption = match shown.garbage_count() {
      0 => "The end. No garbage is left."
      garbage => "The end, with {garbage.with_noun("unreachable object", "unreachable objects")} still in memory."
    }
  }

  scene
}
