import ../examples
import ../frame { occupants }
import ./played { Played }

fn is_on_edge(box: Sprite, x: Int, y: Int) -> Bool {
  (x == box.pose[0] or x == box.pose[0] + slot_width) and (y - box.pose[1]).abs() < slot_height / 2
}

fn keyed(sprites: [Sprite], key: Str) -> read Sprite? {
  sprites.first_where(sprite => sprite.key == "test {key}")
}

// The point touches the object's box, or the slot where a forwarding arrow to that box starts.
fn leads_to(sprites: [Sprite], name: Str, x: Int, y: Int) -> Bool {
  target = keyed(sprites, "box {name}") else return false
  if is_on_edge(target, x, y) { return true }
  forward = keyed(sprites, "forwarding {name}") else return false
  is_on_edge(target, forward.pose[6], forward.pose[7]) and sprites.any(stub => {
    stub.key.starts_with("test remains")
      and is_on_edge(stub, x, y)
      and is_on_edge(stub, forward.pose[0], forward.pose[1])
  })
}

test "while objects move, each reference has an arrow that stays on its boxes" {
  played = Played(examples.each_source())
  layout = Diagram {
    key: "test",
    top: 0,
    rail_x: 300,
    area_lefts: [100, 400],
    area_size: played.script.memory_size,
  }

  for scene in played.scenes {
    shown = scene.frame(:copying)
    sprites = layout.sprites(shown)
    var arrows = 0
    for sprite in sprites {
      pose = sprite.pose
      match sprite.key.words().list() {
        [_, "root", to] => expect pose[0] == 300 and leads_to(sprites, to, pose[6], pose[7])
        [_, "link", from, to] => {
          expect keyed(sprites, "box {from}") is some(owner) and is_on_edge(owner, pose[0], pose[1])
          expect leads_to(sprites, to, pose[6], pose[7])
        }
        else => continue
      }

      arrows += 1
    }

    expect arrows == shown.roots.size + occupants(shown).sum(occupant => occupant.links.size)
  }
}
