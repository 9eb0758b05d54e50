// Finds the garbage that counting can never free.
import graph
import ./memory { Memory }

// A ring is a group of unreachable objects that all lead to each other, or one that links to
// itself. `stuck` has the other unreachable objects that a ring leads to. All are in slot order.
pub data Leaks { rings: List<List<Size>>, stuck: List<Size> }

pub fn find(memory: Memory, reachable: Set<Text>) -> Leaks {
  var garbage = List<Size>(), links = List<(Size, Size)>()
  for slot, content in memory.slots {
    if content is some(object) and not reachable.has(object.name) {
      garbage.push(slot)
      for target in object.links {
        if not reachable.has(memory.object(target).name) { links.push((slot, target)) }
      }
    }
  }

  rings = graph.strongly_connected_components(garbage, links)
    .filter(group => group.size > 1 or memory.object(group[0]).links.has(group[0]))
    .map(group => group.sorted())
    .sorted()

  in_rings = Set.of(rings.flat_map(ring => ring))
  held = graph.reachable(in_rings.keys(), slot => memory.object(slot).links)
  Leaks { rings, stuck: garbage.filter(slot => held.has(slot) and not in_rings.has(slot)) }
}
