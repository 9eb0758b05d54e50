// Memories for the collectors' tests, and a slow, plain answer to what's reachable in them.
import ./memory { Memory, Object }

pub type SmallSlot = Int where 0 <= it < 6

// Six objects, named a to f in the order of their slots, and one free slot.
pub fn six_objects(roots: [SmallSlot], links: [(SmallSlot, SmallSlot)]) -> Memory {
  var memory = Memory(7)
  for name in "a b c d e f".words() {
    slot = memory.create(name)
    memory.apply(:drop(slot))
  }

  for root in roots { memory.apply(:hold(root)) }
  for (from, to) in links { memory.apply(:link(from, to)) }
  memory
}

// The name in each slot, with a dot for a free one.
pub fn layout(slots: [Object?]) -> Text { slots.map(slot => "{slot?.name else "."}").join("") }

pub fn names(memory: Memory) -> Set<Text> { Set.of(memory.slots.filter_map(slot => slot?.name)) }

pub fn reachable_names(memory: Memory) -> Set<Text> {
  var found = Set.of(memory.roots)
  for _ in memory.slots {
    for slot in found.keys() { found.extend(memory.object(slot).links) }
  }

  Set.of(found.map(slot => "{memory.object(slot).name}"))
}
