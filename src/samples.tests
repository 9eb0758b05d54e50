// Memories for the collectors' tests, and a slow, plain answer to what's reachable in them.
import ./memory { Memory, Object, ObjectSize }

pub type SmallSlot = Int where 0 <= it < 6

// Six objects, named a to f in the order of their slots, and one free slot.
pub fn six_objects(
  roots: [SmallSlot],
  links: [(SmallSlot, SmallSlot)],
  sizes: [ObjectSize; 6] = [1; 6],
) -> Memory {
  var memory = Memory(sizes.sum() + 1), slots = List<Size>()
  for at, name in "a b c d e f".words().list() {
    slots.push(memory.create(name, sizes[at]))
    memory.apply(:drop(slots[at]))
  }

  for root in roots { memory.apply(:hold(slots[root])) }
  for (from, to) in links { memory.apply(:link(slots[from], slots[to])) }
  memory
}

// The name in each slot, with a dot for a free one.
pub fn layout(slots: [Object?]) -> Text {
  var owners: List<Text> = List.filled(slots.size, ".")
  for address, content in slots {
    object = content else continue
    for slot in address..address + object.size {
      expect owners[slot] == "."
      owners[slot] = object.name
    }
  }

  owners.join("")
}

pub fn names(memory: Memory) -> Set<Text> { Set.of(memory.slots.filter_map(slot => slot?.name)) }

pub fn reachable_names(memory: Memory) -> Set<Text> {
  var found = Set.of(memory.roots)
  for _ in memory.slots {
    for slot in found.keys() { found.extend(memory.object(slot).links) }
  }

  Set.of(found.map(slot => "{memory.object(slot).name}"))
}
