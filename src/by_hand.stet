// Freeing an object by hand, as a C program does. It's the same under every method.
import ./marking
import ./memory { Memory, Object }

// The object has a root, and without that root nothing leads to it.
pub fn can_free(memory: Memory, slot: Size) -> Bool {
  memory.allows(:drop(slot))
    and not marking.collect(memory.after(:drop(slot)), (_, _) => {}).has_object(slot)
}

// Garbage may still link to the object. Those links go with it, or they'd lead to whatever takes
// its slots next.
pub fn free(memory: Memory, slot: Size) -> Memory {
  require can_free(memory, slot)

  var slots = memory.slots.map(content => without_links_to(content, slot))
  slots[slot] = none
  Memory.of(slots, memory.roots.filter(root => root != slot))
}

fn without_links_to(content: Object?, slot: Size) -> Object? {
  object = try content
  Object { ..object, links: object.links.filter(target => target != slot) }
}
