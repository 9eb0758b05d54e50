// Freeing an object by hand, as a C program does. It's the same under every method.
import ./marking
import ./memory { Memory, Object, links_of, size_at }
import ./reach { is_reachable }

// The object has a root, and without that root nothing leads to it. This only marks a copy to find
// that out, so it collects nothing.
pub fn can_free(memory: Memory, slot: Size) -> Bool {
  claim terminates
  claim never panics
  claim result == (memory.roots.has(slot) and not is_reachable(memory.after(:drop(slot)), slot))

  memory.allows(:drop(slot))
    and not marking.collect(memory.after(:drop(slot)), (_, _) => {}).has_object(slot)
}

// Garbage may still link to the object. Those links go with it, or they'd lead to whatever takes
// its slots next.
pub fn free(memory: Memory, slot: Size) -> Memory {
  require can_free(memory, slot)
  claim terminates
  claim never panics
  claim result.slots.size == memory.slots.size and result.slots[slot] is none
  claim result.roots == memory.roots.filter(root => root != slot)

  // Nothing else is freed or moved, and no other link is lost.
  claim every other in 0..memory.slots.size {
    if other != slot {
      result.slots[other]?.name == memory.slots[other]?.name
        and size_at(result.slots, other) == size_at(memory.slots, other)
        and links_of(result.slots, other)
          == links_of(memory.slots, other).filter(target => target != slot)
    }
  }

  // It never takes away or changes anything that the program could still use.
  claim spares_reachable(memory.after(:drop(slot)), result)

  var slots = memory.slots.map(content => without_links_to(content, slot))
  slots[slot] = none
  freed = Memory.of(slots, memory.roots.filter(root => root != slot))
  proof reachable_are_spared(memory.after(:drop(slot)), freed, slot)
  freed
}

fn without_links_to(content: Object?, slot: Size) -> Object? {
  object = try content
  Object { ..object, links: object.links.filter(target => target != slot) }
}

// Whatever was reachable is just as it was, with all of its links.
pub spec fn spares_reachable(before: Memory, after: Memory) -> Bool {
  after.slots.size == before.slots.size and every slot, object in after.slots {
    if is_reachable(before, slot) { object == before.slots[slot] and is_reachable(after, slot) }
  }
}

proof fn reachable_are_spared(before: Memory, after: Memory, freed: Size) {
  require after.slots.size == before.slots.size and not is_reachable(before, freed)
  require every root in before.roots { root == freed or after.roots.has(root) }
  require every slot, object in before.slots {
    slot == freed or links_of(before.slots, slot).has(freed) or after.slots[slot] == object
  }

  claim spares_reachable(before, after)

  reach.roots_are_reachable(after)
  prove every slot in 0..before.slots.size {
    if is_reachable(before, slot) {
      after.slots[slot] == before.slots[slot]
        and every target in links_of(before.slots, slot) { is_reachable(before, target) }
    }
  } by {
    if is_reachable(before, slot) { reach.links_are_reachable(before, slot) }
  }

  // No link leads out of what's reachable in both, so that's all that was reachable before.
  reach.closed_has_all_reachable(
    before,
    range_list(0, before.slots.size)
      .map(slot => is_reachable(before, slot) and is_reachable(after, slot)),
  )
}
