// What "reachable" means in the collectors' claims. None of this runs.
import ./memory { Memory, is_address, links_of }

pub spec data Distance { links: Int }

// A slot is reachable if following some number of links from a root leads to it.
pub spec fn is_reachable(memory: Memory, slot: Int) -> Bool {
  opaque
  any distance: Distance { is_within(memory, slot, distance.links) }
}

pub spec fn is_within(memory: Memory, slot: Int, links: Int) -> Bool {
  if links <= 0 {
    return any root in memory.roots { root == slot }
  }

  any from in 0..memory.slots.size {
    is_within(memory, from, links - 1)
      and any target in links_of(memory.slots, from) { target == slot }
  }
}

// The chosen slots include the roots, and no link leads out of them.
pub spec fn is_closed(memory: Memory, chosen: [Bool]) -> Bool {
  chosen.size == memory.slots.size
    and (every root in memory.roots { root < chosen.size and chosen[root] })
    and every from in 0..chosen.size {
      if chosen[from] {
        every target in links_of(memory.slots, from) { target < chosen.size and chosen[target] }
      }
    }
}

pub proof fn roots_are_reachable(memory: Memory) {
  claim every root in memory.roots { is_reachable(memory, root) }
}

pub proof fn links_are_reachable(memory: Memory, from: Int) {
  require is_reachable(memory, from)
  claim every target in links_of(memory.slots, from) { is_reachable(memory, target) } by {
    prove every distance: Distance {
      if is_within(memory, from, distance.links) { is_reachable(memory, target) }
    } by {
      prove is_within(memory, from, max(distance.links, 0))
      found_within(memory, target, Distance { links: max(distance.links, 0) + 1 })
    }
  }
}

// This is why a collector may stop when its queue is empty.
pub proof fn closed_has_all_reachable(memory: Memory, chosen: [Bool]) {
  require is_closed(memory, chosen)
  claim every slot in 0..chosen.size {
    if is_reachable(memory, slot) { chosen[slot] }
  } by {
    prove every distance: Distance {
      if is_within(memory, slot, distance.links) { chosen[slot] }
    } by {
      closed_has_all_within(memory, chosen, distance.links)
    }
  }
}

proof fn closed_has_all_within(memory: Memory, chosen: [Bool], links: Int) {
  require is_closed(memory, chosen)
  claim every slot in 0..chosen.size {
    if is_within(memory, slot, links) { chosen[slot] }
  }

  if links > 0 { closed_has_all_within(memory, chosen, links - 1) }
}

proof fn found_within(memory: Memory, slot: Int, distance: Distance) {
  require is_within(memory, slot, distance.links)
  claim is_reachable(memory, slot)
}
