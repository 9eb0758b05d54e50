// How paths and reachability bear on each other. None of this runs.
part of leaks

// A path only joins objects, and none leads from a reachable object to garbage.
proof fn paths_from(memory: Memory, from: Int) {
  require 0 <= from < memory.slots.size
  claim every to in 0..memory.slots.size {
    if leads_to(link_table(memory), from, to) {
      is_address(memory.slots, from)
        and is_address(memory.slots, to)
        and (is_reachable(memory, to) or not is_reachable(memory, from))
    }
  }

  spec chosen = range_list(0, memory.slots.size).map(
    to => is_address(memory.slots, from)
      and is_address(memory.slots, to)
      and (is_reachable(memory, to) or not is_reachable(memory, from))
  )
  prove every via in 0..memory.slots.size {
    if is_reachable(memory, via) {
      every to in links_of(memory.slots, via) { is_reachable(memory, to) }
    }
  } by {
    reach.links_are_reachable(memory, via)
  }

  paths.paths_are_confined(link_table(memory), from, chosen)
}

proof fn garbage_has_whole_rings(memory: Memory, garbage: Set<Size>) {
  require is_the_garbage(memory, garbage)
  claim splits_no_ring(link_table(memory), garbage)
  claim every slot in 0..memory.slots.size {
    if is_in_abandoned_ring(memory, slot) { garbage.has(slot) }
  }

  prove every slot in garbage {
    every other in 0..memory.slots.size {
      if leads_to(link_table(memory), other, slot) { garbage.has(other) }
    }
  } by {
    paths_from(memory, other)
  }
}

proof fn search_finds_leaks(memory: Memory, members: [Size], garbage: Set<Size>, found: Set<Size>) {
  require is_the_garbage(memory, garbage)
  require every slot in 0..memory.slots.size {
    if is_in_abandoned_ring(memory, slot) { members.has(slot) }
  }

  require every from in 0..memory.slots.size {
    if members.has(from) or found.has(from) {
      is_followed(link_table(memory)[from], garbage, found)
    }
  }

  claim every slot in 0..memory.slots.size {
    if is_leaked(memory, slot) { found.has(slot) }
  }

  spec chosen =
    range_list(0, memory.slots.size).map(to => found.has(to) or is_reachable(memory, to))
  prove every via in 0..memory.slots.size {
    if is_reachable(memory, via) {
      every to in links_of(memory.slots, via) { is_reachable(memory, to) }
    }
  } by {
    reach.links_are_reachable(memory, via)
  }

  prove every member in 0..memory.slots.size {
    if is_in_abandoned_ring(memory, member) {
      every to in 0..memory.slots.size {
        if leads_to(link_table(memory), member, to) { chosen[to] }
      }
    }
  } by {
    paths.paths_are_confined(link_table(memory), member, chosen)
  }
}
