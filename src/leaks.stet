// Finds the garbage that counting can never free.
part proofs/leaks

import ./marking
import ./memory { Memory, is_address, links_of }
import ./paths { is_followed, leads_to, stays_in_range }
import ./reach { is_reachable }
import ./rings { is_ring, splits_no_ring }

// A ring is a group of unreachable objects that all lead to each other, or one that links to
// itself. `stuck` has the other unreachable objects that a ring leads to. All are in slot order.
pub data Leaks { rings: List<List<Size>>, stuck: List<Size> }

pub spec fn link_table(memory: Memory) -> [List<Size>] {
  claim result.size == memory.slots.size and stays_in_range(result)
  claim every slot, targets in result { targets == links_of(memory.slots, slot) }

  memory.slots.map(slot => if slot is some(object) { object.links } else { List<Size>() })
}

pub spec fn is_in_abandoned_ring(memory: Memory, slot: Int) -> Bool {
  not is_reachable(memory, slot) and leads_to(link_table(memory), slot, slot)
}

// It's garbage that an abandoned ring leads to, as each leads to its own members.
pub spec fn is_leaked(memory: Memory, slot: Int) -> Bool {
  not is_reachable(memory, slot) and any member in 0..memory.slots.size {
    is_in_abandoned_ring(memory, member) and leads_to(link_table(memory), member, slot)
  }
}

pub fn find(memory: Memory) -> Leaks {
  claim terminates

  // Every abandoned ring is listed once and whole, and nothing else is called one.
  claim every ring in result.rings { is_ring(link_table(memory), ring) }
  claim every slot in 0..memory.slots.size {
    result.rings.count(ring => ring.has(slot)) == Int(is_in_abandoned_ring(memory, slot))
  }

  claim every slot: Size {
    result.stuck.has(slot)
      == (slot < memory.slots.size
        and is_leaked(memory, slot)
        and not is_in_abandoned_ring(memory, slot))
  }

  garbage = garbage_in(memory)
  proof garbage_has_whole_rings(memory, garbage)
  if garbage.is_empty() { return Leaks { rings: [], stuck: [] } }

  links = memory.slots.map(slot => if slot is some(object) { object.links } else { List<Size>() })
  prove links == link_table(memory)
  abandoned = rings.among(links, garbage)
  members = members_of(abandoned)
  prove every slot in 0..links.size { members.has(slot) == is_in_abandoned_ring(memory, slot) }

  held = paths.search(links, members.keys(), garbage)
  proof search_finds_leaks(memory, members.keys(), garbage, held)
  prove every slot in held { slot < links.size and is_leaked(memory, slot) }
  prove every slot in 0..links.size { held.has(slot) == is_leaked(memory, slot) }
  Leaks { rings: abandoned, stuck: held.keys().filter(slot => not members.has(slot)).sorted() }
}

fn members_of(groups: [List<Size>]) -> Set<Size> {
  claim every slot: Size { result.has(slot) == groups.any(ring => ring.has(slot)) }

  var members = Set<Size>()
  for ring in groups { members.extend(ring) }
  members
}

fn garbage_in(memory: Memory) -> Set<Size> {
  claim is_the_garbage(memory, result)

  swept = marking.collect(memory, (_, _) => {})
  var garbage = Set<Size>()
  for slot in 0..memory.slots.size {
    invariant every other: Size {
      garbage.has(other)
        == (other < slot and is_address(memory.slots, other) and not is_reachable(memory, other))
    }

    if memory.has_object(slot) and not swept.has_object(slot) { garbage.add(slot) }
  }

  garbage
}

spec fn is_the_garbage(memory: Memory, slots: Set<Size>) -> Bool {
  every slot: Size {
    slots.has(slot) == (is_address(memory.slots, slot) and not is_reachable(memory, slot))
  }
}
