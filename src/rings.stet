// Sorts slots into rings. As in paths.stet, `links` has the targets of each slot.
part proofs/rings

import graph
import ./paths { are_opposite, is_followed, leads_to, stays_in_range }

pub spec fn share_a_ring(links: [List<Size>], a: Int, b: Int) -> Bool {
  leads_to(links, a, b) and leads_to(links, b, a)
}

// It has all the slots of one ring, and no others.
pub spec fn is_ring(links: [List<Size>], ring: [Size]) -> Bool {
  not ring.is_empty() and every member in ring {
    member < links.size
      and every slot in 0..links.size { ring.has(slot) == share_a_ring(links, member, slot) }
  }
}

pub spec fn splits_no_ring(links: [List<Size>], slots: Set<Size>) -> Bool {
  every slot in slots {
    slot < links.size and every other in 0..links.size {
      if share_a_ring(links, slot, other) { slots.has(other) }
    }
  }
}

// The rings among these slots, each in slot order, and in the order of their first slots.
pub fn among(links: [List<Size>], slots: Set<Size>) -> List<List<Size>> {
  proved require stays_in_range(links) and splits_no_ring(links, slots)
  claim terminates
  claim every ring in result { is_ring(links, ring) }
  claim every slot in 0..links.size {
    result.count(ring => ring.has(slot)) == Int(slots.has(slot) and leads_to(links, slot, slot))
  }

  backlinks = paths.reversed(links)
  var rings = List<List<Size>>(), unplaced = slots
  order = downstream_first(links, slots)
  for at, start in order {
    invariant splits_no_ring(links, unplaced)
    invariant every slot in unplaced { slots.has(slot) and not order[..at].has(slot) }
    invariant every ring in rings { is_ring(links, ring) }
    invariant every slot in 0..links.size {
      rings.count(ring => ring.has(slot))
        == Int(slots.has(slot) and not unplaced.has(slot) and leads_to(links, slot, slot))
    }

    if not unplaced.has(start) { continue }
    ring = take_ring(links, backlinks, start, edit unplaced)
    if not ring.is_empty() { rings.push(ring) }
  }

  rings.sorted()
}

// Any order gives the same rings. In this one, no search strays out of its own ring, so the time
// is linear. The library's components aren't proved, so that's all that they're used for.
fn downstream_first(links: [List<Size>], slots: Set<Size>) -> List<Size> {
  proved require every slot in slots { slot < links.size }
  claim every slot in slots { result.has(slot) }

  whole = graph.Graph.of(links, (edges, targets) => edges.add_all(targets))
  labels = whole.strongly_connected_components().labels
  slots.keys().sorted_by(slot => labels[slot])
}

// Removes `start` and its ring from `unplaced`. The result is empty if it's in no ring.
fn take_ring(
  links: [List<Size>],
  backlinks: [List<Size>],
  start: Size,
  edit unplaced: Set<Size>,
) -> List<Size> {
  proved require stays_in_range(links)
    and stays_in_range(backlinks)
    and are_opposite(links, backlinks)
  proved require splits_no_ring(links, unplaced) and unplaced.has(start)
  claim splits_no_ring(links, unplaced)
  claim if leads_to(links, start, start) {
    is_ring(links, result) and result.has(start)
  } else {
    result.is_empty()
  }

  claim every slot in result { (old unplaced).has(slot) and leads_to(links, slot, slot) }
  claim every slot: Size {
    unplaced.has(slot) == ((old unplaced).has(slot) and slot != start and not result.has(slot))
  }

  ring = ring_through(links, backlinks, start, unplaced)
  proof paths.all_paths_join(links)
  _ = unplaced.swap_remove(start)
  for at, member in ring {
    invariant every slot: Size {
      unplaced.has(slot)
        == ((old unplaced).has(slot) and slot != start and not ring[..at].has(slot))
    }

    _ = unplaced.swap_remove(member)
  }

  ring
}

// Of the slots that `start` leads to, its ring is those that lead back.
fn ring_through(
  links: [List<Size>],
  backlinks: [List<Size>],
  start: Size,
  within: Set<Size>,
) -> List<Size> {
  proved require stays_in_range(links)
    and stays_in_range(backlinks)
    and are_opposite(links, backlinks)
  proved require splits_no_ring(links, within) and within.has(start)
  claim every slot in result { slot < links.size }
  claim every slot in 0..links.size { result.has(slot) == share_a_ring(links, start, slot) }

  ahead = paths.search(links, [start], within)
  proof search_covers_ring(links, start, within, ahead)
  ring = paths.search(backlinks, [start], ahead)
  proof same_rings_backward(links, backlinks, start)
  proof search_covers_ring(backlinks, start, ahead, ring)
  ring.keys().sorted()
}
