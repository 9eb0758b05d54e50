import ./samples { SmallSlot, reachable_names, six_objects }

test "tells rings from what's stuck behind them, and from what only leads to them" {
  memory = six_objects([5], [(0, 2), (2, 1), (1, 2), (1, 3), (3, 5), (4, 4), (5, 5)])
  expect find(memory) == Leaks { rings: [[1, 2], [4]], stuck: [3] }
}

test "an object is in a ring just if it's garbage and its links lead back to it" (
  roots: List<SmallSlot>,
  links: List<(SmallSlot, SmallSlot)>,
) {
  memory = six_objects(roots, links)
  reachable = reachable_names(memory)
  rings = find(memory).rings
  for slot in 0..6 {
    object = memory.object(slot)
    leads_back = reachable_names(Memory.of(memory.slots, object.links)).has(object.name)
    expect rings.count(ring => ring.has(slot)) == Int(leads_back and not reachable.has(object.name))
  }
}
