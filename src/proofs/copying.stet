// Why the survivors fit in the fresh area, and make a sound memory there. None of this runs.
part of copying

proof fn one_more_moved(memory: Memory, before: [Size?], after: [Size?], from: Size) {
  require from < before.size and before.size == memory.slots.size and after.size == before.size
  require before[from] is none and after[from] is not none
  require every slot in 0..before.size { slot == from or after[slot] == before[slot] }
  claim moved_size(memory, after) == moved_size(memory, before) + size_at(memory.slots, from)

  sum_differs_at(
    range_list(0, memory.slots.size),
    from,
    slot => if before.get(slot) is some(some(_)) { size_at(memory.slots, slot) } else { 0 },
    slot => if after.get(slot) is some(some(_)) { size_at(memory.slots, slot) } else { 0 },
  )
}

proof fn moved_objects_fit(memory: Memory, forwarding: [Size?]) {
  claim moved_size(memory, forwarding) <= memory.slots.size

  sizes_fit(memory.slots, memory.slots.size, memory.slots.size)
}

// If the objects in the first slots all finish by `end`, their sizes add up to no more than that.
proof fn sizes_fit(slots: [Object?], count: Int, end: Int) {
  require nothing_overlaps(slots) and 0 <= count <= slots.size and end >= 0
  require every address in 0..count {
    slots[address] is none or address + size_at(slots, address) <= end
  }

  decreases count
  claim range_list(0, count).sum(slot => size_at(slots, slot)) <= end

  if count > 0 {
    sizes_fit(slots, count - 1, if slots[count - 1] is none { end } else { count - 1 })
  }
}

proof fn moved_size_is_reachable_size(memory: Memory, forwarding: [Size?]) {
  require forwarding.size == memory.slots.size
  require every slot, to in forwarding { (to is not none) == is_reachable(memory, slot) }
  claim moved_size(memory, forwarding) == reachable_size(memory)
}

proof fn copies_are_sound(memory: Memory, moves: Moves, slots: [Object?], roots: [Size]) {
  require is_consistent(moves, memory) and has_only_copies(slots, moves.forwarding, memory)
  require every forward in moves.forwarding {
    if forward is some(to) { is_address(slots, to) }
  }

  require follows(moves.forwarding, memory.roots, roots)
  claim nothing_dangles(slots, roots)
  claim nothing_overlaps(slots)
  claim is_free_run(slots, moves.end, slots.size - moves.end)
}
