// Why counting keeps just what's reachable or leaked. None of this runs.
part of counting

// Whatever is leaked has a link from something else that is, so none of them can be freed first.
proof fn leaks_hold_each_other(memory: Memory) {
  claim every slot in 0..memory.slots.size {
    if is_leaked(memory, slot) {
      is_address(memory.slots, slot) and any from in 0..memory.slots.size {
        is_leaked(memory, from) and has_link(link_table(memory), from, slot)
      }
    }
  } by {
    prove every member in 0..memory.slots.size {
      if not is_reachable(memory, slot)
          and is_in_abandoned_ring(memory, member)
          and leads_to(link_table(memory), member, slot) {
        any from in 0..memory.slots.size {
          is_leaked(memory, from) and has_link(link_table(memory), from, slot)
        }
      }
    } by {
      prove every from in 0..memory.slots.size {
        if has_link(link_table(memory), from, slot) { not is_reachable(memory, from) }
      } by {
        if is_reachable(memory, from) { reach.links_are_reachable(memory, from) }
      }
    }
  }
}

// Each object that's left has a root, or a link from another that's left.
spec fn is_all_referred_to(before: Memory, after: Memory) -> Bool {
  every slot in 0..before.slots.size {
    if is_address(after.slots, slot) {
      before.roots.has(slot) or any from in 0..before.slots.size {
        is_address(after.slots, from) and has_link(link_table(before), from, slot)
      }
    }
  }
}

proof fn only_leaks_remain(before: Memory, after: Cascade) {
  require only_frees(before, after.memory) and is_sound(after) and after.queue.is_empty()
  claim every slot in 0..before.slots.size {
    if is_address(after.memory.slots, slot) {
      is_reachable(before, slot) or is_leaked(before, slot)
    }
  } by {
    if is_address(after.memory.slots, slot) { trace_back(before, after.memory, slot) }
  }
}

// Going back along references, with ever fewer slots further back, ends at a root or in a ring.
proof fn trace_back(before: Memory, after: Memory, slot: Int) {
  require is_all_referred_to(before, after)
    and 0 <= slot < before.slots.size
    and is_address(after.slots, slot)
  decreases paths.ancestor_count(link_table(before), slot)
  claim is_reachable(before, slot) or is_leaked(before, slot)

  spec links = link_table(before)
  paths.all_paths_join(links)
  spec holder = range_list(0, links.size)
    .first_where(from => is_address(after.slots, from) and has_link(links, from, slot))
  if holder is some(from) {
    if not leads_to(links, from, from) {
      // This is why the recursion ends.
      paths.fewer_ancestors(links, from, slot)
      trace_back(before, after, from)
    }

    if is_reachable(before, from) { reach.links_are_reachable(before, from) }
  }
}

// A free takes away every reference to the object, and the object's own links.
proof fn references_after_free(before: Memory, after: Memory, freed: Size) {
  require freed < before.slots.size and after.slots.size == before.slots.size
  require after.slots[freed] is none and after.roots == before.roots.filter(root => root != freed)
  require every other in 0..before.slots.size {
    if other != freed {
      links_of(after.slots, other)
        == links_of(before.slots, other).filter(target => target != freed)
    }
  }

  claim every target in 0..before.slots.size {
    references_to(after, target)
      == if target == freed {
        0
      } else {
        references_to(before, target) - links_to(before.slots[freed], target)
      }
  } by {
    links_after_free(before.slots, after.slots, freed, target, before.slots.size)
  }
}

proof fn links_after_free(
  before: [Object?],
  after: [Object?],
  freed: Size,
  target: Size,
  end: Size,
) {
  require freed < before.size
    and end <= before.size
    and after.size == before.size
    and after[freed] is none
  require every other in 0..before.size {
    if other != freed {
      links_of(after, other) == links_of(before, other).filter(each => each != freed)
    }
  }

  claim after[..end].sum(slot => links_to(slot, target))
    == if target == freed {
      0
    } else {
      before[..end].sum(slot => links_to(slot, target))
        - if freed < end { links_to(before[freed], target) } else { 0 }
    }

  if end > 0 { links_after_free(before, after, freed, target, end - 1) }
}
