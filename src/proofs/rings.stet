// Why two searches find a ring. None of this runs.
part of rings

// A path between two slots of a ring never leaves it.
proof fn search_covers_ring(links: [List<Size>], start: Size, within: Set<Size>, found: Set<Size>) {
  require start < links.size
  require every slot in 0..links.size {
    if share_a_ring(links, start, slot) { within.has(slot) }
  }

  require every slot in found { leads_to(links, start, slot) }
  require every from in 0..links.size {
    if from == start or found.has(from) { is_followed(links[from], within, found) }
  }

  claim every slot in 0..links.size {
    if share_a_ring(links, start, slot) { found.has(slot) }
  }

  paths.all_paths_join(links)
  paths.paths_are_confined(
    links,
    start,
    range_list(0, links.size).map(slot => found.has(slot) or not leads_to(links, slot, start)),
  )
}

proof fn same_rings_backward(links: [List<Size>], backlinks: [List<Size>], start: Size) {
  require are_opposite(links, backlinks) and start < links.size
  claim every slot in 0..links.size {
    leads_to(backlinks, start, slot) == leads_to(links, slot, start)
      and leads_to(backlinks, slot, start) == leads_to(links, start, slot)
  } by {
    paths.paths_reverse(links, backlinks, start)
    paths.paths_reverse(links, backlinks, slot)
    paths.paths_reverse(backlinks, links, start)
    paths.paths_reverse(backlinks, links, slot)
  }
}
