// Lemmas about paths. None of this runs.
part of paths

pub proof fn links_lead_on(links: [List<Size>], via: Int) {
  claim every to in 0..links.size {
    if has_link(links, via, to) { leads_to(links, via, to) }
  }

  claim every from in 0..links.size {
    every to in 0..links.size {
      if leads_to(links, from, via) and has_link(links, via, to) { leads_to(links, from, to) }
    }
  } by {
    if leads_to(links, from, via) and has_link(links, via, to) { extend(links, from, via, to) }
  }
}

proof fn extend(links: [List<Size>], from: Int, via: Int, to: Int) {
  require leads_to(links, from, via) and has_link(links, via, to)
  claim leads_to(links, from, to) by {
    prove every distance: Distance {
      if leads_within(links, from, via, distance.links) { leads_to(links, from, to) }
    } by {
      prove leads_within(links, from, via, max(distance.links, 1))
      found_within(links, from, to, Distance { links: max(distance.links, 1) + 1 })
    }
  }
}

proof fn found_within(links: [List<Size>], from: Int, to: Int, distance: Distance) {
  require leads_within(links, from, to, distance.links)
  claim leads_to(links, from, to)
}

// If no link leaves the chosen slots, and those of `from` go into them, then so do all its paths.
pub spec fn confines(links: [List<Size>], from: Int, chosen: [Bool]) -> Bool {
  chosen.size == links.size and every via in 0..links.size {
    every to in 0..links.size {
      if (via == from or chosen[via]) and has_link(links, via, to) { chosen[to] }
    }
  }
}

pub proof fn paths_are_confined(links: [List<Size>], from: Int, chosen: [Bool]) {
  require confines(links, from, chosen)
  claim every to in 0..links.size {
    if leads_to(links, from, to) { chosen[to] }
  } by {
    prove every distance: Distance {
      if leads_within(links, from, to, distance.links) { chosen[to] }
    } by {
      confined_within(links, from, chosen, distance.links)
    }
  }
}

proof fn confined_within(links: [List<Size>], from: Int, chosen: [Bool], distance: Int) {
  require confines(links, from, chosen)
  claim every to in 0..links.size {
    if leads_within(links, from, to, distance) { chosen[to] }
  }

  if distance > 1 { confined_within(links, from, chosen, distance - 1) }
}

pub proof fn paths_join(links: [List<Size>], from: Int, via: Int) {
  require 0 <= from < links.size and 0 <= via < links.size and leads_to(links, from, via)
  claim every to in 0..links.size {
    if leads_to(links, via, to) { leads_to(links, from, to) }
  }

  spec chosen = range_list(0, links.size).map(to => leads_to(links, from, to))
  prove every step in 0..links.size {
    every to in 0..links.size {
      if leads_to(links, from, step) and has_link(links, step, to) { leads_to(links, from, to) }
    }
  } by {
    links_lead_on(links, step)
  }

  paths_are_confined(links, via, chosen)
}

pub proof fn all_paths_join(links: [List<Size>]) {
  claim every from in 0..links.size {
    every to in 0..links.size {
      if has_link(links, from, to) { leads_to(links, from, to) }
    }
  }

  claim every from in 0..links.size {
    every via in 0..links.size {
      every to in 0..links.size {
        if leads_to(links, from, via) and leads_to(links, via, to) { leads_to(links, from, to) }
      }
    }
  } by {
    if leads_to(links, from, via) { paths_join(links, from, via) }
  }
}

pub proof fn paths_reverse(links: [List<Size>], backlinks: [List<Size>], from: Int) {
  require are_opposite(links, backlinks) and 0 <= from < links.size
  claim every to in 0..links.size {
    if leads_to(links, from, to) { leads_to(backlinks, to, from) }
  }

  all_paths_join(backlinks)
  paths_are_confined(
    links,
    from,
    range_list(0, links.size).map(to => leads_to(backlinks, to, from)),
  )
}

pub spec fn ancestor_count(links: [List<Size>], slot: Int) -> Int {
  range_list(0, links.size).count(from => leads_to(links, from, slot))
}

pub proof fn fewer_ancestors(links: [List<Size>], from: Int, to: Int) {
  require has_link(links, from, to) and not leads_to(links, from, from)
  claim ancestor_count(links, from) < ancestor_count(links, to)

  all_paths_join(links)
  spec slots = range_list(0, links.size)
  count_differs_at(
    slots,
    from,
    slot => leads_to(links, slot, from),
    slot => leads_to(links, slot, from) or slot == from,
  )
}
