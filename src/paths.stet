// What it means for links to lead from one slot to another, and a search that follows them.
// Throughout, `links` has a list for each slot, of the slots that it links to.
part proofs/paths

import ./reach { Distance }

pub spec fn has_link(links: [List<Size>], from: Int, to: Int) -> Bool {
  0 <= from < links.size and 0 <= to < links.size and any target in links[from] { target == to }
}

// Following one or more links leads from one to the other.
pub spec fn leads_to(links: [List<Size>], from: Int, to: Int) -> Bool {
  opaque
  any distance: Distance { leads_within(links, from, to, distance.links) }
}

pub spec fn leads_within(links: [List<Size>], from: Int, to: Int, distance: Int) -> Bool {
  if distance <= 1 { return has_link(links, from, to) }
  any via in 0..links.size {
    leads_within(links, from, via, distance - 1) and has_link(links, via, to)
  }
}

// Finds all that the sources lead to by way of the slots in `within`.
pub fn search(links: [List<Size>], sources: [Size], within: Set<Size>) -> Set<Size> {
  proved require stays_in_range(links) and every source in sources { source < links.size }
  claim terminates
  claim every to in result {
    within.has(to) and to < links.size and any source in sources { leads_to(links, source, to) }
  }

  claim every from in 0..links.size {
    if sources.has(from) or result.has(from) { is_followed(links[from], within, result) }
  }

  var found = Set<Size>(), waiting = copy sources
  while not waiting.is_empty() {
    decreases waiting.size + links.size - found.size
    invariant found.size <= links.size
    invariant every to in found {
      within.has(to) and to < links.size and any source in sources { leads_to(links, source, to) }
    }

    invariant every from in waiting { sources.has(from) or found.has(from) }
    invariant every from in 0..links.size {
      if (sources.has(from) or found.has(from)) and not waiting.has(from) {
        is_followed(links[from], within, found)
      }
    }

    from = waiting.pop() else never
    proof links_lead_on(links, from)
    follow(links, from, within, edit found, edit waiting)
    proof pigeonhole_in_range(found.keys(), to => to, 0, links.size)
  }

  found
}

fn follow(
  links: [List<Size>],
  from: Size,
  within: Set<Size>,
  edit found: Set<Size>,
  edit waiting: List<Size>,
) {
  proved require stays_in_range(links) and from < links.size
  claim is_followed(links[from], within, found)
  claim every to in old found { found.has(to) }
  claim every to in found {
    (old found).has(to) or (links[from].has(to) and within.has(to) and waiting.has(to))
  }

  claim every to in old waiting { waiting.has(to) }
  claim every to in waiting { (old waiting).has(to) or found.has(to) }
  claim waiting.size - old waiting.size == found.size - old found.size

  for to in links[from] {
    if within.has(to) and found.add(to) { waiting.push(to) }
  }
}

pub spec fn stays_in_range(links: [List<Size>]) -> Bool {
  every targets in links {
    every to in targets { to < links.size }
  }
}

pub spec fn is_followed(targets: [Size], within: Set<Size>, found: Set<Size>) -> Bool {
  every to in targets {
    if within.has(to) { found.has(to) }
  }
}

// The same links, each pointing the other way.
pub fn reversed(links: [List<Size>]) -> List<List<Size>> {
  proved require stays_in_range(links)
  claim stays_in_range(result) and are_opposite(links, result)

  var backlinks = List.filled(links.size, List<Size>())
  for from, targets in links {
    for at, to in targets {
      invariant every a in 0..links.size {
        every b in 0..links.size {
          backlinks[b].has(a)
            == ((a < from and links[a].has(b)) or (a == from and targets[..at].has(b)))
        }
      }

      backlinks[to].push(from)
    }
  }

  backlinks
}

pub spec fn are_opposite(links: [List<Size>], backlinks: [List<Size>]) -> Bool {
  links.size == backlinks.size and every from in 0..links.size {
    every to in 0..links.size { has_link(links, from, to) == has_link(backlinks, to, from) }
  }
}
