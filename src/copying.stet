// Cheney's copying collector: move what's reachable to a fresh area, and abandon the old one.
part proofs/copying

import ./memory {
  Memory, Object, ObjectSize, is_address, is_free_run, links_of, nothing_dangles, nothing_overlaps,
  size_at,
}
import ./reach { is_reachable }

// A root or a link that pointed at `from` in the old area now points at `to` in the fresh one.
// The first reference to an object moves it, and later ones find its forwarding address.
pub data Redirect { from: Size, to: Size, is_first: Bool }

pub type Step = started | root(Redirect) | link(Redirect) | scanned

// The objects that have moved so far. `forwarding` has the new address for each old one, and
// `origins` has the old addresses in the order that they moved. They fill the fresh area up to
// `end`.
pub data Moves { forwarding: List<Size?>, origins: List<Size> = [], end: Size = 0 }

// The new address of the object at this position in `origins`.
pub fn Moves.destination(self, at: Size) -> Size {
  @forwarding[@origins[at]] else panic("every object that has moved has a forwarding address")
}

// The state of a pass. The queue is the objects that have moved but aren't yet in `scanned`.
pub data Pass {
  moves: Moves,
  roots: List<Size> = [],  // The roots that have been redirected so far.
  scanned: List<Object> = [],  // The first objects that moved, with all links redirected.
  links: List<Size> = [],  // The links redirected so far of the object at the head of the queue.
}

pub data Copied { memory: Memory, forwarding: List<Size?> }

// Each reference in `after` points where the one at its position in `before` was moved to.
pub spec fn follows(forwarding: [Size?], before: [Size], after: [Size]) -> Bool {
  after.size == before.size
    and every at, target in before { target < forwarding.size and forwarding[target] == after[at] }
}

// How many slots the reachable objects take.
pub spec fn reachable_size(memory: Memory) -> Int {
  range_list(0, memory.slots.size)
    .sum(slot => if is_reachable(memory, slot) { size_at(memory.slots, slot) } else { 0 })
}

// Runs a full pass, and shows it to `watch` after each step.
pub fn collect(memory: Memory, watch: fn(Step, Pass)) -> Copied {
  claim terminates
  claim result.memory.slots.size == memory.slots.size
  claim result.forwarding.size == memory.slots.size

  // Exactly the reachable objects move, each to an address of its own, and nothing else remains.
  claim every slot, to in result.forwarding { (to is not none) == is_reachable(memory, slot) }
  claim every slot, to in result.forwarding {
    every other in 0..slot { to is none or result.forwarding[other] != to }
  }

  claim every slot, object in result.memory.slots { object is none or result.forwarding.has(slot) }

  // They're packed at the start of the fresh area, and the rest of it is one free run.
  claim is_free_run(
    result.memory.slots,
    reachable_size(memory),
    memory.slots.size - reachable_size(memory),
  )

  // So copying never runs out of memory for an object that fits beside the reachable ones.
  claim every size: ObjectSize {
    if reachable_size(memory) + size <= memory.slots.size { result.memory.has_room(size) }
  }

  // Each keeps its name and its size, and every root and link follows its object.
  claim follows(result.forwarding, memory.roots, result.memory.roots)
  claim every slot, forward in result.forwarding {
    if forward is some(to) {
      is_address(result.memory.slots, to)
        and result.memory.slots[to]?.name == memory.slots[slot]?.name
        and size_at(result.memory.slots, to) == size_at(memory.slots, slot)
        and follows(
          result.forwarding,
          links_of(memory.slots, slot),
          links_of(result.memory.slots, to),
        )
    }
  }

  var pass = Pass { moves: Moves { forwarding: List.filled(memory.slots.size, none) } }
  watch(:started, pass)
  pass.redirect_roots(memory, watch)

  while pass.scanned.size < pass.moves.origins.size {
    // Behind the head of the queue, every link has been redirected.
    invariant is_consistent(pass.moves, memory)
      and has_true_copies(pass.moves, pass.scanned, memory)

    // So has every root.
    invariant follows(pass.moves.forwarding, memory.roots, pass.roots) and pass.links.is_empty()
    decreases memory.slots.size - pass.scanned.size

    pass.scan_next(memory, watch)
  }

  proof all_reachable_moved(memory, pass)
  proof moved_size_is_reachable_size(memory, pass.moves.forwarding)
  slots = pass.fresh_area(memory)
  proof copies_are_sound(memory, pass.moves, slots, pass.roots)
  Copied { memory: Memory.of(slots, pass.roots), forwarding: pass.moves.forwarding }
}

// Only the prover uses this. On `collect`, the claim would cover the drawing in `watch` too.
pub fn collect_never_panics(memory: Memory) {
  claim never panics

  _ = collect(memory, (_, _) => {})
}

fn Pass.redirect_roots(edit self, memory: Memory, watch: fn(Step, Pass)) {
  proved require is_consistent(@moves, memory) and @roots.is_empty()
  claim is_consistent(@moves, memory) and follows(@moves.forwarding, memory.roots, @roots)
  claim @scanned == old @scanned and @links == old @links

  proof reach.roots_are_reachable(memory)
  for root in memory.roots {
    redirect = @moves.redirect(memory, root)
    @roots.push(redirect.to)
    watch(:root(redirect), self)
  }
}

fn Pass.scan_next(edit self, memory: Memory, watch: fn(Step, Pass)) {
  proved require is_consistent(@moves, memory) and has_true_copies(@moves, @scanned, memory)
  proved require @scanned.size < @moves.origins.size and @links.is_empty()
  claim is_consistent(@moves, memory) and has_true_copies(@moves, @scanned, memory)
  claim extends(@moves, old @moves) and @roots == old @roots and @links.is_empty()
  claim @scanned.size == old @scanned.size + 1

  origin = @moves.origins[@scanned.size]
  object = memory.object(origin)
  proof reach.links_are_reachable(memory, origin)
  for at, target in object.links {
    invariant is_consistent(@moves, memory) and extends(@moves, old @moves)
    invariant follows(@moves.forwarding, object.links[..at], @links)

    redirect = @moves.redirect(memory, target)
    @links.push(redirect.to)
    watch(:link(redirect), self)
  }

  @scanned.push(Object { ..object, links: replace(edit @links, []) })
  watch(:scanned, self)
}

fn Moves.redirect(edit self, memory: Memory, from: Size) -> Redirect {
  require memory.has_object(from)
  proved require is_consistent(self, memory) and is_reachable(memory, from)
  claim is_consistent(self, memory) and extends(self, old self)
  claim @forwarding[from] == result.to

  if @forwarding[from] is some(to) { return Redirect { from, to, is_first: false } }
  to = @end
  @end += memory.object(from).size
  @origins.push(from)
  @forwarding[from] = to
  proof one_more_moved(memory, old @forwarding, @forwarding, from)
  proof moved_objects_fit(memory, @forwarding)
  Redirect { from, to, is_first: true }
}

fn Pass.fresh_area(self, memory: Memory) -> List<Object?> {
  proved require is_consistent(@moves, memory) and has_true_copies(@moves, @scanned, memory)
  proved require @scanned.size == @moves.origins.size
  claim has_only_copies(result, @moves.forwarding, memory)
  claim every forward in @moves.forwarding {
    if forward is some(to) { is_address(result, to) }
  }

  var slots: List<Object?> = List.filled(memory.slots.size, none)
  for at, object in @scanned {
    invariant every done in 0..at {
      @moves.forwarding[@moves.origins[done]] is some(to) and is_address(slots, to)
    }

    slots[@moves.destination(at)] = object
  }

  slots
}

// The two tables have the same objects, and only reachable ones, packed without gaps.
spec fn is_consistent(moves: Moves, memory: Memory) -> Bool {
  moves.forwarding.size == memory.slots.size
    and moves.origins.size == moves.forwarding.count(to => to is not none)
    and moves.end == moved_size(memory, moves.forwarding)
    and moves.end <= memory.slots.size
    and (every from in moves.origins {
      is_address(memory.slots, from) and moves.forwarding[from] is not none
    })
    and (every from, forward in moves.forwarding {
      if forward is some(to) {
        is_address(memory.slots, from)
          and is_reachable(memory, from)
          and moves.origins.has(from)
          and to + size_at(memory.slots, from) <= moves.end
      }
    })
    and are_apart(moves.forwarding, memory)
}

spec fn moved_size(memory: Memory, forwarding: [Size?]) -> Int {
  opaque
  range_list(0, memory.slots.size).sum(slot => if forwarding.get(slot) is some(some(_)) {
    size_at(memory.slots, slot)
  } else {
    0
  })
}

// No object has moved into the new slots of another.
spec fn are_apart(forwarding: [Size?], memory: Memory) -> Bool {
  every from, forward in forwarding {
    every other, other_forward in forwarding {
      if other != from and forward is some(to) and other_forward is some(other_to) {
        not (to <= other_to < to + size_at(memory.slots, from))
      }
    }
  }
}

// An object that has moved stays where it was put.
spec fn extends(later: Moves, earlier: Moves) -> Bool {
  earlier.origins.is_prefix_of(later.origins)
    and later.forwarding.size == earlier.forwarding.size
    and every from, to in earlier.forwarding { to is none or later.forwarding[from] == to }
}

spec fn is_copy(object: Object, from: Int, forwarding: [Size?], memory: Memory) -> Bool {
  is_address(memory.slots, from)
    and memory.slots[from]?.name == object.name
    and size_at(memory.slots, from) == object.size
    and follows(forwarding, links_of(memory.slots, from), object.links)
}

spec fn has_true_copies(moves: Moves, scanned: [Object], memory: Memory) -> Bool {
  scanned.size <= moves.origins.size
    and every at, object in scanned { is_copy(object, moves.origins[at], moves.forwarding, memory) }
}

// Whatever is in these slots is a copy of the object whose forwarding address points at it.
spec fn has_only_copies(slots: [Object?], forwarding: [Size?], memory: Memory) -> Bool {
  slots.size == memory.slots.size
    and (every slot, content in slots { content is none or forwarding.has(slot) })
    and every from, forward in forwarding {
      if forward is some(to) and to < slots.size and slots[to] is some(object) {
        is_copy(object, from, forwarding, memory)
      }
    }
}

proof fn all_reachable_moved(memory: Memory, pass: Pass) {
  require is_consistent(pass.moves, memory) and has_true_copies(pass.moves, pass.scanned, memory)
  require follows(pass.moves.forwarding, memory.roots, pass.roots)
  require pass.scanned.size == pass.moves.origins.size
  claim every slot, to in pass.moves.forwarding { (to is not none) == is_reachable(memory, slot) }

  reach.closed_has_all_reachable(memory, pass.moves.forwarding.map(to => to is not none))
}
