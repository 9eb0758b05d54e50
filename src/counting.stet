// Reference counting: free an object as soon as nothing refers to it.
part proofs/counting

import ./by_hand
import ./leaks { is_in_abandoned_ring, is_leaked, link_table }
import ./memory {
  Change, Memory, Object, ObjectSize, is_address, is_free_run, links_after, links_of, roots_after,
  size_at,
}
import ./paths { has_link, leads_to }
import ./reach { is_reachable }

pub type Step = changed(Change) | freed(slot: Size, object: Object, cause: Cause)
pub type Cause = unreferenced | by_hand

// The state while a change takes effect. The queue has the objects whose count has reached zero.
pub data Cascade { memory: Memory, counts: List<Int>, queue: List<Size> = [] }

pub type Counted { pub readonly memory: Memory, pub readonly counts: List<Int> }
  claim counts_are_right(@memory, @counts)
  // Whatever nothing refers to has been freed.
  claim every slot, count in @counts {
    if is_address(@memory.slots, slot) { count > 0 }
  }

pub spec fn counts_are_right(memory: Memory, counts: [Int]) -> Bool {
  counts.size == memory.slots.size
    and every slot, count in counts { count == references_to(memory, slot) }
}

pub spec fn references_to(memory: Memory, target: Size) -> Int {
  memory.roots.count_of(target) + memory.slots.sum(slot => links_to(slot, target))
}

pub spec fn links_to(slot: Object?, target: Size) -> Int {
  claim result >= 0

  if slot is some(object) { object.links.count_of(target) } else { 0 }
}

pub fn Counted.new(size: Size) -> Counted {
  claim result.memory.slots.size == size and result.memory.roots.is_empty()
  claim every slot in result.memory.slots { slot is none }

  Counted { memory: Memory(size), counts: List.filled(size, 0) }
}

pub fn Counted.create(edit self, name: Str, size: ObjectSize) -> Size {
  require @memory.has_room(size)
  claim terminates
  claim never panics
  claim is_free_run((old @memory).slots, result, size)
  claim every earlier in 0..result { not is_free_run((old @memory).slots, earlier, size) }
  claim @memory.slots == (old @memory).slots.with_item_at(result, Object { name, size })
  claim @memory.roots == (old @memory).roots + [result]

  slot = @memory.create(name, size)
  @counts[slot] += 1
  slot
}

// Makes the change and frees what that leaves without a reference. `watch` sees each step.
pub fn Counted.apply(edit self, change: Change, watch: fn(Step, Cascade)) {
  require @memory.allows(change)
  claim terminates
  claim keeps_reachable((old @memory).after(change), @memory)

  // The garbage that stays is exactly the abandoned rings and what they lead to.
  claim keeps_just_leaks((old @memory).after(change), @memory)

  // The change itself is made, and whatever remains is otherwise as it was.
  claim @memory.roots == roots_after(old @memory, change)
  claim every slot, content in @memory.slots {
    if content is some(object) {
      object.name == (old @memory).slots[slot]?.name
        and object.size == size_at((old @memory).slots, slot)
        and object.links == links_after(old @memory, change, slot)
    }
  }

  @settle(Cascade(@memory, @counts, change), :changed(change), watch)
}

// Only the prover uses this. On `apply`, the claim would cover the drawing in `watch` too.
pub fn Counted.apply_never_panics(edit self, change: Change) {
  require @memory.allows(change) and @counts.all(count => count < Int.max_value())
  claim never panics

  @apply(change, (_, _) => {})
}

// Frees the object, and then what that leaves without a reference. `watch` sees each step.
pub fn Counted.free_by_hand(edit self, slot: Size, watch: fn(Step, Cascade)) {
  require by_hand.can_free(@memory, slot)
  claim terminates
  claim keeps_reachable(by_hand.free(old @memory, slot), @memory)
  claim keeps_just_leaks(by_hand.free(old @memory, slot), @memory)

  // Neither the free nor what follows it touches anything that the program could still use.
  claim every other, object in (old @memory).slots {
    if is_reachable((old @memory).after(:drop(slot)), other) { @memory.slots[other] == object }
  }

  first = Step.freed(slot, @memory.object(slot), :by_hand)
  @settle(Cascade.after_free(@memory, @counts, slot), first, watch)
}

// Only the prover uses this, as it does `apply_never_panics`.
pub fn Counted.free_never_panics(edit self, slot: Size) {
  require by_hand.can_free(@memory, slot)
  claim never panics

  @free_by_hand(slot, (_, _) => {})
}

// Shows the step that began the cascade, runs it to its end, and keeps what's left.
fn Counted.settle(edit self, take cascade: Cascade, first: Step, watch: fn(Step, Cascade)) {
  proved require is_sound(cascade)
  claim keeps_reachable(old cascade.memory, @memory)
  claim keeps_just_leaks(old cascade.memory, @memory)

  watch(first, cascade)
  cascade.drain(watch)
  self = Counted { memory: cascade.memory, counts: cascade.counts }
}

// Nothing has changed, except that some unreachable objects are gone.
pub spec fn keeps_reachable(before: Memory, after: Memory) -> Bool {
  after.slots.size == before.slots.size
    and after.roots == before.roots
    and every slot, object in after.slots {
      object == before.slots[slot] or (object is none and not is_reachable(before, slot))
    }
}

pub spec fn keeps_just_leaks(before: Memory, after: Memory) -> Bool {
  every slot in 0..before.slots.size {
    is_reachable(before, slot) or is_address(after.slots, slot) == is_leaked(before, slot)
  }
}

fn Cascade.new(memory: Memory, counts: [Int], change: Change) -> Cascade {
  require memory.allows(change)
  proved require counts_are_right(memory, counts)
  proved require every slot, count in counts {
    if is_address(memory.slots, slot) { count > 0 }
  }

  claim result.memory == memory.after(change) and is_sound(result)

  var cascade = Cascade { memory: memory.after(change), counts }
  match change {
    :hold(target) | :link(_, target) => cascade.counts[target] += 1
    :drop(target) | :unlink(_, target) => cascade.release([target])
  }

  cascade
}

fn Cascade.after_free(memory: Memory, counts: [Int], freed: Size) -> Cascade {
  require by_hand.can_free(memory, freed)
  proved require counts_are_right(memory, counts)
  proved require every slot, count in counts {
    if is_address(memory.slots, slot) { count > 0 }
  }

  claim result.memory == by_hand.free(memory, freed) and is_sound(result)

  var cascade = Cascade { memory: by_hand.free(memory, freed), counts }
  proof references_after_free(memory, cascade.memory, freed)
  cascade.counts[freed] = 0
  cascade.release(memory.object(freed).links.filter(target => target != freed))
  cascade
}

fn Cascade.drain(edit self, watch: fn(Step, Cascade)) {
  proved require is_sound(self)
  claim is_sound(self) and @queue.is_empty() and keeps_reachable(old @memory, @memory)
  claim keeps_just_leaks(old @memory, @memory)

  proof leaks_hold_each_other(@memory)
  while not @queue.is_empty() {
    decreases objects_in(@memory)
    invariant only_frees(old @memory, @memory)
    invariant every slot in 0..@memory.slots.size {
      if is_leaked(old @memory, slot) { is_address(@memory.slots, slot) }
    }

    step = @free_next()
    watch(step, self)
  }

  proof reachable_remain(old @memory, @memory)
  proof only_leaks_remain(old @memory, self)
}

fn Cascade.free_next(edit self) -> Step {
  proved require is_sound(self) and not @queue.is_empty()
  claim is_sound(self) and only_frees(old @memory, @memory)
  claim objects_in(@memory) == objects_in(old @memory) - 1
  claim every from in 0..@memory.slots.size {
    every target in links_of((old @memory).slots, from) { is_address(@memory.slots, target) }
  }

  slot = @queue.remove(0)
  prove @queue.count_of(slot) == 0
  proof unreferenced(@memory, slot)
  object = @memory.free(slot)
  @release(object.links)
  :freed(slot, object, :unreferenced)
}

// Takes one off the count of each target, and queues those that reach zero.
fn Cascade.release(edit self, targets: [Size]) {
  proved require every target in targets { is_address(@memory.slots, target) }
  proved require @counts.size == @memory.slots.size and queues_the_zeros(self)
  proved require every slot, count in @counts { count >= targets.count_of(slot) }
  claim @memory == old @memory and @counts.size == old @counts.size and queues_the_zeros(self)
  claim every slot, count in @counts { count == (old @counts)[slot] - targets.count_of(slot) }

  for at, target in targets {
    invariant every slot, count in @counts {
      count == (old @counts)[slot] - targets[..at].count_of(slot)
    }

    @counts[target] -= 1
    if @counts[target] == 0 { @queue.push(target) }
  }
}

spec fn is_sound(cascade: Cascade) -> Bool {
  counts_are_right(cascade.memory, cascade.counts) and queues_the_zeros(cascade)
}

// The queue has each object whose count is zero, just once, and nothing else.
spec fn queues_the_zeros(cascade: Cascade) -> Bool {
  (every slot in cascade.queue { is_address(cascade.memory.slots, slot) })
    and every slot, count in cascade.counts {
      cascade.queue.count_of(slot) == Int(count == 0 and is_address(cascade.memory.slots, slot))
    }
}

spec fn objects_in(memory: Memory) -> Int { memory.slots.count(slot => slot is not none) }

spec fn only_frees(before: Memory, after: Memory) -> Bool {
  after.slots.size == before.slots.size
    and after.roots == before.roots
    and every slot, object in after.slots { object is none or object == before.slots[slot] }
}

proof fn unreferenced(memory: Memory, target: Size) {
  require references_to(memory, target) == 0
  claim not memory.roots.has(target)
  claim every from in 0..memory.slots.size { not links_of(memory.slots, from).has(target) }
}

// No reference in what's left dangles, so a path from a root can't lead out of it.
proof fn reachable_remain(before: Memory, after: Memory) {
  require only_frees(before, after)
  claim keeps_reachable(before, after)

  reach.closed_has_all_reachable(before, after.slots.map(slot => slot is not none))
}
