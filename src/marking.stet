// Mark and sweep: mark all that the roots lead to, and then free the rest where it lies.
import ./memory { Memory, Object, is_address, links_of }
import ./reach { is_reachable }

pub type Step = started | marked_roots | scanned(slot: Size, newly_queued: Int) | swept(slot: Size)

// The state of a pass. Slots wait in the queue from being marked until their links are followed.
pub data Pass { slots: List<Object?>, is_marked: List<Bool>, queue: List<Size> }

// Runs a full pass, and shows it to `watch` after each step.
pub fn collect(memory: Memory, watch: fn(Step, Pass)) -> Memory {
  claim terminates
  claim result.slots.size == memory.slots.size and result.roots == memory.roots

  // Exactly the reachable objects remain, and they're untouched.
  claim every slot in 0..memory.slots.size {
    if is_reachable(memory, slot) {
      result.slots[slot] == memory.slots[slot]
    } else {
      result.slots[slot] is none
    }
  }

  var pass = Pass {
    slots: memory.slots,
    is_marked: List.filled(memory.slots.size, false),
    queue: [],
  }

  watch(:started, pass)
  pass.mark_reachable(memory, watch)
  pass.sweep(watch)
  Memory.of(pass.slots, memory.roots)
}

// Only the prover uses this. On `collect`, the claim would cover the drawing in `watch` too.
pub fn collect_never_panics(memory: Memory) {
  claim never panics

  _ = collect(memory, (_, _) => {})
}

fn Pass.mark_reachable(edit self, memory: Memory, watch: fn(Step, Pass)) {
  proved require @is_marked.size == memory.slots.size and @queue.is_empty()
  proved require every is_marked in @is_marked { not is_marked }
  claim @slots == old @slots
  claim reach.is_closed(memory, @is_marked)
  claim every slot, is_marked in @is_marked { is_marked == is_reachable(memory, slot) }

  proof reach.roots_are_reachable(memory)
  @mark(memory.roots)
  watch(:marked_roots, self)

  while not @queue.is_empty() {
    decreases work_left(self)
    invariant every slot in @queue { is_address(memory.slots, slot) and @is_marked[slot] }
    invariant every slot, is_marked in @is_marked {
      if is_marked { is_reachable(memory, slot) }
    }

    invariant every slot, is_marked in @is_marked {
      if is_marked and not @queue.has(slot) {
        every target in links_of(memory.slots, slot) { @is_marked[target] }
      }
    }

    slot = @queue.remove(0)
    waiting = @queue.size
    proof reach.links_are_reachable(memory, slot)
    @mark(memory.object(slot).links)
    watch(:scanned(slot, @queue.size - waiting), self)
  }

  proof reach.closed_has_all_reachable(memory, @is_marked)
}

// Marks and queues those of the targets that aren't marked yet.
fn Pass.mark(edit self, targets: [Size]) {
  proved require every target in targets { target < @is_marked.size }
  claim @is_marked.size == old @is_marked.size and @slots == old @slots
  claim every slot, is_marked in @is_marked {
    is_marked == ((old @is_marked)[slot] or targets.has(slot))
  }

  claim work_left(self) == work_left(old self)
  claim every slot in @queue { (old @queue).has(slot) or targets.has(slot) }
  claim every slot in old @queue { @queue.has(slot) }
  claim every slot, is_marked in @is_marked {
    if is_marked and not (old @is_marked)[slot] { @queue.has(slot) }
  }

  for target in targets {
    if not @is_marked[target] {
      @is_marked[target] = true
      @queue.push(target)
    }
  }
}

// A slot joins the queue only as it's marked, so each is taken from it at most once.
spec fn work_left(pass: Pass) -> Int {
  pass.queue.size + pass.is_marked.count(is_marked => not is_marked)
}

fn Pass.sweep(edit self, watch: fn(Step, Pass)) {
  proved require @is_marked.size == @slots.size
  claim @slots.size == old @slots.size and @is_marked == old @is_marked
  claim every slot, is_marked in @is_marked {
    if is_marked { @slots[slot] == (old @slots)[slot] } else { @slots[slot] is none }
  }

  for slot in 0..@slots.size {
    if @slots[slot] is not none and not @is_marked[slot] {
      @slots[slot] = none
      watch(:swept(slot), self)
    }
  }
}
