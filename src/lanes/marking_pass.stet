// The frames of one pass of mark and sweep.
part of tracing_lane

fn TracingLane.marking_pass(edit self, reachable: Set<Text>, reason: Str) -> List<Frame> {
  var frames = List<Frame>(), freed = 0
  after = marking.collect(@memory, (step, pass) => {
    if step is :swept(_) { freed += 1 }
    var shown = @show_marking(step, pass, reachable, marking_caption(@memory, step, pass, reason))
    shown.totals.freed += freed
    frames.push(shown)
  })

  @memory = after
  @totals.freed += freed
  outcome = "It freed {freed.with_noun("object", "objects")}, and moved nothing."
  frames.push(@at_rest(reachable, "The sweep is over, and the marks are cleared. {outcome}"))
  frames
}

fn TracingLane.show_marking(
  self,
  step: marking.Step,
  pass: marking.Pass,
  reachable: Set<Text>,
  caption: Str,
) -> Frame {
  var shown = Frame {
    cells: frame.cells_of(pass.slots, reachable),
    roots: @memory.roots,
    caption,
    totals: @totals,
  }

  for slot, is_marked in pass.is_marked {
    if pass.slots[slot] is none { continue }
    edit occupant = shown.occupant(slot)
    if is_marked {
      occupant.status = :kept
    } else {
      // Garbage may link to garbage that was swept before it. That arrow goes with its target.
      occupant.links.retain(target => pass.slots[target] is not none)
    }
  }

  for slot in pass.queue { shown.enqueue(slot) }
  if step is :scanned(slot, _) | :swept(slot) { shown.focus = slot }
  if step is :swept(slot) { shown.put_freed(slot, @memory.object(slot)) }
  shown
}

fn marking_caption(memory: Memory, step: marking.Step, pass: marking.Pass, reason: Str) -> Text {
  match step {
    :started => "{reason} Nothing is marked yet."
    :marked_roots if pass.queue.is_empty() => "There are no roots, so nothing is marked."
    :marked_roots => "Start from the roots: mark and queue {naming.list(memory, pass.queue)}."
    :scanned(slot, 0) => "Take {memory.object(slot).name} from the queue. It leads to nothing new."
    :scanned(slot, newly_queued) => {
      found = naming.list(memory, pass.queue.last_items(newly_queued))
      "Take {memory.object(slot).name} from the queue, and follow its links: mark and queue {found}."
    }
    :swept(slot) => "Sweep: {memory.object(slot).name} has no mark, so it's freed."
  }
}
