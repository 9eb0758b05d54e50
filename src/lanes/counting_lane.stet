// Plays a script under reference counting, and tells what happens.
import ../counting { Cascade, Cause, Counted, Step }
import ../frame { Frame, Totals }
import ../leaks { Leaks }
import ../memory { Change, Memory, Object, ObjectSize }
import ../script { Action }
import ./naming
import ./stopping

pub type CountingLane { counted: Counted, totals: Totals = Totals {} }

pub fn CountingLane.new(size: Size) -> CountingLane { CountingLane { counted: Counted(size) } }

pub fn CountingLane.opening(self) -> Frame {
  @at_rest(
    Set(),
    "Each object counts the references to it, and is freed the moment that its count reaches 0.",
  )
}

pub fn CountingLane.play(
  edit self,
  action: Action,
  line_number: Int,
  reachable: Set<Text>,
) -> List<Frame> {
  match action {
    :create(name, size) => [@create(name, size, line_number, reachable)]
    :change(change) => @change(naming.resolve(@counted.memory, change), reachable)
    :free(name) => @free(naming.slot_of(@counted.memory, name), reachable)
    :collect => [@at_rest(reachable, "Counting has no pass to run.")]
    :say(_) => []
  }
}

fn CountingLane.create(
  edit self,
  name: Str,
  size: ObjectSize,
  line_number: Int,
  reachable: Set<Text>,
) -> Frame {
  if not @counted.memory.has_room(size) {
    return stopping.out_of_memory(@at_rest(reachable, ""), name, size, line_number)
  }

  slot = @counted.create(name, size)
  @at_rest(reachable, "{name} takes {naming.span(slot, size)}. Its root gives it a count of 1.")
}

fn CountingLane.change(edit self, change: Change, reachable: Set<Text>) -> List<Frame> {
  var frames = List<Frame>()

  // allow(slow-guard): each frame visits every reference anyway.
  @counted.apply(change, (step, cascade) => {
    frames.push(show_step(step, cascade, reachable, edit @totals))
  })

  frames
}

fn CountingLane.free(edit self, slot: Size, reachable: Set<Text>) -> List<Frame> {
  var frames = List<Frame>()

  // allow(slow-guard): each frame visits every reference anyway.
  @counted.free_by_hand(slot, (step, cascade) => {
    frames.push(show_step(step, cascade, reachable, edit @totals))
  })

  frames
}

// Adds the step to the totals too.
fn show_step(step: Step, cascade: Cascade, reachable: Set<Text>, edit totals: Totals) -> Frame {
  match step {
    :changed(change) => show(cascade, reachable, totals, change_caption(cascade, change))
    :freed(slot, object, cause) => {
      totals.freed += 1
      var shown = show(cascade, reachable, totals, freed_caption(cascade, slot, object, cause))
      shown.put_freed(slot, object)
      shown.focus = slot
      shown
    }
  }
}

fn change_caption(cascade: Cascade, change: Change) -> Text {
  (target, direction) = match change {
    :hold(slot) | :link(_, slot) => (slot, "rises")
    :drop(slot) | :unlink(_, slot) => (slot, "falls")
  }

  effect = "{cascade.memory.object(target).name}'s count {direction} to {cascade.counts[target]}"
  "{naming.describe(cascade.memory, change)}, so {effect}."
}

fn freed_caption(cascade: Cascade, slot: Size, object: Object, cause: Cause) -> Text {
  event = match cause {
    :unreferenced => "Nothing refers to {object.name}, so it's freed."
    :by_hand => naming.describe_free(object.name)
  }

  // An object that's freed by hand may have linked to itself.
  targets = object.links.filter(target => target != slot)
  if targets.is_empty() { return event }
  "{event} That takes a reference away from {naming.list(cascade.memory, targets)}."
}

fn CountingLane.at_rest(self, reachable: Set<Text>, caption: Str) -> Frame {
  show(Cascade { memory: @counted.memory, counts: @counted.counts }, reachable, @totals, caption)
}

fn show(cascade: Cascade, reachable: Set<Text>, totals: Totals, caption: Str) -> Frame {
  memory = cascade.memory
  leaked = leaks.find(memory)
  var shown = Frame {
    cells: frame.cells_of(memory.slots, reachable),
    roots: memory.roots,
    caption,
    totals,
    warning: ring_warning(memory, leaked),
  }

  for slot, count in cascade.counts {
    if memory.has_object(slot) { shown.occupant(slot).count = count }
  }

  for slot in leaked.rings.flat_map(ring => ring) + leaked.stuck {
    shown.occupant(slot).status = :leaked
  }

  for slot in cascade.queue { shown.enqueue(slot) }
  shown
}

fn ring_warning(memory: Memory, leaked: Leaks) -> Text? {
  if leaked.rings.is_empty() { return none }
  rings = leaked.rings.map(ring => {
    members = naming.list(memory, ring)
    if ring.size == 1 { "{members}, which links to itself" } else { members }
  })

  heading = if rings.size == 1 { "Abandoned ring" } else { "Abandoned rings" }
  var warning = "{heading}: {rings.join("; ")}."
  warning += " A ring's own links keep its counts above 0, so counting alone can't free it."
  if not leaked.stuck.is_empty() {
    warning += " That also traps {naming.list(memory, leaked.stuck)}."
  }

  warning
}
