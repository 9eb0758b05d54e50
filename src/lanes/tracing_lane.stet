// Plays a script under marking or copying, and tells what happens. The two only differ in their
// passes, which they run when the script says so or a new object doesn't fit.
part marking_pass, copying_pass

import ../by_hand
import ../copying
import ../frame { Frame, Totals, offset }
import ../marking
import ../memory { Memory, Object, ObjectSize }
import ../methods { Method }
import ../script { Action }
import ./naming
import ./stopping

pub type TracingMethod = Method where it is not :counting

pub type TracingLane {
  method: TracingMethod,
  memory: Memory,
  area_start: Size = 0,  // The first slot of the area in use. Only copying changes it.
  totals: Totals = Totals {},
}

pub fn TracingLane.new(method: TracingMethod, size: Size) -> TracingLane {
  TracingLane { method, memory: Memory(size) }
}

pub fn TracingLane.opening(self) -> Frame {
  @at_rest(
    Set(),
    if @method is :marking {
      "Now and then, a pass marks all that the roots lead to, and sweeps away the rest."
    } else {
      "Now and then, a pass moves all that the roots lead to into a fresh area, and abandons the old one."
    },
  )
}

pub fn TracingLane.play(
  edit self,
  action: Action,
  line_number: Int,
  reachable: Set<Text>,
) -> List<Frame> {
  claim if action is :free(_) {
    TracingLane.marking_pass never called and TracingLane.copying_pass never called
  }

  match action {
    :create(name, size) => @create(name, size, line_number, reachable)
    :change(change) => {
      resolved = naming.resolve(@memory, change)

      // allow(slow-guard): the frame visits every reference anyway.
      @memory.apply(resolved)
      [@after_change(reachable, "{naming.describe(@memory, resolved)}.")]
    }
    :free(name) => [@free(name, reachable)]
    :collect => @collect(reachable, "A pass begins.")
    :say(_) => []
  }
}

fn TracingLane.create(
  edit self,
  name: Str,
  size: ObjectSize,
  line_number: Int,
  reachable: Set<Text>,
) -> List<Frame> {
  var frames = List<Frame>()
  if not @memory.has_room(size) {
    needed = if size == 1 { "slot" } else { "run of {size} free slots" }
    frames = @collect(reachable, "There's no {needed} for {name}, so a pass begins.")

    // A copying pass leaves all the free slots in one run, and the script was checked to have
    // enough.
    if @method is :marking and not @memory.has_room(size) {
      return frames + [stopping.out_of_memory(@at_rest(reachable, ""), name, size, line_number)]
    }
  }

  // allow(slow-guard): the frame visits every slot anyway.
  slot = @memory.create(name, size)
  frames + [@at_rest(reachable, "{name} takes {naming.span(@area_start + slot, size)}.")]
}

fn TracingLane.free(edit self, name: Str, reachable: Set<Text>) -> Frame {
  slot = naming.slot_of(@memory, name)
  object = copy @memory.object(slot)
  @memory = by_hand.free(@memory, slot)
  @totals.freed += 1

  var shown = @after_change(reachable, naming.describe_free(name))
  shown.put_freed(@area_start + slot, object)
  shown.focus = @area_start + slot
  shown
}

fn TracingLane.after_change(self, reachable: Set<Text>, caption: Str) -> Frame {
  var shown = @at_rest(reachable, caption)
  if shown.garbage_count() > 0 { shown.caption += " The garbage stays until the next pass." }
  shown
}

fn TracingLane.collect(edit self, reachable: Set<Text>, reason: Str) -> List<Frame> {
  if @method is :marking {
    @marking_pass(reachable, reason)
  } else {
    @copying_pass(reachable, reason)
  }
}

fn TracingLane.at_rest(self, reachable: Set<Text>, caption: Str) -> Frame {
  area_titles: List<Text> = if @method is :marking {
    ["memory"]
  } else {
    @titles_by_area("in use", "spare")
  }

  Frame {
    cells: frame.cells_of(@memory.slots, reachable, @area_start, area_titles.size),
    roots: offset(@memory.roots, @area_start),
    caption,
    totals: @totals,
    area_titles,
    active_area: Int(@area_start > 0),
  }
}

fn TracingLane.titles_by_area(self, in_use: Str, other: Str) -> List<Text> {
  if @area_start == 0 { [in_use, other] } else { [other, in_use] }
}
