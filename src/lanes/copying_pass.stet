// The frames of one pass of the copying collector.
part of tracing_lane

fn TracingLane.copying_pass(edit self, reachable: Set<Text>, reason: Str) -> List<Frame> {
  var frames = List<Frame>()
  copied = copying.collect(@memory, (step, pass) => {
    frames.push(@show_copying(step, pass, reachable, @copying_caption(step, pass, reason)))
  })

  var left_behind = List<(Size, Object)>()
  for slot, content in @memory.slots {
    if content is some(object) and copied.forwarding[slot] is none {
      left_behind.push((@area_start + slot, object))
    }
  }

  moved = copied.forwarding.count(to => to is not none)
  @totals = Totals { freed: @totals.freed + left_behind.size, moved: @totals.moved + moved }
  @area_start = @fresh_start()
  @memory = copied.memory

  outcome = "The pass moved {moved.with_noun("object", "objects")}, and freed {left_behind.size} without a visit."
  var closing = @at_rest(reachable, "The whole old area is freed at once. {outcome}")
  for (slot, object) in left_behind { closing.put_freed(slot, object) }
  frames.push(closing)
  frames
}

fn TracingLane.fresh_start(self) -> Size { @memory.slots.size - @area_start }

fn TracingLane.show_copying(
  self,
  step: copying.Step,
  pass: copying.Pass,
  reachable: Set<Text>,
  caption: Str,
) -> Frame {
  var shown = @at_rest(reachable, caption)
  shown.area_titles = @titles_by_area("old area", "fresh area")
  shown.active_area = 1 - shown.active_area
  shown.roots = @partly_redirected(@memory.roots, pass.roots)
  shown.totals.moved += pass.moves.origins.size

  head = pass.scanned.size
  for at, origin in pass.moves.origins {
    original = @memory.object(origin)
    redirected: [Size] = if at < head {
      pass.scanned[at].links
    } else if at == head {
      pass.links
    } else {
      []
    }

    links = @partly_redirected(original.links, redirected)
    slot = @fresh_start() + pass.moves.destination(at)
    shown.put(@area_start + origin, :forwarding(original.name, original.size, slot))
    shown.put(slot, frame.object_cell(original, links, reachable))
    if at < head { shown.occupant(slot).status = :kept } else { shown.enqueue(slot) }
  }

  shown.focus = match step {
    :started | :root(_) => none
    :link(_) => @fresh_start() + pass.moves.destination(head)
    :scanned => @fresh_start() + pass.moves.destination(head - 1)
  }

  shown
}

// The first references point into the fresh area by now, and the rest still point into the old one.
fn TracingLane.partly_redirected(self, original: [Size], redirected: [Size]) -> List<Size> {
  offset(redirected, @fresh_start()) + offset(original[redirected.size..], @area_start)
}

fn TracingLane.copying_caption(self, step: copying.Step, pass: copying.Pass, reason: Str) -> Text {
  match step {
    :started => "{reason} The fresh area is empty."
    :root(redirect) => "A root points at {@redirect_caption(redirect)}"
    :link(redirect) => {
      owner = @memory.object(pass.moves.origins[pass.scanned.size])
      "{owner.name} links to {@redirect_caption(redirect)}"
    }
    :scanned => {
      done = pass.scanned[pass.scanned.size - 1]
      "{done.name} has no links into the old area, so it leaves the queue."
    }
  }
}

fn TracingLane.redirect_caption(self, redirect: copying.Redirect) -> Text {
  object = @memory.object(redirect.from)
  name = object.name
  slot = @fresh_start() + redirect.to
  if redirect.is_first {
    "{name}, so {name} moves to {naming.span(slot, object.size)} and joins the queue. It leaves a forwarding address."
  } else {
    "{name}, which has moved already. The arrow follows its forwarding address to slot {slot}."
  }
}
