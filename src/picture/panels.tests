// Each panel of the finished picture shows all of its method's frame, and no more.
import ../examples
import ../frame { Frame, Occupant, occupants }
import ../methods { Method }
import ../model { Freeing, Sizing, SmallMemory, Style }
import ./audience { Panel }
import ./played { Played }

fn legend_meaning(occupant: Occupant) -> Str {
  match occupant.status {
    :queued => "in the work queue"
    :kept => "survives this pass"
    :leaked => "kept by mistake"
    :idle => if occupant.is_reachable { "reachable" } else { "unreachable" }
  }
}

fn expected_size(shown: Frame, first: Size) -> Int {
  var end = first + 1
  while shown.cells.get(end) is some(:continued(_)) { end += 1 }
  end - first
}

fn expected_slots(shown: Frame) -> List<Text> {
  var slots: List<Text> = shown.cells.map(cell => match cell {
    :free | :continued(_) => ""
    :just_freed(name, _) => "{name} ✕"
    :forwarding(_, _, to) => "→ slot {to} (forwarding address)"
    :object(occupant) => {
      count = occupant.count.map(number => " {number}") else ""
      "{occupant.name}{count}{if occupant.status is :kept { " ✓" } else { "" }} ({legend_meaning(occupant)})"
    }
  })

  for first, cell in shown.cells {
    if cell is :free | :continued(_) { continue }
    for later in first + 1..first + expected_size(shown, first) { slots[later] = "|" }
  }

  slots
}

fn expected_arrows(shown: Frame, area_size: Size) -> List<Text> {
  var arrows = shown.roots.map(to => "root → {to}")
  for from, cell in shown.cells {
    if cell is :forwarding(_, _, to) { arrows.push("{from} → {to} (forwarding address)") }
    :object(owner) = cell else continue
    for to in owner.links {
      // A link that crosses between the areas is one that the collector hasn't got to yet.
      meaning = if not owner.is_reachable {
        if owner.status is :leaked { "kept by mistake" } else { "unreachable" }
      } else if (from < area_size) != (to < area_size) {
        "in the work queue"
      } else {
        "reachable"
      }

      arrows.push("{from} → {to} ({meaning})")
    }
  }

  arrows.sorted()
}

table expected_labels(method: Method) -> (Str, Str) {
  :counting => ("Reference counting", "work queue: count is 0, not yet freed")
  :marking  => ("Mark and sweep", "work queue: marked, links not yet followed")
  :copying  => ("Copying", "work queue: moved, links not yet updated")
}

fn expected_panel(method: Method, shown: Frame, area_size: Size, has_sizes: Bool) -> Panel {
  queue_room = if method is :copying { 8 } else { 5 }
  var queue = shown.queue.map(slot => "{shown.occupant(slot).name}")
  if queue.size > queue_room {
    queue = queue[..queue_room - 1] + ["+{queue.size - queue_room + 1}"]
  }

  size = shown.cells.size
  used = occupants(shown).sum(occupant => occupant.size)
    + shown.cells.sum(cell => if cell is :forwarding(_, _, to) {
      shown.occupant(to).size
    } else {
      0
    })

  garbage = occupants(shown).filter(occupant => not occupant.is_reachable)
  slots = expected_slots(shown)

  // The meter calls just as many slots kept by mistake as the boxes do.
  live_end = used - garbage.sum(occupant => occupant.size)
  var leaked_end = live_end
  for first, slot in slots {
    if slot.ends_with("(kept by mistake)") { leaked_end += expected_size(shown, first) }
  }

  var bars = List<Text>()
  if live_end > 0 { bars.push("0..{live_end} (reachable)") }
  if leaked_end > live_end { bars.push("{live_end}..{leaked_end} (kept by mistake)") }
  if used > leaked_end { bars.push("{leaked_end}..{used} (unreachable)") }

  var figures: List<Text> = [
    "{used} used + {size - used} free = {size.with_noun("slot", "slots")}",
    "freed {shown.totals.freed} · moved {shown.totals.moved} · garbage kept {garbage.size}",
  ]
  if has_sizes { figures.push("longest free run {shown.longest_free_run()}") }

  Panel {
    slots,
    arrows: expected_arrows(shown, area_size),
    area_titles: shown.area_titles,
    focus: if shown.focus is some(first) {
      List.filled_by(expected_size(shown, first), at => first + at)
    } else {
      []
    },
    queue_title: expected_labels(method).1,
    queue,
    bars,
    figures,
    caption: shown.caption,
    warning: shown.warning else "",
  }
}

// storyboard.tests checks the rules in the frames. This carries them over to the picture.
fn check_panels(source: Str) {
  played = Played(source)
  steps = audience.steps(played.svg())
  expect steps.size == played.scenes.size

  has_sizes = played.script.lines.any(line => line.text.has(':'))
  for at, scene in played.scenes {
    for method in Method.all {
      expect steps[at].panel(expected_labels(method).0)
        == expected_panel(method, scene.frame(method), played.script.memory_size, has_sizes)
    }
  }
}

test "at each step of a random script, each panel shows all of its method's frame and no more" (
  seed: u32,
  size: SmallMemory,
  style: Style,
  sizing: Sizing,
  freeing: Freeing,
) {
  check_panels(model.random_script(seed, size, style, sizing, freeing).source())
}

test "so do the panels of the examples" { check_panels(examples.each_source()) }

test "so do panels whose queues are too long to show" {
  check_panels("new a b c d e f g h i j\ncollect")
}
