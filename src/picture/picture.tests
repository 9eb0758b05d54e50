import codec
import sha256
import ../examples
import ../frame { Frame, Occupant }
import ../memory_map
import ../model { Freeing, Sizing, SmallMemory, Style }
import ./audience { Panel }
import ./played { Played }
import ./viewer { Shape, Viewer }

test "the lecturer's words can't become markup" {
  svg = Played("title </title><script>\nsay a < b & \u{1}<script>").svg()
  expect not svg.contains("<script") and not svg.contains("\u{1}")
  expect svg.contains("a &lt; b &amp; ")
}

test "a scene lasts longer the more there is to read that's new" {
  scenes = storyboard.play(script.parse("say One two three.\nsay One two three."))
  expect duration_ms(scenes, 1) == 1200 + 3 * 130
  expect duration_ms(scenes, 2) == 1200
}

test "a sentence with no spaces in it gets time to be read" {
  scenes =
    storyboard.play(script.parse("say 每个对象的引用计数仍然是一，所以引用计数永远无法释放它们。"))
  expect duration_ms(scenes, 1) >= 1200 + 1000
}

// An ideograph or a kana says at least as much as two letters.
table Scrap      | text: Str | letters: Int {
  latin          | "ring"    | 4
  cyrillic       | "цикл"    | 4
  thai           | "วงแหวน"  | 6
  chinese        | "循环"    | 4
  japanese       | "ごみ"    | 4
  space          | " "       | 0
  no_break_space | "\u{a0}"  | 0
}

test "nobody has to read over 50 letters a second, in any writing" (scraps: List<Scrap>) {
  words = scraps.map(scrap => "{scrap.text}").join("")
  scenes = storyboard.play(script.parse("say {words}."))
  expect duration_ms(scenes, 1) - scene_ms >= 20 * scraps.sum(scrap => scrap.letters)
}

test "building up is brisk, but not making garbage or making room" {
  scenes = storyboard.play(script.parse("memory 2\nnew a b\nlink a -> b\ndrop b a\nnew c"))
  for at in 0..scenes.size { expect (duration_ms(scenes, at) == 1200) == (1 <= at <= 4) }
}

test "freeing by hand isn't brisk, even if it leaves no garbage" {
  scenes = storyboard.play(script.parse("new a b\nfree a b"))
  expect scenes.size == 6 and duration_ms(scenes, each(3, 4)) > 1200
}

test "the step at which counting runs out of memory isn't brisk" {
  scenes = storyboard.play(script.parse("memory 1\nnew a\nlink a -> a\ndrop a\ncollect\nnew b"))
  at = scenes.size - 2
  expect scenes[at].frame(:counting).caption.starts_with("Out of memory!")
  expect duration_ms(scenes, at) > 1200
}

test "a long narration pushes the panels down by whole rows" {
  tops = ["word", "word ".repeat(40)].map(words => {
    played = Played("say {words}")
    Page(played.script, played.scenes).panels[0].top
  })

  expect tops[1] == tops[0] + narration_pitch
}

// Shapes that overlap may be drawn in another order in a still.
fn unordered(shapes: [Shape]) -> Set<Shape> { Set.of(shapes) }

test "each step of the animation comes to rest as the still of that step" (
  seed: u32,
  size: SmallMemory,
  style: Style,
  sizing: Sizing,
  freeing: Freeing,
) {
  played = Played(model.random_script(seed, size, style, sizing, freeing).source())
  animation = Viewer(played.svg())
  steps = animation.steps()
  expect steps.size == played.scenes.size
  expect animation.without_animation() == steps[steps.size - 1]

  at = Int(seed) % steps.size
  expect unordered(played.shapes_at_step(at + 1)) == unordered(steps[at])
}

fn legend_meaning(occupant: Occupant) -> Str {
  match occupant.status {
    :queued => "in the work queue"
    :kept => "survives this pass"
    :leaked => "kept by mistake"
    :idle => if occupant.is_reachable { "reachable" } else { "unreachable" }
  }
}

fn expected_size(shown: Frame, first: Size) -> Int {
  if shown.cells[first] is :just_freed(_, size) { return size }
  var end = first + 1
  while shown.cells.get(end) is some(:continued) { end += 1 }
  end - first
}

fn expected_slots(shown: Frame) -> List<Text> {
  var slots: List<Text> = shown.cells.map(cell => match cell {
    :free | :continued => ""
    :just_freed(name, _) => "{name} ✕"
    :forwarding(_, to) => "→ slot {to} (forwarding address)"
    :object(occupant) => {
      count = occupant.count.map(number => " {number}") else ""
      "{occupant.name}{count}{if occupant.status is :kept { " ✓" } else { "" }} ({legend_meaning(occupant)})"
    }
  })

  for first, cell in shown.cells {
    if cell is :free | :continued { continue }
    for later in first + 1..first + expected_size(shown, first) { slots[later] = "|" }
  }

  slots
}

fn expected_arrows(shown: Frame, area_size: Size) -> List<Text> {
  var arrows = shown.roots.map(to => "root → {to}")
  for from, cell in shown.cells {
    if cell is :forwarding(_, to) { arrows.push("{from} → {to} (forwarding address)") }
    :object(owner) = cell else continue
    for to in owner.links {
      // A link that crosses between the areas is one that the collector hasn't got to yet.
      meaning = if not owner.is_reachable {
        if owner.status is :leaked { "kept by mistake" } else { "unreachable" }
      } else if (from < area_size) != (to < area_size) {
        "in the work queue"
      } else {
        "reachable"
      }

      arrows.push("{from} → {to} ({meaning})")
    }
  }

  arrows.sorted()
}

table expected_labels(method: Method) -> (Str, Str) {
  :counting => ("Reference counting", "work queue: count is 0, not yet freed")
  :marking  => ("Mark and sweep", "work queue: marked, links not yet followed")
  :copying  => ("Copying", "work queue: moved, links not yet updated")
}

fn expected_panel(method: Method, shown: Frame, area_size: Size, has_sizes: Bool) -> Panel {
  queue_room = if method is :copying { 8 } else { 5 }
  var queue = shown.queue.map(cell => "{shown.occupant(cell).name}")
  if queue.size > queue_room {
    queue = queue[..queue_room - 1] + ["+{queue.size - queue_room + 1}"]
  }

  size = shown.cells.size
  used = shown.occupants().sum(occupant => occupant.size)
    + shown.cells.sum(cell => if cell is :forwarding(_, to) { shown.occupant(to).size } else { 0 })
  garbage = shown.occupants().filter(occupant => not occupant.is_reachable)
  slots = expected_slots(shown)

  // The meter calls just as many slots kept by mistake as the boxes do.
  live_end = used - garbage.sum(occupant => occupant.size)
  var leaked_end = live_end
  for first, slot in slots {
    if slot.ends_with("(kept by mistake)") { leaked_end += expected_size(shown, first) }
  }

  var bars = List<Text>()
  if live_end > 0 { bars.push("0..{live_end} (reachable)") }
  if leaked_end > live_end { bars.push("{live_end}..{leaked_end} (kept by mistake)") }
  if used > leaked_end { bars.push("{leaked_end}..{used} (unreachable)") }

  var figures: List<Text> = [
    "{used} used + {size - used} free = {size.with_noun("slot", "slots")}",
    "freed {shown.totals.freed} · moved {shown.totals.moved} · garbage kept {garbage.size}",
  ]
  if has_sizes { figures.push("longest free run {shown.longest_free_run()}") }

  Panel {
    slots,
    arrows: expected_arrows(shown, area_size),
    area_titles: shown.area_titles,
    focus: if shown.focus is some(cell) {
      List.filled_by(expected_size(shown, cell), at => cell + at)
    } else {
      []
    },
    queue_title: expected_labels(method).1,
    queue,
    bars,
    figures,
    caption: shown.caption,
    warning: shown.warning else "",
  }
}

// storyboard.tests checks the rules in the frames. This carries them over to the picture.
fn check_panels(source: Str) {
  played = Played(source)
  steps = audience.steps(played.svg())
  expect steps.size == played.scenes.size

  has_sizes = played.script.lines.any(line => line.text.has(':'))
  for at, scene in played.scenes {
    for method in Method.all {
      expect steps[at].panel(expected_labels(method).0)
        == expected_panel(method, scene.frame(method), played.script.memory_size, has_sizes)
    }
  }
}

test "at each step of a random script, each panel shows all of its method's frame and no more" (
  seed: u32,
  size: SmallMemory,
  style: Style,
  sizing: Sizing,
  freeing: Freeing,
) {
  check_panels(model.random_script(seed, size, style, sizing, freeing).source())
}

test "so do the panels of the examples" { check_panels(examples.each_source()) }

test "so do panels whose queues are too long to show" {
  check_panels("new a b c d e f g h i j\ncollect")
}

test "a larger object that was just freed has an outline that can be seen" {
  expect Played("new a:2\ndrop a").svg().contains("height='86' rx='5' style='stroke: currentColor;")
}

// A picture is pinned by the start of its SHA-256. Only a change that's meant to alter the picture
// should alter that.
fn expect_pinned(source: Str, digest: Str) {
  expect codec.hex(sha256.sha256(Played(source).svg())).starts_with(digest)
}

test "the examples whose objects each take one slot give their pinned pictures" {
  (name, digest) = each(
    ("out-of-memory.gc", "bd484a443ae12dcc"),
    ("ring.gc", "764b80834064d0db"),
    ("sharing.gc", "104087c4eef9ca81"),
  )
  expect_pinned(examples.source(name), digest)
}

test "the example of fragmentation gives its pinned picture and map" {
  source = examples.source("fragmentation.gc")
  expect_pinned(source, "0867fbe40ab3af78")
  expect memory_map.text(script.parse(source)).lines() == [
    "counting: . . user . . session (out of memory at line 14)",
    "marking: . . user . . session (out of memory at line 14)",
    "copying: user session video video video .",
  ]
}

test "the example of fragmentation fits a 16:9 slide, and only copying gets to its end" {
  played = Played(examples.source("fragmentation.gc"))
  scenes = played.scenes
  expect Page(played.script, scenes).footer_top + footer_height <= 900
  expect scenes[scenes.size - 1].frames.map(shown => shown.caption.contains("Fragmentation"))
    == [true, true, false]
}

test "each step shows the lecturer's words, and highlights the line that's being played" {
  played = Played(examples.each_source())
  scenes = played.scenes
  for at, page in Viewer(played.svg()).steps() {
    expect audience.narration(page) == scenes[at].narration
    line = played.script.lines.first_where(each_line => each_line.number == scenes[at].line_number)
    is_listed = line is some(current) and current.actions is not [:say(_)]
    expect audience.current_line(page) == if is_listed { scenes[at].line_number } else { none }
  }
}

test "every kind of arrow has a head of its own color, at its end" {
  svg = Played(examples.each_source()).svg()
  animation = Viewer(svg)
  (colors, heads) = (animation.styles("color"), animation.styles("marker-end"))
  arrows = animation.steps().flat_map(page => page.filter(shape => shape.is_a("path", "arrow")))
  for kind in Set.of(arrows.map(arrow => "{arrow.classes[1]}")) {
    expect heads.get(kind) == "url(#{kind})"
    expect svg.lines().any(line => line.contains("id=\"{kind}\"") and line.contains(colors[kind]))
  }
}

test "a script in Greek, Russian, Hindi and Chinese gives its pinned picture" {
  source = """
    title Δακτύλιος 环
    say 1. Кольцо из वस्तु и 木
    # \u{5d0} is only in a comment.
    new वस्तु:2 木 \u{6f1} ℵ_{"ж".repeat(40)}
    link वस्तु->木->वस्तु -> \u{6f1}
    drop वस्तु 木 \u{6f1}
    collect
    """
  expect_pinned(source, "4efc5bba9ec3d7c5")
}
