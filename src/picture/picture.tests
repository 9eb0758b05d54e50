import codec
import sha256
import ../examples
import ../frame { Frame, Occupant }
import ../memory_map
import ../model { Freeing, Sizing, SmallMemory, Style }
import ./audience { Panel }
import ./played { Played }
import ./screen
import ./viewer { Shape, Viewer }

test "the lecturer's words can't become markup" {
  svg = Played("title </title><script>\nsay a < b & \u{1}<script>").svg()
  expect not svg.contains("<script") and not svg.contains("\u{1}")
  expect svg.contains("a &lt; b &amp; ")
}

test "a scene lasts longer the more there is to read that's new" {
  scenes = storyboard.play(script.parse("say One two three.\nsay One two three."))
  expect duration_ms(scenes, 1) == 1200 + 3 * 130
  expect duration_ms(scenes, 2) == 1200
}

test "a sentence with no spaces in it gets time to be read" {
  scenes =
    storyboard.play(script.parse("say 每个对象的引用计数仍然是一，所以引用计数永远无法释放它们。"))
  expect duration_ms(scenes, 1) >= 1200 + 1000
}

// An ideograph or a kana says at least as much as two letters.
table Scrap      | text: Str | letters: Int {
  latin          | "ring"    | 4
  cyrillic       | "цикл"    | 4
  thai           | "วงแหวน"  | 6
  chinese        | "循环"    | 4
  japanese       | "ごみ"    | 4
  space          | " "       | 0
  no_break_space | "\u{a0}"  | 0
}

test "nobody has to read over 50 letters a second, in any writing" (scraps: List<Scrap>) {
  words = scraps.map(scrap => "{scrap.text}").join("")
  scenes = storyboard.play(script.parse("say {words}."))
  expect duration_ms(scenes, 1) - scene_ms >= 20 * scraps.sum(scrap => scrap.letters)
}

test "building up is brisk, but not making garbage or making room" {
  scenes = storyboard.play(script.parse("memory 2\nnew a b\nlink a -> b\ndrop b a\nnew c"))
  for at in 0..scenes.size { expect (duration_ms(scenes, at) == 1200) == (1 <= at <= 4) }
}

test "freeing by hand isn't brisk, even if it leaves no garbage" {
  scenes = storyboard.play(script.parse("new a b\nfree a b"))
  expect scenes.size == 6 and duration_ms(scenes, each(3, 4)) > 1200
}

test "the step at which counting runs out of memory isn't brisk" {
  scenes = storyboard.play(script.parse("memory 1\nnew a\nlink a -> a\ndrop a\ncollect\nnew b"))
  at = scenes.size - 2
  expect scenes[at].frame(:counting).caption.starts_with("Out of memory!")
  expect duration_ms(scenes, at) > 1200
}

test "a long narration pushes the panels down by whole rows" {
  tops = ["word", "word ".repeat(40)].map(words => {
    played = Played("say {words}")
    Page(played.script, played.scenes).panels[0].top
  })

  expect tops[1] == tops[0] + narration_pitch
}

// In thousandths of the font's size. Each row has its widest letter's width in Liberation Sans.
table measured_width(letter: Char) -> Int {
  ' '               => 278
  'К' or 'Т'        => 611
  'Д' or 'Е' or 'Ё' or 'Л' or 'Р' or 'У' or 'Х' => 677
  'И' or 'Й' or 'Н' => 722
  'О' or 'М'        => 833
  else              => 938
}

test "a narration in Russian capitals wraps inside the page" {
  words = List.filled(5, "ШИРОКИЕ ЖЁЛТЫЕ ЩУКИ ЖДУТ ШУМНЫХ МЫШЕЙ").join(" ")
  page = Viewer(Played("say {words}\nnew a").svg()).steps()[1]
  expect audience.narration(page) == words
  for row in page.filter(shape => shape.is_a("text", "narration")) {
    expect row.x + 21 * row.text.char_list().sum(measured_width) / 1000 <= 1600
  }
}

// The rows of the title, the narration, the captions and the warning, once a ring is abandoned.
fn rows_of_prose(letter: Str, lengths: [WordLength]) -> List<Text> {
  words = lengths.map(length => letter.repeat(length)).join(" ")
  name = letter.repeat(lengths[0])
  Played("title {words}\nsay {words}\nnew {name}\nlink {name} -> {name}\ndrop {name}")
    .rows_at_step(5, ["title", "narration", "caption", "warning"])
    .map(shape => "{shape.text}")
}

type WordLength = Int where 1 <= it <= 40
type WordLengths = List<WordLength> where 1 <= it.size <= 12

table Capital | text: Str {
  cyrillic    | "Ж"
  greek       | "Ω"
  armenian    | "Ա"
  accented    | "Ŵ"
  ligature    | "Æ"
}

test "all of the page's prose wraps other capitals where it would wrap a W" (
  capital: Capital,
  lengths: WordLengths,
) {
  expect rows_of_prose(capital.text, lengths).map(row => row.replace(capital.text, "W"))
    == rows_of_prose("W", lengths)
}

// Shapes that overlap may be drawn in another order in a still.
fn unordered(shapes: [Shape]) -> Set<Shape> { Set.of(shapes) }

test "each step of the animation comes to rest as the still of that step" (
  seed: u32,
  size: SmallMemory,
  style: Style,
  sizing: Sizing,
  freeing: Freeing,
) {
  played = Played(model.random_script(seed, size, style, sizing, freeing).source())
  animation = Viewer(played.svg())
  steps = animation.steps()
  expect steps.size == played.scenes.size
  expect animation.without_animation() == steps[steps.size - 1]

  at = Int(seed) % steps.size
  expect unordered(played.shapes_at_step(at + 1)) == unordered(steps[at])
}

fn legend_meaning(occupant: Occupant) -> Str {
  match occupant.status {
    :queued => "in the work queue"
    :kept => "survives this pass"
    :leaked => "kept by mistake"
    :idle => if occupant.is_reachable { "reachable" } else { "unreachable" }
  }
}

fn expected_size(shown: Frame, first: Size) -> Int {
  if shown.cells[first] is :just_freed(_, size) { return size }
  var end = first + 1
  while shown.cells.get(end) is some(:continued) { end += 1 }
  end - first
}

fn expected_slots(shown: Frame) -> List<Text> {
  var slots: List<Text> = shown.cells.map(cell => match cell {
    :free | :continued => ""
    :just_freed(name, _) => "{name} ✕"
    :forwarding(_, to) => "→ slot {to} (forwarding address)"
    :object(occupant) => {
      count = occupant.count.map(number => " {number}") else ""
      "{occupant.name}{count}{if occupant.status is :kept { " ✓" } else { "" }} ({legend_meaning(occupant)})"
    }
  })

  for first, cell in shown.cells {
    if cell is :free | :continued { continue }
    for later in first + 1..first + expected_size(shown, first) { slots[later] = "|" }
  }

  slots
}

fn expected_arrows(shown: Frame, area_size: Size) -> List<Text> {
  var arrows = shown.roots.map(to => "root → {to}")
  for from, cell in shown.cells {
    if cell is :forwarding(_, to) { arrows.push("{from} → {to} (forwarding address)") }
    :object(owner) = cell else continue
    for to in owner.links {
      // A link that crosses between the areas is one that the collector hasn't got to yet.
      meaning = if not owner.is_reachable {
        if owner.status is :leaked { "kept by mistake" } else { "unreachable" }
      } else if (from < area_size) != (to < area_size) {
        "in the work queue"
      } else {
        "reachable"
      }

      arrows.push("{from} → {to} ({meaning})")
    }
  }

  arrows.sorted()
}

table expected_labels(method: Method) -> (Str, Str) {
  :counting => ("Reference counting", "work queue: count is 0, not yet freed")
  :marking  => ("Mark and sweep", "work queue: marked, links not yet followed")
  :copying  => ("Copying", "work queue: moved, links not yet updated")
}

fn expected_panel(method: Method, shown: Frame, area_size: Size, has_sizes: Bool) -> Panel {
  queue_room = if method is :copying { 8 } else { 5 }
  var queue = shown.queue.map(cell => "{shown.occupant(cell).name}")
  if queue.size > queue_room {
    queue = queue[..queue_room - 1] + ["+{queue.size - queue_room + 1}"]
  }

  size = shown.cells.size
  used = shown.occupants().sum(occupant => occupant.size)
    + shown.cells.sum(cell => if cell is :forwarding(_, to) { shown.occupant(to).size } else { 0 })
  garbage = shown.occupants().filter(occupant => not occupant.is_reachable)
  slots = expected_slots(shown)

  // The meter calls just as many slots kept by mistake as the boxes do.
  live_end = used - garbage.sum(occupant => occupant.size)
  var leaked_end = live_end
  for first, slot in slots {
    if slot.ends_with("(kept by mistake)") { leaked_end += expected_size(shown, first) }
  }

  var bars = List<Text>()
  if live_end > 0 { bars.push("0..{live_end} (reachable)") }
  if leaked_end > live_end { bars.push("{live_end}..{leaked_end} (kept by mistake)") }
  if used > leaked_end { bars.push("{leaked_end}..{used} (unreachable)") }

  var figures: List<Text> = [
    "{used} used + {size - used} free = {size.with_noun("slot", "slots")}",
    "freed {shown.totals.freed} · moved {shown.totals.moved} · garbage kept {garbage.size}",
  ]
  if has_sizes { figures.push("longest free run {shown.longest_free_run()}") }

  Panel {
    slots,
    arrows: expected_arrows(shown, area_size),
    area_titles: shown.area_titles,
    focus: if shown.focus is some(cell) {
      List.filled_by(expected_size(shown, cell), at => cell + at)
    } else {
      []
    },
    queue_title: expected_labels(method).1,
    queue,
    bars,
    figures,
    caption: shown.caption,
    warning: shown.warning else "",
  }
}

// storyboard.tests checks the rules in the frames. This carries them over to the picture.
fn check_panels(source: Str) {
  played = Played(source)
  steps = audience.steps(played.svg())
  expect steps.size == played.scenes.size

  has_sizes = played.script.lines.any(line => line.text.has(':'))
  for at, scene in played.scenes {
    for method in Method.all {
      expect steps[at].panel(expected_labels(method).0)
        == expected_panel(method, scene.frame(method), played.script.memory_size, has_sizes)
    }
  }
}

test "at each step of a random script, each panel shows all of its method's frame and no more" (
  seed: u32,
  size: SmallMemory,
  style: Style,
  sizing: Sizing,
  freeing: Freeing,
) {
  check_panels(model.random_script(seed, size, style, sizing, freeing).source())
}

test "so do the panels of the examples" { check_panels(examples.each_source()) }

test "so do panels whose queues are too long to show" {
  check_panels("new a b c d e f g h i j\ncollect")
}

test "a larger object that was just freed has an outline that can be seen" {
  expect Played("new a:2\ndrop a").svg().contains("height='86' rx='5' style='stroke: currentColor;")
}

// A picture is pinned by the start of its SHA-256. Only a change that's meant to alter the picture
// should alter that.
fn expect_pinned(source: Str, digest: Str) {
  expect codec.hex(sha256.sha256(Played(source).svg())).starts_with(digest)
}

test "the examples whose objects each take one slot give their pinned pictures" {
  (name, digest) = each(
    ("out-of-memory.gc", "bd484a443ae12dcc"),
    ("ring.gc", "764b80834064d0db"),
    ("sharing.gc", "104087c4eef9ca81"),
  )
  expect_pinned(examples.source(name), digest)
}

test "the example of fragmentation gives its pinned picture and map" {
  source = examples.source("fragmentation.gc")
  expect_pinned(source, "0867fbe40ab3af78")
  expect memory_map.text(script.parse(source)).lines() == [
    "counting: . . user . . session (out of memory at line 14)",
    "marking: . . user . . session (out of memory at line 14)",
    "copying: user session video video video .",
  ]
}

test "the example of fragmentation fits a 16:9 slide, and only copying gets to its end" {
  played = Played(examples.source("fragmentation.gc"))
  scenes = played.scenes
  expect Page(played.script, scenes).footer_top + footer_height <= 900
  expect scenes[scenes.size - 1].frames.map(shown => shown.caption.contains("Fragmentation"))
    == [true, true, false]
}

type StemLength = Int where 1 <= it <= 24

test "wherever a numbered object's name is drawn, it shows its start and its number" (
  length: StemLength,
) {
  (a, b) = ("n{"x".repeat(length)}1", "n{"x".repeat(length)}2")
  for page in Viewer(Played("new {a} {b}\nlink {a} -> {b}\ndrop {b}\ncollect\ndrop {a}").svg())
      .steps() {
    for shape in page {
      if not shape.is_a("text", "name") or shape.classes.has("forwarding") { continue }
      expect shape.text.starts_with("nx")
      expect shape.text.ends_with("x1") or shape.text.ends_with("x2")
    }
  }
}

test "each step shows the lecturer's words, and highlights the line that's being played" {
  played = Played(examples.each_source())
  scenes = played.scenes
  for at, page in Viewer(played.svg()).steps() {
    expect audience.narration(page) == scenes[at].narration
    line = played.script.lines.first_where(each_line => each_line.number == scenes[at].line_number)
    is_listed = line is some(current) and current.actions is not [:say(_)]
    expect audience.current_line(page) == if is_listed { scenes[at].line_number } else { none }
  }
}

test "every kind of arrow has a head of its own color, at its end" {
  svg = Played(examples.each_source()).svg()
  animation = Viewer(svg)
  (colors, heads) = (animation.styles("color"), animation.styles("marker-end"))
  arrows = animation.steps().flat_map(page => page.filter(shape => shape.is_a("path", "arrow")))
  for kind in Set.of(arrows.map(arrow => "{arrow.classes[1]}")) {
    expect heads.get(kind) == "url(#{kind})"
    expect svg.lines().any(line => line.contains("id=\"{kind}\"") and line.contains(colors[kind]))
  }
}

// These are escaped so that an editor can't reorder them.
const alef = "\u{5d0}"
const bet = "\u{5d1}"
const gimel = "\u{5d2}"
const dalet = "\u{5d3}"
const sin = "\u{633}"
const sad = "\u{635}"

test "the warning pairs Hebrew names as their rings do" {
  source = """
    new {alef} {bet} {gimel} {dalet}
    link {alef} -> {bet} -> {alef}
    link {gimel} -> {dalet} -> {gimel}
    drop {alef} {bet} {gimel} {dalet}
    """
  rows = Played(source).rows_at_step(14, ["warning"]).map(row => screen.from_left(row.text))
  expect rows.join(" ")
    .starts_with("Abandoned rings: {alef} and {bet}; {gimel} and {dalet}. A ring")
}

test "the Script panel shows a chain of Latin and Arabic names as it's written" {
  lines: List<Text> = ["new a {sin} {sad} b", "link a -> {sin} -> {sad} -> b"]
  expect Played(lines.join("\n")).rows_at_step(8, ["code"]).map(row => screen.from_left(row.text))
    == lines
}

table Glyph     | text: Str {
  hebrew        | "\u{5d0}\u{5d1}"
  pointed       | "\u{5d2}\u{5b8}"
  arabic        | "\u{633}\u{635}"
  n_ko          | "\u{7ca}"
  adlam         | "\u{1e922}"
  latin         | "xy"
  chinese       | "木"
  digit         | "12"
  arabic_digit  | "\u{661}\u{662}"
  persian_digit | "\u{6f1}\u{6f2}"
  underscore    | "_"
}

// Some of these are too long for a row.
type Repeats = Int where 1 <= it <= 14
type Spelling = List<(Glyph, Repeats)> where 1 <= it.size <= 3

fn spelled(spelling: Spelling) -> Text {
  spelling.map(((glyph, times)) => glyph.text.repeat(times)).join("")
}

fn is_between_words(c: Char) -> Bool { " ->:;,.!'".char_list().has(c) }

// Each row has its share of `written` from left to right, with each word in its own direction.
fn expect_in_written_order(rows: [Shape], written: Str) {
  var unshown = Deque<(Char, Bool)>()
  for run in written.char_list().chunks_by(is_between_words) {
    is_from_right = screen.is_read_from_right(run.map(c => "{c}").join(""))
    for c in run {
      if c != ' ' { unshown.push_back((c, is_from_right)) }
    }
  }

  for row in rows {
    var expected = ""
    for run in screen.visible(row.text).chunks_by(is_between_words) {
      var piece = "", is_from_right = false
      for c in run {
        piece.push_char(c)
        if c == ' ' { continue }
        next = unshown.pop_front() else panic("more is shown than was written")
        expect c == next.0
        is_from_right = next.1
      }

      expected += screen.from_left(piece, is_from_right)
    }

    expect screen.from_left(row.text, row.is_right_to_left) == expected
  }

  expect unshown.is_empty()
}

test "the Script panel, captions and warnings show names of any writing in the order written" (
  spellings: [Spelling; 4],
) {
  var names = List<Text>()
  for spelling in spellings {
    var name = spelled(spelling)
    while names.has(name) { name += spelling[0].0.text }
    names.push(name)
  }

  (a, b, c, d) = (names[0], names[1], names[2], names[3])
  played = Played("""
    memory 6
    new {a} {b}:2 {c} {d}:2
    link {a} -> {b} -> {a} -> {c}
    link {d}->{d}->{c}
    collect
    unlink {d} -> {c}
    drop {c} {b} {a} {d}
    collect
    new {a}{b}{c}{d}:2
    free {a}{b}{c}{d}
    """)
  for at, page in Viewer(played.svg()).steps() {
    scene = played.scenes[at]
    for class in ["caption", "warning"] {
      written = scene.frames.map(shown => if class == "caption" {
        shown.caption
      } else {
        shown.warning else ""
      })

      rows = page.filter(shape => shape.is_a("text", class)).sorted_by(shape => shape.x)
      expect_in_written_order(rows, written.join(" "))
    }

    line = played.script.lines.first_where(each_line => each_line.number == scene.line_number)
    expect_in_written_order(audience.current_rows(page), line?.text else "")
  }
}

test "a name reads in its own direction in a box or a queue, whole or cut" (spelling: Spelling) {
  name = spelled(spelling)
  for page in Viewer(Played("new {name}\ncollect\nfree {name}").svg()).steps() {
    for shape in page {
      if not shape.is_a("text", "name") or shape.classes.has("forwarding") { continue }
      letters = screen.visible(shape.text).map(c => "{c}").join("")
      expect screen.from_left(shape.text, shape.is_right_to_left)
        == screen.from_left(letters, screen.is_read_from_right(name))
    }
  }
}

test "Hebrew narration that names objects is read in order from the right margin" {
  // "First we free a and only then b."
  first = "\u{5e7}\u{5d5}\u{5d3}\u{5dd} \u{5de}\u{5e9}\u{5d7}\u{5e8}\u{5e8}\u{5d9}\u{5dd}"
  then = "\u{5d5}\u{5e8}\u{5e7} \u{5d0}\u{5d7}\u{5e8} \u{5db}\u{5da}"
  words = "{first} \u{5d0}\u{5ea} a {then} \u{5d0}\u{5ea} b."
  [row] =
    Played("say {words}\nnew a b\nfree a b").rows_at_step(2, ["narration"]) else panic("it wrapped")
  expect screen.from_left(row.text, row.is_right_to_left).char_list().reversed()
    == words.char_list()
  expect row.is_right_to_left and row.x == 1580
}

table Opening | text: Str {
  nothing     | ""
  number      | "1. "
  quote       | "«"
  arabic_sign | "\u{61f}\u{661} "
}

type Spellings = List<Spelling> where 1 <= it.size <= 16

test "every row of a title or a narration runs the way that its first letter does" (
  opening: Opening,
  spellings: Spellings,
) {
  // Each is long enough to wrap, and the two may run opposite ways.
  words = spellings.map(spelled)
  times = 1 + 200 / words.sum(word => word.char_count())
  title = opening.text + "{words.join(" ")}. ".repeat(times)
  narration = opening.text + "{words.reversed().join(", ")}. ".repeat(times)
  source = "title {title}\nsay {narration}"
  for (class, sentence) in [("title", title), ("narration", narration)] {
    rows = Played(source).rows_at_step(2, [class])
    is_from_right = screen.is_read_from_right(sentence)
    expect rows.size > 1
    expect rows.all(row => row.is_right_to_left == is_from_right)
    expect rows.all(row => row.x == if is_from_right { 1580 } else { 20 })
    expect rows.map(row => row.text.replace(" ", "")).join("") == sentence.replace(" ", "")
  }
}

test "a script in Greek, Russian, Hindi and Chinese gives its pinned picture" {
  source = """
    title Δακτύλιος 环
    say 1. Кольцо из वस्तु и 木
    # {alef} is only in a comment.
    new वस्तु:2 木 \u{6f1} ℵ_{"ж".repeat(40)}
    link वस्तु->木->वस्तु -> \u{6f1}
    drop वस्तु 木 \u{6f1}
    collect
    """
  expect_pinned(source, "4efc5bba9ec3d7c5")
}
