// The page as a whole: its timing, its layout and its markup.
import ../examples
import ../model { Freeing, Sizing, SmallMemory, Style }
import ./audience
import ./played { Played }
import ./viewer { Shape, Viewer }

test "the lecturer's words can't become markup" {
  svg = Played("title </title><script>\nsay a < b & \u{1}<script>").svg()
  expect not svg.contains("<script") and not svg.contains("\u{1}")
  expect svg.contains("a &lt; b &amp; ")
}

test "a scene lasts longer the more there is to read that's new" {
  scenes = storyboard.play(script.parse("say One two three.\nsay One two three."))
  expect duration_ms(scenes, 1) == 1200 + 3 * 130
  expect duration_ms(scenes, 2) == 1200
}

test "a sentence with no spaces in it gets time to be read" {
  scenes =
    storyboard.play(script.parse("say 每个对象的引用计数仍然是一，所以引用计数永远无法释放它们。"))
  expect duration_ms(scenes, 1) >= 1200 + 1000
}

// An ideograph or a kana says at least as much as two letters.
table Scrap      | text: Str | letters: Int {
  latin          | "ring"    | 4
  cyrillic       | "цикл"    | 4
  thai           | "วงแหวน"  | 6
  chinese        | "循环"    | 4
  japanese       | "ごみ"    | 4
  space          | " "       | 0
  no_break_space | "\u{a0}"  | 0
}

test "nobody has to read over 50 letters a second, in any writing" (scraps: List<Scrap>) {
  words = scraps.map(scrap => "{scrap.text}").join("")
  scenes = storyboard.play(script.parse("say {words}."))
  expect duration_ms(scenes, 1) - scene_ms >= 20 * scraps.sum(scrap => scrap.letters)
}

test "building up is brisk, but not making garbage or making room" {
  scenes = storyboard.play(script.parse("memory 2\nnew a b\nlink a -> b\ndrop b a\nnew c"))
  for at in 0..scenes.size { expect (duration_ms(scenes, at) == 1200) == (1 <= at <= 4) }
}

test "freeing by hand isn't brisk, even if it leaves no garbage" {
  scenes = storyboard.play(script.parse("new a b\nfree a b"))
  expect scenes.size == 6 and duration_ms(scenes, each(3, 4)) > 1200
}

test "the step at which counting runs out of memory isn't brisk" {
  scenes = storyboard.play(script.parse("memory 1\nnew a\nlink a -> a\ndrop a\ncollect\nnew b"))
  at = scenes.size - 2
  expect scenes[at].frame(:counting).caption.starts_with("Out of memory!")
  expect duration_ms(scenes, at) > 1200
}

test "a long narration pushes the panels down by whole rows" {
  tops = ["word", "word ".repeat(40)].map(words => {
    played = Played("say {words}")
    Page(played.script, played.scenes).panels[0].top
  })

  expect tops[1] == tops[0] + narration_pitch
}

// Shapes that overlap may be drawn in another order in a still.
fn unordered(shapes: [Shape]) -> Set<Shape> { Set.of(shapes) }

test "each step of the animation comes to rest as the still of that step" (
  seed: u32,
  size: SmallMemory,
  style: Style,
  sizing: Sizing,
  freeing: Freeing,
) {
  played = Played(model.random_script(seed, size, style, sizing, freeing).source())
  animation = Viewer(played.svg())
  steps = animation.steps()
  expect steps.size == played.scenes.size
  expect animation.without_animation() == steps[steps.size - 1]

  at = Int(seed) % steps.size
  expect unordered(played.shapes_at_step(at + 1)) == unordered(steps[at])
}

test "a larger object that was just freed has an outline that can be seen" {
  expect Played("new a:2\ndrop a").svg().contains("height='86' rx='5' style='stroke: currentColor;")
}

test "the example of fragmentation fits a 16:9 slide, and only copying gets to its end" {
  played = Played(examples.source("fragmentation.gc"))
  scenes = played.scenes
  expect Page(played.script, scenes).footer_top + footer_height <= 900
  expect scenes[scenes.size - 1].frames.map(shown => shown.caption.contains("Fragmentation"))
    == [true, true, false]
}

test "each step shows the lecturer's words, and highlights the line that's being played" {
  played = Played(examples.each_source())
  scenes = played.scenes
  for at, page in Viewer(played.svg()).steps() {
    expect audience.narration(page) == scenes[at].narration
    line = played.script.lines.first_where(each_line => each_line.number == scenes[at].line_number)
    is_listed = line is some(current) and current.actions is not [:say(_)]
    expect audience.current_line(page) == if is_listed { scenes[at].line_number } else { none }
  }
}

test "every kind of arrow has a head of its own color, at its end" {
  svg = Played(examples.each_source()).svg()
  animation = Viewer(svg)
  (colors, heads) = (animation.styles("color"), animation.styles("marker-end"))
  arrows = animation.steps().flat_map(page => page.filter(shape => shape.is_a("path", "arrow")))
  for kind in Set.of(arrows.map(arrow => "{arrow.classes[1]}")) {
    expect heads.get(kind) == "url(#{kind})"
    expect svg.lines().any(line => line.contains("id=\"{kind}\"") and line.contains(colors[kind]))
  }
}
