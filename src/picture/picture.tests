import ../model { SmallMemory, Style }
import ./viewer { Shape, Viewer }

fn svg_of(source: Str) -> Text {
  parsed = script.parse(source)
  draw(parsed, storyboard.play(parsed), 1.0)
}

test "the lecturer's words can't become markup" {
  svg = svg_of("title </title><script>\nsay a < b & \u{1}<script>")
  expect not svg.contains("<script") and not svg.contains("\u{1}")
  expect svg.contains("a &lt; b &amp; ")
}

test "a scene lasts longer the more there is to read that's new" {
  scenes = storyboard.play(script.parse("say One two three.\nsay One two three."))
  expect duration_ms(scenes, 1) == 1200 + 3 * 130
  expect duration_ms(scenes, 2) == 1200
}

test "building up is brisk, but not making garbage or making room" {
  scenes = storyboard.play(script.parse("memory 2\nnew a b\nlink a -> b\ndrop b a\nnew c"))
  for at in 0..scenes.size { expect (duration_ms(scenes, at) == 1200) == (1 <= at <= 4) }
}

test "a long narration pushes the panels down by whole rows" {
  tops = ["word", "word ".repeat(40)].map(words => {
    parsed = script.parse("say {words}")
    Page(parsed, storyboard.play(parsed)).panels[0].top
  })

  expect tops[1] == tops[0] + narration_pitch
}

// Shapes that overlap may be drawn in another order in a still.
fn unordered(shapes: [Shape]) -> Set<Shape> { Set.of(shapes) }

test "each step of the animation comes to rest as the still of that step" (
  seed: u32,
  size: SmallMemory,
  style: Style,
) {
  parsed = script.parse(model.random_script(seed, size, style).source())
  scenes = storyboard.play(parsed)
  animation = Viewer(draw(parsed, scenes, 1.0))
  steps = animation.steps()
  expect steps.size == scenes.size
  expect animation.without_animation() == steps[steps.size - 1]

  at = Int(seed) % scenes.size
  expect unordered(Viewer(draw_still(parsed, scenes, at)).without_animation())
    == unordered(steps[at])
}
