// Lays the page out, and films each scene on it.
import markup
import unicode
import ../methods { Method }
import ../script { Script }
import ../storyboard { Scene }
import ./film { Film, Sprite, StillMs }
import ./font { Font }
import ./lane_panel { LanePanel }
import ./lettering
import ./listing { Listing }

const style: Html = embed "style.html"

const page_width = 1600
const margin = 20
const gap = 10
const text_width = page_width - 2 * margin
const title_font = Font.prose(30)  // It's drawn at 28, but bold letters are wider.
const title_pitch = 36
const narration_font = Font.prose(21)
const narration_pitch = 28
const footer_height = 44

const scene_ms = 1200
const reading_ms_per_word = 130
const columns_per_word = 6
const closing_pause_ms = 3000

pub fn draw(script: Script, scenes: [Scene], speed: F64) -> Text {
  var page = Page(script, scenes), film = Film()
  for at in 0..scenes.size {
    film.add_still(page.sprites(scenes, at), duration_ms(scenes, at))
  }

  page.svg(film.elements(speed))
}

// One scene, laid out as it is in the animation.
pub fn draw_still(script: Script, scenes: [Scene], at: Size) -> Text {
  require at < scenes.size

  var page = Page(script, scenes), film = Film()
  for earlier in scenes[..at] { _ = page.listing.show(earlier.line_number) }
  film.add_still(page.sprites(scenes, at), scene_ms)
  page.svg(film.elements(1.0))
}

// A routine scene is brisk. Any other lasts long enough to read the longest text that's new in it.
fn duration_ms(scenes: [Scene], at: Size) -> StillMs {
  if scenes[at].is_routine { return scene_ms }
  earlier: List<Text> = if at == 0 { [] } else { texts_in(scenes[at - 1]) }
  var words = 0
  for text in texts_in(scenes[at]) {
    if not earlier.has(text) { words = max(words, words_to_read(text)) }
  }

  scene_ms + words * reading_ms_per_word + if at == scenes.size - 1 { closing_pause_ms } else { 0 }
}

// Not all writing has spaces between its words, so a text's length counts too.
fn words_to_read(text: Str) -> Int {
  max(text.words().count(), unicode.display_width(text).ceil_div(columns_per_word))
}

fn texts_in(scene: Scene) -> List<Text> {
  var texts: List<Text> = [scene.narration]
  for frame in scene.frames {
    texts.push(frame.caption)
    if frame.warning is some(warning) { texts.push(warning) }
  }

  texts
}

data Page {
  title: Text,
  narration_y: Int,
  listing: Listing,
  panels: List<LanePanel>,
  footer_top: Int,
}

// The page is as tall as its wordiest scene needs, so that nothing shifts while it plays.
fn Page.new(script: Script, scenes: [Scene]) -> Page {
  narration_y = (title_font.wrap(script.title, text_width).size + 1) * title_pitch + 4
  var top = 0
  for scene in scenes {
    rows = narration_font.wrap(scene.narration, text_width).count(row => not row.is_empty())
    top = max(top, narration_y + rows * narration_pitch - 12)
  }

  var panels = List<LanePanel>(), left = margin + listing.width + gap, bottom = top
  for method in Method.all {
    panel = LanePanel {
      method,
      left,
      top,
      memory_size: script.memory_size,
      shows_free_run: script.has_large_object(),
    }

    for scene in scenes { bottom = max(bottom, panel.bottom(scene.frame(method))) }
    panels.push(panel)
    left += lane_panel.width(method) + gap
  }

  Page {
    title: script.title,
    narration_y,
    listing: Listing(script.lines, margin, top, bottom - top),
    panels,
    footer_top: bottom,
  }
}

fn Page.sprites(edit self, scenes: [Scene], at: Size) -> List<Sprite> {
  scene = scenes[at]
  words =
    lettering.paragraph(narration_font, scene.narration, "narration", text_width, narration_pitch)
  narration = Sprite {
    key: "narration",
    layer: :back,
    look: :drawing(words),
    pose: [margin, @narration_y],
  }

  counter = Sprite {
    key: "progress",
    layer: :back,
    look: :drawing("<text class='label' text-anchor='end'>step {at + 1} of {scenes.size}</text>"),
    pose: [page_width - margin, @footer_top + 27],
  }

  listed = @listing.show(scene.line_number)
  listed
    + @panels.flat_map(panel => panel.sprites(scene.frame(panel.method)))
    + [narration, counter]
}

fn Page.svg(self, elements: List<Html>) -> Text {
  height = @footer_top + footer_height
  title = lettering.paragraph(title_font, @title, "title", text_width, title_pitch)
  document: Html = """
    <svg xmlns='http://www.w3.org/2000/svg' viewBox='0 0 {page_width} {height}'>
    <title>{@title}</title>
    {style}<rect class='page' width='{page_width}' height='{height}'/>
    <g transform='translate({margin} 42)'>{title}</g>
    <g transform='translate({margin} {@footer_top})'>{legend()}</g>
    {@listing.backdrop()}{@panels.map(panel => panel.backdrop(@footer_top))}{elements}</svg>

    """
  document.xml()
}

// Each case is named after its class in style.html.
table Swatch | meaning: Str {
  live       | "reachable"
  garbage    | "unreachable"
  leaked     | "kept by mistake"
  queued     | "in the work queue"
  kept       | "survives this pass"
  forwarding | "forwarding address"
}

fn legend() -> Html {
  var drawing: Html = "", x = 0
  for swatch in Swatch.all {
    drawing.add(
      "<g class='box {swatch.name}'><rect x='{x}' y='14' width='28' height='16' rx='4'/></g>"
    )
    drawing.add("<text class='label' x='{x + 36}' y='27'>{swatch.meaning}</text>")
    x += Font.prose(14).width(swatch.meaning) + 64
  }

  drawing
}
