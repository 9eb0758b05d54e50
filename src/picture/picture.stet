// Lays the page out, and films each scene on it.
import markup
import ../script { Script }
import ../storyboard { Method, Scene }
import ./film { Film }
import ./lane_panel { LanePanel }

const style: Html = embed "style.html"

const page_width = 1600
const margin = 20
const gap = 10

pub fn draw(script: Script, scenes: [Scene], speed: F64) -> Text {
  top = 70
  panels = lane_panels(margin, top, script.memory_size)
  var bottom = top
  for scene in scenes {
    for panel in panels {
      bottom = max(bottom, panel.bottom(scene.frame(panel.method)))
    }
  }

  var film = Film()
  for scene in scenes {
    film.add_still(panels.flat_map(panel => panel.sprites(scene.frame(panel.method))), 2000)
  }

  height = bottom + margin
  page: Html = """
    <svg xmlns='http://www.w3.org/2000/svg' viewBox='0 0 {page_width} {height}'>
    <title>{script.title}</title>
    {style}<rect class='page' width='{page_width}' height='{height}'/>
    <text class='title' x='{margin}' y='44'>{script.title}</text>
    {panels.map(panel => panel.backdrop(bottom))}{film.elements(speed)}</svg>

    """
  page.xml()
}

fn lane_panels(first_left: Int, top: Int, memory_size: Size) -> List<LanePanel> {
  var panels = List<LanePanel>(), left = first_left
  for method in Method.all {
    panels.push(LanePanel { method, left, top, memory_size })
    left += lane_panel.width(method) + gap
  }

  panels
}
