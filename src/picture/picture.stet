// Lays the page out, and films each scene on it.
import markup
import ../script { Script }
import ../storyboard { Method, Scene }
import ./diagram { Diagram }
import ./film { Film }

const style: Html = embed "style.html"

const page_width = 1600
const margin = 20

pub fn draw(script: Script, scenes: [Scene], speed: F64) -> Text {
  top = 70
  diagrams = Method.all.map(method => diagram_for(method, top + 44, script.memory_size))
  height = top + 44 + diagram.height(script.memory_size) + margin

  var film = Film()
  for scene in scenes {
    film.add_still(
      Method.all.flat_map(method => diagrams[Int(method)].sprites(scene.frame(method))),
      2000,
    )
  }

  page: Html = """
    <svg xmlns='http://www.w3.org/2000/svg' viewBox='0 0 {page_width} {height}'>
    <title>{script.title}</title>
    {style}<rect class='page' width='{page_width}' height='{height}'/>
    <text class='title' x='{margin}' y='44'>{script.title}</text>
    {diagrams.map(each_diagram => each_diagram.backdrop())}{film.elements(speed)}</svg>

    """
  page.xml()
}

fn diagram_for(method: Method, top: Int, area_size: Size) -> Diagram {
  match method {
    :counting => Diagram { key: method.name, top, rail_x: 314, area_lefts: [412], area_size }
    :marking => Diagram { key: method.name, top, rail_x: 674, area_lefts: [772], area_size }
    :copying => Diagram { key: method.name, top, rail_x: 1290, area_lefts: [1076, 1364], area_size }
  }
}
