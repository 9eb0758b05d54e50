fn dot(x: Int, drawing: Html = "<circle/>") -> Sprite {
  Sprite { key: "dot", layer: :boxes, look: :drawing(drawing), pose: [x, 0] }
}

// Each still lasts a second.
fn render(stills: [List<Sprite>], speed: F64 = 1.0) -> List<Text> {
  var film = Film()
  for sprites in stills { film.add_still(sprites, 1000) }
  film.elements(speed).map(element => element.xml())
}

test "a sprite that never changes has no animation" {
  expect render([[dot(5)], [dot(5)]])
    == ["<g transform='translate(5 0)' opacity='1'><circle/></g>\n"]
}

test "a sprite holds its pose, and then glides to the next" {
  expect render([[dot(5)], [dot(9)]])[0]
    .contains("dur='2s' repeatCount='indefinite' keyTimes='0;0.5;0.9;1' values='5 0;5 0;9 0;9 0'")
  expect render([[dot(5)], [dot(9)]], speed: 4.0)[0].contains("dur='0.5s'")
}

test "a sprite fades in and out" {
  element = render([[], [dot(5)], [dot(5)], []])[0]
  expect element.starts_with("<g transform='translate(5 0)' opacity='0'>")
  expect element.contains("keyTimes='0;0.25;0.3125;0.75;0.8125;1' values='0;0;1;1;0;0'")
}

test "a new look takes over from the old one" {
  elements = render([[dot(5)], [dot(5, "<rect/>")]])
  expect elements[0].contains("<circle/>") and elements[0].contains("values='1;1;0;0'")
  expect elements[1].contains("<rect/>") and elements[1].contains("values='0;0;1;1'")
}

test "a sprite that comes back doesn't glide from where it was last seen" {
  expect render([[dot(5)], [], [dot(9)], []])[0]
    .contains("keyTimes='0;0.5;0.5;0.7;1' values='5 0;5 0;9 0;9 0;9 0'")
}

test "an arrow grows from its entrance, above the boxes" {
  arrow = Sprite {
    key: "arrow",
    layer: :arrows,
    look: :arrow("live"),
    pose: [0, 0, 1, 1, 2, 2, 3, 3],
    entrance: List.filled(8, 0),
  }

  expect render([[], [arrow, dot(5)]])[1].contains(";M0 0C0 0 0 0 0 0;M0 0C1 1 2 2 3 3;")
}
