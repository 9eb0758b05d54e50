import ../script
import ../storyboard

// The words and numbers in the drawings whose keys contain `part`, for each scene.
fn words_shown(source: Str, method: Method, part: Str) -> List<Text> {
  parsed = script.parse(source)
  panel = LanePanel {
    method,
    left: 0,
    top: 0,
    memory_size: parsed.memory_size,
    shows_free_run: parsed.has_large_object(),
  }

  storyboard.play(parsed).map(scene => {
    var words = List<Text>()
    for sprite in panel.sprites(scene.frame(method)) {
      if sprite.key.contains(part) and sprite.look is :drawing(drawing) {
        for piece in drawing.text().split('>') {
          for word in piece.cut('<').0.words() { words.push(word) }
        }
      }
    }

    words.join(" ")
  })
}

test "the queue is shown in order, with a count of what doesn't fit" {
  queues = words_shown("new a b c d e f\ncollect", :marking, "queued")
  expect queues.filter(queue => queue != "")
    == ["a b c d +2", "b c d e f", "c d e f", "d e f", "e f", "f"]
}

test "the meter adds up, and says what was freed, moved and kept" {
  (method, expected) = each(
    (Method.counting, "2 used + 2 free = 4 slots freed 0 · moved 0 · garbage kept 1"),
    (Method.marking, "1 used + 3 free = 4 slots freed 1 · moved 0 · garbage kept 0"),
    (Method.copying, "1 used + 7 free = 8 slots freed 1 · moved 1 · garbage kept 0"),
  )
  expect words_shown("memory 4\nnew a b\nlink a -> a\ndrop a\ncollect", method, "meter").last()
    == expected
}

test "the meter gives the longest free run at every step, just if some object is larger" {
  (size, method) = (each(1, 2), each(Method.all))
  meters = words_shown("new a\ncollect\nnew b:{size}", method, "meter")
  expect meters.all(meter => meter.contains("longest free run") == (size > 1))
}

test "a ring's warning stays up from when it's abandoned" {
  warnings = words_shown("new a\nlink a -> a\ndrop a\ncollect", :counting, "warning")
  expect warnings[..3].all(warning => warning == "")
  expect warnings[3..].all(
    warning => warning.starts_with("Abandoned ring: a, which links to itself.")
  )
}
