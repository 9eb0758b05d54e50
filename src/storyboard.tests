// The proofs are about the collectors. These tests check the same rules in what the audience is
// shown, against a model that shares no code with the program.
import ./model { Model, SmallMemory, Style }

test "a method that finishes early waits for the others" {
  scenes = play(script.parse("new a\nsay Now a pass.\ncollect"))
  expect scenes.map(scene => scene.line_number else 0) == [0, 1, 2, 3, 3, 3, 3, 0]
  expect scenes[1].narration == "" and scenes[2..].all(scene => scene.narration == "Now a pass.")
  expect scenes[3..7].all(scene => scene.frame(:counting).caption == "Counting has no pass to run.")
}

test "the closing scene says what each method is left with" {
  scenes = play(script.parse("new a\nlink a -> a\ndrop a\ncollect"))
  expect scenes[scenes.size - 1].frames.map(shown => "{shown.caption}") == [
    "The end, with 1 unreachable object still in memory.",
    "The end. No garbage is left.",
    "The end. No garbage is left.",
  ]
}

test "the others go on when counting runs out of memory" {
  scenes = play(script.parse("memory 1\nnew a\nlink a -> a\ndrop a\nnew b"))
  last = scenes[scenes.size - 1]
  expect last.frames.map(shown => "{shown.occupants()[0].name}") == ["a", "b", "b"]
  expect last.frame(:counting).caption.starts_with("Out of memory!")
}

test "a refusal names its line" {
  expect play(script.parse("new a\n\ndrop b")) fails Mistake { line_number: 3, .. }
}

fn name_at(shown: Frame, cell: Size) -> Text {
  match shown.cells[cell] {
    :object(occupant) => occupant.name
    :forwarding(_, to) => shown.occupant(to).name
    :free | :just_freed(_) => panic("an arrow points at a free slot")
  }
}

// What someone would find by following the frame's arrows.
fn read_back(shown: Frame) -> Model {
  var seen = Model { roots: Set.of(shown.roots.map(cell => name_at(shown, cell))) }
  for occupant in shown.occupants() {
    for cell in occupant.links { seen.links.add((occupant.name, name_at(shown, cell))) }
  }

  seen
}

fn names_in(shown: Frame) -> Set<Text> {
  Set.of(shown.occupants().map(occupant => "{occupant.name}"))
}

fn check_counts(shown: Frame) {
  references = shown.roots + shown.occupants().flat_map(occupant => occupant.links)
  for slot, cell in shown.cells {
    if cell is :object(occupant) { expect occupant.count == references.count(to => to == slot) }
  }
}

// The objects that some words name. A random script calls them o1, o2 and so on.
fn objects_named(words: Str) -> List<Text> {
  bare = words.words().map(word => "{word.trim_chars(ascii_set(",."))}")
  bare.filter(word => word.starts_with("o")).sorted()
}

fn check_leaks(shown: Frame, expected: Model) {
  leaked = expected.leaked()
  expect names_in(shown).has_all(leaked)
  expect shown.occupants()
    .all(occupant => (occupant.status is :leaked) == leaked.has(occupant.name))

  rings = expected.abandoned_rings()
  expect (shown.warning is none) == rings.is_empty()
  warning = shown.warning else return
  listed = warning.cut('.').0.split(';').list()
  expect listed.map(objects_named).sorted() == rings
  expect listed.all(
    ring => ring.ends_with("which links to itself") == (objects_named(ring).size == 1)
  )
  expect objects_named(warning.cut_text("That also traps").1 else "") == expected.trapped()
}

test "every scene of a random script keeps the rules" (seed: u32, size: SmallMemory) {
  sample = model.random_script(seed, size, each(Style.all))
  (lines, models) = (sample.lines, sample.models)
  scenes = play(script.parse(sample.source()))
  for at, scene in scenes {
    number = scene.line_number else continue
    is_line_done = scenes[at + 1].line_number != number
    is_making_room = lines[number - 1].starts_with("new") and not is_line_done
    expected = models[if is_making_room { number - 1 } else { number }]
    live = expected.live()

    for method in Method.all {
      shown = scene.frame(method)
      expect shown.usage().used + shown.usage().free
        == if method is :copying { 2 * size } else { size }
      if shown.has_stopped {
        expect method is :counting and shown.usage().free == 0
        continue
      }

      // One pass may finish before the other, and then its new object is there already.
      if is_making_room and names_in(shown).has("o{number}") { continue }

      expect read_back(shown).live_part() == expected.live_part()
      expect shown.occupants().all(occupant => occupant.is_reachable == live.has(occupant.name))
      if method is :counting {
        check_counts(shown)
        check_leaks(shown, expected)
        if is_line_done { expect names_in(shown) == live.union(expected.leaked()) }
      } else if is_line_done and lines[number - 1] == "collect" {
        expect names_in(shown) == live and shown.usage().used == live.size
      }
    }
  }
}

test "the random scripts reach the rarer kinds of leak" {
  ends = List.filled_by(40, seed => model.random_script(u32(seed), 8, :tangled).models[40])
  expect ends.any(end => end.abandoned_rings().count(ring => ring.size > 1) > 1)
  expect ends.any(end => end.abandoned_rings().any(ring => ring.size > 2))
  expect ends.any(end => end.abandoned_rings().size > 1 and end.trapped().size > 1)
}
