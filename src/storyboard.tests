// The proofs are about the collectors. These tests check the same rules in what the audience is
// shown, against a model that shares no code with the program.
import random

test "a method that finishes early waits for the others" {
  scenes = play(script.parse("new a\nsay Now a pass.\ncollect"))
  expect scenes.map(scene => scene.line_number else 0) == [0, 1, 2, 3, 3, 3, 3, 0]
  expect scenes[1].narration == "" and scenes[2..].all(scene => scene.narration == "Now a pass.")
  expect scenes[3..7].all(scene => scene.frame(:counting).caption == "Counting has no pass to run.")
}

test "the closing scene says what each method is left with" {
  scenes = play(script.parse("new a\nlink a -> a\ndrop a\ncollect"))
  expect scenes[scenes.size - 1].frames.map(shown => "{shown.caption}") == [
    "The end, with 1 unreachable object still in memory.",
    "The end. No garbage is left.",
    "The end. No garbage is left.",
  ]
}

test "the others go on when counting runs out of memory" {
  scenes = play(script.parse("memory 1\nnew a\nlink a -> a\ndrop a\nnew b"))
  last = scenes[scenes.size - 1]
  expect last.frames.map(shown => "{shown.occupants()[0].name}") == ["a", "b", "b"]
  expect last.frame(:counting).caption.starts_with("Out of memory!")
}

test "a refusal names its line" {
  expect play(script.parse("new a\n\ndrop b")) fails Mistake { line_number: 3, .. }
}

data Model { roots: Set<Text> = Set(), links: Set<(Text, Text)> = Set() }

fn Model.closure(self, starts: Set<Text>) -> Set<Text> {
  var found = starts
  loop {
    more = @links.keys().filter(((from, to)) => found.has(from) and not found.has(to))
    if more.is_empty() { return found }
    for (_, to) in more { found.add(to) }
  }
}

// The model without its garbage.
fn Model.live_part(self) -> Model {
  live = @closure(@roots)
  Model { roots: @roots, links: Set.of(@links.keys().filter(((from, _)) => live.has(from))) }
}

fn Model.is_in_ring(self, name: Str) -> Bool {
  targets = @links.keys().filter(((from, _)) => from == name).map(((_, to)) => "{to}")
  @closure(Set.of(targets)).has(name)
}

// Makes a change that a real program could make, and returns it as a line of script.
fn Model.random_line(edit self, edit rng: random.Rng, size: Int, new_name: Str) -> Text {
  live = @closure(@roots).keys()
  choice = rng.below(12)
  if live.is_empty() or (choice < 3 and live.size < size) {
    @roots.add(new_name)
    return "new {new_name}"
  }

  (a, b) = (live[rng.below(live.size)], live[rng.below(live.size)])
  if choice == 3 { return "collect" }
  if choice < 8 {
    if @links.add((a, b)) { return "link {a} -> {b}" }
    _ = @links.swap_remove((a, b))
    return "unlink {a} -> {b}"
  }

  if @roots.add(a) { return "hold {a}" }
  _ = @roots.swap_remove(a)
  "drop {a}"
}

fn name_at(shown: Frame, cell: Size) -> Text {
  match shown.cells[cell] {
    :object(occupant) => occupant.name
    :forwarding(_, to) => shown.occupant(to).name
    :free | :just_freed(_) => panic("an arrow points at a free slot")
  }
}

// What someone would find by following the frame's arrows.
fn read_back(shown: Frame) -> Model {
  var seen = Model { roots: Set.of(shown.roots.map(cell => name_at(shown, cell))) }
  for occupant in shown.occupants() {
    for cell in occupant.links { seen.links.add((occupant.name, name_at(shown, cell))) }
  }

  seen
}

fn names_in(shown: Frame) -> Set<Text> {
  Set.of(shown.occupants().map(occupant => "{occupant.name}"))
}

fn check_counts(shown: Frame) {
  references = shown.roots + shown.occupants().flat_map(occupant => occupant.links)
  for slot, cell in shown.cells {
    if cell is :object(occupant) { expect occupant.count == references.count(to => to == slot) }
  }
}

fn check_leaks(shown: Frame, model: Model) {
  live = model.closure(model.roots)
  linked = model.links.keys().map(((from, _)) => "{from}")
  in_rings = Set.of(linked.filter(name => not live.has(name) and model.is_in_ring(name)))
  leaked = model.closure(in_rings).difference(live)
  expect names_in(shown) == live.union(leaked)
  expect shown.occupants()
    .all(occupant => (occupant.status is :leaked) == leaked.has(occupant.name))

  warning = shown.warning else ""
  words = warning.cut('.').0.words().map(word => "{word.trim_chars(ascii_set(",;"))}")
  expect Set.of(words.filter(word => word.starts_with("o"))) == in_rings
}

type SmallMemory = Int where 1 <= it <= 8

test "every scene of a random script keeps the rules" (seed: u32, size: SmallMemory) {
  var rng = random.new(seed), model = Model {}, source = ""
  var models: List<Model> = [model]  // The model after each number of lines.
  for number in 1..=40 {
    source += model.random_line(edit rng, size, "o{number}") + "\n"
    models.push(model)
  }

  lines = source.lines()
  scenes = play(script.parse("{source}memory {size}"))
  for at, scene in scenes {
    number = scene.line_number else continue
    is_line_done = scenes[at + 1].line_number != number
    is_making_room = lines[number - 1].starts_with("new") and not is_line_done
    expected = models[if is_making_room { number - 1 } else { number }]
    live = expected.closure(expected.roots)

    for method in Method.all {
      shown = scene.frame(method)
      expect shown.usage().used + shown.usage().free
        == if method is :copying { 2 * size } else { size }
      if shown.has_stopped {
        expect method is :counting and shown.usage().free == 0
        continue
      }

      // One pass may finish before the other, and then its new object is there already.
      if is_making_room and names_in(shown).has("o{number}") { continue }

      expect read_back(shown).live_part() == expected.live_part()
      expect shown.occupants().all(occupant => occupant.is_reachable == live.has(occupant.name))
      if method is :counting {
        check_counts(shown)
        if is_line_done { check_leaks(shown, expected) }
      } else if is_line_done and lines[number - 1] == "collect" {
        expect names_in(shown) == live and shown.usage().used == live.size
      }
    }
  }
}
