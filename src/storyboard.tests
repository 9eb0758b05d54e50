// The proofs are about the collectors. These tests check the same rules in what the audience is
// shown, against a model that shares no code with the program.
import ./frame { occupants }
import ./memory_map
import ./model { Freeing, Model, Sizing, SmallMemory, Style }
import ./replay { Kind, Replay, State }

test "a method that finishes early waits for the others" {
  scenes = play(script.parse("new a\nsay Now a pass.\ncollect"))
  expect scenes.map(scene => scene.line_number else 0) == [0, 1, 2, 3, 3, 3, 3, 0]
  expect scenes[1].narration == "" and scenes[2..].all(scene => scene.narration == "Now a pass.")
  expect scenes[3..7].all(scene => scene.frame(:counting).caption == "Counting has no pass to run.")
}

test "the closing scene says what each method is left with" {
  scenes = play(script.parse("new a\nlink a -> a\ndrop a\ncollect"))
  expect scenes[scenes.size - 1].frames.map(shown => "{shown.caption}") == [
    "The end, with 1 unreachable object still in memory.",
    "The end. No garbage is left.",
    "The end. No garbage is left.",
  ]
}

test "the closing scene counts all of the garbage" {
  scenes = play(script.parse("new a b c\nlink a -> a -> b\ndrop a b c"))
  expect scenes[scenes.size - 1].frames.map(shown => "{shown.caption}") == [
    "The end, with 2 unreachable objects still in memory.",
    "The end, with 3 unreachable objects still in memory.",
    "The end, with 3 unreachable objects still in memory.",
  ]
}

test "the closing scene counts objects, and not their slots" {
  scenes = play(script.parse("new a:3\ndrop a"))
  expect scenes[scenes.size - 1].frame(:marking).caption
    == "The end, with 1 unreachable object still in memory."
}

test "the others go on when counting runs out of memory" {
  scenes = play(script.parse("memory 1\nnew a\nlink a -> a\ndrop a\nnew b"))
  last = scenes[scenes.size - 1]
  expect last.frames.map(shown => "{occupants(shown)[0].name}") == ["a", "b", "b"]
  expect last.frame(:counting).caption.starts_with("Out of memory!")
}

test "a method that has stopped shows nothing of the later lines" {
  scenes = play(script.parse("memory 2\nnew a b\nlink a -> b -> a\ndrop a b\nnew c\ndrop c"))
  stop = scenes.find_where(scene => scene.line_number == 5) else panic("it's never played")
  expect scenes[stop].frame(:counting).stopped_at == 5
  expect scenes[stop..].all(scene => scene.frame(:counting) == scenes[stop].frame(:counting))
}

test "the others go on when marking runs out of memory, in the step after its pass" {
  scenes = play(script.parse("memory 5\nnew a:2\ndrop a\nnew b\nnew c:3\nlink c -> b"))
  stop =
    scenes.find_where(scene => scene.frame(:marking).has_stopped()) else panic("it never stops")
  expect scenes[stop - 1].frame(:marking).caption.starts_with("The sweep is over")
  expect scenes[stop].line_number == 5 and not scenes[stop].is_routine
  expect scenes[stop..].all(scene => scene.frame(:marking) == scenes[stop].frame(:marking))
  expect scenes[scenes.size - 1].frames.map(shown => occupants(shown).size) == [2, 1, 2]
}

test "a refusal names its line" {
  expect play(script.parse("new a\n\ndrop b")) fails Mistake { line_number: 3, .. }
}

fn name_at(shown: Frame, slot: Size) -> Text {
  match shown.cells[slot] {
    :object(occupant) => occupant.name
    :forwarding(_, _, to) => shown.occupant(to).name
    :free | :just_freed(_, _) | :continued(_) => panic("an arrow points at no object's first slot")
  }
}

// What someone would find by following the frame's arrows.
fn read_back(shown: Frame) -> Model {
  var seen = Model { roots: Set.of(shown.roots.map(slot => name_at(shown, slot))) }
  for occupant in occupants(shown) {
    for slot in occupant.links { seen.links.add((occupant.name, name_at(shown, slot))) }
  }

  seen
}

fn names_in(shown: Frame) -> Set<Text> {
  Set.of(occupants(shown).map(occupant => "{occupant.name}"))
}

fn check_counts(shown: Frame) {
  references = shown.roots + occupants(shown).flat_map(occupant => occupant.links)
  for slot, cell in shown.cells {
    if cell is :object(occupant) { expect occupant.count == references.count(to => to == slot) }
  }
}

// The objects that some words name. A random script calls them o1, o2 and so on.
fn objects_named(words: Str) -> List<Text> {
  bare = words.words().map(word => "{word.trim_chars(ascii_set(",."))}")
  bare.filter(word => word.starts_with("o")).sorted()
}

fn check_leaks(shown: Frame, expected: Model) {
  leaked = expected.leaked()
  expect names_in(shown).has_all(leaked)
  expect occupants(shown).all(occupant => (occupant.status is :leaked) == leaked.has(occupant.name))

  rings = expected.abandoned_rings()
  expect (shown.warning is none) == rings.is_empty()
  warning = shown.warning else return
  listed = warning.cut('.').0.split(';').list()
  expect listed.map(objects_named).sorted() == rings
  expect listed.all(
    ring => ring.ends_with("which links to itself") == (objects_named(ring).size == 1)
  )
  expect objects_named(warning.cut_text("That also traps").1 else "") == expected.trapped()
}

// Whatever is in a slot has just as many cells as the script gave its object, in one area.
fn check_wholeness(shown: Frame, expected: Model, area_size: Size) {
  for area in shown.cells.chunks(area_size) {
    var owed = 0
    for cell in area {
      expect (cell is :continued(_)) == (owed > 0)
      owed = match cell {
        :object(occupant) => expected.sizes[occupant.name] - 1
        :forwarding(name, _, _) | :just_freed(name, _) => expected.sizes[name] - 1
        :continued(_) => owed - 1
        :free => 0
      }
    }

    expect owed == 0
  }
}

test "every scene of a random script keeps the rules" (seed: u32, size: SmallMemory) {
  sample = model.random_script(seed, size, each(Style.all), each(Sizing.all), each(Freeing.all))
  (lines, models) = (sample.lines, sample.models)
  scenes = play(script.parse(sample.source()))
  stopped_at = Method.all.map(
    method => scenes.first_where(scene => scene.frame(method).has_stopped())?.line_number
  )
  for at, scene in scenes {
    number = scene.line_number else continue
    is_line_done = scenes[at + 1].line_number != number

    for method in Method.all {
      shown = scene.frame(method)
      expect shown.usage().used + shown.usage().free
        == if method is :copying { 2 * sample.size } else { sample.size }

      // Until there's room for a new object, things are as they were before its line.
      played = if shown.has_stopped() { stopped_at[Int(method)] else number } else { number }
      lacks_room = lines[played - 1].starts_with("new") and not names_in(shown).has("o{played}")
      expected = models[if lacks_room { played - 1 } else { played }]
      live = expected.live()

      check_wholeness(shown, expected, sample.size)
      if shown.has_stopped() {
        needed = models[played].sizes["o{played}"]
        expect method is not :copying
        expect not shown.cells
          .map(cell => if cell is :free { "." } else { "x" })
          .join("")
          .contains(".".repeat(needed))
      }

      has_collected = lines[played - 1] == "collect"
        or scenes.any(
          other => other.line_number == played
            and other.frame(method).caption.contains("pass begins")
        )
      expect read_back(shown).live_part() == expected.live_part()
      expect read_back(shown).links == expected.links_among(names_in(shown))
      expect occupants(shown).all(occupant => occupant.is_reachable == live.has(occupant.name))
      if method is :counting {
        check_counts(shown)
        check_leaks(shown, expected)
        if is_line_done { expect names_in(shown) == live.union(expected.leaked()) }
      } else if is_line_done and has_collected {
        expect names_in(shown) == live and shown.usage().used == expected.slots_for(live.keys())
      }
    }
  }
}

fn state_of(shown: Frame) -> State {
  var cells: List<Text> = List.filled(shown.cells.size, ".")
  for first, cell in shown.cells {
    (text, size) = match cell {
      :free | :continued(_) => continue
      :just_freed(name, size) => ("-{name}", size)
      :forwarding(_, _, to) => ("@{to}", shown.occupant(to).size)
      :object(occupant) => ("{occupant.name}", occupant.size)
    }

    for slot in first..first + size { cells[slot] = text }
  }

  State {
    cells,
    area_titles: shown.area_titles,
    queue: shown.queue.map(slot => "{shown.occupant(slot).name}"),
    finished: names_with(shown, :kept),
    focus: shown.focus,
    freed: shown.totals.freed,
    moved: shown.totals.moved,
    longest_run: shown.longest_free_run(),
    has_stopped: shown.has_stopped(),
  }
}

fn names_with(shown: Frame, status: frame.Status) -> Set<Text> {
  chosen = occupants(shown).filter(occupant => occupant.status == status)
  Set.of(chosen.map(occupant => "{occupant.name}"))
}

test "slots, work queues, totals and captions follow a plain version of each method" (
  seed: u32,
  size: SmallMemory,
) {
  sample = model.random_script(seed, size, each(Style.all), each(Sizing.all), each(Freeing.all))
  scenes = play(script.parse(sample.source()))
  map = memory_map.text(script.parse(sample.source()))
  for (method, kind) in [
    (Method.counting, Kind.counting),
    (:marking, :marking),
    (:copying, :copying),
  ] {
    var plain = Replay(kind, sample.size)
    var latest = replay.Moment { state: State { cells: [] }, words: "" }
    var ending = ""
    for at, line in sample.lines {
      moments = plain.play(line, sample.models[at], sample.models[at + 1])
      steps = scenes.filter(scene => scene.line_number == at + 1)
      expect steps.size >= max(moments.size, 1)
      if moments.any(moment => moment.state.has_stopped) {
        ending = " (out of memory at line {at + 1})"
      }

      for step, scene in steps {
        // A method with no steps left goes on showing its last.
        if step < moments.size { latest = moments[step] }
        shown = scene.frame(method)
        expect state_of(shown) == latest.state
        expect names_with(shown, :queued) == Set.of(latest.state.queue)
        expect shown.caption.contains(latest.words)
      }
    }

    expect map.lines()[Int(method)] == plain.map() + ending
  }
}

test "a step is routine just when every method that's running simply does as the line says" (
  seed: u32,
  size: SmallMemory,
) {
  sample = model.random_script(seed, size, each(Style.all), each(Sizing.all), each(Freeing.all))
  scenes = play(script.parse(sample.source()))
  for at, scene in scenes {
    number = scene.line_number else continue
    line = sample.lines[number - 1]
    made = Set<Text>.of(if line.starts_with("new") { ["o{number}"] } else { [] })
    is_only_step = scenes.count(other => other.line_number == number) == 1
    only_builds = Method.all.all(method => {
      (before, after) = (scenes[at - 1].frame(method), scene.frame(method))
      before.has_stopped()
        or (names_in(after) == names_in(before).union(made)
          and after.usage().garbage == before.usage().garbage)
    })

    expect scene.is_routine == (line != "collect" and is_only_step and only_builds)
  }
}

test "a free is refused just when its object has no root, or another root leads to it" (
  seed: u32,
  size: SmallMemory,
  style: Style,
) {
  sample = model.random_script(seed, size, style, freeing: :with_free)
  end = Int(seed) % sample.lines.size
  for name in sample.models[end].sizes.keys() {
    parsed = script.parse((sample.lines[..end] + ["free {name}"]).join("\n"))
    if sample.models[end].can_free(name) {
      _ = play(parsed)
    } else {
      expect play(parsed) fails Mistake { .. }
    }
  }
}

test "the random scripts free objects that their own ring or other garbage links to" {
  var has_ring = false, has_garbage = false
  for seed in 0..20 {
    sample = model.random_script(u32(seed), 6, :tangled, freeing: :with_free)
    for at, line in sample.lines {
      name = line.strip_prefix("free ") else continue
      before = sample.models[at]
      for (from, to) in before.links {
        if to == name and from != name and before.live().has(from) { has_ring = true }
        if to == name and before.leaked().has(from) { has_garbage = true }
      }
    }
  }

  expect has_ring and has_garbage
}

test "the random scripts reach the rarer kinds of leak" {
  ends = List.filled_by(40, seed => model.random_script(u32(seed), 8, :tangled).models[40])
  expect ends.any(end => end.abandoned_rings().count(ring => ring.size > 1) > 1)
  expect ends.any(end => end.abandoned_rings().any(ring => ring.size > 2))
  expect ends.any(end => end.abandoned_rings().size > 1 and end.trapped().size > 1)
}

test "the random scripts fill the memory, so that a pass begins and counting stops" {
  sample = model.random_script(0, 4, each(Style.all))
  frames = play(script.parse(sample.source())).flat_map(scene => copy scene.frames[..])
  expect frames.any(shown => shown.caption.starts_with("There's no slot"))
  expect frames.any(shown => shown.has_stopped())
}

test "the random scripts with sizes stop counting for either reason, and marking too" {
  ends = List.filled_by(20, seed => {
    scenes =
      play(script.parse(model.random_script(u32(seed), 5, Style.all[seed % 2], :mixed).source()))
    scenes[scenes.size - 1]
  })

  expect ends.any(end => end.frame(:counting).caption.contains("Garbage has left no room"))
  expect ends.any(end => end.frame(:counting).caption.contains("Fragmentation"))
  expect ends.any(end => end.frame(:marking).caption.contains("Fragmentation"))
}
