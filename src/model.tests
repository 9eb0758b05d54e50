// Random scripts, and a slow, plain model of the objects that they make. It shares no code with
// the program.
import random

// Both sets are in the order that the script added to them.
pub data Model { roots: Set<Text> = Set(), links: Set<(Text, Text)> = Set() }

pub fn Model.targets(self, name: Str) -> List<Text> {
  @links.keys().filter(((from, _)) => from == name).map(((_, to)) => "{to}")
}

fn Model.closure(self, starts: [Text]) -> Set<Text> {
  var found = Set.of(starts)
  loop {
    more = @links.keys().filter(((from, to)) => found.has(from) and not found.has(to))
    if more.is_empty() { return found }
    for (_, to) in more { found.add(to) }
  }
}

pub fn Model.live(self) -> Set<Text> { @closure(@roots.keys()) }

// The model without its garbage.
pub fn Model.live_part(self) -> Model {
  live = @live()
  Model { roots: @roots, links: Set.of(@links.keys().filter(((from, _)) => live.has(from))) }
}

pub fn Model.links_among(self, names: Set<Text>) -> Set<(Text, Text)> {
  Set.of(@links.keys().filter(((from, to)) => names.has(from) and names.has(to)))
}

// The names in each ring are sorted, and so are the rings.
pub fn Model.abandoned_rings(self) -> List<List<Text>> {
  live = @live()
  var rings = List<List<Text>>()
  for name in Set.of(@links.keys().map(((from, _)) => "{from}")).difference(live) {
    ring = @closure(@targets(name)).keys().filter(other => @closure(@targets(other)).has(name))
    if not ring.is_empty() { rings.push_unique(ring.sorted()) }
  }

  rings.sorted()
}

// The abandoned rings, with the garbage that they lead to.
pub fn Model.leaked(self) -> Set<Text> {
  @closure(@abandoned_rings().flat_map(ring => ring)).difference(@live())
}

pub fn Model.trapped(self) -> List<Text> {
  @leaked().difference(Set.of(@abandoned_rings().flat_map(ring => ring))).keys().sorted()
}

// Makes a change that a real program could make, and returns it as a line of script.
fn Model.random_line(edit self, edit rng: random.Rng, size: Int, new_name: Str) -> Text {
  live = @live().keys()
  choice = rng.below(12)
  if live.is_empty() or (choice < 3 and live.size < size) {
    @roots.add(new_name)
    return "new {new_name}"
  }

  (a, b) = (live[rng.below(live.size)], live[rng.below(live.size)])
  if choice == 3 { return "collect" }
  if choice < 8 {
    if @links.add((a, b)) { return "link {a} -> {b}" }
    @links.retain(link => link != (a, b))
    return "unlink {a} -> {b}"
  }

  if @roots.add(a) { return "hold {a}" }
  @roots.retain(root => root != a)
  "drop {a}"
}

pub type SmallMemory = Int where 1 <= it <= 8

// A wandering script seldom makes a ring of several objects. So a tangled one starts by filling the
// memory, linking objects to their neighbors and dropping most of the roots.
pub type Style = wandering | tangled

// `models` has the model after each number of lines, starting with none.
pub data Sample { size: Size, lines: List<Text> = [], models: List<Model> = [Model {}] }

pub fn Sample.source(self) -> Text { "{@lines.join("\n")}\nmemory {@size}" }

fn Sample.add(edit self, line: Str, after: Model) {
  @lines.push(line)
  @models.push(after)
}

fn Sample.tangle(edit self, edit model: Model, edit rng: random.Rng) {
  var names = List.filled_by(@size, at => "o{at + 1}")
  for name in names {
    model.roots.add(name)
    @add("new {name}", model)
  }

  for _ in 0..2 * @size {
    at = rng.below(@size)
    (a, b) = (names[at], names[(at + rng.below(5) - 2).floor_mod(@size)])
    if model.links.add((a, b)) { @add("link {a} -> {b}", model) }
  }

  rng.shuffle(edit names)
  for name in names[1..] {
    model.roots.retain(root => root != name)
    @add("drop {name}", model)
  }
}

pub fn random_script(seed: u32, size: SmallMemory, style: Style) -> Sample {
  var rng = random.new(seed), model = Model {}, sample = Sample { size }
  if style is :tangled { sample.tangle(edit model, edit rng) }
  while sample.lines.size < 40 {
    line = model.random_line(edit rng, size, "o{sample.lines.size + 1}")
    sample.add(line, model)
  }

  sample
}
