// Random scripts, and a slow, plain model of the objects that they make. It shares no code with
// the program.
import random

// Both sets are in the order that the script added to them.
pub data Model {
  roots: Set<Text> = Set(),
  links: Set<(Text, Text)> = Set(),
  sizes: Map<Text, Int> = Map(),
}

pub fn Model.slots_for(self, names: [Text]) -> Int { names.sum(name => @sizes[name]) }

pub fn Model.targets(self, name: Str) -> List<Text> {
  @links.keys().filter(((from, _)) => from == name).map(((_, to)) => "{to}")
}

fn Model.closure(self, starts: [Text]) -> Set<Text> {
  var found = Set.of(starts)
  loop {
    more = @links.keys().filter(((from, to)) => found.has(from) and not found.has(to))
    if more.is_empty() { return found }
    for (_, to) in more { found.add(to) }
  }
}

pub fn Model.live(self) -> Set<Text> { @closure(@roots.keys()) }

// The model's references, without its garbage.
pub fn Model.live_part(self) -> Model {
  live = @live()
  Model { roots: @roots, links: Set.of(@links.keys().filter(((from, _)) => live.has(from))) }
}

pub fn Model.links_among(self, names: Set<Text>) -> Set<(Text, Text)> {
  Set.of(@links.keys().filter(((from, to)) => names.has(from) and names.has(to)))
}

// The names in each ring are sorted, and so are the rings.
pub fn Model.abandoned_rings(self) -> List<List<Text>> {
  live = @live()
  var rings = List<List<Text>>()
  for name in Set.of(@links.keys().map(((from, _)) => "{from}")).difference(live) {
    ring = @closure(@targets(name)).keys().filter(other => @closure(@targets(other)).has(name))
    if not ring.is_empty() { rings.push_unique(ring.sorted()) }
  }

  rings.sorted()
}

// The abandoned rings, with the garbage that they lead to.
pub fn Model.leaked(self) -> Set<Text> {
  @closure(@abandoned_rings().flat_map(ring => ring)).difference(@live())
}

pub fn Model.trapped(self) -> List<Text> {
  @leaked().difference(Set.of(@abandoned_rings().flat_map(ring => ring))).keys().sorted()
}

// A script has no sizes, or else a mix that's mostly small, with twice the memory to hold them.
pub type Sizing = unsized | mixed

fn Sizing.draw(self, edit rng: random.Rng, room: Int) -> Int {
  if self is :unsized { return 1 }
  largest = if rng.below(4) == 0 { 8 } else { 3 }
  1 + rng.below(min(largest, room))
}

fn Model.create(edit self, name: Str, size: Int) -> Text {
  @roots.add(name)
  @sizes[name] = size
  if size == 1 { "new {name}" } else { "new {name}:{size}" }
}

pub type Freeing = without_free | with_free

// It has a root, and no other root leads to it.
pub fn Model.can_free(self, name: Text) -> Bool {
  @roots.has(name) and not @closure(@roots.keys().filter(root => root != name)).has(name)
}

fn Model.free(edit self, name: Text) -> Text {
  @roots.retain(root => root != name)
  @links.retain(((from, to)) => from != name and to != name)
  "free {name}"
}

// Makes a change that a real program could make, and returns it as a line of script.
fn Model.random_line(
  edit self,
  edit rng: random.Rng,
  size: Int,
  sizing: Sizing,
  freeing: Freeing,
  new_name: Str,
) -> Text {
  live = @live().keys()
  choice = rng.below(12)
  room = size - @slots_for(live)
  if live.is_empty() or (choice < 3 and room > 0) {
    return @create(new_name, sizing.draw(edit rng, room))
  }

  (a, b) = (live[rng.below(live.size)], live[rng.below(live.size)])
  if choice == 3 { return "collect" }
  if choice < 8 {
    if @links.add((a, b)) { return "link {a} -> {b}" }
    @links.retain(link => link != (a, b))
    return "unlink {a} -> {b}"
  }

  if freeing is :with_free and choice >= 10 and @can_free(a) { return @free(a) }
  if @roots.add(a) { return "hold {a}" }
  @roots.retain(root => root != a)
  "drop {a}"
}

pub type SmallMemory = Int where 1 <= it <= 8

// A wandering script seldom makes a ring of several objects. So a tangled one starts by filling the
// memory, linking objects to their neighbors and dropping most of the roots.
pub type Style = wandering | tangled

// `models` has the model after each number of lines, starting with none.
pub data Sample { size: Size, lines: List<Text> = [], models: List<Model> = [Model {}] }

pub fn Sample.source(self) -> Text { "{@lines.join("\n")}\nmemory {@size}" }

fn Sample.add(edit self, line: Str, after: Model) {
  @lines.push(line)
  @models.push(after)
}

fn Sample.tangle(edit self, edit model: Model, edit rng: random.Rng, sizing: Sizing) {
  var names = List<Text>()
  while model.slots_for(names) < @size {
    name = "o{names.size + 1}"
    line = model.create(name, sizing.draw(edit rng, @size - model.slots_for(names)))
    @add(line, model)
    names.push(name)
  }

  for _ in 0..2 * names.size {
    at = rng.below(names.size)
    (a, b) = (names[at], names[(at + rng.below(5) - 2).floor_mod(names.size)])
    if model.links.add((a, b)) { @add("link {a} -> {b}", model) }
  }

  rng.shuffle(edit names)
  for name in names[1..] {
    model.roots.retain(root => root != name)
    @add("drop {name}", model)
  }
}

pub fn random_script(
  seed: u32,
  size: SmallMemory,
  style: Style,
  sizing: Sizing = :unsized,
  freeing: Freeing = :without_free,
) -> Sample {
  var rng = random.new(seed), model = Model {}
  var sample = Sample { size: if sizing is :mixed { 2 * size } else { size } }
  if style is :tangled { sample.tangle(edit model, edit rng, sizing) }
  while sample.lines.size < 40 {
    line = model.random_line(edit rng, sample.size, sizing, freeing, "o{sample.lines.size + 1}")
    sample.add(line, model)
  }

  sample
}
