// A slow, plain version of each method, which says what every step of a random script should show.
// It works on names, takes the links from the model, and shares no code with the program.
import ./model { Model }

// A cell is a name, "." if it's free, "-name" if it was just freed, or "@slot" if it forwards.
pub data State {
  cells: List<Text>,
  area_titles: List<Text> = ["memory"],
  queue: List<Text> = [],
  finished: Set<Text> = Set(),  // The objects that this pass has taken off its queue.
  focus: Size? = none,
  freed: Int = 0,
  moved: Int = 0,
}

// The caption has to contain `words`.
pub data Moment { state: State, words: Text }

pub type Kind = counting | marking | copying

pub type Replay {
  kind: Kind,
  size: Size,
  state: State,
  area_start: Size = 0,
  has_stopped: Bool = false,
  moments: List<Moment> = [],
}

pub fn Replay.new(kind: Kind, size: Size) -> Replay {
  cells: List<Text> = List.filled(if kind is :copying { 2 * size } else { size }, ".")
  var state = State { cells }
  if kind is :copying { state.area_titles = ["in use", "spare"] }
  Replay { kind, size, state }
}

// The steps of one line of script, given the model before and after it.
pub fn Replay.play(edit self, line: Str, before: Model, after: Model) -> List<Moment> {
  if @has_stopped { return [] }
  match line.words().list() {
    ["new", name] => @create(name, before)
    ["collect"] => @collect(before)
    ["hold", name] => @change("A root now points at {name}", name, "rises", after)
    ["drop", name] => @change("The root that held {name} is dropped", name, "falls", after)
    ["link", from, "->", to] => @change("{from} now links to {to}", to, "rises", after)
    ["unlink", from, "->", to] => @change("The link from {from} to {to} is cut", to, "falls", after)
    else => panic("the model wrote an unknown line")
  }

  replace(edit @moments, [])
}

fn Replay.show(edit self, words: Str, focus: Size? = none) {
  @moments.push(Moment { state: State { ..@state, focus }, words })
  for edit cell in @state.cells {
    if cell.starts_with("-") { cell = "." }
  }
}

// The opening words, and then the names, as in "a, b and c." It's none if there are no names.
fn listed(opening: Str, names: [Text]) -> Text? {
  last = try names.last()
  others = names[..names.size - 1].join(", ")
  "{opening}{others}{if others.is_empty() { "" } else { " and " }}{last}."
}

fn Replay.objects(self) -> List<Text> { @state.cells.filter(cell => cell.starts_with("o")) }

fn Replay.slot_of(self, name: Str) -> Size {
  @state.cells.find_where(cell => cell == name) else panic("it isn't in memory")
}

fn Replay.first_free(self, area_start: Size) -> Size? {
  area_start + try @state.cells[area_start..area_start + @size].find_where(cell => cell == ".")
}

fn Replay.free(edit self, name: Str) -> Size {
  slot = @slot_of(name)
  @state.cells[slot] = "-{name}"
  @state.freed += 1
  slot
}

fn Replay.create(edit self, name: Str, before: Model) {
  if @first_free(@area_start) is none and @kind is not :counting { @collect(before) }
  if @first_free(@area_start) is some(slot) {
    @state.cells[slot] = name
    @show("{name} takes slot {slot}.")
  } else {
    @has_stopped = true
    @show("Out of memory!")
  }
}

fn Replay.references_to(self, name: Str, model: Model) -> Int {
  Int(model.roots.has(name)) + @objects().count(from => model.links.has((from, name)))
}

fn Replay.change(edit self, event: Str, target: Str, direction: Str, after: Model) {
  if @kind is not :counting { return @show("{event}.") }
  @state.queue = @objects().filter(name => @references_to(name, after) == 0)
  @show("{event}, so {target}'s count {direction} to {@references_to(target, after)}.")

  while not @state.queue.is_empty() {
    name = @state.queue.remove(0)
    slot = @free(name)
    @state.queue += after.targets(name).filter(next => @references_to(next, after) == 0)
    effect = listed(" That takes a reference away from ", after.targets(name)) else ""
    @show("{name}, so it's freed.{effect}", slot)
  }
}

fn Replay.collect(edit self, model: Model) {
  match @kind {
    :counting => @show("no pass to run")
    :marking => @mark_and_sweep(model)
    :copying => @copy_survivors(model)
  }
}

fn Replay.is_new_to_pass(self, name: Text) -> Bool {
  not @state.queue.has(name) and not @state.finished.has(name)
}

fn Replay.mark_and_sweep(edit self, model: Model) {
  @show("pass begins")
  @state.queue = model.roots.keys()
  @show(listed("mark and queue ", @state.queue) else "There are no roots")

  while not @state.queue.is_empty() {
    name = @state.queue.remove(0)
    @state.finished.add(name)
    found = model.targets(name).filter(next => @is_new_to_pass(next))
    @state.queue += found
    effect = listed(", and follow its links: mark and queue ", found) else ". It leads to nothing"
    @show("Take {name} from the queue{effect}", @slot_of(name))
  }

  garbage = @objects().filter(name => @is_new_to_pass(name))
  for name in garbage {
    slot = @free(name)
    @show("{name} has no mark", slot)
  }

  @state.finished = Set()
  @show("freed {garbage.size} object")
}

fn Replay.copy_survivors(edit self, model: Model) {
  fresh_start = if @area_start == 0 { @size } else { 0 }
  @name_areas("old area", "fresh area")
  @show("pass begins")
  for name in model.roots { @visit("A root points at", name, fresh_start, none) }

  while not @state.queue.is_empty() {
    owner = @state.queue[0]
    for name in model.targets(owner) {
      @visit("{owner} links to", name, fresh_start, @slot_of(owner))
    }

    @state.finished.add(@state.queue.remove(0))
    @show("{owner} has no links into the old area", @slot_of(owner))
  }

  garbage = @objects().filter(name => @is_new_to_pass(name))
  for name in garbage { _ = @free(name) }
  for edit cell in @state.cells {
    if cell.starts_with("@") { cell = "." }
  }

  survivors = replace(edit @state.finished, Set())
  @area_start = fresh_start
  @name_areas("in use", "spare")
  @show("moved {survivors.size.with_noun("object", "objects")}, and freed {garbage.size} ")
}

fn Replay.name_areas(edit self, current: Str, other: Str) {
  @state.area_titles = [other, other]
  @state.area_titles[@area_start / @size] = current
}

fn Replay.visit(edit self, holder: Str, name: Text, fresh_start: Size, focus: Size?) {
  from = @slot_of(name)
  if not @is_new_to_pass(name) {
    effect = "which has moved already. The arrow follows its forwarding address to slot {from}."
    return @show("{holder} {name}, {effect}", focus)
  }

  to = @first_free(fresh_start) else panic("the survivors fitted in the old area")
  @state.cells[from] = "@{to}"
  @state.cells[to] = name
  @state.queue.push(name)
  @state.moved += 1
  @show("{holder} {name}, so {name} moves to slot {to} ", focus)
}
