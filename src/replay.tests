// A slow, plain version of each method, which says what every step of a random script should show.
// It works on names, takes the links from the model, and shares no code with the program.
import ./model { Model }

// A cell is a name, "." if it's free, "-name" if it was just freed, or "@slot" if it forwards. A
// larger object has the same in each of its cells.
pub data State {
  cells: List<Text>,
  area_titles: List<Text> = ["memory"],
  queue: List<Text> = [],
  finished: Set<Text> = Set(),  // The objects that this pass has taken off its queue.
  focus: Size? = none,
  freed: Int = 0,
  moved: Int = 0,
  longest_run: Int = 0,
  has_stopped: Bool = false,
}

// The caption has to contain `words`.
pub data Moment { state: State, words: Text }

pub type Kind = counting | marking | copying

pub type Replay {
  kind: Kind,
  size: Size,
  state: State,
  area_start: Size = 0,
  moments: List<Moment> = [],
}

pub fn Replay.new(kind: Kind, size: Size) -> Replay {
  cells: List<Text> = List.filled(if kind is :copying { 2 * size } else { size }, ".")
  var state = State { cells }
  if kind is :copying { state.area_titles = ["in use", "spare"] }
  Replay { kind, size, state }
}

// The steps of one line of script, given the model before and after it.
pub fn Replay.play(edit self, line: Str, before: Model, after: Model) -> List<Moment> {
  if @state.has_stopped { return [] }
  match line.words().list() {
    ["new", word] => @create(word.cut(':').0, after.sizes[word.cut(':').0], before)
    ["collect"] => @collect(before)
    ["hold", name] => @change("A root now points at {name}", name, "rises", after)
    ["drop", name] => @change("The root that held {name} is dropped", name, "falls", after)
    ["free", name] => @free_by_hand(name, before, after)
    ["link", from, "->", to] => @change("{from} now links to {to}", to, "rises", after)
    ["unlink", from, "->", to] => @change("The link from {from} to {to} is cut", to, "falls", after)
    else => panic("the model wrote an unknown line")
  }

  replace(edit @moments, [])
}

fn Replay.show(edit self, words: Str, focus: Size? = none) {
  area = @state.area_titles.find_where(title => title is not "spare" | "old area") else 0
  longest_run = @longest_run(area * @size)
  @moments.push(Moment { state: State { ..@state, focus, longest_run }, words })
  for edit cell in @state.cells {
    if cell.starts_with("-") { cell = "." }
  }
}

// The opening words, and then the names, as in "a, b and c." It's none if there are no names.
fn listed(opening: Str, names: [Text]) -> Text? {
  last = try names.last()
  others = names[..names.size - 1].join(", ")
  "{opening}{others}{if others.is_empty() { "" } else { " and " }}{last}."
}

fn Replay.objects(self) -> List<Text> {
  Set.of(@state.cells.filter(cell => cell.starts_with("o"))).keys()
}

fn Replay.slot_of(self, name: Str) -> Size {
  @state.cells.find_where(cell => cell == name) else panic("it isn't in memory")
}

fn Replay.first_fit(self, area_start: Size, length: Int) -> Size? {
  for start in area_start..area_start + @size - length + 1 {
    if @state.cells[start..start + length].all(cell => cell == "." or cell.starts_with("-")) {
      return start
    }
  }

  none
}

fn Replay.longest_run(self, area_start: Size) -> Int {
  var length = 0
  while @first_fit(area_start, length + 1) is not none { length += 1 }
  length
}

// Returns the slots as a caption should give them.
fn Replay.fill(edit self, start: Size, length: Int, name: Str) -> Text {
  for slot in start..start + length { @state.cells[slot] = name }
  if length == 1 { "slot {start}" } else { "slots {start} to {start + length - 1}" }
}

fn Replay.overwrite(edit self, name: Str, with_cell: Str) {
  for edit cell in @state.cells {
    if cell == name { cell = with_cell }
  }
}

fn Replay.free(edit self, name: Str) -> Size {
  slot = @slot_of(name)
  @overwrite(name, "-{name}")
  @state.freed += 1
  slot
}

fn Replay.create(edit self, name: Str, length: Int, before: Model) {
  if @first_fit(@area_start, length) is none and @kind is not :counting { @collect(before) }
  if @first_fit(@area_start, length) is some(start) {
    slots = @fill(start, length, name)
    return @show("{name} takes {slots}.")
  }

  @state.has_stopped = true
  free = @state.cells.count(cell => cell == ".")
  if free < length { return @show("Out of memory! Garbage has left no ") }
  figures = "{length} slots needed, {free} free, longest free run {@longest_run(0)}."
  @show("Out of memory! Fragmentation has left no room for {name}: {figures}")
}

// The line that --map should give.
pub fn Replay.map(self) -> Text {
  "{@kind.name}: {@state.cells[@area_start..@area_start + @size].join(" ")}"
}

fn Replay.references_to(self, name: Str, model: Model) -> Int {
  Int(model.roots.has(name)) + @objects().count(from => model.links.has((from, name)))
}

fn Replay.change(edit self, event: Str, target: Str, direction: Str, after: Model) {
  if @kind is not :counting { return @show("{event}.") }
  @state.queue = @objects().filter(name => @references_to(name, after) == 0)
  @show("{event}, so {target}'s count {direction} to {@references_to(target, after)}.")
  @drain(after)
}

fn Replay.free_by_hand(edit self, name: Str, before: Model, after: Model) {
  slot = @free(name)
  if @kind is not :counting { return @show("{name} is freed by hand.", slot) }
  targets = before.targets(name).filter(next => next != name)
  @state.queue = targets.filter(next => @references_to(next, after) == 0)
  effect = listed(" That takes a reference away from ", targets) else ""
  @show("{name} is freed by hand.{effect}", slot)
  @drain(after)
}

fn Replay.drain(edit self, after: Model) {
  while not @state.queue.is_empty() {
    name = @state.queue.remove(0)
    slot = @free(name)
    @state.queue += after.targets(name).filter(next => @references_to(next, after) == 0)
    effect = listed(" That takes a reference away from ", after.targets(name)) else ""
    @show("{name}, so it's freed.{effect}", slot)
  }
}

fn Replay.collect(edit self, model: Model) {
  match @kind {
    :counting => @show("no pass to run")
    :marking => @mark_and_sweep(model)
    :copying => @copy_survivors(model)
  }
}

fn Replay.is_new_to_pass(self, name: Text) -> Bool {
  not @state.queue.has(name) and not @state.finished.has(name)
}

fn Replay.mark_and_sweep(edit self, model: Model) {
  @show("pass begins")
  @state.queue = model.roots.keys()
  @show(listed("mark and queue ", @state.queue) else "There are no roots")

  while not @state.queue.is_empty() {
    name = @state.queue.remove(0)
    @state.finished.add(name)
    found = model.targets(name).filter(next => @is_new_to_pass(next))
    @state.queue += found
    effect = listed(", and follow its links: mark and queue ", found) else ". It leads to nothing"
    @show("Take {name} from the queue{effect}", @slot_of(name))
  }

  garbage = @objects().filter(name => @is_new_to_pass(name))
  for name in garbage {
    slot = @free(name)
    @show("{name} has no mark", slot)
  }

  @state.finished = Set()
  @show("freed {garbage.size} object")
}

fn Replay.copy_survivors(edit self, model: Model) {
  fresh_start = if @area_start == 0 { @size } else { 0 }
  @name_areas("old area", "fresh area")
  @show("pass begins")
  for name in model.roots {
    @visit("A root points at", name, model.sizes[name], fresh_start, none)
  }

  while not @state.queue.is_empty() {
    owner = @state.queue[0]
    for name in model.targets(owner) {
      @visit("{owner} links to", name, model.sizes[name], fresh_start, @slot_of(owner))
    }

    @state.finished.add(@state.queue.remove(0))
    @show("{owner} has no links into the old area", @slot_of(owner))
  }

  garbage = @objects().filter(name => @is_new_to_pass(name))
  for name in garbage { _ = @free(name) }
  for edit cell in @state.cells {
    if cell.starts_with("@") { cell = "." }
  }

  survivors = replace(edit @state.finished, Set())
  @area_start = fresh_start
  @name_areas("in use", "spare")
  @show("moved {survivors.size.with_noun("object", "objects")}, and freed {garbage.size} ")
}

fn Replay.name_areas(edit self, current: Str, other: Str) {
  @state.area_titles = [other, other]
  @state.area_titles[@area_start / @size] = current
}

fn Replay.visit(edit self, holder: Str, name: Text, length: Int, fresh_start: Size, focus: Size?) {
  from = @slot_of(name)
  if not @is_new_to_pass(name) {
    effect = "which has moved already. The arrow follows its forwarding address to slot {from}."
    return @show("{holder} {name}, {effect}", focus)
  }

  to = @first_fit(fresh_start, length) else panic("the survivors fitted in the old area")
  @overwrite(name, "@{to}")
  slots = @fill(to, length, name)
  @state.queue.push(name)
  @state.moved += 1
  @show("{holder} {name}, so {name} moves to {slots} ", focus)
}
