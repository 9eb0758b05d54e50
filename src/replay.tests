// A slow, plain version of each method, which says what every step of a random script should show.
// It works on names, takes the links from the model, and shares no code with the program.
import ./model { Model }

// A cell is a name, "." if it's free, "-name" if it was just freed, or "@slot" if it forwards.
pub data State {
  cells: List<Text>,
  queue: List<Text> = [],
  finished: Set<Text> = Set(),  // The objects that this pass has taken off its queue.
  focus: Size? = none,
  freed: Int = 0,
  moved: Int = 0,
}

// The caption has to contain `words`.
pub data Moment { state: State, words: Text }

pub type Kind = counting | marking | copying

pub type Replay {
  kind: Kind,
  size: Size,
  state: State,
  area_start: Size = 0,
  has_stopped: Bool = false,
  moments: List<Moment> = [],
}

pub fn Replay.new(kind: Kind, size: Size) -> Replay {
  cells: List<Text> = List.filled(if kind is :copying { 2 * size } else { size }, ".")
  Replay { kind, size, state: State { cells } }
}

// The steps of one line of script, given the model before and after it.
pub fn Replay.play(edit self, line: Str, before: Model, after: Model) -> List<Moment> {
  if @has_stopped { return [] }
  match line.words().list() {
    ["new", name] => @create(name, before)
    ["collect"] => @collect(before)
    [_, target] | [_, _, "->", target] => @change(target, after)
    else => panic("the model wrote an unknown line")
  }

  replace(edit @moments, [])
}

fn Replay.show(edit self, words: Str, focus: Size? = none) {
  @moments.push(Moment { state: State { ..@state, focus }, words })
  for edit cell in @state.cells {
    if cell.starts_with("-") { cell = "." }
  }
}

fn Replay.objects(self) -> List<Text> { @state.cells.filter(cell => cell.starts_with("o")) }

fn Replay.slot_of(self, name: Str) -> Size {
  @state.cells.find_where(cell => cell == name) else panic("it isn't in memory")
}

fn Replay.first_free(self, area_start: Size) -> Size? {
  area_start + try @state.cells[area_start..area_start + @size].find_where(cell => cell == ".")
}

fn Replay.free(edit self, name: Str) -> Size {
  slot = @slot_of(name)
  @state.cells[slot] = "-{name}"
  @state.freed += 1
  slot
}

fn Replay.create(edit self, name: Str, before: Model) {
  if @first_free(@area_start) is none and @kind is not :counting { @collect(before) }
  if @first_free(@area_start) is some(slot) {
    @state.cells[slot] = name
    @show("{name} takes slot {slot}.")
  } else {
    @has_stopped = true
    @show("Out of memory!")
  }
}

fn Replay.references_to(self, name: Str, model: Model) -> Int {
  Int(model.roots.has(name)) + @objects().count(from => model.links.has((from, name)))
}

fn Replay.change(edit self, target: Str, after: Model) {
  if @kind is not :counting { return @show(target) }
  @state.queue = @objects().filter(name => @references_to(name, after) == 0)
  @show(" to {@references_to(target, after)}.")

  while not @state.queue.is_empty() {
    name = @state.queue.remove(0)
    slot = @free(name)
    @state.queue += after.targets(name).filter(next => @references_to(next, after) == 0)
    @show("{name}, so it's freed.", slot)
  }
}

fn Replay.collect(edit self, model: Model) {
  match @kind {
    :counting => @show("no pass to run")
    :marking => @mark_and_sweep(model)
    :copying => @copy_survivors(model)
  }
}

fn Replay.is_new_to_pass(self, name: Text) -> Bool {
  not @state.queue.has(name) and not @state.finished.has(name)
}

fn Replay.mark_and_sweep(edit self, model: Model) {
  @show("pass begins")
  @state.queue = model.roots.keys()
  @show("roots")

  while not @state.queue.is_empty() {
    name = @state.queue.remove(0)
    @state.finished.add(name)
    @state.queue += model.targets(name).filter(next => @is_new_to_pass(next))
    @show("Take {name} from the queue", @slot_of(name))
  }

  garbage = @objects().filter(name => @is_new_to_pass(name))
  for name in garbage {
    slot = @free(name)
    @show("{name} has no mark", slot)
  }

  @state.finished = Set()
  @show("freed {garbage.size} object")
}

fn Replay.copy_survivors(edit self, model: Model) {
  fresh_start = if @area_start == 0 { @size } else { 0 }
  @show("pass begins")
  for name in model.roots { @visit(name, fresh_start, none) }

  while not @state.queue.is_empty() {
    owner = @state.queue[0]
    for name in model.targets(owner) { @visit(name, fresh_start, @slot_of(owner)) }
    @state.finished.add(@state.queue.remove(0))
    @show("{owner} has no links into the old area", @slot_of(owner))
  }

  garbage = @objects().filter(name => @is_new_to_pass(name))
  for name in garbage { _ = @free(name) }
  for edit cell in @state.cells {
    if cell.starts_with("@") { cell = "." }
  }

  survivors = replace(edit @state.finished, Set())
  @area_start = fresh_start
  @show("moved {survivors.size.with_noun("object", "objects")}, and freed {garbage.size} ")
}

fn Replay.visit(edit self, name: Text, fresh_start: Size, focus: Size?) {
  from = @slot_of(name)
  if not @is_new_to_pass(name) { return @show("forwarding address to slot {from}.", focus) }

  to = @first_free(fresh_start) else panic("the survivors fitted in the old area")
  @state.cells[from] = "@{to}"
  @state.cells[to] = name
  @state.queue.push(name)
  @state.moved += 1
  @show("{name} moves to slot {to} ", focus)
}
