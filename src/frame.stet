// What one collector shows at one moment. A frame says what there is to see, but not how it looks.
import ./memory { Object, ObjectSize }

pub data Frame {
  cells: List<Cell>,  // What each slot shows. Slots are numbered on from one area to the next.
  roots: List<Size>,
  caption: Text,
  totals: Totals,
  area_titles: List<Text> = ["memory"],
  active_area: Size = 0,  // The area in use, or the fresh one during a copying pass.
  queue: List<Size> = [],
  focus: Size? = none,  // The slot that the collector is working on.
  warning: Text? = none,
  stopped_at: Int? = none,  // The line at which it ran out of memory.
}

// A method plays no more of the script once it has shown such a frame.
pub fn Frame.has_stopped(self) -> Bool { @stopped_at is not none }

// Whatever covers several slots is in the cell of its first, along with its size, and its other
// cells are `continued`.
pub type Cell =
  | free
  | just_freed(name: Text, size: ObjectSize)
  | object(Occupant)
  | forwarding(name: Text, size: ObjectSize, to: Size)
  | continued(first: Size)

// How many slots are covered by what starts in this cell.
pub fn Cell.size(self) -> ObjectSize {
  match self {
    :object(occupant) => occupant.size
    :just_freed(_, size) | :forwarding(_, size, _) => size
    :free | :continued(_) => panic("nothing starts in this cell")
  }
}

pub data Occupant {
  name: Text,
  size: ObjectSize,
  links: List<Size>,
  is_reachable: Bool,
  status: Status = :idle,
  count: Int? = none,
}

pub type Status = idle | queued | kept | leaked

// How many objects have been freed, and how many moves made, since the script began.
pub data Totals { freed: Int = 0, moved: Int = 0 }

// These count slots. The garbage is a part of what's used, and what's leaked is a part of the
// garbage.
pub data Usage { used: Int, free: Int, garbage: Int, leaked: Int }

// The first cell of whatever covers this one.
pub fn Frame.start_of(self, cell: Cell) -> read Cell {
  if cell is :continued(first) { @cells[first] } else { cell }
}

fn Frame.is_free(self, cell: Cell) -> Bool { @start_of(cell) is :free | :just_freed(_, _) }

pub fn Frame.usage(self) -> Usage {
  claim result.used + result.free == @cells.size

  var usage = Usage { used: 0, free: 0, garbage: 0, leaked: 0 }
  for cell in @cells {
    if @is_free(cell) { usage.free += 1 } else { usage.used += 1 }
    :object(occupant) = cell else continue
    if not occupant.is_reachable { usage.garbage += occupant.size }
    if occupant.status is :leaked { usage.leaked += occupant.size }
  }

  usage
}

// How many objects are unreachable, whatever their sizes.
pub fn Frame.garbage_count(self) -> Int {
  @cells.count(cell => cell is :object(occupant) and not occupant.is_reachable)
}

pub fn Frame.active_cells(self) -> [Cell] {
  area_size = @cells.size / @area_titles.size
  @cells[@active_area * area_size..(@active_area + 1) * area_size]
}

pub fn Frame.longest_free_run(self) -> Int {
  var longest = 0, run = 0
  for cell in @active_cells() {
    run = if @is_free(cell) { run + 1 } else { 0 }
    longest = max(longest, run)
  }

  longest
}

pub fn Frame.occupant(self, slot: Size) -> edit Occupant {
  match edit @cells[slot] {
    :object(occupant) => occupant
    else => panic("the collector named a slot that has no object")
  }
}

// The name of the object that a reference to this slot means.
pub fn Frame.name_at(self, slot: Size) -> Str {
  if @cells[slot] is :forwarding(name, _, _) { name } else { @occupant(slot).name }
}

pub fn Frame.enqueue(edit self, slot: Size) {
  @queue.push(slot)
  @occupant(slot).status = :queued
}

pub fn Frame.put(edit self, first: Size, take cell: Cell) { cover(edit @cells, first, cell) }

// Shows the outline of an object that this step has freed.
pub fn Frame.put_freed(edit self, first: Size, object: Object) {
  @put(first, :just_freed(object.name, object.size))
}

// The cells of `area_count` areas. The one at `area_start` has these slots, and any other is free.
pub fn cells_of(
  slots: [Object?],
  reachable: Set<Text>,
  area_start: Size = 0,
  area_count: Size = 1,
) -> List<Cell> {
  claim result.size == area_count * slots.size

  var cells = List.filled(area_count * slots.size, Cell.free)
  for slot, content in slots {
    object = content else continue
    cell = object_cell(object, offset(object.links, area_start), reachable)
    cover(edit cells, area_start + slot, cell)
  }

  cells
}

// `links` are the object's, as the frame numbers its slots.
pub fn object_cell(object: Object, take links: List<Size>, reachable: Set<Text>) -> Cell {
  :object(Occupant {
    name: object.name,
    size: object.size,
    links,
    is_reachable: reachable.has(object.name),
  })
}

// A collector numbers each area's slots from 0. This gives their numbers in a frame.
pub fn offset(slots: [Size], area_start: Size) -> List<Size> {
  slots.map(slot => area_start + slot)
}

fn cover(edit cells: [Cell], first: Size, take cell: Cell) {
  for later in first + 1..first + cell.size() { cells[later] = :continued(first) }
  cells[first] = cell
}
