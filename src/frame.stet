// What one collector shows at one moment. A frame says what there is to see, but not how it looks.
import ./memory { Object, ObjectSize }

pub data Frame {
  cells: List<Cell>,  // What each slot shows. Slots are numbered on from one area to the next.
  roots: List<Size>,
  caption: Text,
  totals: Totals,
  area_titles: List<Text> = ["memory"],
  active_area: Size = 0,  // The area in use, or the fresh one during a copying pass.
  queue: List<Size> = [],
  focus: Size? = none,  // The slot that the collector is working on.
  warning: Text? = none,
  has_stopped: Bool = false,  // It ran out of memory, and plays no more of the script.
}

// What takes several slots is in the cell of its first. An object's or a forwarding address's other
// cells are `continued`, and a just-freed object's are `free`.
pub type Cell =
  | free
  | just_freed(name: Text, size: ObjectSize)
  | object(Occupant)
  | forwarding(name: Text, to: Size)
  | continued

pub data Occupant {
  name: Text,
  size: ObjectSize,
  links: List<Size>,
  is_reachable: Bool,
  status: Status = :idle,
  count: Int? = none,
}

pub type Status = idle | queued | kept | leaked

// How many objects have been freed, and how many moves made, since the script began.
pub data Totals { freed: Int = 0, moved: Int = 0 }

// These count slots. The garbage is a part of what's used, and what's leaked is a part of the
// garbage.
pub data Usage { used: Int, free: Int, garbage: Int, leaked: Int }

pub fn Frame.usage(self) -> Usage {
  claim result.used + result.free == @cells.size

  Usage {
    used: @cells.count(cell => cell is :object(_) | :forwarding(_, _) | :continued),
    free: @cells.count(cell => cell is :free | :just_freed(_, _)),
    garbage: @slots_where(occupant => not occupant.is_reachable),
    leaked: @slots_where(occupant => occupant.status is :leaked),
  }
}

fn Frame.slots_where(self, is_counted: fn(Occupant) -> Bool) -> Int {
  @cells.sum(cell => if cell is :object(occupant) and is_counted(occupant) {
    occupant.size
  } else {
    0
  })
}

// How many objects are unreachable, whatever their sizes.
pub fn Frame.garbage_count(self) -> Int {
  @cells.count(cell => cell is :object(occupant) and not occupant.is_reachable)
}

pub fn Frame.active_cells(self) -> [Cell] {
  area_size = @cells.size / @area_titles.size
  @cells[@active_area * area_size..(@active_area + 1) * area_size]
}

pub fn Frame.longest_free_run(self) -> Int {
  var longest = 0, run = 0
  for cell in @active_cells() {
    run = if cell is :free | :just_freed(_, _) { run + 1 } else { 0 }
    longest = max(longest, run)
  }

  longest
}

pub fn Frame.occupant(self, slot: Size) -> edit Occupant {
  match edit @cells[slot] {
    :object(occupant) => occupant
    else => panic("the collector named a slot that has no object")
  }
}

// The name of the object that a reference to this slot means.
pub fn Frame.name_at(self, slot: Size) -> Str {
  if @cells[slot] is :forwarding(name, _) { name } else { @occupant(slot).name }
}

// How many slots are covered by what starts at this slot.
pub fn Frame.size_at(self, slot: Size) -> ObjectSize {
  match @cells[slot] {
    :just_freed(_, size) => size
    :forwarding(_, to) => @occupant(to).size
    else => @occupant(slot).size
  }
}

pub fn Frame.enqueue(edit self, slot: Size) {
  @queue.push(slot)
  @occupant(slot).status = :queued
}

pub fn cells_of(slots: [Object?], reachable: Set<Text>) -> List<Cell> {
  claim result.size == slots.size

  var cells = List.filled(slots.size, Cell.free)
  for slot, content in slots {
    if content is some(object) { place(edit cells, slot, object, reachable) }
  }

  cells
}

pub fn place(edit cells: [Cell], first: Size, object: Object, reachable: Set<Text>) {
  cells[first] = :object(Occupant {
    name: object.name,
    size: object.size,
    links: object.links,
    is_reachable: reachable.has(object.name),
  })

  for later in first + 1..first + object.size { cells[later] = :continued }
}
