// The memory that the collectors manage, and what it means for an object to be reachable.

pub type ObjectSize = Int where 1 <= it <= 8

// A link is the address that it points at, so moving an object can break one.
pub data Object { name: Text, size: ObjectSize, links: List<Size> = [] }

// An object is kept at its address, which is the first of its slots. Its other slots hold none, so
// a slot that holds none isn't always free. The roots are the references that the program holds.
pub type Memory { pub readonly slots: List<Object?>, pub readonly roots: List<Size> }
  claim nothing_dangles(@slots, @roots)
  claim nothing_overlaps(@slots)

pub spec fn is_address(slots: [Object?], slot: Int) -> Bool {
  0 <= slot < slots.size and slots[slot] is not none
}

pub spec fn links_of(slots: [Object?], slot: Int) -> [Size] {
  if 0 <= slot < slots.size and slots[slot] is some(object) { object.links } else { [] }
}

// This is 0 where no object starts.
pub spec fn size_at(slots: [Object?], slot: Int) -> Int {
  if 0 <= slot < slots.size and slots[slot] is some(object) { object.size } else { 0 }
}

// Every root and every link points at an object's first slot.
pub spec fn nothing_dangles(slots: [Object?], roots: [Size]) -> Bool {
  (every root in roots { is_address(slots, root) }) and every slot in 0..slots.size {
    every target in links_of(slots, slot) { is_address(slots, target) }
  }
}

// Every object lies whole in the memory, and no other starts in any of its slots.
pub spec fn nothing_overlaps(slots: [Object?]) -> Bool {
  every address in 0..slots.size {
    address + size_at(slots, address) <= slots.size
      and every later in address + 1..address + size_at(slots, address) { slots[later] is none }
  }
}

// These slots are all in the memory, and no object has any of them.
pub spec fn is_free_run(slots: [Object?], start: Int, size: Int) -> Bool {
  0 <= start and start + size <= slots.size and every address in 0..start + size {
    slots[address] is none or address + size_at(slots, address) <= start
  }
}

pub fn Memory.new(size: Size) -> Memory {
  claim result.slots.size == size and result.roots.is_empty()
  claim every slot in result.slots { slot is none }

  Memory { slots: List.filled(size, none), roots: [] }
}

// Puts a memory together from what a collector has left.
pub fn Memory.of(take slots: List<Object?>, take roots: List<Size>) -> Memory {
  proved require nothing_dangles(slots, roots) and nothing_overlaps(slots)
  claim result.slots == old slots and result.roots == old roots

  Memory { slots, roots }
}

pub fn Memory.has_object(self, slot: Size) -> Bool {
  slot < @slots.size and @slots[slot] is not none
}

pub fn Memory.object(self, slot: Size) -> read Object {
  require @has_object(slot)

  @slots[slot] else never
}

pub fn Memory.slot_of(self, name: Str) -> Size? {
  @slots.find_where(slot => slot is some(object) and object.name == name)
}

// The start of the first free run that's long enough.
fn Memory.first_fit(self, size: ObjectSize) -> Size? {
  claim if result is some(start) { is_free_run(@slots, start, size) }
  claim every earlier in 0..(result else @slots.size) { not is_free_run(@slots, earlier, size) }

  var start: Size = 0
  for slot, content in @slots {
    invariant every address in 0..slot {
      @slots[address] is none or address + size_at(@slots, address) <= start
    }

    if content is some(object) {
      start = slot + object.size
    } else if slot + 1 - start >= size {
      return start
    }
  }

  none
}

pub fn Memory.has_room(self, size: ObjectSize) -> Bool {
  claim result == any start in 0..@slots.size { is_free_run(@slots, start, size) }

  @first_fit(size) is not none
}

// Puts a new object in the first free run that's long enough, with a root that points at it.
pub fn Memory.create(edit self, name: Str, size: ObjectSize) -> Size {
  require @has_room(size)
  claim is_free_run(old @slots, result, size)
  claim every earlier in 0..result { not is_free_run(old @slots, earlier, size) }
  claim @slots == (old @slots).with_item_at(result, Object { name, size })
  claim @roots == old @roots + [result]

  slot = @first_fit(size) else never
  @slots[slot] = Object { name, size }
  @roots.push(slot)
  slot
}

// What a program can do to its references.
pub type Change =
  | hold(Size)
  | drop(Size)
  | link(from: Size, to: Size)
  | unlink(from: Size, to: Size)

pub fn Memory.allows(self, change: Change) -> Bool {
  match change {
    :hold(slot) => @has_object(slot)
    :drop(slot) => @roots.has(slot)
    :link(from, to) => @has_object(from) and @has_object(to)
    :unlink(from, to) => @has_object(from) and @object(from).links.has(to)
  }
}

// What each change means. It adds or removes the one reference that it names, and no other.
pub spec fn roots_after(memory: Memory, change: Change) -> [Size] {
  match change {
    :hold(slot) => memory.roots + [slot]
    :drop(slot) => without_first(memory.roots, slot)
    :link(_, _) | :unlink(_, _) => memory.roots
  }
}

pub spec fn links_after(memory: Memory, change: Change, slot: Int) -> [Size] {
  links = links_of(memory.slots, slot)
  match change {
    :link(from, to) if from == slot => links + [to]
    :unlink(from, to) if from == slot => without_first(links, to)
    else => links
  }
}

pub spec fn without_first(references: [Size], target: Size) -> [Size] {
  if references.find(target) is some(at) { references.without(at) } else { references }
}

pub fn Memory.apply(edit self, change: Change) {
  require @allows(change)
  claim @roots == roots_after(old self, change)
  claim every slot in 0..@slots.size {
    links_of(@slots, slot) == links_after(old self, change, slot)
  }

  // Changing a reference frees nothing and moves nothing.
  claim @slots.size == old @slots.size
  claim every slot in 0..@slots.size {
    @slots[slot]?.name == (old @slots)[slot]?.name
      and size_at(@slots, slot) == size_at(old @slots, slot)
  }

  match change {
    :hold(slot) => @roots.push(slot)
    :drop(slot) => remove_one(edit @roots, slot)
    :link(from, to) => {
      edit object = @slots[from] else never
      object.links.push(to)
    }
    :unlink(from, to) => {
      edit object = @slots[from] else never
      remove_one(edit object.links, to)
    }
  }
}

fn remove_one(edit references: List<Size>, target: Size) {
  require references.has(target)

  _ = references.remove(references.find(target) else never)
}

pub fn Memory.after(self, change: Change) -> Memory {
  require @allows(change)

  // Counting's claims are stated with this function, so it has to mean what it says.
  claim result.roots == roots_after(self, change) and result.slots.size == @slots.size
  claim every slot in 0..@slots.size {
    result.slots[slot]?.name == @slots[slot]?.name
      and size_at(result.slots, slot) == size_at(@slots, slot)
      and links_of(result.slots, slot) == links_after(self, change, slot)
  }

  var changed = self
  changed.apply(change)
  changed
}

// Removes an object that nothing refers to, which frees all of its slots.
pub fn Memory.free(edit self, slot: Size) -> Object {
  require @has_object(slot)
  proved require not @roots.has(slot)
  proved require every from in 0..@slots.size { not links_of(@slots, from).has(slot) }
  claim @slots == (old @slots).with_item_at(slot, none) and @roots == old @roots
  claim (old @slots)[slot] == result

  @slots[slot].take() else never
}
