import ./samples { layout }

test "objects fill the slots in order, and each starts with a root" {
  var memory = Memory(2)
  expect memory.create("a", 1) == 0 and memory.has_room(1)
  expect memory.create("b", 1) == 1 and not memory.has_room(1)
  expect memory.roots == [0, 1]
  expect memory.slot_of("b") == 1 and memory.slot_of("c") is none
}

test "a new object goes in the first gap" {
  var memory =
    Memory.of([Object { name: "a", size: 1 }, none, Object { name: "c", size: 1 }, none], [])
  expect memory.create("b", 1) == 1
}

test "a new object takes the start of the first free run that's long enough" (
  steps: List<(ObjectSize, Bool)>,
  size: ObjectSize,
) {
  // Each step adds an object or a gap of that size.
  var slots = List<Object?>()
  for (length, is_gap) in steps {
    slots.push(if is_gap { none } else { Object { name: "a", size: length } })
    slots.grow_by(length - 1, none)
  }

  var memory = Memory.of(slots, [])
  start = layout(slots).find_bytes(".".repeat(size))
  expect memory.has_room(size) == (start is not none)
  if start is none { return }
  expect memory.create("b", size) == start
  expect layout(memory.slots).find_bytes("b".repeat(size)) == start
}

test "references are added and removed one at a time" {
  var memory = Memory(2)
  a = memory.create("a", 1)
  b = memory.create("b", 1)
  memory.apply(:link(a, b))
  memory.apply(:link(a, a))
  memory.apply(:drop(b))
  expect memory.object(a).links == [b, a] and memory.roots == [a]
  expect not memory.allows(:drop(b)) and not memory.allows(:unlink(b, a))

  memory.apply(:hold(b))
  memory.apply(:unlink(a, b))
  expect memory.object(a).links == [a] and memory.roots == [a, b]
}
