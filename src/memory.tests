test "objects fill the slots in order, and each starts with a root" {
  var memory = Memory(2)
  expect memory.create("a") == 0 and not memory.is_full()
  expect memory.create("b") == 1 and memory.is_full()
  expect memory.roots == [0, 1]
  expect memory.slot_of("b") == 1 and memory.slot_of("c") is none
}

test "a new object goes in the first gap" {
  var memory = Memory.of([Object { name: "a" }, none, Object { name: "c" }, none], [])
  expect memory.create("b") == 1
}

test "references are added and removed one at a time" {
  var memory = Memory(2)
  a = memory.create("a")
  b = memory.create("b")
  memory.apply(:link(a, b))
  memory.apply(:link(a, a))
  memory.apply(:drop(b))
  expect memory.object(a).links == [b, a] and memory.roots == [a]
  expect not memory.allows(:drop(b)) and not memory.allows(:unlink(b, a))

  memory.apply(:hold(b))
  memory.apply(:unlink(a, b))
  expect memory.object(a).links == [a] and memory.roots == [a, b]
}
