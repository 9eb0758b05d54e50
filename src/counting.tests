import ./samples { layout }

// Three objects, a, b and c, of which the program holds only a.
fn three_objects(links: [(Size, Size)]) -> Counted {
  var counted = Counted(4)
  for name in "a b c".words() { _ = counted.create(name, 1) }
  for (from, to) in links {
    counted.apply(:link(from, to), (_, _) => {})
  }

  for slot in 1..3 {
    counted.apply(:drop(slot), (_, _) => {})
  }

  counted
}

test "dropping the top of a tree frees it all, through the queue" {
  var counted = three_objects([(0, 2), (0, 1)])
  var seen = List<Text>()
  counted.apply(
    :drop(0),
    (_, cascade) => seen.push("{layout(cascade.memory.slots)} {cascade.queue}"),
  )
  expect seen == ["abc. [0]", ".bc. [2, 1]", ".b.. [1]", ".... []"]
}

test "an object with two references outlives the first" {
  var counted = three_objects([(0, 1), (0, 2), (1, 2)])
  expect counted.counts == [1, 1, 2, 0]
  counted.apply(:unlink(0, 1), (_, _) => {})
  expect layout(counted.memory.slots) == "a.c." and counted.counts == [1, 0, 1, 0]
}

test "an abandoned ring is kept" {
  var counted = three_objects([(0, 1), (1, 2), (2, 1)])
  counted.apply(:drop(0), (_, _) => {})
  expect layout(counted.memory.slots) == ".bc." and counted.counts == [0, 1, 1, 0]
}

test "an object that links to itself is kept, with what it holds" {
  var counted = three_objects([(0, 0), (0, 2)])
  counted.apply(:drop(0), (_, _) => {})
  expect layout(counted.memory.slots) == "a.c."
}

test "a larger object's slots are all freed in one step" {
  var counted = Counted(4), seen = List<Text>()
  expect counted.create("a", 3) == 0 and counted.create("b", 1) == 3
  counted.apply(:drop(0), (_, cascade) => seen.push(layout(cascade.memory.slots)))
  expect seen == ["aaab", "...b"]
  expect counted.create("c", 3) == 0 and counted.counts == [1, 0, 0, 1]
}

test "an object that's freed by hand goes at once, and what only it held follows" {
  var counted = three_objects([(0, 2), (0, 1), (2, 1)])
  var seen = List<Text>()
  counted.free_by_hand(
    0,
    (_, cascade) => seen.push("{layout(cascade.memory.slots)} {cascade.counts} {cascade.queue}"),
  )
  expect seen == [".bc. [0, 1, 0, 0] [2]", ".b.. [0, 0, 0, 0] [1]", ".... [0, 0, 0, 0] []"]
}

test "each step says what it changed, or what it freed and why" {
  var counted = three_objects([(0, 1)]), steps = List<Step>()
  counted.apply(:link(1, 0), (step, _) => steps.push(step))
  (a, b) = (copy counted.memory.object(0), copy counted.memory.object(1))
  counted.free_by_hand(0, (step, _) => steps.push(step))
  expect steps == [
    :changed(:link(1, 0)),
    :freed(0, a, :by_hand),
    :freed(1, Object { ..b, links: [] }, :unreferenced),
  ]
}

test "freeing by hand breaks the object's own ring, but not a ring that it leads to" {
  var counted = three_objects([(0, 0), (0, 1), (1, 0), (1, 2), (2, 2), (2, 0)])
  counted.free_by_hand(0, (_, _) => {})
  expect layout(counted.memory.slots) == "..c." and counted.counts == [0, 0, 1, 0]
  expect counted.create("d", 1) == 0 and counted.counts == [1, 0, 1, 0]
}
