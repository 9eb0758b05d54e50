import ./samples { layout, six_objects }

test "an object's slots and its root go, and what it led to stays where it is" {
  freed = free(six_objects([0, 2], [(0, 1), (2, 1)], [3, 1, 2, 1, 1, 1]), 0)
  expect layout(freed.slots) == "...bccdef."
  expect freed.roots == [4] and freed.object(4).links == [3]
}

test "an object needs a root" {
  memory = six_objects([0], [(0, 1)])
  expect can_free(memory, 0)
  expect not can_free(memory, each(1, 2, 6, 7))
}

test "an object that another root leads to can't be freed" {
  expect not can_free(six_objects([0, 1], [(0, 1)]), 1)
  expect not can_free(six_objects([0, 2], [(0, 1), (1, 2)]), 2)
  expect not can_free(six_objects([0, 1], [(0, 1), (1, 0)]), 0)
}

test "links from garbage, from the object itself and from its own ring go with it" {
  freed = free(six_objects([0], [(0, 0), (0, 1), (1, 0), (2, 3), (2, 0), (2, 1)]), 0)
  expect layout(freed.slots) == ".bcdef."
  expect freed.object(1).links.is_empty() and freed.object(2).links == [3, 1]
}
