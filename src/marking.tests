import ./samples { SmallSlot, layout, six_objects }

test "marks breadth first, and then sweeps in the order of the slots" {
  memory = six_objects([2], [(2, 4), (2, 0), (4, 2), (1, 3), (3, 1), (3, 0)])
  var steps = List<(Step, List<Size>)>()
  after = collect(memory, (step, pass) => steps.push((step, pass.queue)))

  expected: List<(Step, List<Size>)> = [
    (:started, []),
    (:marked_roots, [2]),
    (:scanned(2, 2), [4, 0]),
    (:scanned(4, 0), [0]),
    (:scanned(0, 0), []),
    (:swept(1), []),
    (:swept(3), []),
    (:swept(5), []),
  ]
  expect steps == expected
  expect layout(after.slots) == "a.c.e.."
}

test "keeps just what a plain search reaches" (
  roots: List<SmallSlot>,
  links: List<(SmallSlot, SmallSlot)>,
) {
  memory = six_objects(roots, links)
  expect samples.names(collect(memory, (_, _) => {})) == samples.reachable_names(memory)
}
