import ./memory { ObjectSize }
import ./samples { SmallSlot, layout, six_objects }

test "marks breadth first, and then sweeps in the order of the slots" {
  memory = six_objects([2], [(2, 4), (2, 0), (4, 2), (1, 3), (3, 1), (3, 0)])
  var steps = List<(Step, List<Size>)>()
  after = collect(memory, (step, pass) => steps.push((step, pass.queue)))

  expected: List<(Step, List<Size>)> = [
    (:started, []),
    (:marked_roots, [2]),
    (:scanned(2, 2), [4, 0]),
    (:scanned(4, 0), [0]),
    (:scanned(0, 0), []),
    (:swept(1), []),
    (:swept(3), []),
    (:swept(5), []),
  ]
  expect steps == expected
  expect layout(after.slots) == "a.c.e.."
}

test "sweeps all of a larger object's slots in one step" {
  var seen = List<Text>()
  _ = collect(six_objects([1, 3, 4, 5], [], [2, 1, 3, 2, 1, 1]), (step, pass) => {
    if step is :swept(_) { seen.push(layout(pass.slots)) }
  })

  expect seen == ["..bcccddef.", "..b...ddef."]
}

test "keeps just what a plain search reaches" (
  roots: List<SmallSlot>,
  links: List<(SmallSlot, SmallSlot)>,
  sizes: [ObjectSize; 6],
) {
  memory = six_objects(roots, links, sizes)
  expect samples.names(collect(memory, (_, _) => {})) == samples.reachable_names(memory)
}
