import ./memory { ObjectSize }
import ./samples { SmallSlot, layout, six_objects }

test "moves survivors breadth first, and forwards a second reference" {
  memory = six_objects([2], [(2, 4), (2, 0), (4, 2), (1, 3), (3, 1), (3, 0)])
  var steps = List<Step>()
  after = collect(memory, (step, _) => steps.push(step)).memory

  expected: List<Step> = [
    :started,
    :root(Redirect { from: 2, to: 0, is_first: true }),
    :link(Redirect { from: 4, to: 1, is_first: true }),
    :link(Redirect { from: 0, to: 2, is_first: true }),
    :scanned,
    :link(Redirect { from: 2, to: 0, is_first: false }),
    :scanned,
    :scanned,
  ]
  expect steps == expected
  expect layout(after.slots) == "cea...." and after.roots == [0]
  expect after.object(0).links == [1, 2] and after.object(1).links == [0]
}

test "packs larger survivors without gaps, in the same order" {
  memory = six_objects([2], [(2, 4), (2, 0), (4, 2)], [2, 1, 3, 2, 1, 1])
  after = collect(memory, (_, _) => {}).memory
  expect layout(memory.slots) == "aabcccddef." and layout(after.slots) == "ccceaa....."
  expect after.object(0).links == [3, 4] and after.object(3).links == [0]
}

fn names_at(memory: Memory, slots: [Size]) -> List<Text> {
  slots.map(slot => "{memory.object(slot).name}")
}

test "keeps just what a plain search reaches, with every reference leading to the same name" (
  roots: List<SmallSlot>,
  links: List<(SmallSlot, SmallSlot)>,
  sizes: [ObjectSize; 6],
) {
  before = six_objects(roots, links, sizes)
  after = collect(before, (_, _) => {}).memory
  expect samples.names(after) == samples.reachable_names(before)
  expect not layout(after.slots).trim_chars(".").has('.')
    and (roots.is_empty() or after.has_object(0))
  expect names_at(after, after.roots) == names_at(before, before.roots)

  for slot in after.slots {
    moved = slot else continue
    original = before.object(before.slot_of(moved.name) else panic("it came from nowhere"))
    expect moved.size == original.size
    expect names_at(after, moved.links) == names_at(before, original.links)
  }
}
