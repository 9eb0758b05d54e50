import ./sketches { sketch }

fn play(method: TracingMethod, size: Size, source: Str) -> List<Frame> {
  var lane = TracingLane(method, size)
  sketches.last_frames(source, (action, number, reachable) => lane.play(action, number, reachable))
}

// x is garbage, and a and b are a ring that a root holds by b.
const ring_and_garbage = "new x a b\nlink a -> b -> a\ndrop x a"

test "a marking pass, frame by frame" {
  frames = play(:marking, 3, "{ring_and_garbage}\ncollect")
  expect frames.map(sketch) == [
    "x a>2 b>1 | [2] | []",
    "x a>2 b?>1 | [2] | [2]",
    "x a?>2 b+>1 | [2] | [1]",
    "x a+>2 b+>1 | [2] | []",
    "-x a+>2 b+>1 | [2] | []",
    ". a>2 b>1 | [2] | []",
  ]
  expect frames.filter_map(shown => shown.focus) == [2, 1, 0]
  expect frames[2].caption == "Take b from the queue, and follow its links: mark and queue a."
  expect frames[5].totals == Totals { freed: 1, moved: 0 }
}

test "a ring that's half swept has no arrow to a free slot" {
  frames = play(:marking, 2, "new a b\nlink a -> b -> a\ndrop a b\ncollect")
  expect sketch(frames[2]) == "-a b | [] | []"
}

test "a copying pass, frame by frame" {
  frames = play(:copying, 3, "{ring_and_garbage}\ncollect")
  expect frames.map(sketch) == [
    "x a>2 b>1 . . . | [2] | []",
    "x a>2 @3 b?>1 . . | [3] | [3]",
    "x @4 @3 b?>4 a?>2 . | [3] | [3, 4]",
    "x @4 @3 b+>4 a?>2 . | [3] | [4]",
    "x @4 @3 b+>4 a?>3 . | [3] | [4]",
    "x @4 @3 b+>4 a+>3 . | [3] | []",
    "-x . . b>4 a>3 . | [3] | []",
  ]
  expect frames.filter_map(shown => shown.focus) == [3, 3, 4, 4]
  expect frames[4].caption
    == "a links to b, which has moved already. The arrow follows its forwarding address to slot 3."
  expect frames[6].totals == Totals { freed: 1, moved: 2 }
  expect frames[6].area_titles == ["spare", "in use"]
}

test "a second copying pass moves everything back" {
  frames = play(:copying, 3, "{ring_and_garbage}\ncollect\ncollect")
  expect sketch(frames[1]) == "b?>4 . . @0 a>3 . | [0] | [0]"
  expect frames.last().map(sketch) == "b>1 a>0 . . . . | [0] | []"
}

test "a full memory starts a pass" {
  (method, expected) =
    each((Method.marking, "c takes slot 0."), (Method.copying, "c takes slot 5."))
  frames = play(method, 3, "{ring_and_garbage}\nnew c")
  expect frames[0].caption.starts_with("There's no slot for c, so a pass begins.")
  expect frames.last()?.caption == expected
}

test "a larger object moves whole, and its forwarding address keeps its old slots" {
  frames = play(:copying, 4, "new x:2 a:2\ndrop x\nnew b:2")
  expect frames.map(sketch) == [
    "x = a = . . . . | [2] | []",
    "x = @4 = a? = . . | [4] | [4]",
    "x = @4 = a+ = . . | [4] | []",
    "-x = . . a = . . | [4] | []",
    ". . . . a = b = | [4, 6] | []",
  ]
  expect frames.map(shown => shown.usage().used) == [4, 6, 6, 2, 4]
  expect frames.map(shown => shown.longest_free_run()) == [4, 2, 2, 2, 0]
  expect frames[0].caption.starts_with("There's no run of 2 free slots for b, so a pass begins.")
  expect frames[1].caption.contains("so a moves to slots 4 to 5 and joins the queue.")
  expect frames[4].caption == "b takes slots 6 to 7."
  expect frames[4].totals == Totals { freed: 1, moved: 1 }
}

test "one method may need a pass while the other doesn't" {
  source = "new a b:2 c:2\ndrop a\ncollect\ndrop c\nnew d:2"
  expect play(:marking, 6, source).size > 1
  expect play(:copying, 6, source).map(shown => "{shown.caption}") == ["d takes slots 10 to 11."]
}

test "marking blames fragmentation by what its pass has left" {
  frames = play(:marking, 6, "new a:2 b c:2 d\ndrop a c\nnew big:3")
  expect frames.map(shown => shown.longest_free_run()) == [0, 0, 0, 0, 2, 2, 2, 2]
  expect frames.last()?.caption
    == "Out of memory! Fragmentation has left no room for big: 3 slots needed, 4 free, longest free run 2. This method stops here."
}

test "a free takes one step, in the area that's in use, and leaves what the object led to" {
  (method, expected) =
    each((Method.marking, "-a = b | [] | []"), (Method.copying, ". . . -a = b | [] | []"))
  frames = play(method, 3, "new a:2 b\nlink a -> b\ndrop b\ncollect\nfree a")
  expect frames.map(sketch) == [expected]
  expect frames[0].caption == "a is freed by hand. The garbage stays until the next pass."
  expect frames[0].totals.freed == 1
}

test "garbage that linked to a freed object doesn't link to the next one in its slot" {
  frames = play(:marking, 2, "new a b\nlink a -> b\ndrop a\nfree b\nnew c")
  expect frames.map(sketch) == ["a c | [1] | []"]
}
