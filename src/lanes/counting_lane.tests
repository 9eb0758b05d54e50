import ./sketches { sketch }

fn play(size: Size, source: Str) -> List<Frame> {
  var lane = CountingLane(size)
  sketches.last_frames(source, (action, number, reachable) => lane.play(action, number, reachable))
}

test "a cascade is shown one object at a time" {
  frames = play(2, "new a b\nlink a -> b\ndrop b a")
  expect frames.map(sketch) == ["a?>1 b | [] | [0]", "-a b? | [] | [1]", ". -b | [] | []"]
  expect frames.map(shown => shown.totals.freed) == [0, 1, 2]
  expect frames[0].occupant(0).count == 0 and frames[0].occupant(1).count == 1
  expect frames[0].caption == "The root that held a is dropped, so a's count falls to 0."
  expect frames[1].caption
    == "Nothing refers to a, so it's freed. That takes a reference away from b."
  expect frames.all(shown => shown.warning is none)
}

test "objects join the queue in the order of the links that held them" {
  frames = play(3, "new a b c\nlink a -> c\nlink a -> b\ndrop c b a")
  expect sketch(frames[1]) == "-a b? c? | [] | [2, 1]"
  expect frames[1].caption.ends_with("That takes a reference away from c and b.")
}

test "a ring is pointed out once it's abandoned, and not before" {
  ring = "new a b c\nlink a -> b -> a -> c\ndrop b c"
  expect play(3, ring)[0].warning is none

  frames = play(3, "{ring} a")
  expect frames.map(sketch) == ["a!>1>2 b!>0 c! | [] | []"]
  expect frames[0].warning
    == "Abandoned ring: a and b. A ring's own links keep its counts above 0, so counting alone can't free it. That also traps c."
}

test "every ring is named" {
  frames = play(4, "new a b c d\nlink a -> b -> c -> a\nlink d -> d\ndrop d c b a")
  expect frames[0].warning is some(warning)
    and warning.starts_with("Abandoned rings: a, b and c; d, which links to itself. ")
}

test "the run stops when rings have filled the memory" {
  filled = "new a b\nlink a -> b -> a\ndrop a b\nnew c"
  expect play(2, filled)[0].caption.starts_with("Out of memory! Garbage has left no slot for c")
  expect play(2, filled).map(shown => shown.stopped_at else 0) == [4]
}

test "a larger object is placed and freed whole" {
  expect play(4, "new a big:3")[0].caption
    == "big takes slots 1 to 3. Its root gives it a count of 1."
  expect play(4, "new a big:3\ndrop big").map(sketch)
    == ["a big? = = | [0] | [1]", "a -big = = | [0] | []"]
}

test "garbage is blamed when there are too few free slots" {
  expect play(4, "new a:2\nlink a -> a\ndrop a\nnew b:3")[0].caption
    == "Out of memory! Garbage has left no room for the 3 slots of b, so this run stops here."
}

test "fragmentation is blamed when there are just enough, even beside garbage" {
  expect play(5, "new a:2 b:2\nlink b -> b\ndrop a b\nnew c:3")[0].caption
    == "Out of memory! Fragmentation has left no room for c: 3 slots needed, 3 free, longest free run 2. This method stops here."
}

test "an object that's freed by hand goes in one step, and what only it held in the next" {
  frames = play(3, "new a b:2\nlink a -> a -> b -> a\ndrop b\nfree a")
  expect frames.map(sketch) == ["-a b? = | [] | [1]", ". -b = | [] | []"]
  expect frames.map(shown => shown.totals.freed) == [1, 2]
  expect frames.map(shown => "{shown.caption}") == [
    "a is freed by hand. That takes a reference away from b.",
    "Nothing refers to b, so it's freed.",
  ]
}

test "a ring that a free abandons is pointed out in that step" {
  frames = play(2, "new a b\nlink a -> b -> b\ndrop b\nfree a")
  expect frames.map(sketch) == ["-a b!>1 | [] | []"]
  expect frames[0].warning is some(warning) and warning.starts_with("Abandoned ring: b, ")
}
