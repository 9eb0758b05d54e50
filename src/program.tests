// Returns the reachable names at the script's end, or why it was refused.
fn outcome(source: Str) -> Text {
  parsed = script.parse(source)
  var program = Program(parsed.memory_size)
  for action in parsed.lines.flat_map(line => line.actions) {
    program.apply(action) catch e { return e.message }
  }

  program.reachable().keys().sorted().join(" ")
}

test "an object is reachable while a root leads to it" {
  expect outcome("new a b c\nlink a -> b\ndrop b c") == "a b"
  expect outcome("new a b\nlink a -> b -> a\ndrop a b") == ""
  expect outcome("new a b\nlink a -> b\ndrop b\nhold b\ndrop a") == "b"
  expect outcome("new a b\nlink a -> b\ndrop b\nunlink a -> b") == "a"
}

test "garbage can't be touched" {
  line = each("hold b", "drop b", "free b", "link a -> b", "link b -> a", "unlink b -> a")
  expect outcome("new a b\ndrop b\n{line}")
    == "b is unreachable by now, so the program can't use it"
}

test "a slip in the script is refused" {
  expect outcome("new a\nlink a -> b") == "there's no object called b"
  expect outcome("new a\ndrop a\nnew a") == "the name a has been used already"
  expect outcome("new a\nhold a") == "a root holds a already"
  expect outcome("new a b\nlink a -> b\ndrop b b") == "no root holds b"
  expect outcome("new a\nlink a -> a -> a") == "a links to a already"
  expect outcome("new a b\nunlink a -> b") == "a has no link to b"
}

test "only reachable objects count against the memory's size" {
  expect outcome("memory 2\nnew a b\ndrop a\nnew c") == "b c"
  expect outcome("memory 2\nnew a b c")
    == "there's no room for c, since reachable objects fill the memory's 2 slots"
}

test "sizes count against the memory, and a refusal gives a true reason" {
  expect outcome("memory 6\nnew a:2 b:2 c:2") == "a b c"
  expect outcome("memory 6\nnew a:2 b:2\ndrop b\nnew c:4") == "a c"
  expect outcome("memory 6\nnew a:2 b:2\nlink a -> b\ndrop b\nnew c:3")
    == "there's no room for c, since it needs 3 slots, and reachable objects leave only 2 of the memory's 6 slots"
  expect outcome("memory 3\nnew a:3 b:2")
    == "there's no room for b, since reachable objects fill the memory's 3 slots"
  expect outcome("memory 1\nnew a:2")
    == "there's no room for a, since it needs 2 slots, and the memory has only 1 slot"
}

test "free refuses what drop would, in the same words" {
  command = each("drop", "free")
  expect outcome("new a\n{command} ghost") == "there's no object called ghost"
  expect outcome("new a b\nlink a -> b\ndrop b\n{command} b") == "no root holds b"
  expect outcome("new a\n{command} a a") == "a is unreachable by now, so the program can't use it"
}

test "a freed object's slots can be used again, but not its name" {
  expect outcome("memory 2\nnew a:2\nfree a\nnew b:2") == "b"
  expect outcome("new a\nfree a\nnew a") == "the name a has been used already"
}

test "an object that another root leads to can't be freed" {
  refusal = "c is still reachable by a link from b, so it can't be freed"
  expect outcome("new b c\nlink b -> c\nfree c b") == refusal
  expect outcome("new b c\nlink b -> c -> b\nfree c b") == refusal
  expect outcome("new c d a b\nlink c -> c -> d -> c\nlink a -> b -> c\ndrop b d\nfree c")
    == refusal
  expect outcome("new b c\nlink b -> c\nfree b c") == ""
}

test "a link from garbage, from the object itself or from its own ring doesn't stop a free" {
  expect outcome("new a b\nlink a -> b\ndrop a\nfree b") == ""
  expect outcome("new a\nlink a -> a\nfree a") == ""
  expect outcome("new a b c\nlink a -> b -> a -> c\ndrop b\nfree a") == "c"
}
