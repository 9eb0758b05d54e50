// What --map prints, and the memory that it needs.
import server/scenarios { CommandResult, read_file, run_command }
import ../main { refusal, with_tool, with_tool_in_small_memory }

fn expect_map(source: Str, rows: [Str]) {
  with_tool(() => {
    expect run_command("--map", input: source) == CommandResult { stdout: rows.join("\n") + "\n" }
  })
}

test "--map obeys -o, and can't be used with --step" with scenarios {
  with_tool(() => {
    expect run_command("ring.gc --map -o key.txt") == CommandResult {}
    expect read_file("key.txt") == "counting: . . .\nmarking: . . .\ncopying: . . .\n"
    expect run_command("ring.gc --map -o ring.gc") == refusal(2, "--out would overwrite the script")

    both = run_command("ring.gc --map --step 1 -o old.svg")
    expect both.exit_code == 2 and both.stderr.contains("--map can't be used with --step")
    expect both.stdout == "" and read_file("old.svg") == "old"

    piped = run_command("--map --step 1", input: "new a\n")
    expect piped.exit_code == 2 and piped.stdout == "" and piped.stderr == both.stderr
  })
}

test "--map of the first example in README.md" with scenarios {
  source = """
    title A ring
    memory 4
    new a b c
    link a -> b -> a
    say Now the program forgets a and b.
    drop a b    # counting keeps them
    collect     # the other two don't
    """
  expect_map(source, ["counting: a b c .", "marking: . . c .", "copying: c . . ."])
}

test "--map of an empty script has its one free slot" with scenarios {
  expect_map("", ["counting: .", "marking: .", "copying: ."])
}

test "--map has whole names, and a dot for what was only just freed" with scenarios {
  name = "a_name_too_long_for_any_box"
  expect_map("new a:2 {name}\ndrop a", [
    "counting: . . {name}",
    "marking: a a {name}",
    "copying: a a {name}",
  ])
}

test "--map of a script with a byte-order mark, two spellings of a name and leading zeros"
    with scenarios {
  expect_map("\u{feff}new cafe\u{301}:02 b#two\nsay C# too\ndrop caf\u{e9}\nmemory 004\n", [
    "counting: . . b .",
    "marking: caf\u{e9} caf\u{e9} b .",
    "copying: caf\u{e9} caf\u{e9} b .",
  ])
}

test "the map and the error messages add nothing to a right-to-left name" with scenarios {
  names = "\u{5d0} \u{633}1"
  with_tool(() => {
    expect run_command("--map", input: "new {names}").stdout
      == "counting: {names}\nmarking: {names}\ncopying: {names}\n"
    expect run_command("", input: "new {names}\nunlink \u{5d0} -> \u{633}1")
      == refusal(1, "line 2: \u{5d0} has no link to \u{633}1")
  })
}

test "--map: with no memory line, there are slots for all the sizes" with scenarios {
  expect_map(
    "new p:2 leaf:3 q mid top:2\nlink p -> q -> p\nlink top -> mid -> leaf -> top\ndrop p q leaf mid\ncollect\n",
    [
      "counting: p p leaf leaf leaf q mid top top",
      "marking: . . leaf leaf leaf . mid top top",
      "copying: top top mid leaf leaf leaf . . .",
    ],
  )
}

test "--map: each object takes the first run that fits" with scenarios {
  expect_map("memory 10\nnew a b c:2 d:2 e:1\ndrop a c d\ncollect\nnew g:3 h i:2\n", [
    "counting: h b g g g . e i i .",
    "marking: h b g g g . e i i .",
    "copying: b e g g g h i i . .",
  ])
}

test "--map: an object that's held again outlives the one that led to it" with scenarios {
  expect_map("new a b c\nlink a -> b -> c\ndrop b c\nhold c\nunlink a -> b\ncollect\n", [
    "counting: a . c",
    "marking: a . c",
    "copying: a c .",
  ])
}

test "--map: marking collects while copying has no need to" with scenarios {
  expect_map("memory 6\nnew a b:2 c:2\ndrop a\ncollect\ndrop c\nnew d:2\n", [
    "counting: . b b d d .",
    "marking: . b b d d .",
    "copying: b b c c d d",
  ])
}

test "--map: counting and marking stop among holes, and copying goes on" with scenarios {
  expect_map("memory 6\nnew a:2 b c:2 d\ndrop a c\nnew big:3\ndrop b\ncollect\n", [
    "counting: . . b . . d (out of memory at line 4)",
    "marking: . . b . . d (out of memory at line 4)",
    "copying: d big big big . .",
  ])
}

test "--map: only marking runs out of memory" with scenarios {
  expect_map("memory 5\nnew a:2\ndrop a\nnew b\nnew c:3\nlink c -> b\ndrop b\n", [
    "counting: b c c c .",
    "marking: . . b . . (out of memory at line 5)",
    "copying: b c c c .",
  ])
}

test "--map: new objects take the slots that were freed by hand" with scenarios {
  expect_map("memory 6\nnew a:2 b c:2\nfree a\nnew d e f\nfree c\n", [
    "counting: d e b . . f",
    "marking: d e b . . f",
    "copying: d e b . . f",
  ])
}

test "--map: freeing a list's head leaks the rest, except under counting" with scenarios {
  expect_map("new head mid:2 tail\nlink head -> mid -> tail\ndrop mid tail\nfree head\n", [
    "counting: . . . .",
    "marking: . mid mid tail",
    "copying: . mid mid tail",
  ])
}

test "--map: a shared object outlives the first free, and a pass" with scenarios {
  expect_map(
    "memory 5\nnew a b c:2\nlink a -> c\nlink b -> c\ndrop c\nfree a\ncollect\nnew d\nfree b\n",
    ["counting: d . . . .", "marking: d . c c .", "copying: . c c d ."],
  )
}

test "--map: a free breaks a ring that garbage links to" with scenarios {
  expect_map("memory 4\nnew a b g\nlink a -> b -> a\nlink g -> g -> a\ndrop b g\nfree a\nnew c\n", [
    "counting: c . g .", "marking: c b g .", "copying: c b g .",
  ])
}

test "--map: counting stops partway through a line, and keeps what a later free frees"
    with scenarios {
  expect_map("memory 3\nnew a b\nlink a -> b -> a\ndrop a b\nnew c d\nfree c\n", [
    "counting: a b c (out of memory at line 5)",
    "marking: d . .",
    "copying: . d .",
  ])
}

test "--map: a free leaves a stopped method as it is" with scenarios {
  expect_map("memory 6\nnew a:2 b c:2 d\nfree a c\nnew big:3\nfree b\n", [
    "counting: . . b . . d (out of memory at line 4)",
    "marking: . . b . . d (out of memory at line 4)",
    "copying: . d big big big .",
  ])
}

fn numbered_names(count: Int) -> Text { List.filled_by(count, at => "o{at}").join(" ") }

test "a map of ten passes fits in the memory that one does" with scenarios {
  names = numbered_names(40)
  source = "memory 40\nnew {names}\n" + "collect\n".repeat(each(1, 10))
  with_tool_in_small_memory(() => {
    expect run_command("--map", input: source)
      == CommandResult { stdout: "counting: {names}\nmarking: {names}\ncopying: {names}\n" }
  })
}

// Each leaves the same objects reachable. An @ stands for the round's number.
table Round   | lines: Str {
  collect     | "collect\n"
  fill_memory | "new big@:8\ndrop big@\n"
  cascade     | "new a@ b@ c@\nlink a@ -> b@ -> c@\ndrop c@ b@ a@\n"
  leak        | "new ring@\nlink ring@ -> ring@\ndrop ring@\n"
  by_hand     | "new a@:2 b@\nfree b@ a@\n"
  relink      | "link o0 -> o1 -> o2\nunlink o0 -> o1 -> o2\n"
  speak       | "say One.\nsay Two.\nsay Three.\n"
}

type Rounds = List<Round> where 1 <= it.size <= 4

test "a map of any long exercise fits in the memory that one pass does" (rounds: Rounds)
    with scenarios {
  var source = "memory 40\nnew {numbered_names(32)}\n"
  for at in 0..60 {
    source += rounds[at % rounds.size].lines.replace("@", "{at}")
  }

  with_tool_in_small_memory(() => {
    printed = run_command("--map", input: source)
    expect printed.exit_code == 0 and printed.stdout.count(" o31") == 3
  })
}

test "--map of ten passes over 300 objects" with scenarios {
  names = numbered_names(298) + " \u{5d0} \u{5d1}"
  rest = names.trim_prefix("o0 o1 o2 ")
  expect_map("memory 300\nnew {names}\ndrop o0 o2\n" + "collect\n".repeat(10), [
    "counting: . o1 . {rest}",
    "marking: . o1 . {rest}",
    "copying: o1 {rest} . .",
  ])
}
