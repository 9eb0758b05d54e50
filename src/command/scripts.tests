// Which scripts the command plays, and how it refuses the others.
import tasks
import server/scenarios { CommandResult, read_file, run_command, write_file }
import ../main { refusal, ring, with_tool }
import ../picture/played { Played }
import ../picture/viewer { Viewer }

test "a mistake in the script names its line, and leaves the old picture" with scenarios {
  with_tool(() => {
    expect run_command("-o old.svg", input: "new a\ndrop b")
      == refusal(1, "line 2: there's no object called b")
    expect read_file("old.svg") == "old"
  })
}

test "a memory of over 1000 slots is refused, and nothing is written" with scenarios {
  with_tool(() => {
    message = "expected a number of slots from 1 to 1000, as in: memory 8"
    expect run_command("-o over.svg", input: "new a\nmemory 1001\n")
      == refusal(1, "line 2: {message}")
    expect run_command("-o slip.svg", input: "memory 99999999999\nnew a\n")
      == refusal(1, "line 1: {message}")
    expect read_file("over.svg") is none and read_file("slip.svg") is none
  })
}

test "a memory of 1000 slots is drawn" with scenarios {
  with_tool(() => {
    expect run_command("--step 2 -o most.svg", input: "memory 1000\nnew a\n") == CommandResult {}
    shapes = Viewer(read_file("most.svg") else "").without_animation()
    expect shapes.filter(shape => shape.is_a("text", "figures")).map(shape => "{shape.text}") == [
      "1 used + 999 free = 1,000 slots",
      "1 used + 999 free = 1,000 slots",
      "1 used + 1999 free = 2,000 slots",
    ]
  })
}

test "an object that can't fit, or whose size is over 8, is refused" with scenarios {
  with_tool(() => {
    expect run_command("--map", input: "memory 6\nnew a:2 b:2\nlink a -> b\ndrop b\nnew c:3\n")
      == refusal(
        1,
        "line 5: there's no room for c, since it needs 3 slots, and reachable objects leave only 2 of the memory's 6 slots",
      )
    expect run_command("--map", input: "memory 20\nnew a:8\nnew b:9\n")
      == refusal(1, "line 3: expected a name and a size from 1 to 8 in 'b:9', as in: new big:3")
  })
}

test "a chain is cut from left to right, so its far link may have to go first" with scenarios {
  with_tool(() => {
    chain = "new a b c\nlink a -> b -> c\ndrop b c\n"
    expect run_command("", input: chain + "unlink a -> b -> c\n")
      == refusal(1, "line 4: b is unreachable by now, so the program can't use it")
    expect run_command("", input: chain + "unlink b -> c\nunlink a -> b\n").exit_code == 0
    expect run_command("", input: chain + "hold b\nunlink a -> b -> c\n").exit_code == 0
  })
}

test "a second free, an unknown name and an object that's still in use are refused" with scenarios {
  with_tool(() => {
    expect run_command("--map", input: "new a b\nfree a\nfree b a\n")
      == refusal(1, "line 3: a is unreachable by now, so the program can't use it")
    expect run_command("--map", input: "new a\nfree ghost\n")
      == refusal(1, "line 2: there's no object called ghost")
    expect run_command("--map", input: "new a b\nlink a -> b\nfree b\n")
      == refusal(1, "line 3: b is still reachable by a link from a, so it can't be freed")
  })
}

test "objects are freed from left to right, so one that a later name leads to is refused"
    with scenarios {
  with_tool(() => {
    expect run_command("--map", input: "new a b\nlink a -> b\nfree b a\n")
      == refusal(1, "line 3: b is still reachable by a link from a, so it can't be freed")
  })
}

test "a lone CR ends a line, even among other line endings" with scenarios {
  with_tool(() => {
    write_file("pair.gc", "# A pair\rnew a b\rlink a -> b\r")
    expect run_command("pair.gc --step 6") == refusal(2, "--step is past the last step, which is 5")
    expect run_command("pair.gc") == run_command("", input: "# A pair\nnew a b\nlink a -> b\n")
    expect run_command("", input: "new a\r\nnew b\rnew c\n\rdrop z\r")
      == refusal(1, "line 5: there's no object called z")
  })
}

pub table Ending | text: Str {
  lf             | "\n"
  cr_lf          | "\r\n"
  cr             | "\r"
}

// An @ in a line stands for the line's index, so that each `new` has a name of its own.
table SampleLine | text: Str {
  blank          | ""
  comment        | "# A comment"
  create         | "new o@  # an object"
  say            | "say Look at C#"
  title          | "title A title"
  collect        | "collect"
  maybe_refused  | "drop o0"
}

type EndedLines = List<(SampleLine, Ending)> where it.size <= 12

fn picture_or_refusal(source: Str) -> Text {
  Played(source).svg() catch e { "line {e.line_number}: {e.message}" }
}

test "a script gives the same picture or refusal, whichever line endings it has" (
  lines: EndedLines,
  last_line: SampleLine,
) {
  var mixed = "", plain = ""
  for index, (line, ending) in lines {
    text = line.text.replace("@", "{index}")
    mixed += text

    // A CR and then an LF would be one ending, so a blank line between them needs a space.
    if mixed.ends_with("\r") and ending is :lf { mixed += " " }
    mixed += ending.text
    plain += "{text}\n"
  }

  expect picture_or_refusal(mixed + last_line.text) == picture_or_refusal(plain + last_line.text)
}

test "a damaged script is drawn or refused" (position: u16, new_byte: u8?) {
  var input = copy ring.bytes
  index = Int(position) % input.size
  if new_byte is some(byte) { input[index] = byte } else { input.truncate(index) }
  _ = tasks.isolated(limits: tasks.Limits { cpu: :total(5s), memory: 1 << 28 }, () => {
    picture_or_refusal(input.utf8_lossy()).size
  })
}
