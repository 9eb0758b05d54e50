// These tests run the real main on a simulated machine.
import tasks
import server/scenarios {
  CommandResult, check_all_or_nothing, read_file, read_file_bytes, run_command, write_file,
}
import ./picture/audience
import ./picture/played { Played }
import ./picture/viewer { Viewer }

pub const ring = "title A ring\nmemory 3\nnew a b # two\nlink a -> b -> a\nsay Look.\ndrop a\nhold a\nunlink a -> b\ndrop a b\ncollect\n"

pub fn with_tool(scene: fn()) {
  scenarios.run(main, autostart: false, files: [("ring.gc", ring), ("old.svg", "old")], scene)
}

pub fn with_tool_in_small_memory(scene: fn()) {
  scenarios.run(main_in_small_memory, autostart: false, scene)
}

// The real main, with about the memory that all the steps of one pass over 40 objects take.
fn main_in_small_memory() -> u8 {
  tasks.isolated(limits: tasks.Limits { memory: 4000 << 10 }, () => main()) catch _ { 102 }
}

pub fn refusal(exit_code: u8, message: Str) -> CommandResult {
  CommandResult { exit_code, stderr: "collectors: {message}\n" }
}

test "the picture is the same from a file or a pipe, printed or saved" with scenarios {
  with_tool(() => {
    printed = run_command("ring.gc")
    expect printed.exit_code == 0 and printed.stderr == ""
    expect printed.stdout.starts_with("<svg ") and printed.stdout.ends_with("</svg>\n")
    expect run_command("", input: ring) == printed
    expect run_command("ring.gc -o old.svg") == CommandResult {}
    expect read_file("old.svg") == printed.stdout
  })
}

test "a mistake in the script names its line, and leaves the old picture" with scenarios {
  with_tool(() => {
    expect run_command("-o old.svg", input: "new a\ndrop b")
      == refusal(1, "line 2: there's no object called b")
    expect read_file("old.svg") == "old"
  })
}

test "a lone CR ends a line, even among other line endings" with scenarios {
  with_tool(() => {
    write_file("pair.gc", "# A pair\rnew a b\rlink a -> b\r")
    expect run_command("pair.gc --step 6") == refusal(2, "--step is past the last step, which is 5")
    expect run_command("pair.gc") == run_command("", input: "# A pair\nnew a b\nlink a -> b\n")
    expect run_command("", input: "new a\r\nnew b\rnew c\n\rdrop z\r")
      == refusal(1, "line 5: there's no object called z")
  })
}

pub table Ending | text: Str {
  lf             | "\n"
  cr_lf          | "\r\n"
  cr             | "\r"
}

// An @ in a line stands for the line's index, so that each `new` has a name of its own.
table SampleLine | text: Str {
  blank          | ""
  comment        | "# A comment"
  create         | "new o@  # an object"
  say            | "say Look at C#"
  title          | "title A title"
  collect        | "collect"
  maybe_refused  | "drop o0"
}

type EndedLines = List<(SampleLine, Ending)> where it.size <= 12

fn picture_or_refusal(source: Str) -> Text {
  Played(source).svg() catch e { "line {e.line_number}: {e.message}" }
}

test "a script gives the same picture or refusal, whichever line endings it has" (
  lines: EndedLines,
  last_line: SampleLine,
) {
  var mixed = "", plain = ""
  for index, (line, ending) in lines {
    text = line.text.replace("@", "{index}")
    mixed += text

    // A CR and then an LF would be one ending, so a blank line between them needs a space.
    if mixed.ends_with("\r") and ending is :lf { mixed += " " }
    mixed += ending.text
    plain += "{text}\n"
  }

  expect picture_or_refusal(mixed + last_line.text) == picture_or_refusal(plain + last_line.text)
}

test "a memory of over 1000 slots is refused, and nothing is written" with scenarios {
  with_tool(() => {
    message = "expected a number of slots from 1 to 1000, as in: memory 8"
    expect run_command("-o over.svg", input: "new a\nmemory 1001\n")
      == refusal(1, "line 2: {message}")
    expect run_command("-o slip.svg", input: "memory 99999999999\nnew a\n")
      == refusal(1, "line 1: {message}")
    expect read_file("over.svg") is none and read_file("slip.svg") is none
  })
}

test "a memory of 1000 slots is drawn" with scenarios {
  with_tool(() => {
    expect run_command("--step 2 -o most.svg", input: "memory 1000\nnew a\n") == CommandResult {}
    shapes = Viewer(read_file("most.svg") else "").without_animation()
    expect shapes.filter(shape => shape.is_a("text", "figures")).map(shape => "{shape.text}") == [
      "1 used + 999 free = 1,000 slots",
      "1 used + 999 free = 1,000 slots",
      "1 used + 1999 free = 2,000 slots",
    ]
  })
}

test "a chain is cut from left to right, so its far link may have to go first" with scenarios {
  with_tool(() => {
    chain = "new a b c\nlink a -> b -> c\ndrop b c\n"
    expect run_command("", input: chain + "unlink a -> b -> c\n")
      == refusal(1, "line 4: b is unreachable by now, so the program can't use it")
    expect run_command("", input: chain + "unlink b -> c\nunlink a -> b\n").exit_code == 0
    expect run_command("", input: chain + "hold b\nunlink a -> b -> c\n").exit_code == 0
  })
}

test "files and options that can't be used" with scenarios {
  with_tool(() => {
    expect run_command("x") == refusal(2, "\"x\": no such file or folder")
    expect run_command("ring.gc -o ./ring.gc") == refusal(2, "--out would overwrite the script")
    expect read_file("ring.gc") == ring

    write_file("binary", [u8(255)])
    expect run_command("binary") == refusal(2, "the script isn't UTF-8 text")

    too_slow = run_command("ring.gc --speed 0")
    expect too_slow.exit_code == 2 and too_slow.stderr.contains("must be from 0.01 to 100")
  })
}

test "--step draws one scene, with no animation" with scenarios {
  with_tool(() => {
    source = "new a\nlink a -> a\ndrop a"
    still = run_command("--step 4", input: source).stdout
    expect still.contains("step 4 of 5") and still.contains("Abandoned ring")
    expect not still.contains("<animate")
    expect not run_command("--step 3", input: source).stdout.contains("Abandoned ring")
    expect run_command("--step 6", input: source)
      == refusal(2, "--step is past the last step, which is 5")
    expect run_command("--step 0", input: source).exit_code == 2
  })
}

test "--speed shortens the whole animation" with scenarios {
  with_tool(() => {
    usual = Viewer(run_command("ring.gc").stdout).seconds
    expect usual > 0.0 and Viewer(run_command("ring.gc --speed 2").stdout).seconds == usual / 2.0
  })
}

// This is written out by hand, in case the models share a mistake with the program.
test "what the audience sees in the middle of a pass, and at the end" with scenarios {
  with_tool(() => {
    source = "new a b c d\nlink a -> b -> a\nlink c -> d\ndrop a b d\ncollect"
    steps = audience.steps(run_command("", input: source).stdout)
    (middle, end) = (steps[12], steps[steps.size - 1])

    counting = end.panel("Reference counting")
    expect counting.slots
      == ["a 1 (kept by mistake)", "b 1 (kept by mistake)", "c 1 (reachable)", "d 1 (reachable)"]
    expect counting.arrows
      == ["0 → 1 (kept by mistake)", "1 → 0 (kept by mistake)", "2 → 3 (reachable)", "root → 2"]
    expect counting.warning.starts_with("Abandoned ring: a and b. ")

    marking = middle.panel("Mark and sweep")
    expect marking.slots
      == ["a (unreachable)", "b (unreachable)", "c (in the work queue)", "d (reachable)"]
    expect marking.queue == ["c"]
    expect end.panel("Mark and sweep").slots == ["", "", "c (reachable)", "d (reachable)"]

    copying = middle.panel("Copying")
    expect copying.slots[2] == "→ slot 4 (forwarding address)"
    expect copying.arrows[2..]
      == ["2 → 4 (forwarding address)", "4 → 3 (in the work queue)", "root → 4"]

    copied = end.panel("Copying")
    expect copied.slots[4..] == ["c (reachable)", "d (reachable)", "", ""]
    expect copied.arrows == ["4 → 5 (reachable)", "root → 4"]
    expect copied.figures == ["2 used + 6 free = 8 slots", "freed 2 · moved 2 · garbage kept 0"]
  })
}

test "the meter doesn't blame a ring for garbage that counting is about to free" with scenarios {
  with_tool(() => {
    source = "new a b x y z\nlink a -> b -> a\nlink x -> y -> z\ndrop a b y z x"
    still = audience.still(run_command("--step 15", input: source).stdout)
    counting = still.panel("Reference counting")
    expect counting.queue == ["x"]
    expect counting.bars == ["0..2 (kept by mistake)", "2..5 (unreachable)"]
  })
}

test "objects that are numbered at the end can be told apart" with scenarios {
  with_tool(() => {
    source = "new list_node_1 list_node_2 customer_order_1 customer_order_2\ncollect\n"
    expect run_command("--step 7 -o names.svg", input: source) == CommandResult {}
    still = audience.still(read_file("names.svg") else "")

    marking = still.panel("Mark and sweep")
    expect marking.queue == ["list…de_1", "list…de_2", "cust…er_1", "cust…er_2"]
    expect marking.slots.map(slot => "{slot.cut(' ').0}")
      == ["list_node_1", "list_node_2", "customer_order_1", "customer_order_2"]
    expect marking.caption.contains("customer_order_1 and customer_order_2")
    expect still.panel("Reference counting").slots.map(slot => "{slot.cut(' ').0}")
      == ["list_node_1", "list_node_2", "custo…der_1", "custo…der_2"]
  })
}

test "what the audience sees when there are enough free slots, but too few together"
    with scenarios {
  with_tool(() => {
    source = "memory 6\nnew a:2 b c:2 d\ndrop a c\nnew big:3\n"
    expect run_command("--step 17 -o holes.svg", input: source) == CommandResult {}
    still = audience.still(read_file("holes.svg") else "")

    for (heading, count) in [("Reference counting", " 1"), ("Mark and sweep", "")] {
      stopped = still.panel(heading)
      expect stopped.slots == ["", "", "b{count} (reachable)", "", "", "d{count} (reachable)"]
      expect stopped.caption.starts_with("Out of memory! Fragmentation ")
      expect stopped.caption.contains("3 slots needed, 4 free, longest free run 2.")
      expect stopped.figures
        == ["2 used + 4 free = 6 slots", "freed 2 · moved 0 · garbage kept 0", "longest free run 2"]
    }

    copying = still.panel("Copying")
    expect copying.slots[6..] == ["b (reachable)", "d (reachable)", "big (reachable)", "|", "|", ""]
    expect copying.arrows == ["root → 6", "root → 7", "root → 8"]
    expect copying.caption == "big takes slots 8 to 10."
    expect copying.figures
      == ["5 used + 7 free = 12 slots", "freed 2 · moved 2 · garbage kept 0", "longest free run 1"]
  })
}

test "the meter's bar counts slots, and its garbage kept counts objects" with scenarios {
  with_tool(() => {
    end = audience.still(run_command("", input: "new a:2 b:3\nlink b -> b\ndrop b").stdout)
    counting = end.panel("Reference counting")
    expect counting.bars == ["0..2 (reachable)", "2..5 (kept by mistake)"]
    expect counting.figures
      == ["5 used + 0 free = 5 slots", "freed 0 · moved 0 · garbage kept 1", "longest free run 0"]
  })
}

test "an object that can't fit, or whose size is over 8, is refused" with scenarios {
  with_tool(() => {
    expect run_command("--map", input: "memory 6\nnew a:2 b:2\nlink a -> b\ndrop b\nnew c:3\n")
      == refusal(
        1,
        "line 5: there's no room for c, since it needs 3 slots, and reachable objects leave only 2 of the memory's 6 slots",
      )
    expect run_command("--map", input: "memory 20\nnew a:8\nnew b:9\n")
      == refusal(1, "line 3: expected a name and a size from 1 to 8 in 'b:9', as in: new big:3")
  })
}

test "a second free, an unknown name and an object that's still in use are refused" with scenarios {
  with_tool(() => {
    expect run_command("--map", input: "new a b\nfree a\nfree b a\n")
      == refusal(1, "line 3: a is unreachable by now, so the program can't use it")
    expect run_command("--map", input: "new a\nfree ghost\n")
      == refusal(1, "line 2: there's no object called ghost")
    expect run_command("--map", input: "new a b\nlink a -> b\nfree b\n")
      == refusal(1, "line 3: b is still reachable by a link from a, so it can't be freed")
  })
}

test "what the audience sees when an object is freed by hand" with scenarios {
  with_tool(() => {
    source = "new a b:2\nlink a -> b\ndrop b\nfree a\n"
    expect run_command("--step 9", input: source)
      == refusal(2, "--step is past the last step, which is 8")
    expect run_command("--step 6 -o by-hand.svg", input: source) == CommandResult {}
    still = audience.still(read_file("by-hand.svg") else "")

    for (heading, b, queue) in [
      ("Reference counting", "b 0 (in the work queue)", "b"),
      ("Mark and sweep", "b (unreachable)", ""),
      ("Copying", "b (unreachable)", ""),
    ] {
      panel = still.panel(heading)
      expect panel.slots[..3] == ["a ✕", b, "|"] and panel.focus == [0]
      expect panel.queue.join(" ") == queue and panel.arrows.is_empty()
      expect panel.caption.starts_with("a is freed by hand.")
      expect panel.figures[1] == "freed 1 · moved 0 · garbage kept 1"
    }
  })
}

test "a just-freed name is cut to 11 columns" with scenarios {
  with_tool(() => {
    still = audience.still(
      run_command("--step 3", input: "new customer_order\nfree customer_order").stdout
    )
    expect still.panel("Mark and sweep").slots == ["custo…order ✕"]
  })
}

test "the help lists free" with scenarios {
  with_tool(() => { expect run_command("--help").stdout.contains("free a,") })
}

test "a damaged script is drawn or refused" (position: u16, new_byte: u8?) {
  var input = copy ring.bytes
  index = Int(position) % input.size
  if new_byte is some(byte) { input[index] = byte } else { input.truncate(index) }
  _ = tasks.isolated(limits: tasks.Limits { cpu: :total(5s), memory: 1 << 28 }, () => {
    picture_or_refusal(input.utf8_lossy()).size
  })
}
