// What the audience sees in the panels. These are written out by hand, in case the models share a
// mistake with the program.
import server/scenarios { CommandResult, read_file, run_command }
import ../main { refusal, with_tool }
import ../picture/audience

test "what the audience sees in the middle of a pass, and at the end" with scenarios {
  with_tool(() => {
    source = "new a b c d\nlink a -> b -> a\nlink c -> d\ndrop a b d\ncollect"
    steps = audience.steps(run_command("", input: source).stdout)
    (middle, end) = (steps[12], steps[steps.size - 1])

    counting = end.panel("Reference counting")
    expect counting.slots
      == ["a 1 (kept by mistake)", "b 1 (kept by mistake)", "c 1 (reachable)", "d 1 (reachable)"]
    expect counting.arrows
      == ["0 → 1 (kept by mistake)", "1 → 0 (kept by mistake)", "2 → 3 (reachable)", "root → 2"]
    expect counting.warning.starts_with("Abandoned ring: a and b. ")

    marking = middle.panel("Mark and sweep")
    expect marking.slots
      == ["a (unreachable)", "b (unreachable)", "c (in the work queue)", "d (reachable)"]
    expect marking.queue == ["c"]
    expect end.panel("Mark and sweep").slots == ["", "", "c (reachable)", "d (reachable)"]

    copying = middle.panel("Copying")
    expect copying.slots[2] == "→ slot 4 (forwarding address)"
    expect copying.arrows[2..]
      == ["2 → 4 (forwarding address)", "4 → 3 (in the work queue)", "root → 4"]

    copied = end.panel("Copying")
    expect copied.slots[4..] == ["c (reachable)", "d (reachable)", "", ""]
    expect copied.arrows == ["4 → 5 (reachable)", "root → 4"]
    expect copied.figures == ["2 used + 6 free = 8 slots", "freed 2 · moved 2 · garbage kept 0"]
  })
}

test "what the audience sees when there are enough free slots, but too few together"
    with scenarios {
  with_tool(() => {
    source = "memory 6\nnew a:2 b c:2 d\ndrop a c\nnew big:3\n"
    expect run_command("--step 17 -o holes.svg", input: source) == CommandResult {}
    still = audience.still(read_file("holes.svg") else "")

    for (heading, count) in [("Reference counting", " 1"), ("Mark and sweep", "")] {
      stopped = still.panel(heading)
      expect stopped.slots == ["", "", "b{count} (reachable)", "", "", "d{count} (reachable)"]
      expect stopped.caption.starts_with("Out of memory! Fragmentation ")
      expect stopped.caption.contains("3 slots needed, 4 free, longest free run 2.")
      expect stopped.figures
        == ["2 used + 4 free = 6 slots", "freed 2 · moved 0 · garbage kept 0", "longest free run 2"]
    }

    copying = still.panel("Copying")
    expect copying.slots[6..] == ["b (reachable)", "d (reachable)", "big (reachable)", "|", "|", ""]
    expect copying.arrows == ["root → 6", "root → 7", "root → 8"]
    expect copying.caption == "big takes slots 8 to 10."
    expect copying.figures
      == ["5 used + 7 free = 12 slots", "freed 2 · moved 2 · garbage kept 0", "longest free run 1"]
  })
}

test "what the audience sees when an object is freed by hand" with scenarios {
  with_tool(() => {
    source = "new a b:2\nlink a -> b\ndrop b\nfree a\n"
    expect run_command("--step 9", input: source)
      == refusal(2, "--step is past the last step, which is 8")
    expect run_command("--step 6 -o by-hand.svg", input: source) == CommandResult {}
    still = audience.still(read_file("by-hand.svg") else "")

    for (heading, b, queue) in [
      ("Reference counting", "b 0 (in the work queue)", "b"),
      ("Mark and sweep", "b (unreachable)", ""),
      ("Copying", "b (unreachable)", ""),
    ] {
      panel = still.panel(heading)
      expect panel.slots[..3] == ["a ✕", b, "|"] and panel.focus == [0]
      expect panel.queue.join(" ") == queue and panel.arrows.is_empty()
      expect panel.caption.starts_with("a is freed by hand.")
      expect panel.figures[1] == "freed 1 · moved 0 · garbage kept 1"
    }
  })
}

test "the meter doesn't blame a ring for garbage that counting is about to free" with scenarios {
  with_tool(() => {
    source = "new a b x y z\nlink a -> b -> a\nlink x -> y -> z\ndrop a b y z x"
    still = audience.still(run_command("--step 15", input: source).stdout)
    counting = still.panel("Reference counting")
    expect counting.queue == ["x"]
    expect counting.bars == ["0..2 (kept by mistake)", "2..5 (unreachable)"]
  })
}

test "the meter's bar counts slots, and its garbage kept counts objects" with scenarios {
  with_tool(() => {
    end = audience.still(run_command("", input: "new a:2 b:3\nlink b -> b\ndrop b").stdout)
    counting = end.panel("Reference counting")
    expect counting.bars == ["0..2 (reachable)", "2..5 (kept by mistake)"]
    expect counting.figures
      == ["5 used + 0 free = 5 slots", "freed 0 · moved 0 · garbage kept 1", "longest free run 0"]
  })
}
