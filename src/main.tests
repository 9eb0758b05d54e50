// These tests run the real main on a simulated machine.
import tasks
import server/scenarios { CommandResult, check_all_or_nothing, read_file, run_command, write_file }

const ring = "title A ring\nmemory 3\nnew a b # two\nlink a -> b -> a\nsay Look.\ndrop a\nhold a\nunlink a -> b\ndrop a b\ncollect\n"

fn with_tool(scene: fn()) {
  scenarios.run(main, autostart: false, files: [("ring.gc", ring), ("old.svg", "old")], scene)
}

fn refusal(exit_code: u8, message: Str) -> CommandResult {
  CommandResult { exit_code, stderr: "collectors: {message}\n" }
}

test "the picture is the same from a file or a pipe, printed or saved" with scenarios {
  with_tool(() => {
    printed = run_command("ring.gc")
    expect printed.exit_code == 0 and printed.stderr == ""
    expect printed.stdout.starts_with("<svg ") and printed.stdout.ends_with("</svg>\n")
    expect run_command("", input: ring) == printed
    expect run_command("ring.gc -o old.svg") == CommandResult {}
    expect read_file("old.svg") == printed.stdout
  })
}

test "a mistake in the script names its line, and leaves the old picture" with scenarios {
  with_tool(() => {
    expect run_command("-o old.svg", input: "new a\ndrop b")
      == refusal(1, "line 2: there's no object called b")
    expect read_file("old.svg") == "old"
  })
}

test "files and options that can't be used" with scenarios {
  with_tool(() => {
    expect run_command("x") == refusal(2, "\"x\": no such file or folder")
    expect run_command("ring.gc -o ./ring.gc") == refusal(2, "--out would overwrite the script")
    expect read_file("ring.gc") == ring

    write_file("binary", [u8(255)])
    expect run_command("binary") == refusal(2, "the script isn't UTF-8 text")

    too_slow = run_command("ring.gc --speed 0")
    expect too_slow.exit_code == 2 and too_slow.stderr.contains("must be from 0.01 to 100")
  })
}

test "--step draws one scene, with no animation" with scenarios {
  with_tool(() => {
    source = "new a\nlink a -> a\ndrop a"
    still = run_command("--step 4", input: source).stdout
    expect still.contains("step 4 of 5") and still.contains("Abandoned ring")
    expect not still.contains("<animate")
    expect not run_command("--step 3", input: source).stdout.contains("Abandoned ring")
    expect run_command("--step 6", input: source)
      == refusal(2, "--step is past the last step, which is 5")
    expect run_command("--step 0", input: source).exit_code == 2
  })
}

test "whatever fails, the picture is the old one or the new one" with scenarios {
  with_tool(() => check_all_or_nothing("ring.gc -o old.svg"))
}

test "a damaged script is drawn or refused" (position: u16, new_byte: u8?) {
  var input = copy ring.bytes
  index = Int(position) % input.size
  if new_byte is some(byte) { input[index] = byte } else { input.truncate(index) }
  _ = tasks.isolated(limits: tasks.Limits { cpu: :total(5s), memory: 1 << 28 }, () => {
    parsed = script.parse(input.utf8_lossy()) catch _ { return 0 }
    scenes = storyboard.play(parsed) catch _ { return 0 }
    picture.draw(parsed, scenes, 1.0).size
  })
}
