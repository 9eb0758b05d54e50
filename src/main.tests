// Runs the real main on a simulated machine. The tests in command/ do so through these helpers.
import tasks
import server/scenarios { CommandResult, read_file, run_command, write_file }
import ./picture/viewer { Viewer }

pub const ring = "title A ring\nmemory 3\nnew a b # two\nlink a -> b -> a\nsay Look.\ndrop a\nhold a\nunlink a -> b\ndrop a b\ncollect\n"

pub fn with_tool(scene: fn()) {
  scenarios.run(main, autostart: false, files: [("ring.gc", ring), ("old.svg", "old")], scene)
}

pub fn with_tool_in_small_memory(scene: fn()) {
  scenarios.run(main_in_small_memory, autostart: false, scene)
}

// The real main, with about the memory that all the steps of one pass over 40 objects take.
fn main_in_small_memory() -> u8 {
  tasks.isolated(limits: tasks.Limits { memory: 4000 << 10 }, () => main()) catch _ { 102 }
}

pub fn refusal(exit_code: u8, message: Str) -> CommandResult {
  CommandResult { exit_code, stderr: "collectors: {message}\n" }
}

test "the picture is the same from a file or a pipe, printed or saved" with scenarios {
  with_tool(() => {
    printed = run_command("ring.gc")
    expect printed.exit_code == 0 and printed.stderr == ""
    expect printed.stdout.starts_with("<svg ") and printed.stdout.ends_with("</svg>\n")
    expect run_command("", input: ring) == printed
    expect run_command("ring.gc -o old.svg") == CommandResult {}
    expect read_file("old.svg") == printed.stdout
  })
}

test "files and options that can't be used" with scenarios {
  with_tool(() => {
    expect run_command("x") == refusal(2, "\"x\": no such file or folder")

    write_file("binary", [u8(255)])
    expect run_command("binary") == refusal(2, "the script isn't UTF-8 text")

    too_slow = run_command("ring.gc --speed 0")
    expect too_slow.exit_code == 2 and too_slow.stderr.contains("must be from 0.01 to 100")
  })
}

test "--step draws one scene, with no animation" with scenarios {
  with_tool(() => {
    source = "new a\nlink a -> a\ndrop a"
    still = run_command("--step 4", input: source).stdout
    expect still.contains("step 4 of 5") and still.contains("Abandoned ring")
    expect not still.contains("<animate")
    expect not run_command("--step 3", input: source).stdout.contains("Abandoned ring")
    expect run_command("--step 6", input: source)
      == refusal(2, "--step is past the last step, which is 5")
    expect run_command("--step 0", input: source).exit_code == 2
  })
}

test "--step counts the steps of a pass that a full memory starts" with scenarios {
  with_tool(() => {
    expect run_command("--step 13", input: "memory 2\nnew a b\ndrop a\nnew c\n")
      == refusal(2, "--step is past the last step, which is 12")
  })
}

test "--speed shortens the whole animation" with scenarios {
  with_tool(() => {
    usual = Viewer(run_command("ring.gc").stdout).seconds
    expect usual > 0.0 and Viewer(run_command("ring.gc --speed 2").stdout).seconds == usual / 2.0
  })
}

test "the help lists free" with scenarios {
  with_tool(() => { expect run_command("--help").stdout.contains("free a,") })
}
