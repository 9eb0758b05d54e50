// Which files --out replaces, and which it refuses.
import file_details
import server/scenarios {
  CommandResult, check_all_or_nothing, read_file, read_file_bytes, run_command, write_file,
}
import ../main { refusal, ring, with_tool }
import ./scripts { Ending }

fn expect_kept(arguments: Str, input: Str, path: Str, contents: [u8]) {
  write_file(path, contents)
  refused = run_command(arguments, input: input)
  expect refused.exit_code == 2 and refused.stdout == ""
  expect refused.stderr.contains("would overwrite")
  expect read_file_bytes(path) is some(kept) and kept == contents
}

fn expect_replaced(contents: [u8]) {
  write_file("target", contents)
  expect run_command("--map -o target", input: "new a") == CommandResult {}
  expect read_file("target") == "counting: a\nmarking: a\ncopying: a\n"
}

test "--out can't overwrite the script by another spelling of its name" with scenarios {
  with_tool(() => {
    expect run_command("ring.gc -o ./ring.gc") == refusal(2, "--out would overwrite the script")
    expect read_file("ring.gc") == ring
  })
}

test "--out can't overwrite a script that came by standard input" with scenarios {
  with_tool(() => {
    expect run_command("-o ring.gc", input: ring) == refusal(2, "--out would overwrite the script")
    expect read_file("ring.gc") == ring
  })
}

test "--out can't overwrite the script, even if it doesn't begin with a command" with scenarios {
  source = each("# To do\n", "nwe a\n")
  with_tool(() => expect_kept("-o draft.gc", source, "draft.gc", source))
}

test "--out is refused before the script's own mistake is found" with scenarios {
  with_tool(() => {
    write_file("draft.gc", "nwe a\n")
    expect run_command("draft.gc -o draft.gc") == refusal(2, "--out would overwrite the script")
    expect read_file("draft.gc") == "nwe a\n"
  })
}

test "--out can't overwrite a script that was piped in with more lines" with scenarios {
  with_tool(() => {
    expect_kept("-o s.gc", "new a b\ncollect\n", "s.gc", "new a b\n")
    expect run_command("s.gc --map")
      == CommandResult { stdout: "counting: a b\nmarking: a b\ncopying: a b\n" }
  })
}

test "--out can't overwrite some other script" with scenarios {
  last_week = "# Last week\r\n\r\n  title Rings\r\nnew x\r\n"
  with_tool(() => expect_kept("--map -o old.txt", "new a\n", "old.txt", last_week))
}

test "--out refuses a file that it can't read, though it could replace it" with scenarios {
  with_tool(() => {
    file_details.chmod("old.svg", 0o200)
    expect run_command("ring.gc -o old.svg") == refusal(2, "\"old.svg\": access is denied")
    expect read_file("old.svg") == "old"
  })
}

test "--out replaces an old map, even if an object in it is named after a command" with scenarios {
  with_tool(() => {
    write_file("key.txt", "counting: new\nmarking: new\ncopying: new\n")
    expect run_command("--map -o key.txt", input: "new a\n") == CommandResult {}
    expect read_file("key.txt") == "counting: a\nmarking: a\ncopying: a\n"
  })
}

test "an empty file isn't mistaken for an empty script" with scenarios {
  with_tool(() => {
    write_file("new.svg", "")
    expect run_command("-o new.svg") == CommandResult {}
    expect read_file("new.svg") == run_command("").stdout
  })
}

// A line that has no word. A ~ stands for a byte that isn't UTF-8.
table Preface      | text: Str           | times: Int {
  blank            | ""                  | 1
  spaces           | " \t\u{a0}\u{3000}" | 1
  comment          | "  # new a"         | 1
  latin_1_comment  | "#caf~"             | 1
  long_comment     | "# ארוך"            | 1000
  many_blank_lines | "\r\n"              | 3000
}

type Prefaces = List<(Preface, Ending)> where it.size <= 4

table AfterWord | text: Str {
  nothing       | ""
  line_end      | "\rnew z\n"
  names         | " a b\nnew z\n"
  wide_space    | "\u{3000}a\n"
  comment       | "#now\n"
  nonsense      | "\t~ -> :\n<svg>"
}

// The first ten are the commands in README.md.
const first_words = "new link unlink drop free hold collect say title memory New news ne new: collect~ counting: <svg ~"

test "whatever is played, --out refuses a file just when its first word is a command" (
  has_byte_order_mark: Bool,
  prefaces: Prefaces,
  is_indented: Bool,
  after: AfterWord,
) with scenarios {
  var start = if has_byte_order_mark { "\u{feff}" } else { "" }
  for (line, ending) in prefaces { start += line.text.repeat(line.times) + ending.text }
  if is_indented { start += " \t" }

  with_tool(() => {
    for at, word in first_words.words().list() {
      contents = "{start}{word}{after.text}".bytes.replace("~", [u8(0xe9)])
      if at < 10 {
        expect_kept("--map -o target", "new a", "target", contents)
      } else {
        expect_replaced(contents)
      }
    }

    expect_replaced(start.bytes.replace("~", [u8(0xe9)]))
  })
}

test "whatever fails, the picture is the old one or the new one" with scenarios {
  with_tool(() => check_all_or_nothing("ring.gc -o old.svg"))
}
