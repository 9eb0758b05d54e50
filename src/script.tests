fn actions(source: Str) -> List<Action> { parse(source).lines.flat_map(line => line.actions) }

fn mistake(source: Str) -> Text {
  _ = parse(source) catch e { return "{e.line_number}: {e.message}" }
  "none"
}

test "each command" {
  expect actions("new a b_2") == [:create("a", 1), :create("b_2", 1)]
  expect actions("drop a\nhold a") == [:change(:drop("a")), :change(:hold("a"))]
  expect actions("free a b  # by hand") == [:free("a"), :free("b")]
  expect actions("link a -> b->c") == [:change(:link("a", "b")), :change(:link("b", "c"))]
  expect actions("unlink a -> a") == [:change(:unlink("a", "a"))]
  expect actions("collect\nsay Look here.") == [:collect, :say("Look here.")]
}

test "the title and the memory's size, and their defaults" {
  expect parse("title Rings\nmemory 5") == Script { title: "Rings", memory_size: 5, lines: [] }
  expect parse("") == Script { title: default_title, memory_size: 1, lines: [] }
  expect parse("new a b\ndrop a\nnew c").memory_size == 3
  expect parse("new a:2 b\ndrop a\nnew c:8").memory_size == 11
}

test "comments, blank lines and a file from Windows" {
  expect parse("\u{feff}# A demo\r\n\r\n\tnew\ta  # the first\r\ncollect#now").lines == [
    Line { number: 3, text: "new a", actions: [:create("a", 1)] },
    Line { number: 4, text: "collect", actions: [:collect] },
  ]
  expect actions("say C# marks too") == [:say("C# marks too")]
}

test "a lone CR ends the lecturer's words" {
  expect actions("say Look at C#\rdrop a") == [:say("Look at C#"), :change(:drop("a"))]
}

test "a name is the same however its accents are encoded" {
  expect actions("new cafe\u{301} 木") == [:create("caf\u{e9}", 1), :create("木", 1)]
}

test "a name may be a word in Hindi, Thai or Tamil" {
  name = each("वस्तु", "ต้นไม้", "பட்டியல்")
  expect actions("new {name}") == [:create(name, 1)]
}

// The characters that have this Unicode property, leaving out the invisible ones.
fn visible_chars(property: Str) -> List<Char> {
  ranges = unicode.property_ranges(property) else panic("there's no such property")
  var chars = List<Char>()
  for range in ranges.chunks(2) {
    for code in range[0]..=range[1] {
      if Char.of(u32(code)) is some(c) and not unicode.is_default_ignorable(c) { chars.push(c) }
    }
  }

  chars
}

test "every letter and digit can be in a name, and so can a letter's marks" {
  (property, before) = each(("L", ""), ("Nd", ""), ("Mn", "a"), ("Mc", "a"))
  for c in visible_chars(property) { expect mistake("new {before}{c}") == "none" }
}

test "punctuation, symbols, invisible marks and a mark on nothing can't be" {
  for c in visible_chars("P") + visible_chars("S") {
    if c is not '_' | '#' | ':' { expect mistake("new a{c}").contains("can't be a name") }
  }

  expect mistake("new {each("a\u{fe0f}", "a\u{200b}", "\u{301}a")}").contains("can't be a name")
}

test "a mistake says where it is and what to write" {
  expect mistake("new a\n\ndelete a")
    == "3: 'delete' isn't a command: use new, link, unlink, drop, free, hold, collect, say, title or memory"
  expect mistake("free") == "1: expected one or more names, as in: free a b"
  expect mistake("new") == "1: expected one or more names, as in: new a b"
  expect mistake("new a, b") == "1: 'a,' can't be a name: use letters, digits and _"
  expect mistake("collect a") == "1: expected nothing after collect"
  expect mistake("say ") == "1: expected some words after say"
  expect mistake("memory 2\nmemory 3") == "2: a script can have only one memory line"
}

test "new takes a size from 1 to 8" {
  size = each(1..=8)
  expect actions("new a big:{size} c:0{size}# a comment")
    == [:create("a", 1), :create("big", size), :create("c", size)]
}

test "anything else after a colon is refused, and so is a size with no name" {
  word = each(
    "a:",
    "a:0",
    "a:9",
    "a:-1",
    "a:+2",
    "a:2.5",
    "a:two",
    "a:2:2",
    "a::2",
    "a:٣",
    "a:99999999999999999999",
    ":3",
    ":",
  )
  expect mistake("new x\nnew y {word}")
    == "2: expected a name and a size from 1 to 8 in '{word}', as in: new big:3"
  expect mistake("new a,:2") == "1: 'a,' can't be a name: use letters, digits and _"
}

test "only new takes a size" {
  line = each("drop a:2", "free a:2", "hold a:2", "link a:2 -> b", "unlink b -> a:2")
  expect mistake(line) == "1: 'a:2' can't be a name: only new takes a size, from 1 to 8"
}

test "a broken chain is refused" {
  chain = each("", "a", "a b", "a ->", "-> b", "a -> b c", "a -> -> b")
  expect mistake("link {chain}") == "1: expected names joined by arrows, as in: link a -> b"
}

test "a size that isn't a count of slots is refused" {
  size = each("", "0", "-1", "2.5", "many", "99999999999999999999")
  expect mistake("memory {size}") == "1: expected a number of slots from 1 to 1000, as in: memory 8"
}

type Digit = Int where 0 <= it <= 9

test "a memory line takes just 1 to 1000, however many digits it has" (digits: List<Digit>) {
  size = digits.map(digit => "{digit}").join("")
  significant = size[size.skip(0, "0")..]
  if 1 <= significant.size <= 3 or significant == "1000" {
    expect "{parse("new a\nmemory {size}").memory_size}" == significant
  } else {
    expect mistake("new a\nmemory {size}")
      == "2: expected a number of slots from 1 to 1000, as in: memory 8"
  }
}

test "with no memory line, there's no limit" {
  names = List.filled_by(1001, at => "o{at}")
  expect parse("new {names.join(" ")}").memory_size == 1001
  expect parse("new {names.join(":8 ")}").memory_size == 8001
}

test "a file may begin with any command" {
  expect begins_with_command("{each(Command.all).name} a", true) == true
}

test "wherever a file is cut, its start gives the whole file's answer or none" {
  (source, expected) = each(
    ("\u{feff}# née\r\n\u{3000}\rnew\u{a0}a", true),
    ("# new\nnewer a", false),
    ("\ncollecté ", false),
    ("# say\n<svg", false),
  )
  expect begins_with_command(source, true) == expected
  expect begins_with_command(source, false) == expected
  for size in 0..source.size {
    expect begins_with_command(source.bytes[..size], false) != not expected
  }
}
