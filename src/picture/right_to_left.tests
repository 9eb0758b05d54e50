// The order in which a browser shows Hebrew, Arabic and mixed writing.
import ./audience
import ./played { Played }
import ./screen
import ./viewer { Shape, Viewer }

// These are escaped so that an editor can't reorder them.
const alef = "\u{5d0}"
const bet = "\u{5d1}"
const gimel = "\u{5d2}"
const dalet = "\u{5d3}"
const sin = "\u{633}"
const sad = "\u{635}"

test "the warning pairs Hebrew names as their rings do" {
  source = """
    new {alef} {bet} {gimel} {dalet}
    link {alef} -> {bet} -> {alef}
    link {gimel} -> {dalet} -> {gimel}
    drop {alef} {bet} {gimel} {dalet}
    """
  rows = Played(source).rows_at_step(14, ["warning"]).map(row => screen.from_left(row.text))
  expect rows.join(" ")
    .starts_with("Abandoned rings: {alef} and {bet}; {gimel} and {dalet}. A ring")
}

test "the Script panel shows a chain of Latin and Arabic names as it's written" {
  lines: List<Text> = ["new a {sin} {sad} b", "link a -> {sin} -> {sad} -> b"]
  expect Played(lines.join("\n")).rows_at_step(8, ["code"]).map(row => screen.from_left(row.text))
    == lines
}

table Glyph     | text: Str {
  hebrew        | "\u{5d0}\u{5d1}"
  pointed       | "\u{5d2}\u{5b8}"
  arabic        | "\u{633}\u{635}"
  n_ko          | "\u{7ca}"
  adlam         | "\u{1e922}"
  latin         | "xy"
  chinese       | "木"
  digit         | "12"
  arabic_digit  | "\u{661}\u{662}"
  persian_digit | "\u{6f1}\u{6f2}"
  underscore    | "_"
}

// Some of these are too long for a row.
type Repeats = Int where 1 <= it <= 14
type Spelling = List<(Glyph, Repeats)> where 1 <= it.size <= 3

fn spelled(spelling: Spelling) -> Text {
  spelling.map(((glyph, times)) => glyph.text.repeat(times)).join("")
}

fn is_between_words(c: Char) -> Bool { " ->:;,.!'".char_list().has(c) }

// Each row has its share of `written` from left to right, with each word in its own direction.
fn expect_in_written_order(rows: [Shape], written: Str) {
  var unshown = Deque<(Char, Bool)>()
  for run in written.char_list().chunks_by(is_between_words) {
    is_from_right = screen.is_read_from_right(run.map(c => "{c}").join(""))
    for c in run {
      if c != ' ' { unshown.push_back((c, is_from_right)) }
    }
  }

  for row in rows {
    var expected = ""
    for run in screen.visible(row.text).chunks_by(is_between_words) {
      var piece = "", is_from_right = false
      for c in run {
        piece.push_char(c)
        if c == ' ' { continue }
        next = unshown.pop_front() else panic("more is shown than was written")
        expect c == next.0
        is_from_right = next.1
      }

      expected += screen.from_left(piece, is_from_right)
    }

    expect screen.from_left(row.text, row.is_right_to_left) == expected
  }

  expect unshown.is_empty()
}

test "the Script panel, captions and warnings show names of any writing in the order written" (
  spellings: [Spelling; 4],
) {
  var names = List<Text>()
  for spelling in spellings {
    var name = spelled(spelling)
    while names.has(name) { name += spelling[0].0.text }
    names.push(name)
  }

  (a, b, c, d) = (names[0], names[1], names[2], names[3])
  played = Played("""
    memory 6
    new {a} {b}:2 {c} {d}:2
    link {a} -> {b} -> {a} -> {c}
    link {d}->{d}->{c}
    collect
    unlink {d} -> {c}
    drop {c} {b} {a} {d}
    collect
    new {a}{b}{c}{d}:2
    free {a}{b}{c}{d}
    """)
  for at, page in Viewer(played.svg()).steps() {
    scene = played.scenes[at]
    for class in ["caption", "warning"] {
      written = scene.frames.map(shown => if class == "caption" {
        shown.caption
      } else {
        shown.warning else ""
      })

      rows = page.filter(shape => shape.is_a("text", class)).sorted_by(shape => shape.x)
      expect_in_written_order(rows, written.join(" "))
    }

    line = played.script.lines.first_where(each_line => each_line.number == scene.line_number)
    expect_in_written_order(audience.current_rows(page), line?.text else "")
  }
}

test "a name reads in its own direction in a box or a queue, whole or cut" (spelling: Spelling) {
  name = spelled(spelling)
  for page in Viewer(Played("new {name}\ncollect\nfree {name}").svg()).steps() {
    for shape in page {
      if not shape.is_a("text", "name") or shape.classes.has("forwarding") { continue }
      letters = screen.visible(shape.text).map(c => "{c}").join("")
      expect screen.from_left(shape.text, shape.is_right_to_left)
        == screen.from_left(letters, screen.is_read_from_right(name))
    }
  }
}

test "Hebrew narration that names objects is read in order from the right margin" {
  // "First we free a and only then b."
  first = "\u{5e7}\u{5d5}\u{5d3}\u{5dd} \u{5de}\u{5e9}\u{5d7}\u{5e8}\u{5e8}\u{5d9}\u{5dd}"
  then = "\u{5d5}\u{5e8}\u{5e7} \u{5d0}\u{5d7}\u{5e8} \u{5db}\u{5da}"
  words = "{first} \u{5d0}\u{5ea} a {then} \u{5d0}\u{5ea} b."
  [row] =
    Played("say {words}\nnew a b\nfree a b").rows_at_step(2, ["narration"]) else panic("it wrapped")
  expect screen.from_left(row.text, row.is_right_to_left).char_list().reversed()
    == words.char_list()
  expect row.is_right_to_left and row.x == 1580
}

table Opening | text: Str {
  nothing     | ""
  number      | "1. "
  quote       | "«"
  arabic_sign | "\u{61f}\u{661} "
}

type Spellings = List<Spelling> where 1 <= it.size <= 16

test "every row of a title or a narration runs the way that its first letter does" (
  opening: Opening,
  spellings: Spellings,
) {
  // Each is long enough to wrap, and the two may run opposite ways.
  words = spellings.map(spelled)
  times = 1 + 200 / words.sum(word => word.char_count())
  title = opening.text + "{words.join(" ")}. ".repeat(times)
  narration = opening.text + "{words.reversed().join(", ")}. ".repeat(times)
  source = "title {title}\nsay {narration}"
  for (class, sentence) in [("title", title), ("narration", narration)] {
    rows = Played(source).rows_at_step(2, [class])
    is_from_right = screen.is_read_from_right(sentence)
    expect rows.size > 1
    expect rows.all(row => row.is_right_to_left == is_from_right)
    expect rows.all(row => row.x == if is_from_right { 1580 } else { 20 })
    expect rows.map(row => row.text.replace(" ", "")).join("") == sentence.replace(" ", "")
  }
}
