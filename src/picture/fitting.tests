// Text fits its room in the finished picture: prose wraps, and long names are cut.
import server/scenarios { CommandResult, read_file, run_command }
import ../main { with_tool }
import ./audience
import ./played { Played }
import ./viewer { Viewer }

// In thousandths of the font's size. Each row has its widest letter's width in Liberation Sans.
table measured_width(letter: Char) -> Int {
  ' '               => 278
  'К' or 'Т'        => 611
  'Д' or 'Е' or 'Ё' or 'Л' or 'Р' or 'У' or 'Х' => 677
  'И' or 'Й' or 'Н' => 722
  'О' or 'М'        => 833
  else              => 938
}

test "a narration in Russian capitals wraps inside the page" {
  words = List.filled(5, "ШИРОКИЕ ЖЁЛТЫЕ ЩУКИ ЖДУТ ШУМНЫХ МЫШЕЙ").join(" ")
  page = Viewer(Played("say {words}\nnew a").svg()).steps()[1]
  expect audience.narration(page) == words
  for row in page.filter(shape => shape.is_a("text", "narration")) {
    expect row.x + 21 * row.text.char_list().sum(measured_width) / 1000 <= 1600
  }
}

// The rows of the title, the narration, the captions and the warning, once a ring is abandoned.
fn rows_of_prose(letter: Str, lengths: [WordLength]) -> List<Text> {
  words = lengths.map(length => letter.repeat(length)).join(" ")
  name = letter.repeat(lengths[0])
  Played("title {words}\nsay {words}\nnew {name}\nlink {name} -> {name}\ndrop {name}")
    .rows_at_step(5, ["title", "narration", "caption", "warning"])
    .map(shape => "{shape.text}")
}

type WordLength = Int where 1 <= it <= 40
type WordLengths = List<WordLength> where 1 <= it.size <= 12

table Capital | text: Str {
  cyrillic    | "Ж"
  greek       | "Ω"
  armenian    | "Ա"
  accented    | "Ŵ"
  ligature    | "Æ"
}

test "all of the page's prose wraps other capitals where it would wrap a W" (
  capital: Capital,
  lengths: WordLengths,
) {
  expect rows_of_prose(capital.text, lengths).map(row => row.replace(capital.text, "W"))
    == rows_of_prose("W", lengths)
}

test "objects that are numbered at the end can be told apart" with scenarios {
  with_tool(() => {
    source = "new list_node_1 list_node_2 customer_order_1 customer_order_2\ncollect\n"
    expect run_command("--step 7 -o names.svg", input: source) == CommandResult {}
    still = audience.still(read_file("names.svg") else "")

    marking = still.panel("Mark and sweep")
    expect marking.queue == ["list…de_1", "list…de_2", "cust…er_1", "cust…er_2"]
    expect marking.slots.map(slot => "{slot.cut(' ').0}")
      == ["list_node_1", "list_node_2", "customer_order_1", "customer_order_2"]
    expect marking.caption.contains("customer_order_1 and customer_order_2")
    expect still.panel("Reference counting").slots.map(slot => "{slot.cut(' ').0}")
      == ["list_node_1", "list_node_2", "custo…der_1", "custo…der_2"]
  })
}

test "a just-freed name is cut to 11 columns" with scenarios {
  with_tool(() => {
    still = audience.still(
      run_command("--step 3", input: "new customer_order\nfree customer_order").stdout
    )
    expect still.panel("Mark and sweep").slots == ["custo…order ✕"]
  })
}

type StemLength = Int where 1 <= it <= 24

test "wherever a numbered object's name is drawn, it shows its start and its number" (
  length: StemLength,
) {
  (a, b) = ("n{"x".repeat(length)}1", "n{"x".repeat(length)}2")
  for page in Viewer(Played("new {a} {b}\nlink {a} -> {b}\ndrop {b}\ncollect\ndrop {a}").svg())
      .steps() {
    for shape in page {
      if not shape.is_a("text", "name") or shape.classes.has("forwarding") { continue }
      expect shape.text.starts_with("nx")
      expect shape.text.ends_with("x1") or shape.text.ends_with("x2")
    }
  }
}
