import html

test "a long name shrinks before it's cut" {
  expect label("tree", 0, 0, 18, 62).text().ends_with("font-size='18'>tree</text>")
  expect label("left_leaf", 0, 0, 18, 62).text().ends_with("font-size='11'>left_leaf</text>")
  expect label("leftmost_leaf", 0, 0, 18, 62).text().ends_with("font-size='10'>left…_leaf</text>")
}

test "a first or last letter that's wider than its half stays, and the other side gives way" {
  expect without_middle("र्त्स्न्याabcdefg", 9) == "र्त्स्न्या…fg"
  expect without_middle("abcdefgर्त्स्न्या", 9) == "ab…र्त्स्न्या"
  expect label("र्त्स्न्याaर्त्स्न्या", 0, 0, 15, 56)
    .text()
    .ends_with("textLength='56' lengthAdjust='spacingAndGlyphs'>र्त्स्न्या…र्त्स्न्या</text>")
}

// What a reader takes for one letter, with its accents and vowel signs.
table Letter   | text: Str    | columns: Int {
  latin        | "a"          | 1
  digit        | "7"          | 1
  accented     | "q\u{301}"   | 1
  chinese      | "木"         | 2
  hindi        | "ची"         | 2
  thai         | "น้ำ"         | 2
  tamil        | "கொ"         | 2
  burmese      | "သား"        | 3
  conjunct     | "र्त्स्न्या"     | 6
  overburdened | "கொொொொொொொொொ" | 10
}

fn spelling(letters: [Letter]) -> Text { letters.map(letter => "{letter.text}").join("") }

fn columns_of(letters: [Letter]) -> Int { letters.sum(letter => letter.columns) }

// The widths that the picture gives a name, and how many columns of the smallest letters fit.
table Place   | width: Int | room: Int {
  queue       | 56         | 9
  counted_box | 73         | 11
  plain_box   | 101        | 16
}

// A name as it's drawn. `start` and `end` are the letters on each side of the …, if it has one.
data Drawn { start: List<Letter>, end: List<Letter>?, width: F64 }

fn drawn(letters: [Letter], place: Place) -> Drawn {
  element = label(spelling(letters), 0, 0, 18, place.width).text()
  [:start(tag), ..] = html.tokens(element) else panic("it has no tag")
  text = element.trim_suffix("</text>").cut('>').1 else panic("its tag doesn't end")

  (before, after) = text.cut_text("…")
  start = letters[..count_spelled(letters.size, before, count => spelling(letters[..count]))]
  end = after.map(rest => {
    copy letters.last_items(count_spelled(letters.size, rest, n => spelling(letters.last_items(n))))
  })

  columns = columns_of(start) + (end.map(rest => 1 + columns_of(rest)) else 0)
  size = tag.get("font-size")?.to_float() else panic("it has no size")
  Drawn { start, end, width: tag.get("textlength")?.to_float() else (0.61 * size * F64(columns)) }
}

fn count_spelled(most: Size, shown: Str, spell: fn(Size) -> Text) -> Size {
  for count in 0..=most {
    if spell(count) == shown { return count }
  }

  panic("a letter was parted from its marks")
}

test "any name is whole, or shows its start and its end in whole letters, inside its box" (
  letters: List<Letter>,
  place: Place,
) {
  shown = drawn(letters, place)
  expect shown.width <= F64(place.width)
  if shown.end is some(end) {
    expect columns_of(letters) > place.room
    expect not shown.start.is_empty() and not end.is_empty()
    expect shown.start.size + end.size < letters.size
  } else {
    expect shown.start == letters
  }
}

type UsualLetter = Letter where it.columns <= 4

test "a name's start and end each fill half of its room, and the end gets an odd column" (
  usual: List<UsualLetter>,
  place: Place,
) {
  letters: List<Letter> = usual.map(letter => letter)
  if columns_of(letters) <= place.room { return }
  (start_room, end_room) = match place {
    :queue => (4, 4)
    :counted_box => (5, 5)
    :plain_box => (7, 8)
  }

  Drawn { start, end: some(end), .. } = drawn(letters, place) else panic("it wasn't cut")
  expect columns_of(start) <= start_room < columns_of(letters[..start.size + 1])
  expect columns_of(end) <= end_room < columns_of(letters.last_items(end.size + 1))
}
