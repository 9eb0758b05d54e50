test "text wraps at spaces, and inside a word only if it must" {
  expect Font.code(10).wrap("one two three", 50) == ["one two", "three"]
  expect Font.code(10).wrap("a abcdefghijk", 50) == ["a", "abcdefgh", "ijk"]
  expect Font.code(10).wrap("ごみを集める", 50) == ["ごみを集", "める"]
}

type Length = Int where 1 <= it <= 40

test "wrapping loses no letter, and no row is too wide" (lengths: List<Length>) {
  font = Font.prose(16)
  text = lengths.map(length => "Wil".repeat(length)).join(" ")
  wrapped = font.wrap(text, 200)
  expect wrapped.join("").replace(" ", "") == text.replace(" ", "")
  expect wrapped.all(row => font.width(row) <= 200)
}

test "beyond ASCII, every capital gets at least the room of a W, and nothing else gets more room" {
  font = Font.prose(100)
  ranges = ["Uppercase", "Lt"].flat_map(property => {
    unicode.property_ranges(property) else panic("there's no such property")
  })

  var capitals = Set<Int>()
  for range in ranges.chunks(2) {
    for code in range[0]..=range[1] { capitals.add(code) }
  }

  for code in 0x80..0x20000 {
    letter = Char.of(u32(code)) else continue
    usual = 66 * unicode.char_width(letter)
    expect font.width("{letter}")
      == if capitals.has(code) { max(usual, font.width("W")) } else { usual }
  }
}
