test "text wraps at spaces, and inside a word only if it must" {
  expect Font.code(10).wrap("one two three", 50) == ["one two", "three"]
  expect Font.code(10).wrap("a abcdefghijk", 50) == ["a", "abcdefgh", "ijk"]
  expect Font.code(10).wrap("ごみを集める", 50) == ["ごみを集", "める"]
}

type Length = Int where 1 <= it <= 40

test "wrapping loses no letter, and no row is too wide" (lengths: List<Length>) {
  font = Font.prose(16)
  text = lengths.map(length => "Wil".repeat(length)).join(" ")
  wrapped = font.wrap(text, 200)
  expect wrapped.join("").replace(" ", "") == text.replace(" ", "")
  expect wrapped.all(row => font.width(row) <= 200)
}

test "a long name shrinks before it's cut" {
  expect name("tree", 0, 0, 18, 62).text().ends_with("font-size='18'>tree</text>")
  expect name("left_leaf", 0, 0, 18, 62).text().ends_with("font-size='11'>left_leaf</text>")
  expect name("leftmost_leaf", 0, 0, 18, 62).text().ends_with("font-size='10'>leftmost_…</text>")
}
