// A listing with room for three rows.
fn listing_of(source: Str) -> Listing {
  Listing(script.parse(source).lines, 0, 0, heading_height + 8 + 3 * row_pitch)
}

fn Listing.keys_at(edit self, line_number: Int?) -> Text {
  sprites = @show(line_number)
  sprites.map(sprite => "{sprite.key}").join(", ")
}

test "it follows the current line, and stays put while the lecturer speaks" {
  var listing = listing_of("new a\nnew b\nnew c\nsay Look.\nnew d\nnew e")
  expect listing.keys_at(none) == "row 0, row 1, row 2"
  expect listing.keys_at(3) == "row 1, row 2, row 3, current line"
  expect listing.keys_at(4) == "row 1, row 2, row 3"
  expect listing.keys_at(6) == "row 2, row 3, row 4, current line"
}

test "an empty script has an empty listing" {
  var listing = listing_of("")
  expect listing.keys_at(none) == ""
}
