// The scripts in examples/. One that's added there is tested with the rest.
const files = embed "../examples/"

// The test that calls this runs once for each example.
pub fn each_source() -> Text { files[each(0..files.size)].1.utf8_lossy() }

pub fn source(name: Str) -> Text {
  (_, contents) = files.first_where(file => file.0 == name) else panic("it's missing")
  contents.utf8_lossy()
}
