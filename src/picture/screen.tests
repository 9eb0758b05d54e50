// Puts a row's characters in order as a browser does, by Unicode's bidirectional algorithm (UAX 9),
// whose rules are named below. It knows just the writing that the tests use, and shares no code
// with the program.
import unicode

// Unicode calls these L, R, AL, EN, AN, CS, NSM and ON.
type Class = ltr | rtl | arabic | digit | arabic_digit | separator | mark | neutral

table class_of(c: Char) -> Class {
  '\u{5b0}'..='\u{5bd}' or '\u{64b}'..='\u{652}' => :mark
  '\u{5d0}'..='\u{5ea}' or '\u{7c0}'..='\u{7ea}' => :rtl
  '\u{1e900}'..='\u{1e943}'          => :rtl
  '\u{621}'..='\u{64a}'              => :arabic
  '\u{660}'..='\u{669}'              => :arabic_digit
  '0'..='9' or '\u{6f0}'..='\u{6f9}' => :digit
  ',' or '.' or ':'                  => :separator
  else                               => if unicode.is_letter(c) { :ltr } else { :neutral }
}

const isolate_ltr = '\u{2066}'
const isolate_rtl = '\u{2067}'
const end_isolate = '\u{2069}'

// One character, or all that's in an isolate.
data Unit { text: Text, class: Class, level: Int = 0 }

// The characters that can be seen, in the order that they're written.
pub fn visible(row: Str) -> List<Char> {
  row.char_list().filter(c => c != isolate_ltr and c != isolate_rtl and c != end_isolate)
}

// Whether someone would read this word from the right, as they would its first letter.
pub fn is_read_from_right(word: Str) -> Bool {
  first = word.char_list().first_where(unicode.is_letter) else return false
  class_of(first) is :rtl | :arabic
}

// What's seen, spelled from the left.
pub fn from_left(row: Str, is_right_to_left: Bool = false) -> Text {
  var units = List<Unit>(), isolate: Char? = none, isolated = List<Unit>()
  for c in row.char_list() {
    if c == isolate_ltr or c == isolate_rtl {
      expect isolate is none
      isolate = c
    } else if c == end_isolate {
      is_rtl = (isolate.take() else panic("no isolate is open")) == isolate_rtl
      units.push(Unit { text: ordered(replace(edit isolated, []), is_rtl), class: :neutral })
    } else {
      unit = Unit { text: "{c}", class: class_of(c) }
      if isolate is none { units.push(unit) } else { isolated.push(unit) }
    }
  }

  expect isolate is none
  ordered(units, is_right_to_left)
}

fn ordered(take units: List<Unit>, is_right_to_left: Bool) -> Text {
  base: Class = if is_right_to_left { :rtl } else { :ltr }
  resolve_weak(edit units, base)

  // N1, N2, I1 and I2
  sides = units.map(unit => side(unit.class))
  for at, edit unit in units {
    before = sides[..=at].filter_map(each_side => each_side).last() else base
    after = sides[at..].filter_map(each_side => each_side).first() else base
    direction = if before == after { before } else { base }
    is_number = unit.class is :digit | :arabic_digit
    unit.level = if is_number { 2 } else if direction is :rtl { 1 } else { 2 * Int(base is :rtl) }
  }

  // L2 and L4
  for level in [2, 1] {
    units = units.chunks_by(unit => unit.level >= level).flat_map(run => {
      if run[0].level >= level { run.reversed() } else { copy run }
    })
  }

  units.map(unit => if unit.level == 1 and unit.text == ">" { "<" } else { unit.text }).join("")
}

fn resolve_weak(edit units: [Unit], base: Class) {
  // W1 and W2
  var previous = base, letter = base
  for edit unit in units {
    if unit.class is :mark { unit.class = previous }
    if unit.class is :ltr | :rtl | :arabic { letter = unit.class }
    if unit.class is :digit and letter is :arabic { unit.class = :arabic_digit }
    previous = unit.class
  }

  // W4
  for at in 2..units.size {
    class = units[at].class
    if class is :digit | :arabic_digit and units[at - 2].class == class {
      if units[at - 1].class is :separator { units[at - 1].class = class }
    }
  }

  // W7
  letter = base
  for edit unit in units {
    if unit.class is :ltr | :rtl | :arabic { letter = unit.class }
    if unit.class is :digit and letter is :ltr { unit.class = :ltr }
  }
}

// Which way it pulls the neutral characters beside it.
table side(class: Class) -> Class? {
  :ltr                                       => :ltr
  :rtl or :arabic or :digit or :arabic_digit => :rtl
  :separator or :mark or :neutral            => none
}
