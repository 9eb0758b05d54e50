// Right-to-left writing. A browser reverses each run of it, along with the spaces, arrows and
// numbers that are caught in the run. Text that has none of it is left just as it is.
import unicode

const left_to_right_isolate = '\u{2066}'
const right_to_left_isolate = '\u{2067}'
const end_of_isolate = '\u{2069}'

// Unicode keeps these blocks for Hebrew, Arabic and all other right-to-left writing.
table is_right_to_left(c: Char) -> Bool {
  '\u{6f0}'..='\u{6f9}'     => false  // Persian digits behave as 0 to 9 do.
  '\u{590}'..='\u{8ff}'     => true
  '\u{fb1d}'..='\u{fdff}' or '\u{fe70}'..='\u{fefc}' => true
  '\u{10800}'..='\u{10fff}' => true
  '\u{1e800}'..='\u{1efff}' => true
  else                      => false
}

// Text runs the way that its first letter does.
pub fn runs_right_to_left(text: Str) -> Bool {
  for c in text.chars {
    if unicode.is_letter(c) { return is_right_to_left(c) }
  }

  false
}

// Keeps the words of `text` in their order from left to right, in the rows that it was wrapped to.
// Each row is ordered by itself, so each piece of a broken word is given the whole word's
// direction.
//
// This follows the words through the rows, so wrapping has to keep every word's characters, in
// order, and add none. It may break a word anywhere, and may change what's between two words, so
// long as it doesn't join them on one row.
pub fn isolate_words(text: Str, take rows: List<Text>) -> List<Text> {
  if not has_right_to_left(text) { return rows }
  words = unicode.split_where(text, is_between_words).filter(word => not word.is_empty())
  var words_begun = 0, rest_of_word: Str = ""
  for edit row in rows {
    var isolated = ""
    for run in row.char_list().chunks_by(is_between_words) {
      piece = run.map(c => "{c}").join("")
      if is_between_words(run[0]) {
        isolated += piece
        continue
      }

      if rest_of_word.is_empty() {
        rest_of_word = words[words_begun]
        words_begun += 1
      }

      rest_of_word =
        rest_of_word.strip_prefix(piece) else panic("wrapping leaves words as they are")
      isolated += isolate(piece, words[words_begun - 1])
    }

    row = isolated
  }

  rows
}

// Gives a piece of a word the whole word's direction, and keeps it from moving what's around it.
pub fn isolate(piece: Str, word: Str) -> Text {
  if not has_right_to_left(word) { return piece }
  start = if runs_right_to_left(word) { right_to_left_isolate } else { left_to_right_isolate }
  "{start}{piece}{end_of_isolate}"
}

fn has_right_to_left(text: Str) -> Bool {
  not text.is_ascii() and text.char_list().any(is_right_to_left)
}

fn is_between_words(c: Char) -> Bool {
  c.is_space() or (c != '_' and unicode.is_punctuation_or_symbol(c))
}
