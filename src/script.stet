// Reads the lecturer's script. Whether its names make sense is checked later, in program.stet.
import unicode
import ./memory { ObjectSize }

pub type SlotCount = Size where it >= 1

pub data Script { title: Text, memory_size: SlotCount, lines: List<Line> }

// A line such as `new a b` has an action for each object.
pub data Line { number: Int, text: Text, actions: List<Action> }

pub type Action =
  | create(name: Text, size: ObjectSize)
  | change(Change)
  | free(Text)
  | collect
  | say(Text)

pub type Change =
  | hold(Text)
  | drop(Text)
  | link(from: Text, to: Text)
  | unlink(from: Text, to: Text)

pub data Mistake { line_number: Int, message: Text }

// What a `memory` line may ask for. Without one, there's no limit.
type StatedCount = Size where 1 <= it <= 1000

type BadLine { message: Text }

// The words that a line can start with. Both `parse` and `begins_with_command` go by this, so --out
// spares a script that begins with any command that's added here.
type Command = new | link | unlink | drop | free | hold | collect | say | title | memory

const default_title = "Garbage collectors side by side"

pub fn parse(source: Str) -> Script {
  // No one number in a script can ask for a huge memory. Only its objects together can.
  claim if succeeds and result.memory_size > 1000 {
    result.memory_size
      == result.lines.sum(line => line.actions.sum(each => if each is :create(_, size) {
        size
      } else {
        0
      }))
  }

  var title: Text? = none, memory_size: StatedCount? = none, lines = List<Line>()
  for index, line in plain_text(source).lines() {
    number = index + 1
    (word, after_word) = split_first_word(line)
    if word.is_empty() { continue }
    {
      command = parse_command(word)
      rest = without_comment(command, after_word)
      match command {
        :title if title is none => title = parse_words(command, rest)
        :memory if memory_size is none => memory_size = parse_slot_count(rest)
        :title | :memory => fail BadLine { message: "a script can have only one {word} line" }
        else => {
          text = "{word} {rest}"
          lines.push(Line { number, text: text.trim(), actions: parse_actions(command, rest) })
        }
      }
    } catch e {
      fail Mistake { line_number: number, message: e.message }
    }
  }

  Script {
    title: title else default_title,
    memory_size: memory_size else room_for_all(lines),
    lines,
  }
}

pub fn Script.has_large_object(self) -> Bool {
  @lines.any(line => line.actions.any(action => slots_taken(action) > 1))
}

// Whether a file's first word, after blank lines and comments, is a command. `start` may be just a
// part of the file, and then this is none if the answer depends on the rest.
pub fn begins_with_command(start: [u8], is_whole_file: Bool) -> Bool? {
  text = plain_text((if is_whole_file { start } else { start.trim_partial_char() }).utf8_lossy())
  words = text.lines().map(line => split_first_word(line).0)
  word = words.first_where(first => not first.is_empty()) else ""

  // If nothing has been read after the word, or no word has been found yet, the rest of the file
  // may add to it. Then `ne` could turn out to be `new`, and `new` to be `news`. But `<sv` is no
  // command however it goes on, so there's no need to read more.
  may_be_cut_off = not is_whole_file and text.ends_with(word)
  could_be_command = Command.all.any(command => command.name.starts_with(word))
  if may_be_cut_off and could_be_command { return none }
  Command.from_name(word) is not none
}

// Drops a byte-order mark, and ends each line with LF, since `lines` doesn't know a lone CR.
fn plain_text(source: Str) -> Text {
  source.trim_prefix("\u{feff}").replace("\r\n", "\n").replace("\r", "\n")
}

fn room_for_all(lines: [Line]) -> SlotCount {
  max(1, lines.sum(line => line.actions.sum(slots_taken)))
}

fn slots_taken(action: Action) -> Size {
  if action is :create(_, size) { size } else { 0 }
}

// The word is empty if the line is blank or only has a comment.
fn split_first_word(line: Str) -> (Str, Str) {
  unicode.split_prefix_where(unicode.trim(line), c => not c.is_space() and c != '#')
}

fn parse_command(word: Str) -> Command {
  if Command.from_name(word) is some(command) { return command }
  var choices = Command.all.map(command => "{command.name}")
  last = choices.remove(choices.size - 1)
  fail BadLine { message: "'{word}' isn't a command: use {choices.join(", ")} or {last}" }
}

// A # starts a comment, except in words for the audience, which may mention C#.
fn without_comment(command: Command, rest: Str) -> Str {
  unicode.trim(if command is :say | :title { rest } else { rest.cut('#').0 })
}

fn parse_actions(command: Command, rest: Str) -> List<Action> {
  match command {
    :new => split_names(command, rest).map(parse_new)
    :hold => split_names(command, rest).map(word => Action.change(:hold(parse_name(word))))
    :drop => split_names(command, rest).map(word => Action.change(:drop(parse_name(word))))
    :free => split_names(command, rest).map(word => Action.free(parse_name(word)))
    :link => parse_chain(command, rest).map(((from, to)) => Action.change(:link(from, to)))
    :unlink => parse_chain(command, rest).map(((from, to)) => Action.change(:unlink(from, to)))
    :say => [:say(parse_words(command, rest))]
    :collect if rest.is_empty() => [:collect]
    :collect => fail BadLine { message: "expected nothing after collect" }
    :title | :memory => []  // These are settings, which `parse` keeps.
  }
}

fn parse_words(command: Command, rest: Str) -> Text {
  if rest.is_empty() {
    fail BadLine { message: "expected some words after {command.name}" }
  }

  rest
}

fn parse_slot_count(text: Str) -> StatedCount {
  if text.parse_digits(10) is some(number) and StatedCount.of(number) is some(count) {
    return count
  }

  fail BadLine { message: "expected a number of slots from 1 to 1000, as in: memory 8" }
}

fn split_names(command: Command, rest: Str) -> List<Str> {
  if rest.is_empty() {
    fail BadLine { message: "expected one or more names, as in: {command.name} a b" }
  }

  unicode.words(rest)
}

// `a` takes one slot, and `big:3` takes three.
fn parse_new(word: Str) -> Action {
  (name, some(digits)) = word.cut(':') else return :create(parse_name(word), 1)
  if not name.is_empty()
      and digits.parse_digits(10) is some(number)
      and ObjectSize.of(number) is some(size) {
    return :create(parse_name(name), size)
  }

  fail BadLine { message: "expected a name and a size from 1 to 8 in '{word}', as in: new big:3" }
}

// `a -> b -> c` gives (a, b) and (b, c).
fn parse_chain(command: Command, rest: Str) -> List<(Text, Text)> {
  parts = rest.split_text("->").list()
  if parts.size < 2 or parts.any(part => unicode.words(part).size != 1) {
    fail BadLine { message: "expected names joined by arrows, as in: {command.name} a -> b" }
  }

  names = parts.map(part => parse_name(unicode.trim(part)))
  List.filled_by(names.size - 1, at => (names[at], names[at + 1]))
}

fn parse_name(word: Str) -> Text {
  if word.has(':') {
    fail BadLine { message: "'{word}' can't be a name: only new takes a size, from 1 to 8" }
  }

  name = unicode.nfc(word)
  for at, c in name.char_list() {
    if not (unicode.is_letter(c) or unicode.is_digit(c) or c == '_' or (at > 0 and is_mark(c))) {
      fail BadLine { message: "'{word}' can't be a name: use letters, digits and _" }
    }
  }

  name
}

// An accent, or a vowel sign as in Hindi. An invisible one would let two names look the same.
fn is_mark(c: Char) -> Bool {
  unicode.category(c) is :nonspacing_mark | :spacing_mark and not unicode.is_default_ignorable(c)
}
