// Scripts and captions speak of names, and collectors of slots. This translates between them.
import ../memory { Change, Memory, ObjectSize }
import ../script

pub fn resolve(memory: Memory, change: script.Change) -> Change {
  match change {
    :hold(name) => :hold(slot_of(memory, name))
    :drop(name) => :drop(slot_of(memory, name))
    :link(from, to) => :link(slot_of(memory, from), slot_of(memory, to))
    :unlink(from, to) => :unlink(slot_of(memory, from), slot_of(memory, to))
  }
}

pub fn slot_of(memory: Memory, name: Str) -> Size {
  memory.slot_of(name) else panic("a script only uses reachable objects, and those are never freed")
}

// Lists the objects in these slots, as in "a, b and c".
pub fn list(memory: Memory, slots: [Size]) -> Text {
  require not slots.is_empty()

  var names = slots.map(slot => "{memory.object(slot).name}")
  last = names.remove(names.size - 1)
  if names.is_empty() { last } else { "{names.join(", ")} and {last}" }
}

// The slots that an object takes, as in "slot 2" or "slots 2 to 4".
pub fn span(first: Size, size: ObjectSize) -> Text {
  if size == 1 { "slot {first}" } else { "slots {first} to {first + size - 1}" }
}

pub fn describe(change: script.Change) -> Text {
  match change {
    :hold(name) => "A root now points at {name}"
    :drop(name) => "The root that held {name} is dropped"
    :link(from, to) => "{from} now links to {to}"
    :unlink(from, to) => "The link from {from} to {to} is cut"
  }
}

pub fn describe_free(name: Str) -> Text { "{name} is freed by hand." }
