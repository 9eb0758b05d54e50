// Scripts and captions speak of names, and collectors of slots. This translates between them.
import ../memory { Change, Memory, ObjectSize }
import ../script

pub fn resolve(memory: Memory, change: script.Change) -> Change {
  match change {
    :hold(name) => :hold(slot_of(memory, name))
    :drop(name) => :drop(slot_of(memory, name))
    :link(from, to) => :link(slot_of(memory, from), slot_of(memory, to))
    :unlink(from, to) => :unlink(slot_of(memory, from), slot_of(memory, to))
  }
}

pub fn slot_of(memory: Memory, name: Str) -> Size {
  memory.slot_of(name) else panic("a script only uses reachable objects, and those are never freed")
}

fn name_at(memory: Memory, slot: Size) -> Str { memory.object(slot).name }

// Lists the objects in these slots, as in "a, b and c".
pub fn list(memory: Memory, slots: [Size]) -> Text {
  require not slots.is_empty()

  var names = slots.map(slot => "{name_at(memory, slot)}")
  last = names.remove(names.size - 1)
  if names.is_empty() { last } else { "{names.join(", ")} and {last}" }
}

// The slots that an object takes, as in "slot 2" or "slots 2 to 4".
pub fn span(first: Size, size: ObjectSize) -> Text {
  if size == 1 { "slot {first}" } else { "slots {first} to {first + size - 1}" }
}

pub fn describe(memory: Memory, change: Change) -> Text {
  match change {
    :hold(slot) => "A root now points at {name_at(memory, slot)}"
    :drop(slot) => "The root that held {name_at(memory, slot)} is dropped"
    :link(from, to) => "{name_at(memory, from)} now links to {name_at(memory, to)}"
    :unlink(from, to) => "The link from {name_at(memory, from)} to {name_at(memory, to)} is cut"
  }
}

pub fn describe_free(name: Str) -> Text { "{name} is freed by hand." }
