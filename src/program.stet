// The scripted program's own view: objects by name, with no slots and no collector. It refuses
// what no real program could do, so that every collector can play whatever it accepts.
import graph
import ./memory { ObjectSize }
import ./script { Action, Change, SlotCount }

pub type Program {
  memory_size: SlotCount,
  links: Map<Text, Set<Text>> = Map(),   // This has every object that was ever made.
  sizes: Map<Text, ObjectSize> = Map(),  // So has this.
  held: Set<Text> = Set(),
}

pub data Refusal { message: Text }

pub fn Program.new(memory_size: SlotCount) -> Program { Program { memory_size } }

pub fn Program.reachable(self) -> Set<Text> {
  graph.reachable(@held.keys(), name => @links_from(name).keys())
}

pub fn Program.apply(edit self, action: Action) {
  match action {
    :create(name, size) => @create(name, size)
    :change(change) => @change(change)
    :free(name) => @free(name)
    :collect | :say(_) => {}
  }
}

fn Program.create(edit self, name: Str, size: ObjectSize) {
  if @links.has(name) { refuse("the name {name} has been used already") }
  taken = @reachable().keys().sum(each_name => @sizes[each_name])
  if taken + size > @memory_size {
    refuse("there's no room for {name}, since {@shortage(size, taken)}")
  }

  @links[name] = Set()
  @sizes[name] = size
  @held.add(name)
}

// Why an object doesn't fit beside the slots that reachable objects have taken.
fn Program.shortage(self, size: ObjectSize, taken: Int) -> Text {
  all_slots = @memory_size.with_noun("slot", "slots")
  if taken == @memory_size { return "reachable objects fill the memory's {all_slots}" }
  if size > @memory_size {
    return "it needs {size} slots, and the memory has only {all_slots}"
  }

  "it needs {size} slots, and reachable objects leave only {@memory_size - taken} of the memory's {all_slots}"
}

fn Program.change(edit self, change: Change) {
  match change {
    :hold(name) | :drop(name) => @check_reachable(name)
    :link(from, to) | :unlink(from, to) => {
      @check_reachable(from)
      @check_reachable(to)
    }
  }

  match change {
    :hold(name) => if not @held.add(name) { refuse("a root holds {name} already") }
    :drop(name) => if not @held.swap_remove(name) { refuse("no root holds {name}") }
    :link(from, to) => if not @links_from(from).add(to) { refuse("{from} links to {to} already") }
    :unlink(from, to) => if not @links_from(from).swap_remove(to) {
      refuse("{from} has no link to {to}")
    }
  }
}

// No reachable object is ever freed, even by hand.
fn Program.free(edit self, name: Str) {
  @change(:drop(name))

  // The nearest come first, so the program doesn't reach this holder by way of the object itself.
  if @reachable().keys().first_where(from => @links_from(from).has(name)) is some(holder) {
    refuse("{name} is still reachable by a link from {holder}, so it can't be freed")
  }
}

fn Program.check_reachable(self, name: Str) {
  if not @links.has(name) { refuse("there's no object called {name}") }
  if not @reachable().has(name) {
    refuse("{name} is unreachable by now, so the program can't use it")
  }
}

fn Program.links_from(self, name: Str) -> edit Set<Text> {
  @links.get(name) else panic("roots and links only name objects that were made")
}

fn refuse(message: Str) -> never { fail Refusal { message } }
