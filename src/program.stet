// The scripted program's own view: objects by name, with no slots and no collector. It refuses
// what no real program could do, so that every collector can play whatever it accepts.
import graph
import ./script { Action, Change, SlotCount }

pub type Program {
  memory_size: SlotCount,
  links: Map<Text, Set<Text>> = Map(),  // This has every object that was ever made.
  held: Set<Text> = Set(),
}

pub data Refusal { message: Text }

pub fn Program.new(memory_size: SlotCount) -> Program { Program { memory_size } }

pub fn Program.reachable(self) -> Set<Text> {
  graph.reachable(@held.keys(), name => @links_from(name).keys())
}

pub fn Program.apply(edit self, action: Action) {
  match action {
    :create(name) => @create(name)
    :change(change) => @change(change)
    :collect | :say(_) => {}
  }
}

fn Program.create(edit self, name: Str) {
  if @links.has(name) { refuse("the name {name} has been used already") }
  if @reachable().size >= @memory_size {
    refuse(
      "there's no room for {name}, since reachable objects fill the memory's {@memory_size.with_noun("slot", "slots")}"
    )
  }

  @links[name] = Set()
  @held.add(name)
}

fn Program.change(edit self, change: Change) {
  match change {
    :hold(name) | :drop(name) => @check_reachable(name)
    :link(from, to) | :unlink(from, to) => {
      @check_reachable(from)
      @check_reachable(to)
    }
  }

  match change {
    :hold(name) => if not @held.add(name) { refuse("a root holds {name} already") }
    :drop(name) => if not @held.swap_remove(name) { refuse("no root holds {name}") }
    :link(from, to) => if not @links_from(from).add(to) { refuse("{from} links to {to} already") }
    :unlink(from, to) => if not @links_from(from).swap_remove(to) {
      refuse("{from} has no link to {to}")
    }
  }
}

fn Program.check_reachable(self, name: Str) {
  if not @links.has(name) { refuse("there's no object called {name}") }
  if not @reachable().has(name) {
    refuse("{name} is unreachable by now, so the program can't use it")
  }
}

fn Program.links_from(self, name: Str) -> edit Set<Text> {
  @links.get(name) else panic("roots and links only name objects that were made")
}

fn refuse(message: Str) -> never { fail Refusal { message } }
