// A library's definitions in a form that's cheap to edit, kept on top of the real ones.
//
// A definition is opened when an edit first needs it. From then on, its boxes and wires refer to
// things by number and not by name. So an edit never has to look for wires: they follow a rename by
// themselves, and one that has lost an end is left out when the definition is written back.
part compacting, translating

import ../definitions { Body, Definition, End, Instance, Link, Patch, Role, Side, Wire }
import ../layouts { Layout, distinct_ports }
import ../problems { Problem }
import ../storing { Changes }
import ./rosters { Roster }

pub type Workbench {
  layouts: read Map<Text, Layout>,
  pub names: Roster<Text>,             // A stored definition's number is its position in `layouts`.
  insides: Map<Size, Inside> = Map(),  // Those of the open definitions.
  ports: Map<Size, Ports> = Map(),     // Those of the open definitions, and of all that they use.
}

type Ports { inputs: Roster<Text>, outputs: Roster<Text> }

type Inside = links(List<(Size, Size)>) | board(Board)

// The inside of a patch. `used` has the number of each box's definition.
pub data Board {
  boxes: Roster<Text> = Roster<Text>.of([]),
  used: List<Size> = [],
  wires: Roster<(Pin, Pin)> = Roster<(Pin, Pin)>.of([]),
}

// An End, by its numbers.
pub type Pin = own(Size) | on(Size, Size)

pub fn Workbench.new(layouts: Map<Text, Layout>) -> Workbench {
  Workbench { layouts, names: Roster<Text>.of(layouts.keys()) }
}

// ## Opening definitions

pub fn Workbench.open(edit self, number: Size) {
  if @insides.has(number) { return }

  @open_ports(number)
  layouts = @layouts
  @load(number, layouts.value_at(number).definition.body) catch _ {
    panic("a definition is opened before anything that it names is changed")
  }
}

pub fn Workbench.open_patch(edit self, name: Text) -> Size fails Problem {
  number = @find(name)
  @open(number)
  if @insides[number] is :links(_) { fail :not_a_patch(name) }
  number
}

// Opens the definition of an instance in `parent`, which has to be a patch.
pub fn Workbench.open_patch_of(edit self, parent: Size, instance: Text) -> Size fails Problem {
  @open_patch(@name(@board(parent).used[@box(parent, instance)]))
}

fn Workbench.open_ports(edit self, number: Size) {
  if @ports.has(number) { return }

  stored = @layouts.value_at(number).definition
  @ports[number] = Ports {
    inputs: Roster<Text>.of(stored.inputs),
    outputs: Roster<Text>.of(stored.outputs),
  }
}

// Whether a new version of a definition still has all of its ports.
pub fn Workbench.keeps_ports(edit self, number: Size, version: Definition) -> Bool {
  @open_ports(number)
  Set.of(version.inputs).has_all(Set.of(@ports[number].inputs.list()))
    and Set.of(version.outputs).has_all(Set.of(@ports[number].outputs.list()))
}

// ## The parts of an open definition

pub fn Workbench.board(self, patch: Size) -> edit Board {
  if edit @insides[patch] is :board(board) { board } else { panic("it was opened as a patch") }
}

pub fn Workbench.ports_of(self, owner: Size, side: Side) -> edit Roster<Text> {
  @ports[owner].on(side)
}

fn Ports.on(self, side: Side) -> edit Roster<Text> {
  if side == :input { @inputs } else { @outputs }
}

// The definition of each box in an open one.
pub fn Workbench.used_by(self, number: Size) -> List<Size> {
  :board(board) = @insides[number] else return []
  board.boxes.entries().map(((box, _)) => board.used[box])
}

// ## Making and filling definitions

// Adds an empty definition, under a name that's free.
pub fn Workbench.define(edit self, name: Text) -> Size {
  number = @names.add(name) else panic("the name is free")
  @ports[number] = Ports { inputs: Roster<Text>.of([]), outputs: Roster<Text>.of([]) }
  @insides[number] = :links([])
  number
}

pub fn Workbench.copy_into(edit self, number: Size, original: Size) {
  @ports[number] = @ports[original]
  @insides[number] = @insides[original]
}

// Checks a new version of an open definition, and puts it in its place. The ports that stay keep
// their numbers, and so the wires that other patches have to them.
pub fn Workbench.rewrite(edit self, version: Definition) fails Problem {
  number = @find(version.name)
  @ports[number].inputs.arrange(distinct_ports(version.name, :input, version.inputs))
  @ports[number].outputs.arrange(distinct_ports(version.name, :output, version.outputs))
  @load(number, version.body)
}

// Checks a body, and gives it to a definition.
fn Workbench.load(edit self, number: Size, body: Body) fails Problem {
  match body {
    :primitive(links) => {
      numbered =
        links.map(link => (@port(number, :input, link.input), @port(number, :output, link.output)))
      @insides[number] = :links(numbered)
    }
    :patch(patch) => {
      @insides[number] = :board(Board {})
      for box in patch.instances { @add_box(number, box.name, @find(box.definition)) }
      for wire in patch.wires { @add_wire(number, wire) }
    }
  }
}

pub fn Workbench.add_box(edit self, patch: Size, instance: Text, used: Size) fails Problem {
  if @board(patch).boxes.add(instance) is none { fail :duplicate_instance(@name(patch), instance) }
  @board(patch).used.push(used)
  @open_ports(used)
}

pub fn Workbench.add_wire(edit self, patch: Size, wire: Wire) fails Problem {
  from = @pin(patch, wire.from, :source) else fail :bad_wire_start(@name(patch), wire.from)
  to = @pin(patch, wire.to, :target) else fail :bad_wire_end(@name(patch), wire.to)
  @board(patch).wires.add((from, to))
}
