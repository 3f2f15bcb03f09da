// A library in the middle of a list of edits, kept as changes on top of the real one.
//
// A definition is opened when an edit first needs it. From then on, its boxes and wires refer to
// things by number and not by name. So an edit never has to look for wires: they follow a rename by
// themselves, and one that has lost an end is left out when the definition is written back.
part batches

import graph
import ../definitions { Body, Definition, End, Instance, Link, Patch, Role, Side, Wire }
import ../first_checks { check_add, check_changeable, check_replace, check_wrap }
import ../flattening { flatten_one }
import ../layouts { Layout, distinct_ports }
import ../problems { Problem }
import ../rebuilding { inner_to_outer }
import ../storing { Changes }
import ../wrapping
import ./copy_names { CopyNames }
import ./nesting { Nesting }
import ./rosters { Roster }

pub type Draft {
  layouts: read Map<Text, Layout>,
  names: Roster<Text>,                 // A stored definition's number is its position in `layouts`.
  insides: Map<Size, Inside> = Map(),  // Those of the open definitions.
  ports: Map<Size, Ports> = Map(),     // Those of the open definitions, and of all that they use.
  with_open_users: Set<Size> = Set(),
  nesting: Nesting,
  copy_names: CopyNames = CopyNames.new(),
}

type Ports { inputs: Roster<Text>, outputs: Roster<Text> }

type Inside = links(List<(Size, Size)>) | board(Board)

// The inside of a patch. `used` has the number of each box's definition.
type Board {
  boxes: Roster<Text> = Roster<Text>.of([]),
  used: List<Size> = [],
  wires: Roster<(Pin, Pin)> = Roster<(Pin, Pin)>.of([]),
}

// An End, by its numbers.
type Pin = own(Size) | on(Size, Size)

pub fn Draft.new(layouts: Map<Text, Layout>) -> Draft {
  Draft { layouts, names: Roster<Text>.of(layouts.keys()), nesting: Nesting.of(layouts) }
}

// What each name that the edits have touched now stands for, if anything.
pub fn Draft.changes(self) -> Changes {
  var changes = Changes()
  for number, _ in @insides {
    if number < @layouts.size { changes[@layouts.key_at(number)] = none }
  }

  for number, _ in @insides {
    if @names.item(number) is some(name) { changes[name] = @written(number) }
  }

  changes
}

// ## Edits in a patch

pub fn Draft.place(edit self, name: Str, instance: Str, definition: Str) fails Problem {
  patch = @open_patch(name)
  used = @find(definition)
  @add_box(patch, instance, used)
  @nest(patch, used)
}

pub fn Draft.delete(edit self, name: Str, instance: Str) fails Problem {
  patch = @open_patch(name)
  box = @box(patch, instance)
  @board(patch).boxes.remove(box)
  @nesting.remove(patch, @board(patch).used[box])
}

pub fn Draft.rename_instance(edit self, name: Str, instance: Str, new_name: Str) fails Problem {
  patch = @open_patch(name)
  box = @box(patch, instance)
  if not @board(patch).boxes.rename(box, new_name) { fail :duplicate_instance(name, new_name) }
}

pub fn Draft.connect(edit self, name: Str, wire: Wire) fails Problem {
  @add_wire(@open_patch(name), wire)
}

pub fn Draft.disconnect(edit self, name: Str, wire: Wire) fails Problem {
  patch = @open_patch(name)
  number = @wire_number(patch, wire) else fail :unknown_wire(name, wire)
  @board(patch).wires.remove(number)
}

fn Draft.add_box(edit self, patch: Size, instance: Str, used: Size) fails Problem {
  if @board(patch).boxes.add(instance) is none { fail :duplicate_instance(@name(patch), instance) }
  @board(patch).used.push(used)
  @open_ports(used)
}

fn Draft.add_wire(edit self, patch: Size, wire: Wire) fails Problem {
  from = @pin(patch, wire.from, :source) else fail :bad_wire_start(@name(patch), wire.from)
  to = @pin(patch, wire.to, :target) else fail :bad_wire_end(@name(patch), wire.to)
  @board(patch).wires.add((from, to))
}

fn Draft.nest(edit self, patch: Size, used: Size) fails Problem {
  @nesting.add(patch, used) catch ring {
    fail :contains_itself(ring.definitions.map(number => @name(number)))
  }
}

// ## Edits to a definition's ports and name

pub fn Draft.add_port(edit self, name: Str, side: Side, port: Str) fails Problem {
  owner = @open_changeable(name)
  if @ports[owner].on(side).add(port) is none { fail :duplicate_port(name, side, port) }
}

pub fn Draft.rename_port(edit self, name: Str, side: Side, port: Str, new_name: Str) fails Problem {
  owner = @open_changeable(name)
  number = @port(owner, side, port)
  @open_users(owner)
  if not @ports[owner].on(side).rename(number, new_name) {
    fail :duplicate_port(name, side, new_name)
  }
}

pub fn Draft.remove_port(edit self, name: Str, side: Side, port: Str) fails Problem {
  owner = @open_changeable(name)
  number = @port(owner, side, port)
  @open_users(owner)
  @ports[owner].on(side).remove(number)
}

pub fn Draft.rename_definition(edit self, name: Str, new_name: Str) fails Problem {
  number = @open_changeable(name)
  @open_users(number)
  if not @names.rename(number, new_name) { fail :duplicate_definition(new_name) }
  @copy_names.note_freed(name)
}

// ## Whole definitions
//
// These edits have the rules of a Library's calls of the same names. They can't make those calls,
// which summarize what they store. That's costly, and a patch may be too large until the list ends.

pub fn Draft.add(edit self, batch: [Definition]) fails Problem {
  check_add(batch, name => @names.has(name))
  @put(batch)
}

pub fn Draft.replace(edit self, batch: [Definition]) fails Problem {
  check_replace(batch, name => @names.has(name))
  endangered = @open_endangered(batch)
  if endangered.is_empty() { @put(batch) } else { @put_and_recheck(batch, endangered) }
}

pub fn Draft.wrap(edit self, parent: Str, selection: [Text], definition: Str, instance: Str)
    fails Problem {
  patch = @open_patch(parent)
  (selected, wrapper) = (Set.of(selection), Instance { name: instance, definition })
  boxes = @board(patch).boxes
  check_wrap(parent, selected, wrapper, name => @names.has(name), box => boxes.has(box))

  @compact(patch)
  wrapped = wrapping.wrap(@contents(patch), selected, wrapper)
  @put([wrapped.inner, @with_body(patch, :patch(wrapped.outer))])
}

pub fn Draft.flatten(edit self, parent: Str, instance: Str) -> Map<Text, Text> fails Problem {
  // The call just looks for the instance, so it refuses a primitive `parent` for not having one.
  patch = @open_patch(parent) catch :not_a_patch(_) { fail :unknown_instance(parent, instance) }
  inner = @open_patch_of(patch, instance)
  @compact(patch)
  @compact(inner)
  unwrapped = flatten_one(@contents(patch), instance, @contents(inner))
  @put([@with_body(patch, :patch(unwrapped.patch))])
  unwrapped.new_names
}

pub fn Draft.remove(edit self, name: Str) fails Problem {
  number = @open_changeable(name)
  users = @nesting.users[number]
  if not users.is_empty() { fail :in_use(name, @name(users.key_at(0))) }

  @unnest_boxes(number)
  @names.remove(number)
  @copy_names.note_freed(name)
}

// The definition with this number, unless no edit has made it yet.
pub fn Draft.definition(edit self, number: Size) -> Definition? {
  if number >= @nesting.users.size { return none }

  @open(number)
  @written(number)
}

// The definitions that are inside this one, at any depth.
pub fn Draft.all_inside(edit self, number: Size) -> List<Definition> {
  @open(number)
  numbers = graph.reachable(@used_by(number), each => {
    @open(each)
    @used_by(each)
  })

  numbers.map(each => @written(each))
}

// Adds an empty definition, under a name that's free.
fn Draft.define(edit self, name: Str) -> Size {
  number = @names.add(name) else panic("the name is free")
  @nesting.add_definition()
  @ports[number] = Ports { inputs: Roster<Text>.of([]), outputs: Roster<Text>.of([]) }
  @insides[number] = :links([])
  number
}

// Frees the room of what a patch has lost, if that's most of it. An edit does this before it reads
// or copies a whole patch, so that it only pays for what's left. The boxes and wires may get new
// numbers, but the ports keep theirs, since other patches refer to them.
fn Draft.compact(edit self, number: Size) {
  @ports[number].inputs.tidy()
  @ports[number].outputs.tidy()
  if @is_mostly_lost(number) {
    @load(number, @body(number)) catch _ { panic("an open definition is valid") }
  }
}

fn Draft.is_mostly_lost(self, number: Size) -> Bool {
  :board(board) = @insides[number] else return false
  ports = @ports[number]
  wire_count = board.wires.list().count(pins => @wire(ports, board, pins) is not none)
  board.boxes.slot_count() + board.wires.slot_count() > 2 * (board.boxes.count() + wire_count)
}

fn Draft.unnest_boxes(edit self, number: Size) {
  for used in @used_by(number) { @nesting.remove(number, used) }
}

// The definition of each box in an open one.
fn Draft.used_by(self, number: Size) -> List<Size> {
  :board(board) = @insides[number] else return []
  board.boxes.entries().map(((box, _)) => board.used[box])
}

// ## Making an instance unique

// Returns the definition that the instance ends up with.
pub fn Draft.make_unique(edit self, root: Str, path: [Text]) -> Text fails Problem {
  // The path is checked first, so that a refusal doesn't name a copy.
  var patch = @open_patch(root)
  for instance in path { patch = @open_patch_of(patch, instance) }

  patch = @find(root)
  for instance in path {
    box = @box(patch, instance)
    original = @board(patch).used[box]
    if @nesting.is_shared(original) {
      own = @duplicate(original)
      @board(patch).used[box] = own
      @nesting.remove(patch, original)
      @nest(patch, own)
    }

    patch = @board(patch).used[box]
  }

  @name(patch)
}

fn Draft.duplicate(edit self, original: Size) -> Size fails Problem {
  name = @copy_names.next(@name(original), candidate => @names.has(candidate))
  number = @define(name)
  @compact(original)
  @ports[number] = @ports[original]
  @insides[number] = @insides[original]
  for used in @used_by(number) { @nest(number, used) }
  number
}

// ## From names to numbers

pub fn Draft.find(self, name: Str) -> Size fails Problem {
  @names.number_of(name) else fail :unknown_definition(name)
}

fn Draft.box(self, patch: Size, instance: Str) -> Size fails Problem {
  @board(patch).boxes.number_of(instance) else fail :unknown_instance(@name(patch), instance)
}

fn Draft.wire_number(self, patch: Size, wire: Wire) -> Size? {
  from = try @pin(patch, wire.from, :source)
  to = try @pin(patch, wire.to, :target)
  @board(patch).wires.number_of((from, to))
}

fn Draft.pin(self, patch: Size, end: End, role: Role) -> Pin? {
  match end {
    :own(port) => :own(try @ports[patch].on(role.own_side).number_of(port))
    :on(instance, port) => {
      board = @board(patch)
      box = try board.boxes.number_of(instance)
      :on(box, try @ports[board.used[box]].on(role.instance_side).number_of(port))
    }
  }
}

fn Draft.board(self, patch: Size) -> edit Board {
  if edit @insides[patch] is :board(board) { board } else { panic("it was opened as a patch") }
}

fn Ports.on(self, side: Side) -> edit Roster<Text> {
  if side == :input { @inputs } else { @outputs }
}

// ## Opening definitions

fn Draft.open_patch(edit self, name: Str) -> Size fails Problem {
  number = @find(name)
  @open(number)
  if @insides[number] is :links(_) { fail :not_a_patch(name) }
  number
}

// Opens the definition of an instance in `parent`, which has to be a patch.
fn Draft.open_patch_of(edit self, parent: Size, instance: Str) -> Size fails Problem {
  @open_patch(@name(@board(parent).used[@box(parent, instance)]))
}

fn Draft.open_changeable(edit self, name: Str) -> Size fails Problem {
  check_changeable(name, @names.has(name))
  number = @find(name)
  @open(number)
  number
}

// A stored patch can only be read while the names in it still hold, so this comes before any change
// to them. Once is enough, since a patch has to be open to become a user.
fn Draft.open_users(edit self, number: Size) {
  if not @with_open_users.add(number) { return }

  for user in @nesting.users[number].keys() { @open(user) }
}

fn Draft.open(edit self, number: Size) {
  if @insides.has(number) { return }

  @open_ports(number)
  layouts = @layouts
  @load(number, layouts.value_at(number).definition.body) catch _ {
    panic("a definition is opened before anything that it names is changed")
  }
}

fn Draft.open_ports(edit self, number: Size) {
  if @ports.has(number) { return }

  stored = @layouts.value_at(number).definition
  @ports[number] = Ports {
    inputs: Roster<Text>.of(stored.inputs),
    outputs: Roster<Text>.of(stored.outputs),
  }
}

// Checks a body, and gives it to a definition. It leaves `nesting` alone.
fn Draft.load(edit self, number: Size, body: Body) fails Problem {
  match body {
    :primitive(links) => {
      numbered =
        links.map(link => (@port(number, :input, link.input), @port(number, :output, link.output)))
      @insides[number] = :links(numbered)
    }
    :patch(patch) => {
      @insides[number] = :board(Board {})
      for box in patch.instances { @add_box(number, box.name, @find(box.definition)) }
      for wire in patch.wires { @add_wire(number, wire) }
    }
  }
}

fn Draft.port(self, owner: Size, side: Side, port: Str) -> Size fails Problem {
  @ports[owner].on(side).number_of(port) else fail :unknown_port(@name(owner), side, port)
}

// ## From numbers back to names

fn Draft.name(self, number: Size) -> Text {
  @names.item(number) else panic("nothing refers to a removed definition")
}

// An open definition as plain data.
fn Draft.written(self, number: Size) -> Definition { @with_body(number, @body(number)) }

fn Draft.body(self, number: Size) -> Body {
  ports = @ports[number]
  match @insides[number] {
    :links(links) => :primitive(links.filter_map(((input, output)) => Link {
      input: try ports.inputs.item(input),
      output: try ports.outputs.item(output),
    }))
    :board(board) => :patch(Patch {
      instances: board.boxes.entries()
        .map(((box, name)) => Instance { name, definition: @name(board.used[box]) }),
      wires: board.wires.list().filter_map(pins => @wire(ports, board, pins)),
    })
  }
}

// An open patch's boxes and wires.
fn Draft.contents(self, number: Size) -> Patch {
  :patch(patch) = @body(number) else panic("it's a patch")
  patch
}

fn Draft.with_body(self, number: Size, take body: Body) -> Definition {
  ports = @ports[number]
  Definition {
    name: @name(number),
    inputs: ports.inputs.list(),
    outputs: ports.outputs.list(),
    body,
  }
}

fn Draft.wire(self, own: Ports, board: Board, pins: (Pin, Pin)) -> Wire? {
  Wire { from: try @end(own, board, pins.0, :source), to: try @end(own, board, pins.1, :target) }
}

// It's none if the pin's box or port has gone.
fn Draft.end(self, own: Ports, board: Board, pin: Pin, role: Role) -> End? {
  match pin {
    :own(port) => :own(try own.on(role.own_side).item(port))
    :on(box, port) => {
      instance = try board.boxes.item(box)
      :on(instance, try @ports[board.used[box]].on(role.instance_side).item(port))
    }
  }
}
