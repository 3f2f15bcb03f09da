// A library in the middle of a list of edits, with a method for each kind of edit.
//
// The workbench holds the definitions, and `nesting` counts their instances. So an edit that adds
// or drops a box has to tell both.
part batches

import graph
import ../definitions { Definition, Instance, Side, Wire }
import ../first_checks { check_add, check_changeable, check_replace, check_wrap }
import ../flattening { flatten_one }
import ../layouts { Layout }
import ../problems { Problem }
import ../rebuilding { inner_to_outer }
import ../storing { Changes }
import ../wrapping
import ./copy_names { CopyNames }
import ./nesting { Nesting }
import ./workbench { Workbench }

pub type Draft {
  bench: Workbench,
  nesting: Nesting,
  with_open_users: Set<Size> = Set(),
  copy_names: CopyNames = CopyNames.new(),
}

pub fn Draft.new(layouts: Map<Text, Layout>) -> Draft {
  Draft { bench: Workbench.new(layouts), nesting: Nesting.of(layouts) }
}

// ## Edits in a patch

pub fn Draft.place(edit self, name: Text, instance: Text, definition: Text) fails Problem {
  patch = @bench.open_patch(name)
  used = @bench.find(definition)
  @bench.add_box(patch, instance, used)
  @nest(patch, used)
}

pub fn Draft.delete(edit self, name: Text, instance: Text) fails Problem {
  patch = @bench.open_patch(name)
  box = @bench.box(patch, instance)
  @bench.board(patch).boxes.remove(box)
  @nesting.remove(patch, @bench.board(patch).used[box])
}

pub fn Draft.rename_instance(edit self, name: Text, instance: Text, new_name: Text) fails Problem {
  patch = @bench.open_patch(name)
  box = @bench.box(patch, instance)
  if not @bench.board(patch).boxes.rename(box, new_name) {
    fail :duplicate_instance(name, new_name)
  }
}

pub fn Draft.connect(edit self, name: Text, wire: Wire) fails Problem {
  @bench.add_wire(@bench.open_patch(name), wire)
}

pub fn Draft.disconnect(edit self, name: Text, wire: Wire) fails Problem {
  patch = @bench.open_patch(name)
  number = @bench.wire_number(patch, wire) else fail :unknown_wire(name, wire)
  @bench.board(patch).wires.remove(number)
}

// ## Edits to a definition's ports and name

pub fn Draft.add_port(edit self, name: Text, side: Side, port: Text) fails Problem {
  owner = @open_changeable(name)
  if @bench.ports_of(owner, side).add(port) is none { fail :duplicate_port(name, side, port) }
}

pub fn Draft.rename_port(edit self, name: Text, side: Side, port: Text, new_name: Text)
    fails Problem {
  owner = @open_changeable(name)
  number = @bench.port(owner, side, port)
  @open_users(owner)
  if not @bench.ports_of(owner, side).rename(number, new_name) {
    fail :duplicate_port(name, side, new_name)
  }
}

pub fn Draft.remove_port(edit self, name: Text, side: Side, port: Text) fails Problem {
  owner = @open_changeable(name)
  number = @bench.port(owner, side, port)
  @open_users(owner)
  @bench.ports_of(owner, side).remove(number)
}

pub fn Draft.rename_definition(edit self, name: Text, new_name: Text) fails Problem {
  number = @open_changeable(name)
  @open_users(number)
  if not @bench.names.rename(number, new_name) { fail :duplicate_definition(new_name) }
  @copy_names.note_freed(name)
}

// ## Whole definitions
//
// These edits have the rules of a Library's calls of the same names. They can't make those calls,
// which summarize what they store. That's costly, and a patch may be too large until the list ends.

pub fn Draft.add(edit self, batch: [Definition]) fails Problem {
  check_add(batch, name => @bench.names.has(name))
  @put(batch)
}

pub fn Draft.replace(edit self, batch: [Definition]) fails Problem {
  check_replace(batch, name => @bench.names.has(name))
  endangered = @open_endangered(batch)
  if endangered.is_empty() { @put(batch) } else { @put_and_recheck(batch, endangered) }
}

pub fn Draft.wrap(edit self, parent: Text, selection: [Text], definition: Text, instance: Text)
    fails Problem {
  patch = @bench.open_patch(parent)
  (selected, wrapper) = (Set.of(selection), Instance { name: instance, definition })
  boxes = @bench.board(patch).boxes
  check_wrap(parent, selected, wrapper, name => @bench.names.has(name), box => boxes.has(box))

  @bench.compact(patch)
  wrapped = wrapping.wrap(@bench.contents(patch), selected, wrapper)
  @put([wrapped.inner, @bench.with_body(patch, :patch(wrapped.outer))])
}

pub fn Draft.flatten(edit self, parent: Text, instance: Text) -> Map<Text, Text> fails Problem {
  // The call just looks for the instance, so it refuses a primitive `parent` for not having one.
  patch = @bench.open_patch(parent) catch :not_a_patch(_) {
    fail :unknown_instance(parent, instance)
  }

  inner = @bench.open_patch_of(patch, instance)
  @bench.compact(patch)
  @bench.compact(inner)
  unwrapped = flatten_one(@bench.contents(patch), instance, @bench.contents(inner))
  @put([@bench.with_body(patch, :patch(unwrapped.patch))])
  unwrapped.new_names
}

pub fn Draft.remove(edit self, name: Text) fails Problem {
  number = @open_changeable(name)
  users = @nesting.users[number]
  if not users.is_empty() { fail :in_use(name, @bench.name(users.key_at(0))) }

  @unnest_boxes(number)
  @bench.names.remove(number)
  @copy_names.note_freed(name)
}

// ## Making an instance unique

// Returns the definition that the instance ends up with.
pub fn Draft.make_unique(edit self, root: Text, path: [Text]) -> Text fails Problem {
  // The path is checked first, so that a refusal doesn't name a copy.
  var patch = @bench.open_patch(root)
  for instance in path { patch = @bench.open_patch_of(patch, instance) }

  patch = @bench.find(root)
  for instance in path {
    box = @bench.box(patch, instance)
    original = @bench.board(patch).used[box]
    if @nesting.is_shared(original) {
      own = @duplicate(original)
      @bench.board(patch).used[box] = own
      @nesting.remove(patch, original)
      @nest(patch, own)
    }

    patch = @bench.board(patch).used[box]
  }

  @bench.name(patch)
}

fn Draft.duplicate(edit self, original: Size) -> Size fails Problem {
  name = @copy_names.next(@bench.name(original), candidate => @bench.names.has(candidate))
  number = @define(name)
  @bench.compact(original)
  @bench.copy_into(number, original)
  for used in @bench.used_by(number) { @nest(number, used) }
  number
}

// ## Reading the outcome

pub fn Draft.changes(self) -> Changes { @bench.changes() }

pub fn Draft.find(self, name: Text) -> Size fails Problem { @bench.find(name) }

// The definition with this number, unless no edit has made it yet.
pub fn Draft.definition(edit self, number: Size) -> Definition? {
  if number >= @nesting.users.size { return none }

  @bench.open(number)
  @bench.written(number)
}

// The definitions that are inside this one, at any depth.
pub fn Draft.all_inside(edit self, number: Size) -> List<Definition> {
  @bench.open(number)
  numbers = graph.reachable(@bench.used_by(number), each => {
    @bench.open(each)
    @bench.used_by(each)
  })

  numbers.map(each => @bench.written(each))
}

// ## Steps that several edits share

fn Draft.open_changeable(edit self, name: Text) -> Size fails Problem {
  check_changeable(name, @bench.names.has(name))
  number = @bench.find(name)
  @bench.open(number)
  number
}

// A stored patch can only be read while the names in it still hold, so this comes before any change
// to them. Once is enough, since a patch has to be open to become a user.
fn Draft.open_users(edit self, number: Size) {
  if not @with_open_users.add(number) { return }

  for user in @nesting.users[number].keys() { @bench.open(user) }
}

fn Draft.define(edit self, name: Text) -> Size {
  @nesting.add_definition()
  @bench.define(name)
}

fn Draft.nest(edit self, patch: Size, used: Size) fails Problem {
  @nesting.add(patch, used) catch ring {
    fail :contains_itself(ring.definitions.map(number => @bench.name(number)))
  }
}

fn Draft.unnest_boxes(edit self, number: Size) {
  for used in @bench.used_by(number) { @nesting.remove(number, used) }
}
