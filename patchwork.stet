// Nested graphs with named ports, as in a node editor.
//
// A Library holds definitions. Each is a primitive box, or a patch of instances and wires.

pub module

import ./src/definitions
import ./src/editing/edits { Drafted, drafted }
import ./src/editing/oversize { oversize_refusal }
import ./src/first_checks { check_add, check_changeable, check_replace, check_wrap }
import ./src/flat { box_at, flat_reaches, has_port, no_box_beyond }
import ./src/flattening
import ./src/layouts { Layout, is_stored_as }
import ./src/libraries { is_sound }
import ./src/loops
import ./src/places { is_on_show, one_port_at_a_place, place_of_port }
import ./src/problems
import ./src/proofs/levels { summary_matches }
import ./src/searches
import ./src/storing { Difference, is_kept, is_stored }
import ./src/uses { is_shortest }
import ./src/views { View }
import ./src/wrapping

pub type Definition = definitions.Definition
pub type Body = definitions.Body
pub type Link = definitions.Link
pub type Patch = definitions.Patch
pub type Instance = definitions.Instance
pub type Wire = definitions.Wire
pub type End = definitions.End
pub type Side = definitions.Side
pub type Port = definitions.Port
pub type Loop = loops.Loop
pub type Flattened = flattening.Flattened
pub type Problem = problems.Problem
pub type Edit = edits.Edit
pub type Refusal = edits.Refusal

// The one definition that every library has. Its input "in" reaches its output "out". Flattening
// leaves one wherever a loop would otherwise have no box on it, and so be lost.
pub const junction: Str = flattening.junction

// ## Describing boxes

// A box with nothing inside. Each link is an input and an output that it reaches.
pub fn primitive(name: Str, inputs: [Str], outputs: [Str], links: [(Str, Str)]) -> Definition {
  body: Body = :primitive(links.map(((input, output)) => Link { input, output }))
  Definition { name, inputs: owned(inputs), outputs: owned(outputs), body }
}

// A box made of other boxes. Each instance is its name and the name of its definition.
pub fn patch(
  name: Str,
  inputs: [Str],
  outputs: [Str],
  instances: [(Str, Str)],
  wires: [Wire],
) -> Definition {
  contents = Patch {
    instances: instances.map(((instance, definition)) => Instance { name: instance, definition }),
    wires,
  }

  Definition { name, inputs: owned(inputs), outputs: owned(outputs), body: :patch(contents) }
}

pub fn wire(take from: End, take to: End) -> Wire { Wire { from, to } }

// The ports of the box at `path`, such as ["voice", "filter"]. An empty path is the outermost box.
pub fn input(path: [Str], name: Str) -> Port { Port { path: owned(path), side: :input, name } }
pub fn output(path: [Str], name: Str) -> Port { Port { path: owned(path), side: :output, name } }

fn owned(names: [Str]) -> List<Text> {
  claim result == names

  names.map(name => copy name)
}

// ## Keeping definitions

// A set of definitions in which every name that's used is defined, and none contains itself.
pub type Library { layouts: Map<Text, Layout> }
  claim is_sound(@layouts)

pub fn Library.new() -> Library {
  var library = Library { layouts: Map() }
  storing.store(edit library.layouts, [flattening.junction_definition()]) catch _ {
    panic("the junction is valid")
  }

  library
}

// A library of these definitions, which may come in any order.
pub fn Library.of(batch: [Definition]) -> Library fails Problem {
  claim if succeeds {
    every given in batch {
      result.get(given.name) is some(stored) and is_stored_as(given, stored)
    }
  }

  var library = Library.new()
  library.add(batch)
  library
}

// Adds all of these definitions, or none of them. They may use each other, in any order.
pub fn Library.add(edit self, batch: [Definition]) fails Problem {
  claim if fails { identical(self, old self) }
  claim if succeeds { is_stored(old @layouts, batch, @layouts) }
  claim if succeeds {
    every given in batch { (old self).get(given.name) is none }
  }

  check_add(batch, name => @layouts.has(name))
  storing.store(edit @layouts, batch)
}

// Changes all of these definitions, or none of them. Every instance follows its definition, so to
// rename or drop a port that's wired, replace the patches that use it in the same call.
pub fn Library.replace(edit self, batch: [Definition]) fails Problem {
  claim if fails { identical(self, old self) }
  claim if succeeds { is_stored(old @layouts, batch, @layouts) }

  check_replace(batch, name => @layouts.has(name))
  storing.store(edit @layouts, batch)
}

// Removes a definition that nothing has an instance of.
pub fn Library.remove(edit self, name: Str) fails Problem {
  claim if fails { identical(self, old self) }
  claim if succeeds {
    every other: Text {
      @get(other) == if other == name { none } else { (old self).get(other) }
    }
  }

  check_changeable(name, @layouts.has(name))
  storing.remove(edit @layouts, name)
}

pub fn Library.get(self, name: Str) -> read Definition? { (try @layouts.get(name)).definition }

// Copies of the definitions that were added, from which `Library.of` builds the same library again.
pub fn Library.definitions(self) -> List<Definition> {
  claim every definition: Definition {
    result.has(definition) == (definition.name != junction and @get(definition.name) == definition)
  }

  @layouts.filter_map((name, layout) => if name == junction {
    none
  } else {
    copy layout.definition
  })
}

fn Library.layout(self, name: Str) -> read Layout fails Problem {
  from self

  @layouts.get(name) else fail :unknown_definition(name)
}

// ## Asking questions

// The answer that the fully flattened graph gives.
spec fn Library.flat_reaches(self, root: Text, from: Port, to: Port) -> Bool {
  flat_reaches(@layouts, root, place_of_port(from), place_of_port(to))
}

// Which of a definition's inputs reach which of its outputs, in the order of its ports. That was
// worked out when it joined the library.
pub fn Library.summary(self, name: Str) -> List<Link> fails Problem {
  claim succeeds == @layouts.has(name)
  claim if succeeds {
    every link: Link {
      result.has(link)
        == flat_reaches(@layouts, name, :own(:input, link.input), :own(:output, link.output))
    }
  }

  interface = @layout(name).interface
  prove every link: Link {
    interface.has_link(link.input, link.output)
      == flat_reaches(@layouts, name, :own(:input, link.input), :own(:output, link.output))
  } by {
    summary_matches(@layouts, name, link.input, link.output)
  }

  interface.links()
}

// Whether a signal at one port gets to another, inside the definition `root`. The ports may be at
// any depth. A port only reaches itself if it's on a loop.
pub fn Library.reaches(self, root: Str, from: Port, to: Port) -> Bool fails Problem {
  claim succeeds == (has_port(@layouts, root, from) and has_port(@layouts, root, to))
  claim if succeeds { result == @flat_reaches(root, from, to) }

  proof no_box_beyond(@layouts, root, from.path, 0)
  var view = View.new(@layouts, root, :downstream)
  start = view.locate(from)
  goal = view.locate(to)
  searches.search(view, start, goal).has(goal)
}

// The ports that a signal passes on its way from one port to another, with both ends, or none if it
// doesn't get there. Each step follows a wire, or crosses a box from an input to an output. To see
// how it crosses one, trace that step in the box's own definition.
pub fn Library.trace(self, root: Str, from: Port, to: Port) -> List<Port>? fails Problem {
  claim succeeds == (has_port(@layouts, root, from) and has_port(@layouts, root, to))
  claim if succeeds { (result is not none) == @flat_reaches(root, from, to) }
  claim if succeeds and result is some(ports) {
    ports.size >= 2
      and ports[0] == from
      and ports[ports.size - 1] == to
      and every at in 1..ports.size { @flat_reaches(root, ports[at - 1], ports[at]) }
  }

  proof no_box_beyond(@layouts, root, from.path, 0)
  var view = View.new(@layouts, root, :downstream)
  start = view.locate(from)
  goal = view.locate(to)
  spots = try searches.route(view, start, goal)
  ports = spots.map(spot => view.port_at(spot))
  proof {
    prove every at, spot in spots { place_of_port(ports[at]) == view.place_at(spot) }
    one_port_at_a_place(ports[0], from)
    one_port_at_a_place(ports[ports.size - 1], to)
  }

  ports
}

// What an editor would light up: the ports that `from` reaches, among those on show in the box at
// the path `within`. Those are that box's own ports, and the ports of the instances directly in it.
pub fn Library.downstream(self, root: Str, from: Port, within: [Str] = []) -> List<Port>
    fails Problem {
  claim succeeds == (has_port(@layouts, root, from) and box_at(@layouts, root, within) is not none)
  claim if succeeds {
    @lists_just(result, root, within, port => @flat_reaches(root, from, port))
  }

  proof no_box_beyond(@layouts, root, from.path, 0)
  searches.connected(View.new(@layouts, root, :downstream), from, owned(within))
}

// Like `downstream`, but it returns the ports that reach `to`.
pub fn Library.upstream(self, root: Str, to: Port, within: [Str] = []) -> List<Port> fails Problem {
  claim succeeds == (has_port(@layouts, root, to) and box_at(@layouts, root, within) is not none)
  claim if succeeds {
    @lists_just(result, root, within, port => @flat_reaches(root, port, to))
  }

  proof no_box_beyond(@layouts, root, to.path, 0)
  searches.connected(View.new(@layouts, root, :upstream), to, owned(within))
}

// The list has just those ports on show in the box at `within` that are connected.
spec fn Library.lists_just(
  self,
  ports: [Port],
  root: Text,
  within: [Text],
  is_connected: fn(Port) -> Bool,
) -> Bool {
  (every port in ports { is_on_show(within, port) and is_connected(port) }) and every port: Port {
    if has_port(@layouts, root, port) and is_on_show(within, port) and is_connected(port) {
      ports.has(port)
    }
  }
}

// Every feedback loop in `root`, at any depth, outermost first. A loop is listed once, under the
// definition whose wires close it, however many instances that definition has.
pub fn Library.loops(self, root: Str) -> List<Loop> fails Problem {
  claim succeeds == @layouts.has(root)
  claim if succeeds {
    every found in result {
      loops.is_loop(@layouts, found.definition, found.wires)
        and is_shortest(@layouts, root, found.path, found.definition)
    }
  }

  claim if succeeds {
    every path: List<Text> {
      if box_at(@layouts, root, path) is some(name) { loops.lists_all(@layouts, name, result) }
    }
  }

  _ = @layout(root)
  loops.loops_in(@layouts, root)
}

// ## Wrapping and flattening

pub spec fn Library.contents(self, name: Text) -> Patch? {
  if @get(name)?.body is some(:patch(found)) { found } else { none }
}

pub spec fn Library.has_same_ports(self, before: Library, name: Text) -> Bool {
  before.get(name) is some(earlier)
    and @get(name) is some(later)
    and later.name == earlier.name
    and later.inputs == earlier.inputs
    and later.outputs == earlier.outputs
}

// Moves the selected instances of the patch `parent` into a new definition, and puts one instance
// of that in their place. The wires that cross the selection's edge to one port all go through one
// new input or output. Two such ports share it exactly if those wires come from the same sources.
pub fn Library.wrap(edit self, parent: Str, selection: [Str], definition: Str, instance: Str)
    fails Problem {
  claim if fails { identical(self, old self) }
  claim if succeeds {
    (old self).contents(parent) is some(before)
      and @contents(parent) is some(outside)
      and @contents(definition) is some(inside)
      and wrapping.is_wrapped(
        before,
        selection,
        Instance { name: instance, definition },
        outside,
        inside,
      )
  }

  claim if succeeds {
    @get(definition) is some(added)
      and @contents(parent) is some(outside)
      and @contents(definition) is some(inside)
      and wrapping.has_right_ports(added, instance, outside.wires, inside.wires)
  }

  claim if succeeds { @has_same_ports(old self, parent) }
  claim if succeeds { (old self).get(definition) is none }
  claim if succeeds {
    every other: Text {
      other == parent or other == definition or is_kept(old @layouts, other, @layouts)
    }
  }

  layout = @layout(parent)
  contents = layout.patch()
  selected = Set.of(owned(selection))
  wrapper = Instance { name: instance, definition }
  boxes = layout.placements
  check_wrap(parent, selected, wrapper, name => @layouts.has(name), box => boxes.has(box))

  wrapped = wrapping.wrap(contents, selected, wrapper)
  spec before = contents
  spec made = wrapped
  outer = layout.definition.with_patch(wrapped.outer)
  storing.store(edit @layouts, [wrapped.inner, outer])
  prove made.inner.body is :patch(_)
    and @contents(parent) is not none
    and @contents(definition) is not none
  proof if made.inner.body is :patch(made_inside)
      and @contents(parent) is some(outside)
      and @contents(definition) is some(inside) {
    wrapping.keeps_just(made.outer, made_inside, outside, inside, instance, before.wires)
    wrapping.ports_stay_right(
      made.inner, instance, made.outer.wires, made_inside.wires, outside.wires, inside.wires,
    )
  }
}

// Replaces an instance in the patch `parent` with the instances and wires that are directly inside
// it. They keep their names, unless those are taken, and the result maps each old name to its new
// one. The instance's definition stays in the library.
pub fn Library.flatten(edit self, parent: Str, instance: Str) -> ignorable Map<Text, Text>
    fails Problem {
  claim if fails { identical(self, old self) }
  claim if succeeds { @has_same_ports(old self, parent) }
  claim if succeeds {
    every other: Text { other == parent or is_kept(old @layouts, other, @layouts) }
  }

  // Every other box stays, under its own name.
  claim if succeeds {
    (old self).contents(parent) is some(before)
      and @contents(parent) is some(after)
      and every box in before.instances { box.name == instance or after.instances.has(box) }
  }

  claim if succeeds
      and (old self).contents(parent) is some(outside)
      and @contents(parent) is some(after) {
    every box in outside.instances {
      if box.name == instance and (old self).contents(box.definition) is some(inside) {
        flattening.is_unwrapped(outside, instance, inside, after)
      }
    }
  }

  outer = @layout(parent)
  inner = @layout(outer.placement(instance).definition)
  unwrapped = flattening.flatten_one(outer.patch(), instance, inner.patch())
  flattened = outer.definition.with_patch(unwrapped.patch)
  storing.store(edit @layouts, [flattened])
  unwrapped.new_names
}

// Returns `root` with nothing but primitives inside it, named as in "voice/filter", and leaves the
// library as it is. A few small definitions can expand to more than any memory holds, so the caller
// says how many instances are too many. That counts the patches at every depth too. It doesn't
// limit the wires, and n boxes that feed n others through one port need n * n of those.
pub fn Library.fully_flattened(self, root: Str, max_instances: Size) -> Flattened fails Problem {
  flattening.flatten_all(@layouts, @layout(root), max_instances)
}

// ## Editing and undoing

// What a list of edits did. The two maps go by an edit's position in the list.
pub data Applied {
  changed: Set<Text>,  // The definitions that it added, removed or left different.
  new_names: Map<Size, Map<Text, Text>>,  // What each `flatten` returns.
  unique_definitions: Map<Size, Text>,  // What each `make_unique` left its instance with.
  undo: Undo,
}

pub data Undone { changed: Set<Text>, redo: Undo }

// The definitions that a call changed, as they were before it and as it left them.
pub type Undo { difference: Difference }

// Makes all of these edits in order, or none of them. Each has to be valid when its turn comes.
pub fn Library.apply(edit self, steps: [Edit]) -> ignorable Applied fails Refusal {
  claim if fails { identical(self, old self) }
  claim if succeeds { result.undo.records(old self, self) }
  claim if succeeds {
    every name: Text {
      result.changed.has(name) == (@get(name) != (old self).get(name))
    }
  }

  Drafted { draft, new_names, unique_definitions } = drafted(@layouts, steps)
  var changes = draft.changes()
  changes.retain((name, definition) => @get(name) != definition)
  difference = storing.change(edit @layouts, changes) catch problem {
    fail oversize_refusal(@layouts, steps, problem)
  }

  changed = Set.of(difference.before.keys())
  Applied { changed, new_names, unique_definitions, undo: Undo { difference } }
}

// Puts back the definitions that a call changed, and keeps later changes to any others. It's
// refused if one of them isn't as that call left it, or if the library wouldn't be valid
// afterwards.
pub fn Library.undo(edit self, undo: Undo) -> ignorable Undone fails Problem {
  claim if fails { identical(self, old self) }
  claim if succeeds {
    undo.records(self, old self) and result.redo.records(old self, self)
  }

  claim if succeeds {
    every name: Text {
      result.changed.has(name) == (@get(name) != (old self).get(name))
    }
  }

  for name, left in undo.difference.after {
    if @get(name) != left { fail :changed_since(name) }
  }

  difference = storing.change(edit @layouts, undo.difference.before)
  Undone { changed: Set.of(difference.before.keys()), redo: Undo { difference } }
}

// An undo holds just the definitions that differ between two libraries, as each has them.
pub spec fn Undo.records(self, before: Library, after: Library) -> Bool {
  @difference.is_between(before.layouts, after.layouts)
}
