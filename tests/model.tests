// The fully flattened graph, built the slow and obvious way. It only reads the package's plain
// data, and uses no summary. Every port of every instance is a node.
import patchwork { Definition, End, Link, Port, Side }

pub data Flat {
  definitions: Set<Text> = Set(),
  boxes: Map<List<Text>, Text> = Map(),  // The definition at each path.
  primitives: Set<List<Text>> = Set(),   // The path of each.
  ports: List<Port> = [],
  edges: List<(Port, Port)> = [],
}

pub fn expand(definitions: [Definition], root: Str) -> Flat {
  var flat = Flat {}
  flat.add(definitions, root, [])
  flat
}

fn Flat.add(edit self, definitions: [Definition], name: Str, path: [Text]) {
  definition = definitions.first_where(each => each.name == name) else panic("{name} is defined")
  @definitions.add(name)
  @boxes[path] = name
  if definition.body is :primitive(_) { @primitives.add(path) }
  for port in definition.inputs { @ports.push(Port { path, side: :input, name: port }) }
  for port in definition.outputs { @ports.push(Port { path, side: :output, name: port }) }

  match definition.body {
    :primitive(links) => for link in links {
      from = Port { path, side: :input, name: link.input }
      @edges.push((from, Port { path, side: :output, name: link.output }))
    }
    :patch(patch) => {
      for wire in patch.wires {
        @edges.push((start_of(path, wire.from), end_of(path, wire.to)))
      }

      for instance in patch.instances {
        @add(definitions, instance.definition, inside(path, instance.name))
      }
    }
  }
}

pub fn inside(path: [Text], instance: Str) -> List<Text> {
  var longer = copy path
  longer.push(instance)
  longer
}

pub fn start_of(path: [Text], end: End) -> Port { port_of(path, end, :input, :output) }
pub fn end_of(path: [Text], end: End) -> Port { port_of(path, end, :output, :input) }

fn port_of(path: [Text], end: End, own_side: Side, instance_side: Side) -> Port {
  match end {
    :own(name) => Port { path, side: own_side, name }
    :on(instance, name) => Port { path: inside(path, instance), side: instance_side, name }
  }
}

// The ports that one or more edges lead to.
pub fn Flat.after(self, start: Port) -> Set<Port> {
  var reached = Set<Port>(), pending: List<Port> = [start]
  while pending.pop() is some(port) {
    for (from, to) in @edges {
      if from == port and reached.add(to) { pending.push(to) }
    }
  }

  reached
}

// The ports of each loop, which all lead to each other.
pub fn Flat.loops(self) -> List<Set<Port>> {
  var loops = List<Set<Port>>()
  for port in @ports {
    if loops.any(found => found.has(port)) { continue }

    reached = @after(port)
    if reached.has(port) {
      loops.push(Set.of(reached.keys().filter(other => @after(other).has(port))))
    }
  }

  loops
}

// Checks that the ports which `moved` keeps are connected as they were, and that each loop is still
// there, between the same ports.
pub fn expect_same_connections(before: Flat, after: Flat, moved: fn(Port) -> Port?) {
  kept = before.ports.filter(port => moved(port) is not none)
  places = kept.filter_map(port => moved(port))
  expect places.all(place => after.ports.has(place))
  expect connections(after, places) == connections(before, kept)
}

// For each of these ports, the positions of those that it reaches. Then for each loop, the
// positions of those that reach it and of those that it reaches.
fn connections(flat: Flat, ports: [Port]) -> (List<List<Int>>, List<(List<Int>, List<Int>)>) {
  positions = List.filled_by(ports.size, at => at)
  reached = ports.map(port => flat.after(port))
  loops = flat.loops().map(found => {
    member = found.key_at(0)
    fed = flat.after(member)
    (positions.filter(at => reached[at].has(member)), positions.filter(at => fed.has(ports[at])))
  })

  (reached.map(found => positions.filter(at => found.has(ports[at]))), loops.sorted())
}

// Which of a definition's inputs reach which of its outputs, in the order of its ports.
pub fn summary(definitions: [Definition], definition: Definition) -> List<Link> {
  flat = expand(definitions, definition.name)
  var links = List<Link>()
  for input in definition.inputs {
    reached = flat.after(Port { path: [], side: :input, name: input })
    for output in definition.outputs {
      if reached.has(Port { path: [], side: :output, name: output }) {
        links.push(Link { input, output })
      }
    }
  }

  links
}

// Whether these definitions make a library: no name is used twice, each refers to something, and
// no definition is inside itself.
pub fn is_valid(definitions: [Definition]) -> Bool {
  are_distinct(definitions.map(definition => copy definition.name))
    and definitions.all(definition => is_well_formed(definitions, definition))
    and definitions.all(definition => nests_within(definitions, definition, definitions.size))
}

fn are_distinct(names: [Text]) -> Bool { Set.of(names).size == names.size }

fn is_well_formed(definitions: [Definition], definition: Definition) -> Bool {
  if not are_distinct(definition.inputs) or not are_distinct(definition.outputs) { return false }

  match definition.body {
    :primitive(links) =>
      links.all(link => definition.inputs.has(link.input) and definition.outputs.has(link.output))
    :patch(patch) => {
      var starts = definition.inputs.map(port => End.own(port))
      var ends = definition.outputs.map(port => End.own(port))
      for instance in patch.instances {
        used = definitions.first_where(each => each.name == instance.definition) else return false
        for port in used.outputs { starts.push(:on(instance.name, port)) }
        for port in used.inputs { ends.push(:on(instance.name, port)) }
      }

      are_distinct(patch.instances.map(instance => copy instance.name))
        and patch.wires.all(wire => starts.has(wire.from) and ends.has(wire.to))
    }
  }
}

fn nests_within(definitions: [Definition], definition: Definition, depth: Int) -> Bool {
  :patch(patch) = definition.body else return true
  depth > 0 and definitions.all(used => {
    not patch.instances.any(instance => instance.definition == used.name)
      or nests_within(definitions, used, depth - 1)
  })
}
