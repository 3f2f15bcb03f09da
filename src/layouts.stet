// A definition that has been checked, with its ports numbered as the nodes of a graph.
//
// The definition's own inputs come first, and then its own outputs. Each instance follows with its
// ports in that same order, so port n of an instance is node `first_node + n` in the patch around
// it and node n in its own definition.
import graph { Graph }
import ./components { components_of, reverse_of }
import ./definitions { Definition, End, Instance, Link, Patch, Port, Side, Wire }
import ./loops { group_cycles }
import ./problems { Problem }
import ./summaries { Summary, summarize }

// The most nodes or edges that a Graph can hold.
const max_graph_size = 1 << 30

// All that a patch needs to know about a definition that it uses.
pub data Interface { inputs: Set<Text>, outputs: Set<Text>, summary: Summary }

pub data Placement { definition: Text, interface: Frozen<Interface>, first_node: Size }

pub data Layout {
  definition: Definition,
  interface: Frozen<Interface>,
  placements: Map<Text, Placement>,
  first_nodes: List<Size>,  // Those of `placements`, for finding the instance that a node is on.
  // An edge for each wire or link, and for each way across an instance that its summary allows.
  forward: Graph,
  backward: Graph,
  loops: List<List<Size>>,  // For each loop at this level, the positions of its wires.
}

pub fn Interface.port_count(self) -> Size { @inputs.size + @outputs.size }

// The order of the ports counts, since it decides their numbers, and `==` on Sets would ignore it.
pub fn Interface.is_same_as(self, other: Interface) -> Bool {
  @inputs.keys() == other.inputs.keys()
    and @outputs.keys() == other.outputs.keys()
    and @summary == other.summary
}

pub fn Interface.number_of(self, side: Side, name: Str) -> Size? {
  match side {
    :input => try @inputs.position(name)
    :output => @inputs.size + (try @outputs.position(name))
  }
}

fn Interface.port_at(self, take path: List<Text>, number: Size) -> Port {
  if number < @inputs.size {
    return Port { path, side: :input, name: @inputs.key_at(number) }
  }

  Port { path, side: :output, name: @outputs.key_at(number - @inputs.size) }
}

pub fn Interface.links(self) -> List<Link> {
  var links = List<Link>()
  for number, outputs in @summary {
    input = @inputs.key_at(number)
    for output in outputs { links.push(Link { input, output: @outputs.key_at(output) }) }
  }

  links
}

pub fn Placement.node(self, side: Side, name: Str) -> Size fails Problem {
  number = @interface.number_of(side, name) else fail :unknown_port(@definition, side, name)
  @first_node + number
}

pub fn Layout.patch(self) -> read Patch fails Problem {
  :patch(patch) = @definition.body else fail :not_a_patch(@definition.name)
  patch
}

pub fn Layout.own_node(self, side: Side, name: Str) -> Size fails Problem {
  @interface.number_of(side, name) else fail :unknown_port(@definition.name, side, name)
}

pub fn Layout.placement(self, instance: Str) -> read Placement fails Problem {
  from self

  @placements.get(instance) else fail :unknown_instance(@definition.name, instance)
}

pub fn Layout.port_at(self, node: Size) -> Port {
  if node < @interface.port_count() { return @interface.port_at([], node) }

  position = @first_nodes.partition_point(first_node => first_node <= node) - 1
  placement = @placements.value_at(position)
  placement.interface.port_at([@placements.key_at(position)], node - placement.first_node)
}

// Checks and summarizes a definition. `interface_of` looks up the definitions that it uses.
pub fn Layout.of(take definition: Definition, interface_of: fn(Str) -> Frozen<Interface>?) -> Layout
    fails Problem {
  name = copy definition.name
  ports = Interface {
    inputs: distinct_ports(name, :input, definition.inputs),
    outputs: distinct_ports(name, :output, definition.outputs),
    summary: [],
  }

  var numbering = Numbering { name, interface: ports, node_count: ports.port_count() }
  edges = match edit definition.body {
    :primitive(links) => links.map(link => numbering.edge_of_link(link))
    :patch(patch) => {
      for instance in patch.instances {
        used = interface_of(instance.definition) else fail :unknown_definition(instance.definition)
        numbering.place(instance, used)
      }

      patch.wires = Set.of(patch.wires).into_list()
      patch.wires.map(wire => numbering.edge_of_wire(wire))
    }
  }

  forward = numbering.graph_with(edges)
  backward = reverse_of(forward)
  components = components_of(forward, backward)
  summary = summarize(forward, components, definition.inputs.size, definition.outputs.size)
  Layout {
    definition,
    interface: Frozen.of(Interface { ..numbering.interface, summary }),
    first_nodes: numbering.placements.map((_, placement) => placement.first_node),
    placements: numbering.placements,
    backward,
    loops: group_cycles(forward, components, edges),
    forward,
  }
}

fn distinct_ports(owner: Str, side: Side, names: [Text]) -> Set<Text> fails Problem {
  var ports = Set<Text>()
  for name in names {
    if not ports.add(name) { fail :duplicate_port(owner, side, name) }
  }

  ports
}

// The nodes of the definition that's being checked.
type Numbering {
  name: Text,
  interface: Interface,
  placements: Map<Text, Placement> = Map(),
  node_count: Size,
}

fn Numbering.place(edit self, instance: Instance, take interface: Frozen<Interface>) fails Problem {
  if @placements.has(instance.name) { fail :duplicate_instance(@name, instance.name) }

  first_node = @node_count
  @node_count += interface.port_count()
  @placements[instance.name] = Placement { definition: instance.definition, interface, first_node }
}

fn Numbering.edge_of_link(self, link: Link) -> (Int, Int) fails Problem {
  from = @interface.number_of(:input, link.input) else fail :unknown_port(@name, :input, link.input)
  to = @interface.number_of(:output, link.output)
    else fail :unknown_port(@name, :output, link.output)
  (from, to)
}

fn Numbering.edge_of_wire(self, wire: Wire) -> (Int, Int) fails Problem {
  from = @node_of(wire.from, :input, :output) else fail :bad_wire_start(@name, wire.from)
  to = @node_of(wire.to, :output, :input) else fail :bad_wire_end(@name, wire.to)
  (from, to)
}

fn Numbering.node_of(self, end: End, own_side: Side, instance_side: Side) -> Int? {
  match end {
    :own(port) => try @interface.number_of(own_side, port)
    :on(instance, port) => {
      placement = try @placements.get(instance)
      placement.first_node + (try placement.interface.number_of(instance_side, port))
    }
  }
}

// The graph of these edges and of the instances' summaries.
fn Numbering.graph_with(self, edges: [(Int, Int)]) -> Graph fails Problem {
  // The size is checked first, since a few wide instances can ask for a very large graph.
  edge_count = edges.size + @crossing_count()
  if edge_count > max_graph_size { fail :too_large(@name) }

  wires = Graph.from_edges(@node_count, edges) else fail :too_large(@name)
  var forward = Graph.new()
  for node in 0..@interface.port_count() { copy_node(edit forward, wires, node) }
  for _, placement in @placements {
    first_output = placement.first_node + placement.interface.inputs.size
    for outputs in placement.interface.summary {
      for output in outputs { forward.add(first_output + output) }
      forward.end_node()
    }

    for output in 0..placement.interface.outputs.size {
      copy_node(edit forward, wires, first_output + output)
    }
  }

  forward
}

fn Numbering.crossing_count(self) -> Int {
  var count = 0
  for _, placement in @placements { count += placement.interface.summary.sum(row => row.size) }
  count
}

fn copy_node(edit target: Graph, source: Graph, node: Size) {
  for next in source.successors(node) { target.add(next) }
  target.end_node()
}
