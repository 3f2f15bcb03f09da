// A definition that has been checked, with its ports numbered as the nodes of a graph.
//
// The definition's own inputs come first, and then its own outputs. Each instance follows with its
// ports in that same order, so port n of an instance is node `first_node + n` in the patch around
// it and node n in its own definition.
part layout_terms

import graph { Graph }
import ./components { components_of, reverse_of }
import ./definitions { Definition, End, Instance, Link, Patch, Port, Role, Side, Wire }
import ./loops { are_loops, group_cycles }
import ./paths { has_edge, has_edges, is_reverse }
import ./places { Place, connections, end_of, instances, place_of, place_of_port, start_of }
import ./problems { Problem }
import ./proofs/levels { place_in_instance }
import ./summaries { Summary, is_summary, summarize }

// The most nodes or edges that a Graph can hold.
const max_graph_size = 1 << 30

// All that a patch needs to know about a definition that it uses.
pub type Interface {
  pub readonly inputs: Set<Text>,
  pub readonly outputs: Set<Text>,
  pub readonly summary: Summary,
  pair_count: Int,  // The summary's. It's kept so that sizing a patch doesn't read every summary.
}
  claim @summary.size == @inputs.size
  claim @pair_count == @summary.sum(row => row.size)
  claim every row in @summary {
    every output in row { output < @outputs.size }
  }

pub data Placement { definition: Text, interface: Frozen<Interface>, first_node: Size }

pub type Layout {
  pub readonly definition: Definition,
  pub readonly interface: Frozen<Interface>,
  pub readonly placements: Map<Text, Placement>,
  first_nodes: List<Size>,  // Those of `placements`, for finding the instance that a node is on.
  // An edge for each wire or link, and for each way across an instance that its summary allows.
  pub readonly forward: Graph,
  pub readonly backward: Graph,
  pub readonly loops: List<List<Size>>,  // For each loop at this level, the positions of its wires.
  pub readonly edges: ProofOnly<List<(Int, Int)>>,  // The nodes that each wire or link joins.
}
  claim @interface.inputs.keys() == @definition.inputs
    and @interface.outputs.keys() == @definition.outputs
  claim are_placed(instances(@definition), @placements) and has_distinct_wires(@definition)
  claim are_numbered(
    @interface.inputs.size + @interface.outputs.size,
    @placements,
    @forward.node_count,
  )
  claim @first_nodes.size == @placements.size
    and every at, first_node in @first_nodes { first_node == @placements.value_at(at).first_node }
  claim are_edges_of(
    connections(@definition),
    @interface.inputs,
    @interface.outputs,
    @placements,
    @edges,
  )
  claim is_graph_of(@edges, @placements, @forward) and is_reverse(@forward, @backward)
  claim is_summary(@forward, @interface.inputs.size, @interface.outputs.size, @interface.summary)
  claim are_loops(@forward, @edges, @loops)

pub fn Interface.port_count(self) -> Size { @inputs.size + @outputs.size }

// The order of the ports counts, since it decides their numbers, and `==` on Sets would ignore it.
pub fn Interface.is_same_as(self, other: Interface) -> Bool {
  claim if result { @agrees_with(other) }

  @inputs.keys() == other.inputs.keys()
    and @outputs.keys() == other.outputs.keys()
    and @summary == other.summary
}

pub fn Interface.number_of(self, side: Side, name: Str) -> Size? {
  match side {
    :input => try @inputs.position(name)
    :output => @inputs.size + (try @outputs.position(name))
  }
}

fn Interface.port_at(self, take path: List<Text>, number: Size) -> Port {
  if number < @inputs.size {
    return Port { path, side: :input, name: @inputs.key_at(number) }
  }

  Port { path, side: :output, name: @outputs.key_at(number - @inputs.size) }
}

pub fn Interface.links(self) -> List<Link> {
  claim every link: Link { result.has(link) == @has_link(link.input, link.output) }

  var links = List<Link>()
  for number, outputs in @summary {
    invariant every link: Link {
      links.has(link)
        == (@has_link(link.input, link.output) and (@inputs.position(link.input) else 0) < number)
    }

    input = @inputs.key_at(number)
    links.append(outputs.map(output => Link { input, output: @outputs.key_at(output) }))
  }

  links
}

pub fn Placement.node(self, side: Side, name: Str) -> Size fails Problem {
  number = @interface.number_of(side, name) else fail :unknown_port(@definition, side, name)
  @first_node + number
}

pub fn Layout.patch(self) -> read Patch fails Problem {
  :patch(patch) = @definition.body else fail :not_a_patch(@definition.name)
  patch
}

pub fn Layout.own_node(self, side: Side, name: Str) -> Size fails Problem {
  @interface.number_of(side, name) else fail :unknown_port(@definition.name, side, name)
}

pub fn Layout.placement(self, instance: Str) -> read Placement fails Problem {
  from self

  @placements.get(instance) else fail :unknown_instance(@definition.name, instance)
}

pub fn Layout.port_at(self, node: Size) -> Port {
  claim if node < @forward.node_count {
    place_of_port(result) == @place_at(node) and result.path.size <= 1
  }

  if node < @interface.port_count() { return @interface.port_at([], node) }

  position = @first_nodes.partition_point(first_node => first_node <= node) - 1
  placement = @placements.value_at(position)
  placement.interface.port_at([@placements.key_at(position)], node - placement.first_node)
}

// Checks and summarizes a definition. `interface_of` looks up the definitions that it uses.
pub fn Layout.of(take definition: Definition, interface_of: fn(Str) -> Frozen<Interface>?) -> Layout
    fails Problem {
  claim if succeeds { is_stored_as(definition, result.definition) }
  claim if succeeds {
    every _, placement in result.placements {
      identical(interface_of(placement.definition), placement.interface)
    }
  }

  if edit definition.body is :patch(patch) { patch.wires = Set.of(patch.wires).into_list() }

  var numbering = Numbering.of(definition)
  if definition.body is :patch(patch) {
    for instance in patch.instances {
      used = interface_of(instance.definition) else fail :unknown_definition(instance.definition)
      numbering.place(instance, used)
    }
  }

  Layout.numbered(definition, numbering)
}

fn Layout.numbered(take definition: Definition, take numbering: Numbering) -> Layout fails Problem {
  proved require numbering.interface.inputs.keys() == definition.inputs
    and numbering.interface.outputs.keys() == definition.outputs
  proved require are_placed(instances(definition), numbering.placements)
  proved require has_distinct_wires(definition)
  claim if succeeds {
    result.definition == definition and identical(result.placements, numbering.placements)
  }

  edges = numbering.edges_of(definition)

  // This comes before the graph is built, since a few wide instances can ask for a very large one.
  if is_too_large(definition, at => numbering.placements.value_at(at).interface) {
    fail :too_large(definition.name)
  }

  forward = numbering.graph_with(edges)
  backward = reverse_of(forward)
  components = components_of(forward, backward)
  summary = summarize(forward, components, definition.inputs.size, definition.outputs.size)
  pair_count = summary.sum(row => row.size)
  Layout {
    definition,
    interface: Frozen.of(Interface { ..numbering.interface, summary, pair_count }),
    first_nodes: numbering.placements.map((_, placement) => placement.first_node),
    placements: numbering.placements,
    backward,
    loops: group_cycles(forward, components, edges),
    forward,
    edges: proof_only(edges),
  }
}

// The limit on a definition's size. Its graph has a node for each port and an edge for each
// connection, and those are limited separately. `interface_at` goes by an instance's position.
pub fn is_too_large(definition: Definition, interface_at: fn(Size) -> read Interface) -> Bool {
  var ports = definition.inputs.size + definition.outputs.size, connections = 0
  match definition.body {
    :primitive(links) => connections += links.size
    :patch(patch) => {
      connections += patch.wires.size
      for at in 0..patch.instances.size {
        used = interface_at(at)
        ports += used.port_count()
        connections += used.pair_count
      }
    }
  }

  ports > max_graph_size or connections > max_graph_size
}

pub fn distinct_ports(owner: Str, side: Side, names: [Text]) -> Set<Text> fails Problem {
  claim if succeeds { result.keys() == names }

  var ports = Set<Text>()
  for name in names {
    if not ports.add(name) { fail :duplicate_port(owner, side, name) }
  }

  ports
}

// The nodes of the definition that's being checked.
type Numbering {
  name: Text,
  interface: Interface,
  placements: Map<Text, Placement> = Map(),
  node_count: Size,
}
  claim are_numbered(@interface.inputs.size + @interface.outputs.size, @placements, @node_count)

// Numbers a definition's own ports.
fn Numbering.of(definition: Definition) -> Numbering fails Problem {
  interface = Interface {
    inputs: distinct_ports(definition.name, :input, definition.inputs),
    outputs: distinct_ports(definition.name, :output, definition.outputs),
    summary: List.filled(definition.inputs.size, List<u32>()),
    pair_count: 0,
  }

  Numbering { name: definition.name, node_count: interface.port_count(), interface }
}

fn Numbering.place(edit self, instance: Instance, take interface: Frozen<Interface>) fails Problem {
  if @placements.has(instance.name) { fail :duplicate_instance(@name, instance.name) }

  first_node = @node_count
  @node_count += interface.port_count()
  @placements[instance.name] = Placement { definition: instance.definition, interface, first_node }
}

fn Numbering.edges_of(self, definition: Definition) -> List<(Int, Int)> fails Problem {
  claim if succeeds {
    are_edges_of(
      connections(definition),
      @interface.inputs,
      @interface.outputs,
      @placements,
      result,
    )
  }

  claim if succeeds {
    every (from, _) in result { not is_instance_input(@placements, from) }
  }

  match definition.body {
    :primitive(links) => links.map(link => @edge_of_link(link))
    :patch(patch) => patch.wires.map(wire => @edge_of_wire(wire))
  }
}

fn Numbering.edge_of_link(self, link: Link) -> (Int, Int) fails Problem {
  claim if succeeds {
    @node_at(:own(:input, link.input)) == result.0
      and @node_at(:own(:output, link.output)) == result.1
  }

  claim if succeeds { not is_instance_input(@placements, result.0) }

  from = @interface.number_of(:input, link.input) else fail :unknown_port(@name, :input, link.input)
  to = @interface.number_of(:output, link.output)
    else fail :unknown_port(@name, :output, link.output)
  (from, to)
}

fn Numbering.edge_of_wire(self, wire: Wire) -> (Int, Int) fails Problem {
  claim if succeeds {
    @node_at(start_of(wire.from)) == result.0 and @node_at(end_of(wire.to)) == result.1
  }

  claim if succeeds { not is_instance_input(@placements, result.0) }

  from = @node_of(wire.from, :source) else fail :bad_wire_start(@name, wire.from)
  to = @node_of(wire.to, :target) else fail :bad_wire_end(@name, wire.to)
  (from, to)
}

fn Numbering.node_of(self, end: End, role: Role) -> Int? {
  claim result == @node_at(place_of(end, role.own_side, role.instance_side))

  match end {
    :own(port) => try @interface.number_of(role.own_side, port)
    :on(instance, port) => {
      placement = try @placements.get(instance)
      placement.first_node + (try placement.interface.number_of(role.instance_side, port))
    }
  }
}

// The graph of these edges and of the instances' summaries.
fn Numbering.graph_with(self, edges: [(Int, Int)]) -> Graph {
  proved require every (from, _) in edges { not is_instance_input(@placements, from) }
  claim result.node_count == @node_count and is_graph_of(edges, @placements, result)

  wires = Graph.from_edges(@node_count, edges) else panic("the size has been checked")
  prove every from: Int {
    every to: Int { has_edge(wires, from, to) == edges.has((from, to)) }
  }

  var forward = Graph.new()
  copy_nodes(edit forward, wires, @interface.port_count())
  for at in 0..@placements.size {
    invariant is_ended(forward)
      and forward.node_count == node_after(@interface.port_count(), @placements, at)
    invariant every from in 0..forward.node_count {
      every to: Int {
        has_edge(forward, from, to)
          == (has_edge(wires, from, to) or is_crossing(@placements, from, to))
      }
    }

    interface = @placements.value_at(at).interface
    add_crossings(edit forward, interface)
    copy_nodes(edit forward, wires, interface.outputs.size)
  }

  forward
}

// Adds the next few nodes, with the edges that they have in `source`.
fn copy_nodes(edit graph: Graph, source: Graph, count: Size) {
  proved require is_ended(graph)
  claim is_ended(graph) and graph.node_count == old graph.node_count + count
  claim every from in 0..graph.node_count {
    every to: Int {
      has_edge(graph, from, to)
        == has_edge(if from < old graph.node_count { old graph } else { source }, from, to)
    }
  }

  spec before = graph
  for done in 0..count {
    invariant is_ended(graph) and graph.node_count == before.node_count + done

    add_node(edit graph, 0, source.successors(graph.node_count))
  }
}

// Adds an instance's inputs, with an edge to each output that they reach.
fn add_crossings(edit graph: Graph, interface: Interface) {
  spec first = old graph.node_count

  proved require is_ended(graph)
  claim is_ended(graph) and graph.node_count == first + interface.inputs.size
  claim every from in 0..graph.node_count {
    every to: Int {
      has_edge(graph, from, to)
        == (has_edge(old graph, from, to) or crosses(interface, from - first, to - first))
    }
  }

  first_output = graph.node_count + interface.inputs.size
  for outputs in interface.summary { add_node(edit graph, first_output, outputs) }
}

// Adds a node that has an edge to `base + offset` for each offset.
inline fn add_node(edit graph: Graph, base: Size, offsets: [u32]) {
  spec node = old graph.node_count

  proved require is_ended(graph)
  claim is_ended(graph) and graph.node_count == node + 1
  claim every from in 0..node {
    every to: Int { has_edge(graph, from, to) == has_edge(old graph, from, to) }
  }

  claim every to: Int {
    has_edge(graph, node, to) == any offset in offsets { base + offset == to }
  }

  for offset in offsets { graph.add(base + offset) }

  graph.end_node()
}
