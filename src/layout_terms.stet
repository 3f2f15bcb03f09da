// The terms that the claims about layouts are written in.
part of layouts

// No edge is waiting for its node to end.
spec fn is_ended(graph: Graph) -> Bool { graph.first_edge(graph.node_count) == graph.targets.size }

pub spec fn Interface.agrees_with(self, other: Interface) -> Bool {
  @inputs.items() == other.inputs.items()
    and @outputs.items() == other.outputs.items()
    and @summary == other.summary
}

// A definition is stored as it was given, except that a wire that's given twice is kept once.
pub spec fn is_stored_as(given: Definition, stored: Definition) -> Bool {
  if given.body is :patch(before) and stored.body is :patch(after) {
    stored.name == given.name
      and stored.inputs == given.inputs
      and stored.outputs == given.outputs
      and after.instances == before.instances
      and (every wire in before.wires { after.wires.has(wire) })
      and (every wire in after.wires { before.wires.has(wire) })
      and if has_distinct_wires(given) { after.wires == before.wires }
  } else {
    stored == given
  }
}

pub spec fn has_distinct_wires(definition: Definition) -> Bool {
  if definition.body is :patch(patch) { patch.wires.all_distinct(wire => wire) }
}

pub spec fn are_placed(instances: [Instance], placements: Map<Text, Placement>) -> Bool {
  placements.size == instances.size and every at, instance in instances {
    placements.key_at(at) == instance.name
      and placements.value_at(at).definition == instance.definition
  }
}

// Each instance's nodes start where those before it end.
pub spec fn are_numbered(
  own_count: Int,
  placements: Map<Text, Placement>,
  node_count: Int,
) -> Bool {
  node_count == node_after(own_count, placements, placements.size)
    and own_count <= node_count
    and every at in 0..placements.size {
      placement = placements.value_at(at)
      placement.first_node == node_after(own_count, placements, at)
        and own_count <= placement.first_node
        and placement.end() <= node_count
        and every earlier in 0..at { placements.value_at(earlier).end() <= placement.first_node }
    }
}

spec fn node_after(own_count: Int, placements: Map<Text, Placement>, count: Int) -> Int {
  if 0 < count <= placements.size { placements.value_at(count - 1).end() } else { own_count }
}

pub spec fn Placement.end(self) -> Int {
  @first_node + @interface.inputs.size + @interface.outputs.size
}

spec fn is_instance_input(placements: Map<Text, Placement>, node: Int) -> Bool {
  any _, placement in placements {
    0 <= node - placement.first_node < placement.interface.inputs.size
  }
}

pub spec fn port_number(inputs: Set<Text>, outputs: Set<Text>, side: Side, name: Text) -> Int? {
  claim if result is some(number) {
    if side == :input {
      0 <= number < inputs.size and inputs.key_at(number) == name
    } else {
      0 <= number - inputs.size < outputs.size and outputs.key_at(number - inputs.size) == name
    }
  }

  if side == :input { inputs.position(name) } else { inputs.size + (try outputs.position(name)) }
}

// The node of one of a definition's own ports, or of a port of an instance directly inside it.
pub spec fn node_of_place(
  inputs: Set<Text>,
  outputs: Set<Text>,
  placements: Map<Text, Placement>,
  place: Place,
) -> Int? {
  match place {
    :own(side, name) => port_number(inputs, outputs, side, name)
    :inside(instance, :own(side, name)) => {
      placement = try placements.get(instance)
      placement.first_node
        + (try port_number(placement.interface.inputs, placement.interface.outputs, side, name))
    }
    else => none
  }
}

pub spec fn Layout.node_at(self, place: Place) -> Int? {
  node_of_place(@interface.inputs, @interface.outputs, @placements, place)
}

// The place that a node stands for.
pub spec fn Layout.place_at(self, node: Int) -> Place {
  at = range_list(0, @placements.size).find_where(
    at => @placements.value_at(at).first_node <= node < @placements.value_at(at).end()
  ) else return @interface.place_at(node)
  placement = @placements.value_at(at)
  :inside(@placements.key_at(at), placement.interface.place_at(node - placement.first_node))
}

pub spec fn Interface.place_at(self, number: Int) -> Place {
  if number < @inputs.size {
    return :own(:input, @inputs.items().get(number)?.key else "")
  }

  :own(:output, @outputs.items().get(number - @inputs.size)?.key else "")
}

pub spec fn Interface.has_link(self, input: Text, output: Text) -> Bool {
  port_number(@inputs, @outputs, :input, input) is some(from)
    and port_number(@inputs, @outputs, :output, output) is some(to)
    and crosses(self, from, to)
}

spec fn Numbering.node_at(self, place: Place) -> Int? {
  node_of_place(@interface.inputs, @interface.outputs, @placements, place)
}

// Every connection joins two ports that exist, and these are their nodes.
pub spec fn are_edges_of(
  connections: [(Place, Place)],
  inputs: Set<Text>,
  outputs: Set<Text>,
  placements: Map<Text, Placement>,
  edges: [(Int, Int)],
) -> Bool {
  edges.size == connections.size and every at, (from, to) in connections {
    node_of_place(inputs, outputs, placements, from) == edges[at].0
      and node_of_place(inputs, outputs, placements, to) == edges[at].1
  }
}

// The graph has these edges, and each way across an instance, and nothing else.
pub spec fn is_graph_of(
  edges: [(Int, Int)],
  placements: Map<Text, Placement>,
  graph: Graph,
) -> Bool {
  every from: Int {
    every to: Int {
      has_edge(graph, from, to) == (edges.has((from, to)) or is_crossing(placements, from, to))
    }
  }
}

pub spec fn is_crossing(placements: Map<Text, Placement>, from: Int, to: Int) -> Bool {
  any _, placement in placements {
    crosses(placement.interface, from - placement.first_node, to - placement.first_node)
  }
}

// Whether a summary leads from the port with one number to the port with another.
pub spec fn crosses(interface: Interface, from: Int, to: Int) -> Bool {
  0 <= from < interface.summary.size
    and any output in interface.summary[from] { interface.inputs.size + output == to }
}
