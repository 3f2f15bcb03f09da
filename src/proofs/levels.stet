// A path in a layout's graph, which crosses instances by their summaries, exists exactly if there's
// one in the flattened graph.
import ../flat {
  edge_by_placements, edges_go_inward, flat_reaches, flat_reaches_inside, flat_reaches_on,
  flat_reaches_through, flat_spreads, is_flat_edge,
}
import ../layouts { Interface, Layout, crosses, is_crossing, port_number }
import ../libraries { all_nest_within, is_current, is_finite, is_sound, nests_within }
import ../paths { Steps, has_edge, leads_on, leads_to, spreads }
import ../places { Place, connections }

// ## Nodes and places

pub proof fn place_of_node(layout: Layout, place: Place, node: Int) {
  require layout.node_at(place) == node
  claim layout.place_at(node) == place and 0 <= node < layout.forward.node_count
  claim (node < layout.interface.inputs.size + layout.interface.outputs.size)
    == (place is :own(_, _))

  if place is :inside(instance, _) and layout.placements.position(instance) is some(at) {
    place_in_instance(layout, at, node)
  }
}

pub proof fn node_of_its_place(layout: Layout, node: Int) {
  require 0 <= node < layout.forward.node_count
  claim layout.node_at(layout.place_at(node)) == node

  if node >= layout.interface.inputs.size + layout.interface.outputs.size {
    at = instance_before(layout, node, layout.placements.size)
    place_in_instance(layout, at, node)
  }
}

// The last of the first few instances that starts at or before a node.
spec fn instance_before(layout: Layout, node: Int, count: Int) -> Int {
  require 0 < count <= layout.placements.size
  require layout.placements.value_at(0).first_node
    <= node
    < layout.placements.value_at(count - 1).end()
  claim 0 <= result < count
    and layout.placements.value_at(result).first_node
      <= node
      < layout.placements.value_at(result).end()
  decreases count

  if layout.placements.value_at(count - 1).first_node <= node {
    count - 1
  } else {
    instance_before(layout, node, count - 1)
  }
}

pub proof fn place_in_instance(layout: Layout, at: Int, node: Int) {
  require 0 <= at < layout.placements.size
  require layout.placements.value_at(at).first_node <= node < layout.placements.value_at(at).end()
  claim layout.place_at(node) == :inside(
    layout.placements.key_at(at),
    layout.placements.value_at(at).interface
      .place_at(node - layout.placements.value_at(at).first_node),
  )
}

// ## Every path in a layout's graph is real

pub proof fn edge_is_real(layouts: Map<Text, Layout>, root: Text, from: Int, to: Int) {
  require is_sound(layouts), layouts.has(root), has_edge(layouts[root].forward, from, to)
  claim flat_reaches(layouts, root, layouts[root].place_at(from), layouts[root].place_at(to))

  prove every depth: Steps {
    if all_nest_within(layouts, depth.count) {
      flat_reaches(layouts, root, layouts[root].place_at(from), layouts[root].place_at(to))
    }
  } by {
    edge_is_real_within(layouts, root, from, to, depth.count)
  }
}

proof fn edge_is_real_within(
  layouts: Map<Text, Layout>,
  root: Text,
  from: Int,
  to: Int,
  depth: Int,
) {
  require is_current(layouts),
    layouts.has(root),
    nests_within(layouts, root, depth),
    has_edge(layouts[root].forward, from, to)
  claim flat_reaches(layouts, root, layouts[root].place_at(from), layouts[root].place_at(to))
  decreases depth

  layout = layouts[root]
  if layout.edges.find((from, to)) is some(at) {
    (start, end) = connections(layout.definition)[at]
    place_of_node(layout, start, from)
    place_of_node(layout, end, to)
    flat_reaches_on(layouts, root, start, start, end)
  } else {
    prove every at in 0..layout.placements.size {
      placement = layout.placements.value_at(at)
      if crosses(placement.interface, from - placement.first_node, to - placement.first_node) {
        flat_reaches(layouts, root, layout.place_at(from), layout.place_at(to))
      }
    } by {
      used_name = layout.placements.value_at(at).definition
      used = layouts[used_name]
      prove every node: Int {
        every next: Int {
          if has_edge(used.forward, node, next) {
            flat_reaches(layouts, used_name, used.place_at(node), used.place_at(next))
          }
        }
      } by {
        edge_is_real_within(layouts, used_name, node, next, depth - 1)
      }

      crossing_is_real(layouts, root, at, from, to)
    }
  }
}

spec fn has_real_edges(layouts: Map<Text, Layout>, root: Text) -> Bool {
  layouts.get(root) is some(layout) and every node: Int {
    every next: Int {
      if has_edge(layout.forward, node, next) {
        flat_reaches(layouts, root, layout.place_at(node), layout.place_at(next))
      }
    }
  }
}

proof fn crossing_is_real(layouts: Map<Text, Layout>, root: Text, at: Int, from: Int, to: Int) {
  require is_current(layouts), layouts.has(root), 0 <= at < layouts[root].placements.size
  require has_real_edges(layouts, layouts[root].placements.value_at(at).definition)
  require crosses(
    layouts[root].placements.value_at(at).interface,
    from - layouts[root].placements.value_at(at).first_node,
    to - layouts[root].placements.value_at(at).first_node,
  )
  claim flat_reaches(layouts, root, layouts[root].place_at(from), layouts[root].place_at(to))

  layout = layouts[root]
  placement = layout.placements.value_at(at)
  used = layouts[placement.definition]
  (input, output) = (from - placement.first_node, to - placement.first_node)
  prove placement.interface.agrees_with(used.interface)
  prove leads_to(used.forward, input, output)
  path_of_real_edges(layouts, placement.definition, input, output)
  flat_reaches_inside(
    layouts,
    root,
    layout.placements.key_at(at),
    placement.definition,
    used.place_at(input),
    used.place_at(output),
  )
  place_in_instance(layout, at, from)
  place_in_instance(layout, at, to)
}

proof fn path_of_real_edges(layouts: Map<Text, Layout>, root: Text, from: Int, to: Int) {
  require has_real_edges(layouts, root), leads_to(layouts[root].forward, from, to)
  claim is_same_or_reaches(layouts, root, from, to)

  layout = layouts[root]
  prove every node: Int {
    every next: Int {
      if is_same_or_reaches(layouts, root, from, node) and has_edge(layout.forward, node, next) {
        is_same_or_reaches(layouts, root, from, next)
      }
    }
  } by {
    flat_reaches_through(
      layouts,
      root,
      layout.place_at(from),
      layout.place_at(node),
      layout.place_at(next),
    )
  }

  spreads(layout.forward, from, to, node => is_same_or_reaches(layouts, root, from, node))
}

spec fn is_same_or_reaches(layouts: Map<Text, Layout>, root: Text, from: Int, to: Int) -> Bool {
  from == to
    or (layouts.get(root) is some(layout)
      and flat_reaches(layouts, root, layout.place_at(from), layout.place_at(to)))
}

// ## Every real path is in a layout's graph

// Whether the layouts' graphs show a way from a node to a place. If that place is deep inside an
// instance, the way leads to one of the instance's inputs, and goes on from there.
pub spec fn is_explained(layouts: Map<Text, Layout>, root: Text, start: Int, place: Place) -> Bool {
  layout = layouts.get(root) else return false
  match place {
    :inside(instance, inner) if inner is :inside(_, _) => layout.placements.get(instance)
        is some(placement)
      and any input in 0..placement.interface.inputs.size {
        leads_to(layout.forward, start, placement.first_node + input)
          and is_explained(layouts, placement.definition, input, inner)
      }
    else => layout.node_at(place) is some(node) and leads_to(layout.forward, start, node)
  }
}

pub proof fn connection_is_edge(layout: Layout, from: Place, to: Place) {
  require connections(layout.definition).has((from, to))
  claim layout.node_at(from) is some(start)
    and layout.node_at(to) is some(end)
    and has_edge(layout.forward, start, end)
}

// An instance's port has the same number in the instance as in its definition.
pub proof fn port_of_instance(layouts: Map<Text, Layout>, root: Text, instance: Text, port: Place) {
  require is_current(layouts),
    layouts.has(root),
    layouts[root].placements.has(instance),
    port is :own(_, _)
  claim layouts.get(layouts[root].placements[instance].definition) is some(used)
    and layouts[root].node_at(:inside(instance, port))
      == used.node_at(port).map(node => layouts[root].placements[instance].first_node + node)

  placement = layouts[root].placements[instance]
  prove placement.interface.agrees_with(layouts[placement.definition].interface)
}

// A way through a definition from an input to an output is an edge across each instance of it.
pub proof fn way_across(
  layouts: Map<Text, Layout>,
  root: Text,
  instance: Text,
  input: Int,
  port: Place,
) {
  require is_current(layouts),
    layouts.has(root),
    layouts[root].placements.has(instance),
    port is :own(:output, _)
  require 0 <= input < layouts[root].placements[instance].interface.inputs.size
  require is_explained(layouts, layouts[root].placements[instance].definition, input, port)
  claim layouts[root].node_at(:inside(instance, port)) is some(node)
    and has_edge(layouts[root].forward, layouts[root].placements[instance].first_node + input, node)

  placement = layouts[root].placements[instance]
  used = layouts[placement.definition]
  prove placement.interface.agrees_with(used.interface)
  if used.node_at(port) is some(output) {
    prove used.interface.summary[input].has(u32(output - used.interface.inputs.size))
    prove crosses(placement.interface, input, output)
  }
}

pub proof fn stays_explained(
  layouts: Map<Text, Layout>,
  root: Text,
  start: Int,
  from: Place,
  to: Place,
) {
  require is_current(layouts),
    is_explained(layouts, root, start, from),
    is_flat_edge(layouts, root, from, to)
  claim is_explained(layouts, root, start, to)

  layout = layouts[root]
  edge_by_placements(layouts, root, from, to)
  if connections(layout.definition).has((from, to)) {
    connection_is_edge(layout, from, to)
  } else if from is :inside(instance, inner_from) and to is :inside(_, inner_to) {
    placement = layout.placements[instance]
    edges_go_inward(layouts, placement.definition, inner_from, inner_to)
    if inner_from is :own(_, _) {
      prove is_explained(
        layouts,
        placement.definition,
        (layout.node_at(from) else 0) - placement.first_node,
        inner_from,
      )
    }

    prove every input in 0..placement.interface.inputs.size {
      if leads_to(layout.forward, start, placement.first_node + input)
          and is_explained(layouts, placement.definition, input, inner_from) {
        is_explained(layouts, root, start, to)
      }
    } by {
      stays_explained(layouts, placement.definition, input, inner_from, inner_to)
      if inner_to is :own(_, _) {
        way_across(layouts, root, instance, input, inner_to)
        leads_on(layout.forward, start, placement.first_node + input, layout.node_at(to) else 0)
      }
    }
  }
}

// ## Together

pub proof fn paths_match(
  layouts: Map<Text, Layout>,
  root: Text,
  from: Place,
  to: Place,
  start: Int,
  end: Int,
) {
  require is_sound(layouts), layouts.has(root)
  require layouts[root].node_at(from) == start, layouts[root].node_at(to) == end
  claim leads_to(layouts[root].forward, start, end)
    == (from == to or flat_reaches(layouts, root, from, to))

  layout = layouts[root]
  place_of_node(layout, from, start)
  place_of_node(layout, to, end)
  if leads_to(layout.forward, start, end) {
    prove every node: Int {
      every next: Int {
        if has_edge(layout.forward, node, next) {
          flat_reaches(layouts, root, layout.place_at(node), layout.place_at(next))
        }
      }
    } by {
      edge_is_real(layouts, root, node, next)
    }

    path_of_real_edges(layouts, root, start, end)
  } else if flat_reaches(layouts, root, from, to) {
    prove every place: Place {
      every next: Place {
        if is_explained(layouts, root, start, place) and is_flat_edge(layouts, root, place, next) {
          is_explained(layouts, root, start, next)
        }
      }
    } by {
      stays_explained(layouts, root, start, place, next)
    }

    flat_spreads(layouts, root, from, to, place => is_explained(layouts, root, start, place))
  }
}

// A summary has a link exactly if the flattened graph has a path.
pub proof fn summary_matches(layouts: Map<Text, Layout>, root: Text, input: Text, output: Text) {
  require is_sound(layouts), layouts.has(root)
  claim layouts[root].interface.has_link(input, output)
    == flat_reaches(layouts, root, :own(:input, input), :own(:output, output))

  layout = layouts[root]
  (from, to) = (Place.own(:input, input), Place.own(:output, output))
  if layout.node_at(from) is some(start) and layout.node_at(to) is some(end) {
    paths_match(layouts, root, from, to, start, end)
  } else if flat_reaches(layouts, root, from, to) {
    flat_spreads(
      layouts,
      root,
      from,
      to,
      place => layout.node_at(from) is not none
        and (place is :inside(_, _) or layout.node_at(place) is not none),
    )
  }
}
