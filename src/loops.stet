// Finds the feedback loops inside a definition, at any depth.
//
// A loop in the flattened graph has an outermost patch whose wires it uses. Those wires form a
// cycle with the summaries of that patch's instances, so each definition only has to be searched
// once.
import graph { Components, Graph }
import ./components { are_components, same_label_is_mutual }
import ./definitions { Wire }
import ./flat { box_at, flat_reaches }
import ./layouts { Layout }
import ./libraries { is_sound }
import ./paths { has_edge, has_edges, leads_on, leads_through, leads_to }
import ./places { connections, end_of, start_of }
import ./proofs/levels { paths_match }
import ./uses { first_uses, is_shortest, path_to }

// Wires of one definition that all lead to each other. Every instance of that definition has this
// loop, and `path` leads to one of the least deeply nested.
pub data Loop { definition: Text, path: List<Text>, wires: List<Wire> }

// Groups the positions of the edges that are on a cycle, by the component that they're in.
pub fn group_cycles(graph: Graph, components: Components, edges: [(Int, Int)]) -> List<List<Size>> {
  proved require are_components(graph, components)
  claim if has_edges(graph, edges) { are_loops(graph, edges, result) }

  labels = components.labels
  var groups = Map<u32, List<Size>>()
  for position, (from, to) in edges {
    invariant every label, group in groups {
      group.size > 0
        and every at in group { at < position and shared_label(labels, edges[at]) == label }
    }

    invariant every at in 0..position {
      if shared_label(labels, edges[at]) is some(label) {
        groups.get(label) is some(group) and group.has(at)
      }
    }

    label = labels[from]
    if label == labels[to] { groups.get_or_insert(label, []).push(position) }
  }

  prove every from in 0..labels.size {
    every to in 0..labels.size {
      (labels[from] == labels[to]) == are_on_one_loop(graph, from, to)
    }
  } by {
    same_label_is_mutual(graph, components, from, to)
  }

  groups.values()
}

// An edge is in a group exactly if its end leads back to its start, and two such edges are in the
// same group exactly if each leads to the other.
pub spec fn are_loops(graph: Graph, edges: [(Int, Int)], groups: [List<Size>]) -> Bool {
  (every group in groups {
    group.size > 0 and every at in group {
      at < edges.size and leads_to(graph, edges[at].1, edges[at].0)
    }
  })
    and (every at, (from, to) in edges {
      if leads_to(graph, to, from) {
        any group in groups { group.has(at) }
      }
    })
    and every i, group in groups {
      every j, other in groups {
        every at in group {
          every other_at in other {
            (i == j) == are_on_one_loop(graph, edges[at].0, edges[other_at].0)
          }
        }
      }
    }
}

spec fn shared_label(labels: [u32], edge: (Int, Int)) -> u32? {
  if labels.get(edge.0) == labels.get(edge.1) { labels.get(edge.0) } else { none }
}

spec fn are_on_one_loop(graph: Graph, from: Int, to: Int) -> Bool {
  leads_to(graph, from, to) and leads_to(graph, to, from)
}

// The loops of `root` and of every definition inside it, outermost first.
pub fn loops_in(layouts: Map<Text, Layout>, root: Str) -> List<Loop> {
  proved require is_sound(layouts) and layouts.has(root)
  claim every found in result {
    is_loop(layouts, found.definition, found.wires)
      and is_shortest(layouts, root, found.path, found.definition)
  }

  claim every path: List<Text> {
    if box_at(layouts, root, path) is some(name) { lists_all(layouts, name, result) }
  }

  uses = first_uses(layouts, root)
  var loops = List<Loop>()
  for done in 0..uses.size {
    invariant every at in 0..done { lists_all(layouts, uses.key_at(at), loops) }

    name = uses.key_at(done)
    groups = wires_on_loops(layouts, name)
    if groups.is_empty() { continue }

    path = path_to(uses, done)
    spec before = loops
    spec listed = groups
    for count, wires in take groups {
      invariant loops.size == before.size + count
      invariant every at, earlier in before { loops[at] == earlier }
      invariant every at in 0..count {
        loops[before.size + at] == Loop { definition: name, path, wires: listed[at] }
      }

      loops.push(Loop { definition: name, path, wires })
    }
  }

  loops
}

// The wires of each loop that a definition's own wires close.
fn wires_on_loops(layouts: Map<Text, Layout>, name: Str) -> List<List<Wire>> {
  proved require is_sound(layouts)
  claim every group in result { is_loop(layouts, name, group) }
  claim every wire in wires_of(layouts, name) {
    if feeds(layouts, name, wire, wire) {
      any group in result { group.has(wire) }
    }
  }

  layout = layouts[name]
  :patch(patch) = layout.definition.body else return []
  groups = layout.loops.map(positions => positions.map(position => copy patch.wires[position]))
  prove every at, group in groups { is_loop(layouts, name, group) } by {
    group_is_loop(layouts, name, at, group)
  }

  prove every at, wire in patch.wires {
    if feeds(layouts, name, wire, wire) {
      any group in groups { group.has(wire) }
    }
  } by {
    feeding_is_leading(layouts, name, at, at)
    prove every number, positions in layout.loops {
      if positions.has(at) { groups[number].has(wire) }
    }
  }

  groups
}

// The claims above are written in these terms.

pub spec fn wires_of(layouts: Map<Text, Layout>, name: Text) -> List<Wire> {
  if layouts.get(name)?.definition.body is some(:patch(patch)) { patch.wires } else { [] }
}

// Whether a signal gets from the end of one wire to the start of another, in the flattened graph.
pub spec fn feeds(layouts: Map<Text, Layout>, name: Text, wire: Wire, other: Wire) -> Bool {
  flat_reaches(layouts, name, end_of(wire.to), start_of(other.from))
}

// These are wires of a definition that all feed each other, with none left out.
pub spec fn is_loop(layouts: Map<Text, Layout>, name: Text, group: [Wire]) -> Bool {
  opaque
  group.size > 0 and every wire in group {
    wires_of(layouts, name).has(wire) and every other in wires_of(layouts, name) {
      group.has(other) == (feeds(layouts, name, wire, other) and feeds(layouts, name, other, wire))
    }
  }
}

// Each of a definition's wires that a signal can come back to is in one of these loops.
pub spec fn lists_all(layouts: Map<Text, Layout>, name: Text, loops: [Loop]) -> Bool {
  every wire in wires_of(layouts, name) {
    if feeds(layouts, name, wire, wire) {
      any found in loops { found.definition == name and found.wires.has(wire) }
    }
  }
}

proof fn feeding_is_leading(layouts: Map<Text, Layout>, name: Text, at: Int, other: Int) {
  spec wires = wires_of(layouts, name)

  require is_sound(layouts), 0 <= at < wires.size, 0 <= other < wires.size

  claim layouts[name].edges.size == wires.size
  claim feeds(layouts, name, wires[at], wires[other])
    == leads_to(layouts[name].forward, layouts[name].edges[at].1, layouts[name].edges[other].0)

  layout = layouts[name]
  prove connections(layout.definition)[at].1 == end_of(wires[at].to)
    and connections(layout.definition)[other].0 == start_of(wires[other].from)
  paths_match(
    layouts,
    name,
    end_of(wires[at].to),
    start_of(wires[other].from),
    layout.edges[at].1,
    layout.edges[other].0,
  )
}

proof fn group_is_loop(layouts: Map<Text, Layout>, name: Text, number: Int, group: [Wire]) {
  spec wires = wires_of(layouts, name)

  require is_sound(layouts), layouts.has(name), 0 <= number < layouts[name].loops.size
  require group.size == layouts[name].loops[number].size
  require every i, at in layouts[name].loops[number] { at < wires.size and group[i] == wires[at] }

  claim is_loop(layouts, name, group)

  layout = layouts[name]
  positions = layout.loops[number]
  prove every at in positions {
    every other in 0..wires.size {
      positions.has(other)
        == (feeds(layouts, name, wires[at], wires[other])
          and feeds(layouts, name, wires[other], wires[at]))
    }
  } by {
    feeding_is_leading(layouts, name, at, other)
    feeding_is_leading(layouts, name, other, at)
    in_one_group(layout.forward, layout.edges, layout.loops, number, at, other)
  }

  prove every other, wire in wires { group.has(wire) == positions.has(other) }
}

proof fn in_one_group(
  graph: Graph,
  edges: [(Int, Int)],
  groups: [List<Size>],
  number: Int,
  at: Int,
  other: Int,
) {
  require are_loops(graph, edges, groups),
    0 <= number < groups.size,
    groups[number].has(at),
    0 <= other < edges.size
  require has_edge(graph, edges[at].0, edges[at].1), has_edge(graph, edges[other].0, edges[other].1)
  claim groups[number].has(other)
    == (leads_to(graph, edges[at].1, edges[other].0)
      and leads_to(graph, edges[other].1, edges[at].0))

  ((start, end), (other_start, other_end)) = (edges[at], edges[other])
  if groups[number].has(other) {
    leads_through(graph, end, start, other_start)
  } else if leads_to(graph, end, other_start) and leads_to(graph, other_end, start) {
    leads_on(graph, start, start, end)
    leads_on(graph, other_start, other_start, other_end)
  }
}
