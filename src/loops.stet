// Finds the feedback loops inside a definition, at any depth.
//
// A loop in the flattened graph has an outermost patch whose wires it uses. Those wires form a
// cycle with the summaries of that patch's instances, so each definition only has to be searched
// once.
import graph { Components, Graph }
import ./components { are_components, same_label_is_mutual }
import ./definitions { Wire }
import ./layouts { Layout }
import ./paths { has_edge, has_edges, leads_on, leads_to }

// Wires of one definition that all lead to each other. Every instance of that definition has this
// loop, and `path` leads to one of the least deeply nested.
pub data Loop { definition: Text, path: List<Text>, wires: List<Wire> }

// Groups the positions of the edges that are on a cycle, by the component that they're in.
pub fn group_cycles(graph: Graph, components: Components, edges: [(Int, Int)]) -> List<List<Size>> {
  proved require are_components(graph, components)
  claim if has_edges(graph, edges) { are_loops(graph, edges, result) }

  labels = components.labels
  var groups = Map<u32, List<Size>>()
  for position, (from, to) in edges {
    invariant every label, group in groups {
      group.size > 0
        and every at in group { at < position and shared_label(labels, edges[at]) == label }
    }

    invariant every at in 0..position {
      if shared_label(labels, edges[at]) is some(label) {
        groups.get(label) is some(group) and group.has(at)
      }
    }

    label = labels[from]
    if label == labels[to] { groups.get_or_insert(label, []).push(position) }
  }

  prove every from in 0..labels.size {
    every to in 0..labels.size {
      (labels[from] == labels[to]) == are_on_one_loop(graph, from, to)
    }
  } by {
    same_label_is_mutual(graph, components, from, to)
  }

  prove every (from, to) in edges {
    if has_edge(graph, from, to) { leads_to(graph, from, to) }
  } by {
    leads_on(graph, from, from, to)
  }

  groups.values()
}

// An edge is in a group exactly if its end leads back to its start, and two such edges are in the
// same group exactly if each leads to the other.
pub spec fn are_loops(graph: Graph, edges: [(Int, Int)], groups: [List<Size>]) -> Bool {
  (every group in groups {
    group.size > 0 and every at in group {
      at < edges.size and leads_to(graph, edges[at].1, edges[at].0)
    }
  })
    and (every at, (from, to) in edges {
      if leads_to(graph, to, from) {
        any group in groups { group.has(at) }
      }
    })
    and every i, group in groups {
      every j, other in groups {
        every at in group {
          every other_at in other {
            (i == j) == are_on_one_loop(graph, edges[at].0, edges[other_at].0)
          }
        }
      }
    }
}

spec fn shared_label(labels: [u32], edge: (Int, Int)) -> u32? {
  if labels.get(edge.0) == labels.get(edge.1) { labels.get(edge.0) } else { none }
}

spec fn are_on_one_loop(graph: Graph, from: Int, to: Int) -> Bool {
  leads_to(graph, from, to) and leads_to(graph, to, from)
}

// The instance by which a definition was first found, and the position of the one that it's in.
data FirstUse { parent: Size, instance: Text }

// The loops of `root` and of every definition inside it, outermost first.
pub fn loops_in(layouts: Map<Text, Layout>, root: Layout) -> List<Loop> {
  var found = Map<Text, FirstUse?>(), loops = List<Loop>(), done = 0
  found[root.definition.name] = none
  while done < found.size {
    layout = layouts[found.key_at(done)]
    if layout.definition.body is :patch(patch) {
      for positions in layout.loops {
        wires = positions.map(position => copy patch.wires[position])
        loops.push(Loop { definition: layout.definition.name, path: path_to(found, done), wires })
      }
    }

    for instance, placement in layout.placements {
      if not found.has(placement.definition) {
        found[placement.definition] = FirstUse { parent: done, instance }
      }
    }

    done += 1
  }

  loops
}

fn path_to(found: Map<Text, FirstUse?>, position: Size) -> List<Text> {
  var path = List<Text>(), at = position
  while found.value_at(at) is some(first_use) {
    path.push(first_use.instance)
    at = first_use.parent
  }

  path.reverse()
  path
}
