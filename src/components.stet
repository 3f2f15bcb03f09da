// The package `graph` reverses a graph and finds its components, but proves neither. So its answers
// are checked here, in linear time, and the other proofs rest on these checks.
import graph { Components, Graph }
import ./paths { has_edge, is_reverse, leads_back, leads_on, leads_through, leads_to, spreads }

// The graph with each edge turned around.
pub fn reverse_of(forward: Graph) -> Graph {
  claim is_reverse(forward, result)

  backward = forward.reversed()
  if not check_reverse(forward, backward) { panic("`reversed` turns each edge around") }
  backward
}

// Each node's edges in `backward` have to be in the order of their targets.
fn check_reverse(forward: Graph, backward: Graph) -> Bool {
  claim if result { is_reverse(forward, backward) }

  if backward.node_count != forward.node_count { return false }

  var unmatched = List.filled_by(backward.node_count, node => backward.first_edge(node))
  for from in 0..forward.node_count {
    invariant are_matched(forward, backward, unmatched)
    invariant every earlier in 0..from {
      every to: Int {
        if has_edge(forward, earlier, to) { has_edge(backward, to, earlier) }
      }
    }

    for edge in forward.first_edge(from)..forward.first_edge(from + 1) {
      invariant every earlier in forward.first_edge(from)..edge {
        has_edge(backward, forward.targets[earlier], from)
      }

      to = forward.targets[edge]
      at = unmatched[to]
      if at >= backward.first_edge(to + 1) or backward.targets[at] != from { return false }
      unmatched[to] = at + 1
    }
  }

  every node in 0..backward.node_count { unmatched[node] == backward.first_edge(node + 1) }
}

spec fn are_matched(forward: Graph, backward: Graph, unmatched: [Int]) -> Bool {
  unmatched.size == backward.node_count and every node in 0..backward.node_count {
    backward.first_edge(node) <= unmatched[node] <= backward.targets.size
      and every at in backward.first_edge(node)..unmatched[node] {
        has_edge(forward, backward.targets[at], node)
      }
  }
}

// The groups of nodes that all lead to each other.
pub fn components_of(forward: Graph, backward: Graph) -> Components {
  proved require is_reverse(forward, backward)
  claim are_components(forward, result)

  components = forward.strongly_connected_components()
  if not check_components(forward, backward, components) { panic("these are the components") }
  components
}

// No edge leads to a higher label, nodes with one label lead to each other, and `order` lists all
// the nodes by their labels.
pub spec fn are_components(graph: Graph, components: Components) -> Bool {
  components.labels.size == graph.node_count
    and never_climbs(graph, components.labels)
    and (every from, label in components.labels {
      every to, other in components.labels {
        if label == other { leads_to(graph, from, to) }
      }
    })
    and is_in_order(components)
}

pub spec fn never_climbs(graph: Graph, labels: [u32]) -> Bool {
  every from, label in labels {
    every to: Int {
      if has_edge(graph, from, to) { 0 <= to < labels.size and labels[to] <= label }
    }
  }
}

pub spec fn is_in_order(components: Components) -> Bool {
  (every node in 0..components.labels.size {
    any listed in components.order { listed == node }
  })
    and every later, node in components.order {
      every earlier in 0..later {
        components.labels[components.order[earlier]] <= components.labels[node]
      }
    }
}

fn check_components(forward: Graph, backward: Graph, components: Components) -> Bool {
  proved require is_reverse(forward, backward)
  claim if result { are_components(forward, components) }

  labels = components.labels
  if labels.size != forward.node_count { return false }

  roots = List.filled_by(components.count, label => components.members(label)[0])
  if not check_descent(forward, labels) or not check_order(components) { return false }
  if not check_spanned(forward, labels, roots) or not check_spanned(backward, labels, roots) {
    return false
  }

  prove every from, label in labels {
    every to, other in labels {
      if label == other { leads_to(forward, from, to) }
    }
  } by {
    leads_back(forward, backward, from, roots[label])
    leads_through(forward, from, roots[label], to)
  }

  true
}

fn check_descent(graph: Graph, labels: [u32]) -> Bool {
  require labels.size == graph.node_count
  claim if result { never_climbs(graph, labels) }

  every from, label in labels { graph.successors(from).all(to => labels[to] <= label) }
}

fn check_order(components: Components) -> Bool {
  claim if result { is_in_order(components) }

  var is_listed = List.filled(components.labels.size, false), highest: u32 = 0
  for at, node in components.order {
    invariant every other, flag in is_listed {
      if flag {
        any earlier in 0..at { components.order[earlier] == other }
      }
    }

    if components.labels[node] < highest { return false }
    highest = components.labels[node]
    is_listed[node] = true
  }

  is_listed.all(flag => flag)
}

// Whether each label's root leads to all the nodes that have that label.
fn check_spanned(graph: Graph, labels: [u32], roots: [u32]) -> Bool {
  require labels.size == graph.node_count
  claim if result {
    every node, label in labels { label < roots.size and leads_to(graph, roots[label], node) }
  }

  var is_found = List.filled_by(labels.size, node => roots[labels[node]] == node)
  var found = copy roots, done = 0
  while done < found.size and found.size < labels.size {
    invariant are_spanned(graph, labels, roots, is_found)

    from = found[done]
    done += 1
    if not is_found[from] { return false }

    label = labels[from]
    for to in graph.successors(from) {
      if not is_found[to] and labels[to] == label {
        proof leads_on(graph, roots[label], from, to)
        is_found[to] = true
        found.push(to)
      }
    }
  }

  is_found.all(flag => flag)
}

spec fn are_spanned(graph: Graph, labels: [u32], roots: [u32], is_found: [Bool]) -> Bool {
  is_found.size == labels.size and every node, label in labels {
    if is_found[node] { label < roots.size and leads_to(graph, roots[label], node) }
  }
}

// An edge is on a cycle exactly if its ends have the same label.
pub proof fn same_label_is_mutual(graph: Graph, components: Components, from: Int, to: Int) {
  require are_components(graph, components),
    0 <= from < graph.node_count,
    0 <= to < graph.node_count
  claim (components.labels[from] == components.labels[to])
    == (leads_to(graph, from, to) and leads_to(graph, to, from))

  if leads_to(graph, from, to) and leads_to(graph, to, from) {
    // Neither label is above the other.
    paths_never_climb(graph, components.labels, from, to)

    // The same goes for the way back.
    paths_never_climb(graph, components.labels, to, from)
  }
}

pub proof fn paths_never_climb(graph: Graph, labels: [u32], from: Int, to: Int) {
  require never_climbs(graph, labels), 0 <= from < labels.size, leads_to(graph, from, to)
  claim 0 <= to < labels.size and labels[to] <= labels[from]

  spreads(graph, from, to, node => is_at_most(labels, node, labels[from]))
}

spec fn is_at_most(labels: [u32], node: Int, label: u32) -> Bool {
  opaque
  0 <= node < labels.size and labels[node] <= label
}
