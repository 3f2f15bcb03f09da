// What it means for one node of a Graph to lead to another. Claims are written in these terms.
import graph { Graph }

// A number of steps, with no upper limit.
pub spec data Steps { count: Int }

pub spec fn has_edge(graph: Graph, from: Int, to: Int) -> Bool {
  claim if result { 0 <= from < graph.node_count and 0 <= to < 1 << 32 }

  0 <= from < graph.node_count
    and any at in graph.first_edge(from)..graph.first_edge(from + 1) { graph.targets[at] == to }
}

pub spec fn has_edges(graph: Graph, edges: [(Int, Int)]) -> Bool {
  every (from, to) in edges { has_edge(graph, from, to) }
}

// Whether there's a path of no edges or more.
pub spec fn leads_to(graph: Graph, from: Int, to: Int) -> Bool {
  opaque
  any steps: Steps { leads_in(graph, from, to, steps.count) }
}

spec fn leads_in(graph: Graph, from: Int, to: Int, count: Int) -> Bool {
  if count <= 0 { return from == to }
  any last in 0..graph.node_count {
    leads_in(graph, from, last, count - 1) and has_edge(graph, last, to)
  }
}

pub proof fn leads_to_itself(graph: Graph, node: Int) {
  about leads_to(graph, node, node)
  claim leads_to(graph, node, node)
}

pub proof fn leads_on(graph: Graph, from: Int, last: Int, to: Int) {
  require leads_to(graph, from, last), has_edge(graph, last, to)
  claim leads_to(graph, from, to)

  prove every steps: Steps {
    if leads_in(graph, from, last, steps.count) { leads_to(graph, from, to) }
  } by {
    prove leads_in(graph, from, to, Steps { count: max(steps.count, 0) + 1 }.count)
  }
}

// What's true of one node, and is passed along every edge, is true of all that it leads to.
pub proof fn spreads(graph: Graph, from: Int, to: Int, holds: fn(Int) -> Bool) {
  require leads_to(graph, from, to), holds(from)
  require every node in 0..graph.node_count {
    every next: Int {
      if holds(node) and has_edge(graph, node, next) { holds(next) }
    }
  }

  claim holds(to)

  prove every steps: Steps {
    if leads_in(graph, from, to, steps.count) { holds(to) }
  } by {
    spreads_in(graph, from, to, holds, steps.count)
  }
}

proof fn spreads_in(graph: Graph, from: Int, to: Int, holds: fn(Int) -> Bool, count: Int) {
  require leads_in(graph, from, to, count), holds(from)
  require every node in 0..graph.node_count {
    every next: Int {
      if holds(node) and has_edge(graph, node, next) { holds(next) }
    }
  }

  claim holds(to)
  decreases count

  if count > 0 {
    prove every last in 0..graph.node_count {
      if leads_in(graph, from, last, count - 1) { holds(last) }
    } by {
      spreads_in(graph, from, last, holds, count - 1)
    }
  }
}

pub proof fn leads_through(graph: Graph, from: Int, middle: Int, to: Int) {
  require leads_to(graph, from, middle), leads_to(graph, middle, to)
  claim leads_to(graph, from, to)

  prove every node in 0..graph.node_count {
    every next: Int {
      if leads_to(graph, from, node) and has_edge(graph, node, next) { leads_to(graph, from, next) }
    }
  } by {
    leads_on(graph, from, node, next)
  }

  spreads(graph, middle, to, node => leads_to(graph, from, node))
}

// Whether one graph has just the edges of the other, each turned around.
pub spec fn is_reverse(forward: Graph, backward: Graph) -> Bool {
  backward.node_count == forward.node_count and every from: Int {
    every to: Int { has_edge(forward, from, to) == has_edge(backward, to, from) }
  }
}

pub proof fn leads_back(forward: Graph, backward: Graph, from: Int, to: Int) {
  require is_reverse(forward, backward), leads_to(backward, to, from)
  claim leads_to(forward, from, to)

  prove every node in 0..backward.node_count {
    every next: Int {
      if leads_to(forward, node, to) and has_edge(backward, node, next) {
        leads_to(forward, next, to)
      }
    }
  } by {
    leads_on(forward, next, next, node)
    leads_through(forward, next, node, to)
  }

  spreads(backward, to, from, node => leads_to(forward, node, to))
}
