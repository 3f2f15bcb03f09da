// Works out which of a definition's inputs reach which of its outputs.
import graph { Components, Graph }
import ./components { are_components }
import ./paths { has_edge, leads_on, leads_through, leads_to, spreads }

// For each input, the positions of the outputs that it reaches, in ascending order.
pub type Summary = List<List<u32>>

// The graph's first nodes are the inputs, and the outputs follow them. Each pass over the graph
// settles 64 outputs, with a bit for each.
pub fn summarize(
  forward: Graph,
  components: Components,
  input_count: Size,
  output_count: Size,
) -> Summary {
  require input_count + output_count <= forward.node_count
  proved require are_components(forward, components)
  claim is_summary(forward, input_count, output_count, result)

  var summary = List.filled(input_count, List<u32>()), first: Size = 0
  while first < output_count {
    invariant first <= output_count and is_summary(forward, input_count, first, summary)

    width = min(64, output_count - first)
    reached = gather(forward, components, input_count + first, width)
    for input in 0..input_count {
      invariant every other, row in summary {
        is_row(forward, other, input_count, if other < input { first + width } else { first }, row)
      }

      add_bits(edit summary[input], reached[components.labels[input]], first)
    }

    first += width
  }

  summary
}

pub spec fn is_summary(
  graph: Graph,
  input_count: Int,
  output_count: Int,
  summary: [List<u32>],
) -> Bool {
  summary.size == input_count
    and every input, row in summary { is_row(graph, input, input_count, output_count, row) }
}

// The row has just the outputs that the input leads to.
pub spec fn is_row(
  graph: Graph,
  input: Int,
  input_count: Int,
  output_count: Int,
  row: [u32],
) -> Bool {
  every output: u32 {
    row.has(output) == (output < output_count and leads_to(graph, input, input_count + output))
  }
}

// Adds `first + bit` for each bit that's set.
fn add_bits(edit row: List<u32>, word: u64, first: Size) {
  claim every output: u32 {
    row.has(output) == ((old row).has(output) or has_bit(word, output - first))
  }

  var bits = word
  while bits != 0 {
    invariant every output: u32 {
      (row.has(output) or has_bit(bits, output - first))
        == ((old row).has(output) or has_bit(word, output - first))
    }

    row.push(u32(first + bits.trailing_zeros()))
    bits = without_lowest_bit(bits)
  }
}

// For each component, a bit for each of `width` nodes from `first`, which is set if it leads there.
fn gather(graph: Graph, components: Components, first: Size, width: Size) -> List<u64> {
  require width <= 64, first + width <= graph.node_count
  proved require are_components(graph, components)
  claim result.size == components.count
  claim every node, label in components.labels {
    every bit: Int {
      has_bit(result[label], bit) == (0 <= bit < width and leads_to(graph, node, first + bit))
    }
  }

  labels = components.labels
  var words = List.filled(components.count, u64(0))
  for bit in 0..width {
    invariant words.size == components.count
    invariant are_true(graph, labels, words, first, width) and are_marked(labels, words, first, bit)

    words[labels[first + bit]] = union(words[labels[first + bit]], only_bit(bit))
  }

  // The order puts each component after those that it leads to, whose words are then complete.
  for done, node in components.order {
    invariant are_true(graph, labels, words, first, width)
      and are_marked(labels, words, first, width)
    invariant every earlier in 0..done {
      covers_successors(graph, labels, words, components.order[earlier])
    }

    spec before = words
    word = word_after(graph, labels, words, node)
    prove every bit: Int {
      if has_bit(word, bit) { 0 <= bit < width and leads_to(graph, node, first + bit) }
    } by {
      prove every next: Int {
        if has_edge(graph, node, next) and leads_to(graph, next, first + bit) {
          leads_to(graph, node, first + bit)
        }
      } by {
        leads_on(graph, node, node, next)
        leads_through(graph, node, next, first + bit)
      }
    }

    // The word is true of the whole component, since each of its nodes leads to this one.
    prove every other, label in labels {
      every bit: Int {
        if label == labels[node] and has_bit(word, bit) { leads_to(graph, other, first + bit) }
      }
    } by {
      leads_through(graph, other, node, first + bit)  // It gets there by way of this node.
    }

    words[labels[node]] = word
  }

  prove every node in 0..labels.size { covers_successors(graph, labels, words, node) }
  prove every node, label in labels {
    every bit in 0..width {
      if leads_to(graph, node, first + bit) { has_bit(words[label], bit) }
    }
  } by {
    spreads(
      graph,
      node,
      first + bit,
      other => 0 <= other < labels.size
        and (node_has(labels, words, node, bit) or not node_has(labels, words, other, bit)),
    )
  }

  words
}

// The bits of a node and of its successors.
inline fn word_after(graph: Graph, labels: [u32], words: [u64], node: Size) -> u64 {
  claim every bit: Int {
    has_bit(result, bit)
      == (node_has(labels, words, node, bit) or any next: Int {
        has_edge(graph, node, next) and node_has(labels, words, next, bit)
      })
  }

  var word = words[labels[node]]
  for edge in graph.first_edge(node)..graph.first_edge(node + 1) {
    invariant every bit: Int {
      has_bit(word, bit)
        == (node_has(labels, words, node, bit) or any at in graph.first_edge(node)..edge {
          node_has(labels, words, graph.targets[at], bit)
        })
    }

    word = union(word, words[labels[graph.targets[edge]]])
  }

  word
}

spec fn node_has(labels: [u32], words: [u64], node: Int, bit: Int) -> Bool {
  0 <= node < labels.size and labels[node] < words.size and has_bit(words[labels[node]], bit)
}

spec fn are_true(graph: Graph, labels: [u32], words: [u64], first: Int, width: Int) -> Bool {
  every node in 0..labels.size {
    every bit: Int {
      if node_has(labels, words, node, bit) { bit < width and leads_to(graph, node, first + bit) }
    }
  }
}

spec fn are_marked(labels: [u32], words: [u64], first: Int, count: Int) -> Bool {
  every bit in 0..count { node_has(labels, words, first + bit, bit) }
}

spec fn covers_successors(graph: Graph, labels: [u32], words: [u64], node: Int) -> Bool {
  every next: Int {
    every bit: Int {
      if has_edge(graph, node, next) and node_has(labels, words, next, bit) {
        node_has(labels, words, node, bit)
      }
    }
  }
}

// ## Words as sets of bits

spec fn has_bit(word: u64, bit: Int) -> Bool {
  opaque

  claim if result { 0 <= bit < 64 and word != 0 }

  0 <= bit < 64 and ((word >> bit) & 1) == 1
}

inline fn only_bit(position: Int) -> u64 {
  require 0 <= position < 64
  claim every bit in 0..64 { has_bit(result, bit) == (bit == position) }

  1 << position
}

inline fn union(a: u64, b: u64) -> u64 {
  claim every bit in 0..64 { has_bit(result, bit) == (has_bit(a, bit) or has_bit(b, bit)) }

  a | b
}

inline fn without_lowest_bit(word: u64) -> u64 {
  require word != 0
  claim has_bit(word, word.trailing_zeros())
  claim every bit in 0..64 {
    has_bit(result, bit) == (has_bit(word, bit) and bit != word.trailing_zeros())
  }

  word & (word - 1)
}
