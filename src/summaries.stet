// Works out which of a definition's inputs reach which of its outputs.
import graph { Components, Graph }

// For each input, the positions of the outputs that it reaches, in ascending order.
pub type Summary = List<List<u32>>

// The graph's first nodes are the inputs, and the outputs follow them. Each pass over the graph
// settles 64 outputs, with a bit for each.
pub fn summarize(
  forward: Graph,
  components: Components,
  input_count: Size,
  output_count: Size,
) -> Summary {
  var summary = List.filled(input_count, List<u32>())
  for first in 0..output_count by 64 {
    var marks = List.filled(forward.node_count, u64(0))
    for bit in 0..min(64, output_count - first) { marks[input_count + first + bit] = 1 << bit }

    reached = forward.gather_bits(components, marks)
    for input in 0..input_count {
      var bits = reached[input]
      while bits != 0 {
        summary[input].push(u32(first + bits.trailing_zeros()))
        bits &= bits - 1
      }
    }
  }

  summary
}
