type Node = Int where 0 <= it < 12

// The checks are proved to refuse every wrong answer, but not to accept the right one.
test "the checks accept the answers for any graph" (edges: List<(Node, Node)>) {
  forward = try Graph.from_edges(12, edges.map(((from, to)) => (Int(from), Int(to))))
  backward = forward.reversed()
  expect check_reverse(forward, backward)
  expect check_components(forward, backward, forward.strongly_connected_components())
}
