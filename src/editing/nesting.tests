import graph
import random

// The search keeps what it has found out, so a slip would only show after many steps.
test "an instance is refused exactly if it closes a ring, whatever came before" (seed: u64) {
  var rng = random.new(seed), nesting = Nesting.of(Map())
  for _ in 0..8 { nesting.add_definition() }
  var instances = List<(Size, Size)>()
  for _ in 0..200 {
    if rng.below(24) < instances.size {
      (patch, used) = instances.swap_remove(rng.below(instances.size))
      nesting.remove(patch, used)
      continue
    }

    (patch, used) = (Size(rng.below(8)), Size(rng.below(8)))
    inside = graph.reachable([used], outer => instances.filter(it => it.0 == outer).map(it => it.1))
    nesting.add(patch, used) catch ring {
      closed = ring.definitions + [patch]
      expect closed[..2] == [patch, used]
      for at in 2..closed.size { expect instances.has((closed[at - 1], closed[at])) }
      continue
    }

    expect not inside.has(patch)
    instances.push((patch, used))
  }
}
