// Finds the feedback loops inside a definition, at any depth.
//
// A loop in the flattened graph has an outermost patch whose wires it uses. Those wires form a
// cycle with the summaries of that patch's instances, so each definition only has to be searched
// once.
import graph { Components }
import ./definitions { Wire }
import ./layouts { Layout }

// Wires of one definition that all lead to each other. Every instance of that definition has this
// loop, and `path` leads to one of the least deeply nested.
pub data Loop { definition: Text, path: List<Text>, wires: List<Wire> }

// Groups the positions of the edges that are on a cycle, by the component that they're in.
pub fn group_cycles(edges: [(Int, Int)], components: Components) -> List<List<Size>> {
  var groups = Map<u32, List<Size>>()
  for position, (from, to) in edges {
    label = components.labels[from]
    if label == components.labels[to] { groups.get_or_insert(label, []).push(position) }
  }

  groups.into_list().map(((_, positions)) => positions)
}

// The instance by which a definition was first found, and the position of the one that it's in.
data FirstUse { parent: Size, instance: Text }

// The loops of `root` and of every definition inside it, outermost first.
pub fn loops_in(layouts: Map<Text, Layout>, root: Layout) -> List<Loop> {
  var found = Map<Text, FirstUse?>(), loops = List<Loop>(), done = 0
  found[root.definition.name] = none
  while done < found.size {
    layout = layouts[found.key_at(done)]
    if layout.definition.body is :patch(patch) {
      for positions in layout.loops {
        wires = positions.map(position => copy patch.wires[position])
        loops.push(Loop { definition: layout.definition.name, path: path_to(found, done), wires })
      }
    }

    for instance, placement in layout.placements {
      if not found.has(placement.definition) {
        found[placement.definition] = FirstUse { parent: done, instance }
      }
    }

    done += 1
  }

  loops
}

fn path_to(found: Map<Text, FirstUse?>, position: Size) -> List<Text> {
  var path = List<Text>(), at = position
  while found.value_at(at) is some(first_use) {
    path.push(first_use.instance)
    at = first_use.parent
  }

  path.reverse()
  path
}
