// Joins up the wires that met at the ports of instances that have been flattened away.
import graph { Graph }

// An end of a wire while a patch is being flattened. The boxes that remain go by number, as do the
// seams, which are the ports that are going away.
pub type Tip = own(Text) | on(Size, Text) | seam(Size)

pub data Spliced { wires: List<(Tip, Tip)>, junction_count: Size }

// Returns a wire for each way from one remaining port to another through seams alone.
//
// Seams that form a loop among themselves would vanish, and hide that loop. So each such group
// becomes a junction, which is a new box. Those are numbered from `box_count`.
pub fn splice(wires: [(Tip, Tip)], seam_count: Size, box_count: Size) -> Spliced {
  rings = rings_of(wires, seam_count)
  var junctions = Map<Int, Size>()
  for ring in rings {
    if ring is some(id) { _ = junctions.get_or_insert(id, box_count + junctions.size) }
  }

  var starts = List<(Tip, Tip)>(), onward = List.filled(seam_count, List<Tip>())
  for (from, to) in wires {
    start = through_junction(from, "out", rings, junctions)
    end = through_junction(to, "in", rings, junctions)
    if start is :seam(seam) { onward[seam].push(end) } else { starts.push((start, end)) }
  }

  var spliced = Set<(Tip, Tip)>()
  for (start, next) in starts {
    for end in graph.reachable([copy next], tip => if tip is :seam(n) {
      copy onward[n]
    } else {
      []
    }) {
      if end is not :seam(_) { spliced.put((start, end)) }
    }
  }

  Spliced { wires: spliced.into_list(), junction_count: junctions.size }
}

// For each seam that's on a loop of seams, a number that it shares with the rest of that loop.
fn rings_of(wires: [(Tip, Tip)], seam_count: Size) -> List<Int?> {
  var next = List.filled(seam_count, List<Int>())
  for wire in wires {
    if wire is (:seam(from), :seam(to)) { next[from].push(to) }
  }

  Graph.of_lists(next).cycles()
}

fn through_junction(tip: Tip, port: Str, rings: [Int?], junctions: Map<Int, Size>) -> Tip {
  if tip is :seam(seam) and rings[seam] is some(id) { :on(junctions[id], port) } else { tip }
}
