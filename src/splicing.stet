// Joins up the wires that met at the ports of instances that have been flattened away.
part proofs/runs

import graph { Graph }
import ./components { are_components, components_of, paths_never_climb, reverse_of }
import ./paths { has_edge, leads_on, leads_to, spreads }

// An end of a wire while a patch is being flattened. The boxes that remain go by number, as do the
// seams, which are the ports that are going away.
pub type Tip = own(Text) | on(Size, Text) | seam(Size)

pub data Spliced { wires: List<(Tip, Tip)>, junctions: Junctions }

// The box that each seam becomes, if it's on a loop of seams, and how many such boxes there are.
pub data Junctions { boxes: List<Size?>, count: Size }

// Returns a wire for each way from one remaining port to another through seams alone.
//
// Seams that form a loop among themselves would vanish, and hide that loop. So each such group
// becomes a junction, which is a new box. Those are numbered from `box_count`.
pub fn splice(wires: [(Tip, Tip)], seam_count: Size, box_count: Size) -> Spliced {
  // Each seam takes memory, so a caller can't count more of them than the wires have ends.
  proved require seam_count <= 2 * wires.size
  claim are_junctions(wires, seam_count, box_count, result.junctions)
  claim are_joined(wires.map(wire => result.junctions.redirect(wire)), result.wires)

  // No loop is hidden.
  claim every seam in 0..seam_count {
    if runs(wires, :seam(seam), :seam(seam)) {
      result.junctions.boxes[seam] is some(box)
        and result.wires.has((:on(box, "out"), :on(box, "in")))
    }
  }

  junctions = junctions_of(wires, seam_count, box_count)
  redirected = wires.map(wire => junctions.redirect(wire))
  prove every seam in 0..seam_count {
    if runs(wires, :seam(seam), :seam(seam)) {
      junctions.boxes[seam] is some(box) and runs(redirected, :on(box, "out"), :on(box, "in"))
    }
  } by {
    junction_has_loop(wires, seam_count, box_count, junctions, redirected, seam)
  }

  Spliced { wires: join(redirected, seam_count), junctions }
}

fn junctions_of(wires: [(Tip, Tip)], seam_count: Size, box_count: Size) -> Junctions {
  claim are_junctions(wires, seam_count, box_count, result)

  rings = rings_of(wires, seam_count)
  var numbers = Set<u32>(), boxes = List<Size?>()
  for seam, ring in rings {
    invariant boxes.size == seam and every earlier, box in boxes {
      if rings[earlier] is some(label) {
        numbers.position(label) is some(number) and box == box_count + number
      } else {
        box is none
      }
    }

    if ring is some(label) {
      numbers.put(label)
      boxes.push(box_count + (numbers.position(label) else panic("it was just added")))
    } else {
      boxes.push(none)
    }
  }

  Junctions { boxes, count: numbers.size }
}

// For each seam that's on a loop of seams, a number that it shares with the rest of that loop.
fn rings_of(wires: [(Tip, Tip)], seam_count: Size) -> List<u32?> {
  claim result.size == seam_count and joins_seams_below(wires, seam_count)
  claim every seam, ring in result {
    every other, other_ring in result {
      (ring is not none and ring == other_ring) == are_on_one_ring(wires, seam, other)
    }
  }

  edges = wires.filter_map(wire => if wire is (:seam(from), :seam(to)) {
    (Int(from), Int(to))
  } else {
    none
  })

  seams = Graph.from_edges(seam_count, edges) else panic("the seams fit in a graph")

  prove is_seam_graph(wires, seams)

  components = components_of(seams, reverse_of(seams))
  labels = components.labels
  rings = List.filled_by(seam_count, seam => ring_of(seams, labels, seam))
  prove every seam, ring in rings {
    every other, other_ring in rings {
      (ring is not none and ring == other_ring) == are_on_one_ring(wires, seam, other)
    }
  } by {
    same_ring_is_mutual(wires, seams, components, seam, other)
  }

  rings
}

fn ring_of(seams: Graph, labels: [u32], seam: Size) -> u32? {
  claim result == if has_edge_within(seams, labels, seam) { labels.get(seam) } else { none }

  if seams.successors(seam).any(next => labels[next] == labels[seam]) { labels[seam] } else { none }
}

// Moves a wire's ends from seams to their junctions.
pub fn Junctions.redirect(self, wire: (Tip, Tip)) -> (Tip, Tip) {
  (@tip_for(wire.0, "out"), @tip_for(wire.1, "in"))
}

fn Junctions.tip_for(self, tip: Tip, port: Str) -> Tip {
  if tip is :seam(seam) and @boxes.get(seam) is some(some(box)) { :on(box, port) } else { tip }
}

fn join(wires: [(Tip, Tip)], seam_count: Size) -> List<(Tip, Tip)> {
  claim are_joined(wires, result)

  onward = onward_from_seams(wires, seam_count)
  var joined = Set<(Tip, Tip)>()
  for done, (start, next) in wires {
    invariant every (from, to) in joined {
      from is not :seam(_) and to is not :seam(_) and runs(wires, from, to)
    }

    invariant every at in 0..done {
      every end: Tip {
        if wires[at].0 is not :seam(_)
            and end is not :seam(_)
            and goes_on(wires, wires[at].1, end) {
          joined.has((wires[at].0, end))
        }
      }
    }

    if start is :seam(_) { continue }

    ends = tips_after(proof_only(wires), onward, next)
    prove every end in ends { runs(wires, start, end) } by {
      runs_from_wire(wires, start, next, end)
    }

    add_wires(edit joined, start, ends)
  }

  prove every from: Tip {
    every to: Tip {
      if from is not :seam(_) and to is not :seam(_) and runs(wires, from, to) {
        joined.has((from, to))
      }
    }
  } by {
    run_has_first_wire(wires, from, to)
  }

  joined.into_list()
}

fn add_wires(edit joined: Set<(Tip, Tip)>, start: Tip, ends: Set<Tip>) {
  claim every wire: (Tip, Tip) {
    joined.has(wire)
      == ((old joined).has(wire)
        or (wire.0 == start and wire.1 is not :seam(_) and ends.has(wire.1)))
  }

  for end in ends {
    invariant every wire: (Tip, Tip) {
      joined.has(wire)
        == ((old joined).has(wire)
          or (wire.0 == start
            and wire.1 is not :seam(_)
            and ends.has(wire.1)
            and not _rest.has(wire.1)))
    }

    if end is not :seam(_) { joined.put((start, end)) }
  }
}

// For each seam, the ends of the wires that start at it.
fn onward_from_seams(wires: [(Tip, Tip)], seam_count: Size) -> List<List<Tip>> {
  claim are_onward(wires, result)

  var onward = List.filled(seam_count, List<Tip>())
  for (start, end) in wires {
    if end is :seam(seam) and seam >= seam_count { panic("every seam is counted") }
    if start is :seam(seam) { onward[seam].push(end) }
  }

  onward
}

// A tip, and if it's a seam, all that wires run to from there.
fn tips_after(wires: ProofOnly<List<(Tip, Tip)>>, onward: [List<Tip>], first: Tip) -> Set<Tip> {
  proved require are_onward(wires, onward)
  claim every tip: Tip { result.has(tip) == goes_on(wires, first, tip) }

  found = graph.reachable([copy first], tip => next_tips(onward, tip))
  prove every at in 0..found.size { goes_on(wires, first, found.key_at(at)) } by {
    found_goes_on(wires, onward, first, found.keys(), at)
  }

  prove every seam: Size {
    every tip: Tip {
      if found.has(:seam(seam)) and wires.has((:seam(seam), tip)) { found.has(tip) }
    }
  }

  prove every tip: Tip {
    if first is :seam(_) and runs(wires, first, tip) { found.has(tip) }
  } by {
    run_spreads(wires, first, tip, other => found.has(other))
  }

  found
}

fn next_tips(onward: [List<Tip>], tip: Tip) -> List<Tip> {
  if tip is :seam(seam) and onward.get(seam) is some(ends) { copy ends } else { [] }
}

// The claims above are written in these terms.

// Whether one or more wires run from one tip to another, and only meet at seams.
pub spec fn runs(wires: [(Tip, Tip)], from: Tip, to: Tip) -> Bool {
  opaque
  any seams: Seams { runs_by(wires, from, to, seams) }
}

// The seams on a run, from the last back to the first.
spec type Seams = direct | via(Size, Seams)

spec fn runs_by(wires: [(Tip, Tip)], from: Tip, to: Tip, seams: Seams) -> Bool {
  match seams {
    :direct => wires.has((from, to))
    :via(last, before) => runs_by(wires, from, :seam(last), before) and wires.has((:seam(last), to))
  }
}

// There's a wire for each run between two tips that remain, and no other.
pub spec fn are_joined(wires: [(Tip, Tip)], joined: [(Tip, Tip)]) -> Bool {
  every from: Tip {
    every to: Tip {
      joined.has((from, to))
        == (from is not :seam(_) and to is not :seam(_) and runs(wires, from, to))
    }
  }
}

// Two seams become the same box exactly if each runs to the other, and every new box is one of
// those.
pub spec fn are_junctions(
  wires: [(Tip, Tip)],
  seam_count: Int,
  box_count: Int,
  junctions: Junctions,
) -> Bool {
  junctions.boxes.size == seam_count
    and joins_seams_below(wires, seam_count)
    and (every seam, box in junctions.boxes {
      every other, other_box in junctions.boxes {
        (box is not none and box == other_box) == are_on_one_ring(wires, seam, other)
      }
    })
    and (every box in junctions.boxes {
      if box is some(number) { 0 <= number - box_count < junctions.count }
    })
    and every number in 0..junctions.count {
      any box in junctions.boxes { box == box_count + number }
    }
}

spec fn joins_seams_below(wires: [(Tip, Tip)], count: Int) -> Bool {
  every wire in wires {
    if wire is (:seam(from), :seam(to)) { from < count and to < count }
  }
}

spec fn are_on_one_ring(wires: [(Tip, Tip)], seam: Size, other: Size) -> Bool {
  runs(wires, :seam(seam), :seam(other)) and runs(wires, :seam(other), :seam(seam))
}

spec fn goes_on(wires: [(Tip, Tip)], from: Tip, to: Tip) -> Bool {
  from == to or (from is :seam(_) and runs(wires, from, to))
}

spec fn are_onward(wires: [(Tip, Tip)], onward: [List<Tip>]) -> Bool {
  every seam: Size {
    every end: Tip {
      wires.has((:seam(seam), end)) == (onward.get(seam) is some(ends) and ends.has(end))
    }
  }
}

spec fn is_seam_graph(wires: [(Tip, Tip)], seams: Graph) -> Bool {
  every from: Size {
    every to: Size {
      has_edge(seams, from, to) == wires.has((:seam(from), :seam(to)))
    }
  }
}

spec fn has_edge_within(seams: Graph, labels: [u32], seam: Int) -> Bool {
  any next: Int {
    has_edge(seams, seam, next) and labels.get(next) == labels.get(seam)
  }
}
