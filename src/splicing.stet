// Joins up the wires that met at the ports of instances that have been flattened away.
part proofs/runs

import graph { Graph }
import ./components { are_components, components_of, paths_never_climb, reverse_of }
import ./paths { has_edge, leads_on, leads_to, spreads }

// An end of a wire while a patch is being flattened. The boxes that remain go by number, as do the
// seams, which are the ports that are going away.
pub type Tip = own(Text) | on(Size, Text) | seam(Size)

pub data Spliced { wires: List<(Tip, Tip)>, junctions: Junctions }

// The box that each seam becomes, if it's on a loop of seams, and how many such boxes there are.
pub data Junctions { boxes: List<Size?>, count: Size }

// Returns a wire for each way from one remaining port to another through seams alone.
//
// Seams that form a loop among themselves would vanish, and hide that loop. So each such group
// becomes a junction, which is a new box. Those are numbered from `box_count`.
pub fn splice(wires: [(Tip, Tip)], seam_count: Size, box_count: Size) -> Spliced {
  // Each seam takes memory, so a caller can't count more of them than the wires have ends.
  proved require seam_count <= 2 * wires.size
  claim are_junctions(wires, seam_count, box_count, result.junctions)
  claim are_joined(wires.map(wire => result.junctions.redirect(wire)), result.wires)

  // No loop is hidden.
  claim every seam in 0..seam_count {
    if runs(wires, :seam(seam), :seam(seam)) {
      result.junctions.boxes[seam] is some(box)
        and result.wires.has((:on(box, "out"), :on(box, "in")))
    }
  }

  junctions = junctions_of(wires, seam_count, box_count)
  redirected = wires.map(wire => junctions.redirect(wire))
  prove every seam in 0..seam_count {
    if runs(wires, :seam(seam), :seam(seam)) {
      junctions.boxes[seam] is some(box) and runs(redirected, :on(box, "out"), :on(box, "in"))
    }
  } by {
    junction_has_loop(wires, seam_count, box_count, junctions, redirected, seam)
  }

  Spliced { wires: join(redirected, seam_count), junctions }
}

fn junctions_of(wires: [(Tip, Tip)], seam_count: Size, box_count: Size) -> Junctions {
  claim are_junctions(wires, seam_count, box_count, result)

  rings = rings_of(wires, seam_count)
  var numbers = Set<u32>(), boxes = List<Size?>()
  for seam, ring in rings {
    invariant boxes.size == seam and every earlier, box in boxes {
      if rings[earlier] is some(label) {
        numbers.position(label) is some(number) and box == box_count + number
      } else {
        box is none
      }
    }

    if ring is some(label) {
      numbers.put(label)
      boxes.push(box_count + (numbers.position(label) else panic("it was just added")))
    } else {
      boxes.push(none)
    }
  }

  Junctions { boxes, count: numbers.size }
}

// For each seam that's on a loop of seams, a number that it shares with the rest of that loop.
fn rings_of(wires: [(Tip, Tip)], seam_count: Size) -> List<u32?> {
  claim result.size == seam_count and joins_seams_below(wires, seam_count)
  claim every seam, ring in result {
    every other, other_ring in result {
      (ring is not none and ring == other_ring) == are_on_one_ring(wires, seam, other)
    }
  }

  seams = seam_graph(wires, seam_count)
  components = components_of(seams, reverse_of(seams))
  labels = components.labels
  rings = List.filled_by(seam_count, seam => ring_of(seams, labels, seam))
  prove every seam, ring in rings {
    every other, other_ring in rings {
      (ring is not none and ring == other_ring) == are_on_one_ring(wires, seam, other)
    }
  } by {
    same_ring_is_mutual(wires, seams, components, seam, other)
  }

  rings
}

fn seam_graph(wires: [(Tip, Tip)], seam_count: Size) -> Graph {
  claim result.node_count == seam_count and joins_seams_below(wires, seam_count)
  claim is_seam_graph(wires, result)

  edges = wires.filter_map(wire => if wire is (:seam(from), :seam(to)) {
    (Int(from), Int(to))
  } else {
    none
  })

  Graph.from_edges(seam_count, edges) else panic("the seams fit in a graph")
}

fn ring_of(seams: Graph, labels: [u32], seam: Size) -> u32? {
  claim result == if has_edge_within(seams, labels, seam) { labels.get(seam) } else { none }

  if seams.successors(seam).any(next => labels[next] == labels[seam]) { labels[seam] } else { none }
}

// Moves a wire's ends from seams to their junctions.
pub fn Junctions.redirect(self, wire: (Tip, Tip)) -> (Tip, Tip) {
  (@tip_for(wire.0, "out"), @tip_for(wire.1, "in"))
}

fn Junctions.tip_for(self, tip: Tip, port: Str) -> Tip {
  if tip is :seam(seam) and @boxes.get(seam) is some(some(box)) { :on(box, port) } else { tip }
}

// Searches once from each port that remains. No seam may be on a loop of seams.
fn join(wires: [(Tip, Tip)], seam_count: Size) -> List<(Tip, Tip)> {
  claim are_joined(wires, result)

  shortcuts = shortcuts_from_seams(wires, seam_count)
  sources = onward_from_ports(wires)
  var joined = List<(Tip, Tip)>()
  for start, nexts in sources {
    invariant every from: Tip {
      every to: Tip {
        joined.has((from, to))
          == (sources.has(from)
            and not _rest.has(from)
            and to is not :seam(_)
            and runs(wires, from, to))
      }
    }

    ends = ports_after(proof_only(wires), shortcuts, proof_only(start), nexts)
    joined.append(ends.map(end => (copy start, copy end)))
  }

  prove every from: Tip {
    every to: Tip {
      if from is not :seam(_) and runs(wires, from, to) { sources.has(from) }
    }
  } by {
    run_has_first_wire(wires, from, to)
  }

  joined
}

// For each port that remains, the ends of the wires that start at it, if there are any.
fn onward_from_ports(wires: [(Tip, Tip)]) -> Map<Tip, List<Tip>> {
  claim every start, ends in result {
    start is not :seam(_) and every end in ends { wires.has((start, end)) }
  }

  claim every (start, end) in wires {
    start is :seam(_) or (result.get(start) is some(ends) and ends.has(end))
  }

  var onward = Map<Tip, List<Tip>>()
  for (start, end) in wires {
    if start is not :seam(_) { onward.get_or_insert(start, []).push(end) }
  }

  onward
}

// For each seam, the ends of the wires that start at it.
fn onward_from_seams(wires: [(Tip, Tip)], seam_count: Size) -> List<List<Tip>> {
  claim result.size == seam_count and are_onward(wires, result)

  var onward = List.filled(seam_count, List<Tip>())
  for (start, end) in wires {
    if start is :seam(seam) { onward[seam].push(end) }
  }

  onward
}

// For each seam, the tips that a search goes on to, or none until those have been worked out.
type Shortcuts = List<List<Tip>?>

// A seam is skipped if it goes on to at most this many tips. Each seam before it then has a copy of
// them, so without a limit, a bus that many boxes listen to would take quadratic memory.
const max_shortcut_size = 16

// Many sources may feed one long run of seams, and these spare each from following all of it.
fn shortcuts_from_seams(wires: [(Tip, Tip)], seam_count: Size) -> Shortcuts {
  claim are_shortcuts(wires, result) and are_complete(wires, result)

  onward = onward_from_seams(wires, seam_count)
  last_first = seam_graph(wires, seam_count).reverse_toposort() catch _ {
    panic("each loop of seams has become a junction")
  }

  var shortcuts: Shortcuts = List.filled(seam_count, none)
  for done, seam in last_first {
    // A shortcut never changes once it's made, so those that were built from it stay right.
    invariant shortcuts.size == seam_count and are_shortcuts(wires, shortcuts)
    invariant every at in 0..done { shortcuts[last_first[at]] is not none }

    if shortcuts[seam] is not none { panic("each seam is listed once") }
    tips = skip_ahead(shortcuts, onward[seam])
    spec before = shortcuts
    shortcuts[seam] = tips
    proof adds_shortcut(wires, before, shortcuts, Int(seam), onward[seam])
  }

  prove every seam in 0..seam_count { last_first.has(u32(seam)) and shortcuts[seam] is not none }
  shortcuts
}

// These tips, each once, with its shortcut in place of any seam that can be skipped.
fn skip_ahead(shortcuts: Shortcuts, tips: [Tip]) -> List<Tip> {
  claim skips_ahead(shortcuts, tips, result)

  var ahead = Set<Tip>()
  for done, tip in tips {
    invariant skips_ahead(shortcuts, tips[..done], ahead.keys())

    if tip is :seam(seam) and shortcut_of(shortcuts, seam).size <= max_shortcut_size {
      ahead.extend(shortcut_of(shortcuts, seam))
    } else {
      ahead.put(tip)
    }
  }

  ahead.into_list()
}

fn shortcut_of(shortcuts: Shortcuts, seam: Size) -> [Tip] {
  shortcuts[seam] else panic("a seam is worked out before those that lead to it")
}

// The ports that wires run to from `start`, whose own wires end at `nexts`.
fn ports_after(
  wires: ProofOnly<List<(Tip, Tip)>>,
  shortcuts: Shortcuts,
  start: ProofOnly<Tip>,
  nexts: [Tip],
) -> List<Tip> {
  proved require are_shortcuts(wires, shortcuts) and are_complete(wires, shortcuts)
  proved require every tip: Tip { nexts.has(tip) == wires.has((start, tip)) }
  claim every tip: Tip {
    result.has(tip) == (tip is not :seam(_) and runs(wires, start, tip))
  }

  found = graph.reachable(nexts, tip => next_tips(shortcuts, tip)).into_list()
  prove every at in 0..found.size { runs(wires, start, found[at]) } by {
    found_is_run(wires, shortcuts, start, found, at)
  }

  prove every tip: Tip {
    if tip is not :seam(_) and runs(wires, start, tip) { found.has(tip) }
  } by {
    run_is_found(wires, shortcuts, start, found, tip)
  }

  found.filter(tip => tip is not :seam(_))
}

fn next_tips(shortcuts: Shortcuts, tip: Tip) -> List<Tip> {
  if tip is :seam(seam) and shortcuts.get(seam) is some(some(tips)) { copy tips } else { [] }
}

// The claims above are written in these terms.

// Whether one or more wires run from one tip to another, and only meet at seams.
pub spec fn runs(wires: [(Tip, Tip)], from: Tip, to: Tip) -> Bool {
  opaque
  any seams: Seams { runs_by(wires, from, to, seams) }
}

// The seams on a run, from the last back to the first.
spec type Seams = direct | via(Size, Seams)

spec fn runs_by(wires: [(Tip, Tip)], from: Tip, to: Tip, seams: Seams) -> Bool {
  match seams {
    :direct => wires.has((from, to))
    :via(last, before) => runs_by(wires, from, :seam(last), before) and wires.has((:seam(last), to))
  }
}

// There's a wire for each run between two tips that remain, and no other.
pub spec fn are_joined(wires: [(Tip, Tip)], joined: [(Tip, Tip)]) -> Bool {
  every from: Tip {
    every to: Tip {
      joined.has((from, to))
        == (from is not :seam(_) and to is not :seam(_) and runs(wires, from, to))
    }
  }
}

// Two seams become the same box exactly if each runs to the other, and every new box is one of
// those.
pub spec fn are_junctions(
  wires: [(Tip, Tip)],
  seam_count: Int,
  box_count: Int,
  junctions: Junctions,
) -> Bool {
  junctions.boxes.size == seam_count
    and joins_seams_below(wires, seam_count)
    and (every seam, box in junctions.boxes {
      every other, other_box in junctions.boxes {
        (box is not none and box == other_box) == are_on_one_ring(wires, seam, other)
      }
    })
    and (every box in junctions.boxes {
      if box is some(number) { 0 <= number - box_count < junctions.count }
    })
    and every number in 0..junctions.count {
      any box in junctions.boxes { box == box_count + number }
    }
}

spec fn joins_seams_below(wires: [(Tip, Tip)], count: Int) -> Bool {
  every wire in wires {
    if wire is (:seam(from), :seam(to)) { from < count and to < count }
  }
}

spec fn are_on_one_ring(wires: [(Tip, Tip)], seam: Size, other: Size) -> Bool {
  runs(wires, :seam(seam), :seam(other)) and runs(wires, :seam(other), :seam(seam))
}

spec fn goes_on(wires: [(Tip, Tip)], from: Tip, to: Tip) -> Bool {
  from == to or (from is :seam(_) and runs(wires, from, to))
}

spec fn are_onward(wires: [(Tip, Tip)], onward: [List<Tip>]) -> Bool {
  every seam: Size {
    every end: Tip {
      wires.has((:seam(seam), end)) == (onward.get(seam) is some(ends) and ends.has(end))
    }
  }
}

// A seam runs to each tip of its shortcut, and the shortcut covers each of its wires.
spec fn are_shortcuts(wires: [(Tip, Tip)], shortcuts: Shortcuts) -> Bool {
  (every seam: Size {
    every tip: Tip {
      if has_shortcut(shortcuts, :seam(seam), tip) { runs(wires, :seam(seam), tip) }
    }
  })
    and every (start, end) in wires {
      if start is :seam(seam) and shortcuts.get(seam) is some(some(tips)) {
        covers(shortcuts, tips, end)
      }
    }
}

spec fn are_complete(wires: [(Tip, Tip)], shortcuts: Shortcuts) -> Bool {
  every (start, _) in wires {
    if start is :seam(seam) { shortcuts.get(seam) is some(some(_)) }
  }
}

spec fn has_shortcut(shortcuts: Shortcuts, from: Tip, to: Tip) -> Bool {
  from is :seam(seam) and shortcuts.get(seam) is some(some(tips)) and tips.has(to)
}

// The list has the tip, or all of its shortcut.
spec fn covers(shortcuts: Shortcuts, tips: [Tip], tip: Tip) -> Bool {
  tips.has(tip)
    or (tip is :seam(seam)
      and shortcuts.get(seam) is some(some(ahead))
      and every next in ahead { tips.has(next) })
}

spec fn skips_ahead(shortcuts: Shortcuts, tips: [Tip], ahead: [Tip]) -> Bool {
  (every tip in tips { covers(shortcuts, ahead, tip) }) and every next in ahead {
    any tip in tips { tip == next or has_shortcut(shortcuts, tip, next) }
  }
}

spec fn is_seam_graph(wires: [(Tip, Tip)], seams: Graph) -> Bool {
  every from: Size {
    every to: Size {
      has_edge(seams, from, to) == wires.has((:seam(from), :seam(to)))
    }
  }
}

spec fn has_edge_within(seams: Graph, labels: [u32], seam: Int) -> Bool {
  any next: Int {
    has_edge(seams, seam, next) and labels.get(next) == labels.get(seam)
  }
}
