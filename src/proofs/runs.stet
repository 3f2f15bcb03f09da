// Lemmas about runs of wires through seams.
part of splicing

proof fn runs_on(wires: [(Tip, Tip)], from: Tip, last: Tip, to: Tip) {
  require from == last or (last is :seam(_) and runs(wires, from, last)), wires.has((last, to))
  claim runs(wires, from, to)

  if from == last {
    prove runs_by(wires, from, to, :direct)
  } else if last is :seam(seam) {
    prove every seams: Seams {
      if runs_by(wires, from, last, seams) { runs(wires, from, to) }
    } by {
      prove runs_by(wires, from, to, :via(seam, seams))
    }
  }
}

// Whether each wire from `from`, or from a seam that `holds`, ends at a tip that `holds`.
spec fn is_carried(wires: [(Tip, Tip)], from: Tip, holds: fn(Tip) -> Bool) -> Bool {
  every (start, end) in wires {
    if start == from or (start is :seam(_) and holds(start)) { holds(end) }
  }
}

proof fn run_spreads(wires: [(Tip, Tip)], from: Tip, to: Tip, holds: fn(Tip) -> Bool) {
  require runs(wires, from, to), is_carried(wires, from, holds)
  claim holds(to)

  prove every seams: Seams {
    if runs_by(wires, from, to, seams) { holds(to) }
  } by {
    spreads_by(wires, from, to, holds, seams)
  }
}

proof fn spreads_by(wires: [(Tip, Tip)], from: Tip, to: Tip, holds: fn(Tip) -> Bool, seams: Seams) {
  require runs_by(wires, from, to, seams), is_carried(wires, from, holds)
  claim holds(to)

  if seams is :via(last, before) { spreads_by(wires, from, :seam(last), holds, before) }
}

proof fn runs_from_wire(wires: [(Tip, Tip)], from: Tip, next: Tip, to: Tip) {
  require wires.has((from, next)), goes_on(wires, next, to)
  claim runs(wires, from, to)

  runs_on(wires, from, from, next)
  if next != to { run_spreads(wires, next, to, tip => runs(wires, from, tip)) }
}

proof fn runs_through(wires: [(Tip, Tip)], from: Tip, middle: Tip, to: Tip) {
  require runs(wires, from, middle), middle is :seam(_), runs(wires, middle, to)
  claim runs(wires, from, to)

  prove every (start, end) in wires {
    if start is :seam(_) and runs(wires, from, start) { runs(wires, from, end) }
  } by {
    runs_on(wires, from, start, end)
  }

  run_spreads(wires, middle, to, tip => runs(wires, from, tip))
}

spec fn has_first_wire(wires: [(Tip, Tip)], from: Tip, to: Tip) -> Bool {
  any (start, next) in wires { start == from and goes_on(wires, next, to) }
}

proof fn run_has_first_wire(wires: [(Tip, Tip)], from: Tip, to: Tip) {
  require runs(wires, from, to)
  claim has_first_wire(wires, from, to)

  prove every (start, end) in wires {
    every (_, next) in wires {
      if start is :seam(_) and goes_on(wires, next, start) { goes_on(wires, next, end) }
    }
  } by {
    runs_on(wires, next, start, end)
  }

  run_spreads(wires, from, to, tip => has_first_wire(wires, from, tip))
}

// ## Shortcuts

proof fn adds_shortcut(
  wires: [(Tip, Tip)],
  before: Shortcuts,
  after: Shortcuts,
  seam: Size,
  nexts: [Tip],
) {
  require are_shortcuts(wires, before), seam < before.size, before[seam] is none
  require after.size == before.size,
    every other in 0..before.size { other == seam or after[other] == before[other] }
  require every tip: Tip { nexts.has(tip) == wires.has((:seam(seam), tip)) }
  require after[seam] is some(tips) and skips_ahead(before, nexts, tips)
  claim are_shortcuts(wires, after)

  prove every next in nexts {
    every tip: Tip {
      if next == tip or has_shortcut(before, next, tip) { runs(wires, :seam(seam), tip) }
    }
  } by {
    runs_from_wire(wires, :seam(seam), next, tip)
  }
}

proof fn found_is_run(
  wires: [(Tip, Tip)],
  shortcuts: Shortcuts,
  start: Tip,
  found: [Tip],
  at: Int,
) {
  require are_shortcuts(wires, shortcuts), 0 <= at < found.size
  require every later, tip in found {
    wires.has((start, tip))
      or any earlier in 0..later { has_shortcut(shortcuts, found[earlier], tip) }
  }

  claim runs(wires, start, found[at])
  decreases at

  prove every earlier in 0..at {
    if has_shortcut(shortcuts, found[earlier], found[at]) { runs(wires, start, found[at]) }
  } by {
    found_is_run(wires, shortcuts, start, found, earlier)
    runs_through(wires, start, found[earlier], found[at])
  }

  if wires.has((start, found[at])) { runs_on(wires, start, start, found[at]) }
}

proof fn run_is_found(
  wires: [(Tip, Tip)],
  shortcuts: Shortcuts,
  start: Tip,
  found: [Tip],
  end: Tip,
) {
  require are_shortcuts(wires, shortcuts), are_complete(wires, shortcuts)
  require every (from, next) in wires {
    if from == start { found.has(next) }
  }

  require every tip in found {
    every next: Tip {
      if has_shortcut(shortcuts, tip, next) { found.has(next) }
    }
  }

  require runs(wires, start, end), end is not :seam(_)
  claim found.has(end)

  run_spreads(wires, start, end, tip => covers(shortcuts, found, tip))
}

// ## Loops of seams

// Whether an edge from a node, and any number after it, lead to a seam.
spec fn leads_onward(seams: Graph, from: Int, to: Tip) -> Bool {
  to is not :seam(seam)
    or any next: Int { has_edge(seams, from, next) and leads_to(seams, next, seam) }
}

proof fn run_is_path(wires: [(Tip, Tip)], seams: Graph, from: Size, to: Size) {
  require is_seam_graph(wires, seams)
  claim runs(wires, :seam(from), :seam(to)) == leads_onward(seams, from, :seam(to))

  if runs(wires, :seam(from), :seam(to)) {
    prove every next: Int {
      every node: Size {
        every end: Size {
          if leads_to(seams, next, node) and has_edge(seams, node, end) {
            leads_to(seams, next, end)
          }
        }
      }
    } by {
      leads_on(seams, next, node, end)
    }

    prove every end: Size {
      if has_edge(seams, from, end) { leads_to(seams, end, end) }
    }

    run_spreads(wires, :seam(from), :seam(to), tip => leads_onward(seams, from, tip))
  } else {
    prove every node: Size {
      every next: Size {
        if (node == from or runs_to(wires, from, node)) and has_edge(seams, node, next) {
          runs_to(wires, from, next)
        }
      }
    } by {
      runs_on(wires, :seam(from), :seam(node), :seam(next))
    }

    prove every next: Int {
      if has_edge(seams, from, next) and leads_to(seams, next, to) { runs_to(wires, from, to) }
    } by {
      spreads(seams, next, to, node => runs_to(wires, from, node))
    }
  }
}

spec fn runs_to(wires: [(Tip, Tip)], from: Size, node: Int) -> Bool {
  Size.of(node) is some(seam) and runs(wires, :seam(from), :seam(seam))
}

proof fn same_ring_is_mutual(
  wires: [(Tip, Tip)],
  seams: Graph,
  components: graph.Components,
  seam: Size,
  other: Size,
) {
  spec labels = components.labels

  require is_seam_graph(wires, seams),
    are_components(seams, components),
    seam < seams.node_count,
    other < seams.node_count

  claim are_on_one_ring(wires, seam, other)
    == (labels[seam] == labels[other]
      and has_edge_within(seams, labels, seam)
      and has_edge_within(seams, labels, other))

  run_is_path(wires, seams, seam, other)
  run_is_path(wires, seams, other, seam)
  if are_on_one_ring(wires, seam, other) {
    prove every next: Int {
      if has_edge(seams, seam, next) and leads_to(seams, next, other) {
        labels[other] <= labels[next] <= labels[seam]
      }
    } by {
      paths_never_climb(seams, labels, next, other)
    }
  }
}

proof fn junction_has_loop(
  wires: [(Tip, Tip)],
  seam_count: Size,
  box_count: Size,
  junctions: Junctions,
  redirected: [(Tip, Tip)],
  seam: Size,
) {
  require are_junctions(wires, seam_count, box_count, junctions),
    seam < seam_count,
    runs(wires, :seam(seam), :seam(seam))
  require redirected.size == wires.size,
    every at, wire in wires { redirected[at] == junctions.redirect(wire) }
  claim junctions.boxes[seam] is some(box) and runs(redirected, :on(box, "out"), :on(box, "in"))

  box = junctions.boxes[seam] else 0
  run_has_first_wire(wires, :seam(seam), :seam(seam))
  prove every at, (start, next) in wires {
    if start == :seam(seam) and goes_on(wires, next, start) {
      runs(redirected, :on(box, "out"), :on(box, "in"))
    }
  } by {
    runs_on(wires, start, start, next)
    prove redirected[at] == (:on(box, "out"), :on(box, "in"))
    runs_on(redirected, :on(box, "out"), :on(box, "out"), :on(box, "in"))
  }
}

// ## When no wire joins two seams

pub spec fn has_short_runs(wires: [(Tip, Tip)]) -> Bool {
  every wire in wires { wire is not (:seam(_), :seam(_)) }
}

pub spec fn is_short_run(wires: [(Tip, Tip)], from: Tip, to: Tip) -> Bool {
  wires.has((from, to)) or any (start, middle) in wires {
    start == from and middle is :seam(_) and wires.has((middle, to))
  }
}

proof fn run_is_short(wires: [(Tip, Tip)], from: Tip, to: Tip) {
  require has_short_runs(wires)
  claim runs(wires, from, to) == is_short_run(wires, from, to)

  if runs(wires, from, to) {} else if wires.has((from, to)) {} else {
    prove every (start, middle) in wires {
      if start == from and middle is :seam(_) and wires.has((middle, to)) { runs(wires, from, to) }
    } by {
      runs_on(wires, from, from, middle)
    }
  }
}

pub proof fn short_runs(wires: [(Tip, Tip)], seam_count: Size, box_count: Size, spliced: Spliced) {
  require has_short_runs(wires), are_junctions(wires, seam_count, box_count, spliced.junctions)
  require are_joined(wires.map(wire => spliced.junctions.redirect(wire)), spliced.wires)
  claim spliced.junctions.count == 0
  claim every from: Tip {
    every to: Tip {
      spliced.wires.has((from, to))
        == (from is not :seam(_) and to is not :seam(_) and is_short_run(wires, from, to))
    }
  }

  prove every seam, box in spliced.junctions.boxes { box is none } by {
    run_is_short(wires, :seam(seam), :seam(seam))
  }
}
