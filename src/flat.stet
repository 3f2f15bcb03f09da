// The fully flattened graph, which every answer is claimed to match. It has a node for each port of
// each instance at any depth. It's defined by the definitions alone, and uses no summary.
import ./definitions { Port }
import ./layouts { Layout }
import ./places { Place, connections, instances }

// Whether a wire or a primitive's link joins two places, in `root` or at any depth inside it.
pub spec fn is_flat_edge(layouts: Map<Text, Layout>, root: Text, from: Place, to: Place) -> Bool {
  definition = layouts.get(root)?.definition else return false
  if connections(definition).has((from, to)) { return true }

  from is :inside(name, inner_from)
    and to is :inside(other, inner_to)
    and name == other
    and any instance in instances(definition) {
      instance.name == name and is_flat_edge(layouts, instance.definition, inner_from, inner_to)
    }
}

// Whether one or more of those edges lead from one place to the other.
pub spec fn flat_reaches(layouts: Map<Text, Layout>, root: Text, from: Place, to: Place) -> Bool {
  opaque
  any way: Way { follows(layouts, root, from, to, way) }
}

// The places between two others, from the last back to the first.
spec type Way = direct | via(Place, Way)

spec fn follows(layouts: Map<Text, Layout>, root: Text, from: Place, to: Place, way: Way) -> Bool {
  match way {
    :direct => is_flat_edge(layouts, root, from, to)
    :via(last, before) =>
      follows(layouts, root, from, last, before) and is_flat_edge(layouts, root, last, to)
  }
}

// The definition of the box that a path leads to.
pub spec fn box_at(layouts: Map<Text, Layout>, root: Text, path: [Text]) -> Text? {
  last = path.last() else return if layouts.has(root) { root } else { none }
  outer = try box_at(layouts, root, path[..path.size - 1])
  (try layouts.get(outer)).placements.get(last)?.definition
}

pub spec fn has_port(layouts: Map<Text, Layout>, root: Text, port: Port) -> Bool {
  box_at(layouts, root, port.path) is some(name)
    and layouts.get(name) is some(layout)
    and if port.side == :input {
      layout.definition.inputs.has(port.name)
    } else {
      layout.definition.outputs.has(port.name)
    }
}

// ## Lemmas

pub proof fn no_box_beyond(layouts: Map<Text, Layout>, root: Text, path: [Text], size: Int) {
  require 0 <= size <= path.size
  claim if box_at(layouts, root, path[..size]) is none { box_at(layouts, root, path) is none }

  if size < path.size { no_box_beyond(layouts, root, path[..path.size - 1], size) }
}

pub proof fn flat_reaches_on(
  layouts: Map<Text, Layout>,
  root: Text,
  from: Place,
  last: Place,
  to: Place,
) {
  require from == last or flat_reaches(layouts, root, from, last),
    is_flat_edge(layouts, root, last, to)
  claim flat_reaches(layouts, root, from, to)

  if from == last {
    prove follows(layouts, root, from, to, :direct)
  } else {
    prove every way: Way {
      if follows(layouts, root, from, last, way) { flat_reaches(layouts, root, from, to) }
    } by {
      prove follows(layouts, root, from, to, :via(last, way))
    }
  }
}

// Whether each edge from `from`, or from a place that `holds`, ends at a place that `holds`.
pub spec fn is_passed_on(
  layouts: Map<Text, Layout>,
  root: Text,
  from: Place,
  holds: fn(Place) -> Bool,
) -> Bool {
  every place: Place {
    every next: Place {
      if (place == from or holds(place)) and is_flat_edge(layouts, root, place, next) {
        holds(next)
      }
    }
  }
}

pub proof fn flat_spreads(
  layouts: Map<Text, Layout>,
  root: Text,
  from: Place,
  to: Place,
  holds: fn(Place) -> Bool,
) {
  require flat_reaches(layouts, root, from, to), is_passed_on(layouts, root, from, holds)
  claim holds(to)

  prove every way: Way {
    if follows(layouts, root, from, to, way) { holds(to) }
  } by {
    spreads_along(layouts, root, from, to, holds, way)
  }
}

proof fn spreads_along(
  layouts: Map<Text, Layout>,
  root: Text,
  from: Place,
  to: Place,
  holds: fn(Place) -> Bool,
  way: Way,
) {
  require follows(layouts, root, from, to, way), is_passed_on(layouts, root, from, holds)
  claim holds(to)

  if way is :via(last, before) { spreads_along(layouts, root, from, last, holds, before) }
}

pub proof fn flat_reaches_through(
  layouts: Map<Text, Layout>,
  root: Text,
  from: Place,
  middle: Place,
  to: Place,
) {
  require from == middle or flat_reaches(layouts, root, from, middle),
    flat_reaches(layouts, root, middle, to)
  claim flat_reaches(layouts, root, from, to)

  prove every place: Place {
    every next: Place {
      if (place == middle or flat_reaches(layouts, root, from, place))
          and is_flat_edge(layouts, root, place, next) {
        flat_reaches(layouts, root, from, next)
      }
    }
  } by {
    flat_reaches_on(layouts, root, from, place, next)
  }

  flat_spreads(layouts, root, middle, to, place => flat_reaches(layouts, root, from, place))
}

// An edge is one of the root's own, or is inside one of its placements.
pub proof fn edge_by_placements(layouts: Map<Text, Layout>, root: Text, from: Place, to: Place) {
  require layouts.has(root)
  claim is_flat_edge(layouts, root, from, to)
    == (connections(layouts[root].definition).has((from, to))
      or (from is :inside(name, inner_from)
        and to is :inside(other, inner_to)
        and name == other
        and layouts[root].placements.get(name) is some(placement)
        and is_flat_edge(layouts, placement.definition, inner_from, inner_to)))
}

// A path through a definition is also one through each instance of it.
pub proof fn flat_reaches_inside(
  layouts: Map<Text, Layout>,
  root: Text,
  instance: Text,
  used: Text,
  from: Place,
  to: Place,
) {
  require layouts.get(root) is some(layout) and layout.placements.get(instance)?.definition == used
  require flat_reaches(layouts, used, from, to)
  claim flat_reaches(layouts, root, :inside(instance, from), :inside(instance, to))

  start = Place.inside(instance, from)
  prove every place: Place {
    every next: Place {
      if (place == from or flat_reaches(layouts, root, start, :inside(instance, place)))
          and is_flat_edge(layouts, used, place, next) {
        flat_reaches(layouts, root, start, :inside(instance, next))
      }
    }
  } by {
    flat_reaches_on(layouts, root, start, :inside(instance, place), :inside(instance, next))
  }

  flat_spreads(
    layouts,
    used,
    from,
    to,
    place => flat_reaches(layouts, root, start, :inside(instance, place)),
  )
}

// No edge ends at one of the root's inputs, or starts at one of its outputs.
pub proof fn edges_go_inward(layouts: Map<Text, Layout>, root: Text, from: Place, to: Place) {
  require is_flat_edge(layouts, root, from, to)
  claim from is not :own(:output, _) and to is not :own(:input, _)
}
