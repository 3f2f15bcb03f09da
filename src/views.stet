// A definition with a few of its instances opened, as on a screen where someone has drilled down.
//
// A question only opens the instances around the ports that it names. A signal that enters any
// other instance has to leave by one of its outputs to matter, and the summary already says which.
part proofs/opened

import ./definitions { Port }
import ./flat {
  box_at, edge_by_placements, edges_go_inward, flat_reaches, flat_reaches_inside, flat_spreads,
  has_port, is_flat_edge, no_box_beyond,
}
import ./layouts { Layout }
import ./libraries { is_sound }
import ./paths { has_edge }
import ./places {
  Place, connections, is_on_show, one_path_to_a_port, place_of_port, under, under_last,
}
import ./problems { Problem }
import ./proofs/levels {
  connection_is_edge, edge_is_real, is_explained, node_of_its_place, place_in_instance,
  place_of_node, port_of_instance, stays_explained, way_across,
}

// The root definition, or an opened instance.
type Level {
  layout: read Layout,
  origin: Origin?,
  opened: List<Size> = [],
  path: ProofOnly<List<Text>>,
}

// Where an opened instance is in the level around it.
type Origin { level: Size, instance: Text, first_node: Size }

// A node in one of the levels. An opened instance's own ports always go by their spots in the level
// around it, so no port has two spots.
pub data Spot { level: Size, node: Size }

// Whether steps go with the signal or against it.
pub type Direction = downstream | upstream

pub type View {
  pub readonly layouts: read Map<Text, Layout>,
  pub readonly direction: Direction,
  levels: List<Level>,
}
  claim is_sound(@layouts) and @levels.size > 0
  claim every at in 0..@levels.size { is_level(@layouts, @levels, at) }
  claim is_tree(@levels)

pub fn View.new(layouts: Map<Text, Layout>, root: Str, direction: Direction) -> View fails Problem {
  from layouts
  proved require is_sound(layouts)
  claim succeeds == layouts.has(root)
  claim if succeeds {
    identical(result.layouts, layouts) and result.root() == root and result.direction == direction
  }

  layout = layouts.get(root) else fail :unknown_definition(root)
  View { layouts, direction, levels: [Level { layout, origin: none, path: proof_only([]) }] }
}

// Opens each instance on a path, and returns the innermost level.
pub fn View.open(edit self, path: [Text]) -> Size fails Problem {
  claim @extends(old self)
  claim succeeds == (box_at(@layouts, @root(), path) is not none)
  claim if succeeds { @is_level_at(result, path) }

  var level: Size = 0
  for done, instance in path {
    invariant @extends(old self) and @is_level_at(level, path[..done])

    proof no_box_beyond(@layouts, @root(), path, done + 1)
    level = @open_instance(level, instance)
  }

  level
}

fn View.open_instance(edit self, level: Size, instance: Str) -> Size fails Problem {
  require level < @levels.size
  spec path = (old @levels)[level].path + [instance]

  claim @extends(old self)
  claim succeeds == (box_at(@layouts, @root(), path) is not none)
  claim if succeeds { @is_level_at(result, path) }

  prove path[..path.size - 1] == @levels[level].path
  for inner in @levels[level].opened {
    if @levels[inner].origin is some(origin) and origin.instance == instance { return inner }
  }

  placement = @levels[level].layout.placement(instance)
  layout = @layouts.get(placement.definition) else panic("a library defines every name it uses")
  inner = @levels.size
  origin = Origin { level, instance, first_node: placement.first_node }
  @levels.push(Level { layout, origin, path: proof_only(path) })
  @levels[level].opened.push(inner)
  inner
}

// Finds a port, and opens the patches that it's inside.
pub fn View.locate(edit self, port: Port) -> Spot fails Problem {
  claim @extends(old self)
  claim succeeds == has_port(@layouts, @root(), port)
  claim if succeeds {
    @is_spot(result) and @place_at(result) == place_of_port(port)
  }

  spec own = Place.own(port.side, port.name)
  instance = port.path.last() else {
    // The port exists exactly if it has a node.
    proof port_has_node(@layouts, @root(), port, @root())
    node = @levels[0].layout.own_node(port.side, port.name)
    proof place_of_node(@levels[0].layout, own, node)
    return Spot { level: 0, node }
  }

  outer_path = port.path[..port.path.size - 1]
  level = @open(outer_path)
  layout = @levels[level].layout
  placement = layout.placement(instance)

  // The port exists exactly if it has a node in the instance's definition, and so in this one.
  proof {
    port_has_node(@layouts, @root(), port, placement.definition)
    port_of_instance(@layouts, layout.definition.name, instance, own)
  }

  node = placement.node(port.side, port.name)
  proof {
    place_of_node(layout, :inside(instance, own), node)
    prove port.path == outer_path + [instance]
    under_last(outer_path, instance, own)
  }

  Spot { level, node }
}

pub fn View.port_at(self, spot: Spot) -> Port {
  claim if @is_spot(spot) { place_of_port(result) == @place_at(spot) }

  var port = @levels[spot.level].layout.port_at(spot.node), level = spot.level
  spec local = port
  prove local.path.size > 1 or local.path.reversed() == local.path
  while @levels[level].origin is some(origin) {
    decreases level
    invariant level < @levels.size and port.side == local.side and port.name == local.name
    invariant @levels[level].path + port.path.reversed()
      == @levels[spot.level].path + local.path.reversed()

    prove (port.path + [origin.instance]).reversed() == [origin.instance] + port.path.reversed()
    port.path.push(origin.instance)
    level = origin.level
  }

  port.path.reverse()
  proof if local.path.size == 1 {
    prove local.path == [local.path[0]]
    under_last(@levels[spot.level].path, local.path[0], :own(port.side, port.name))
  }

  port
}

// Whether a spot is one of a level's own ports, or a port of an instance directly inside it.
pub fn View.is_shown_in(self, level: Size, spot: Spot) -> Bool {
  claim result == @shows(level, spot)

  spot.level == level or @own_node(level, spot) is not none
}

// The ports that are one step away: along a wire, or across a box between an input and an output.
pub fn View.steps_from(self, spot: Spot) -> List<Spot> {
  claim every next: Spot { result.has(next) == @is_step(spot, next) }

  var steps = List<Spot>()
  @add_steps(edit steps, spot.level, spot.node)
  opened = @levels[spot.level].opened
  for done, inner in opened {
    invariant every next: Spot {
      steps.has(next)
        == (@is_step_in(spot.level, spot, next)
          or any at in 0..done { @is_step_in(opened[at], spot, next) })
    }

    if @own_node(inner, spot) is some(node) { @add_steps(edit steps, inner, node) }
  }

  steps
}

fn View.add_steps(self, edit steps: List<Spot>, level: Size, node: Size) {
  claim every next: Spot {
    steps.has(next) == ((old steps).has(next) or @is_step_from(level, node, next))
  }

  layout = @levels[level].layout
  nodes = match @direction {
    :downstream => layout.forward.successors(node)
    :upstream => layout.backward.successors(node)
  }

  for done, next in nodes {
    invariant every spot: Spot {
      steps.has(spot)
        == ((old steps).has(spot) or any at in 0..done { @spot_for(level, Int(nodes[at])) == spot })
    }

    steps.push(@spot_of(level, Int(next)))
  }
}

// If a spot is one of an opened instance's ports, its node inside that instance.
fn View.own_node(self, level: Size, spot: Spot) -> Size? {
  origin = try @levels[level].origin
  node = spot.node - origin.first_node
  is_own = origin.level == spot.level and 0 <= node < @levels[level].layout.interface.port_count()
  if is_own { node } else { none }
}

fn View.spot_of(self, level: Size, node: Size) -> Spot {
  claim result == @spot_for(level, node)

  if @levels[level].origin is some(origin) and node < @levels[level].layout.interface.port_count() {
    return Spot { level: origin.level, node: origin.first_node + node }
  }

  Spot { level, node }
}

// The claims above are written in these terms.

pub spec fn View.root(self) -> Text { @levels[0].layout.definition.name }

pub spec fn View.is_spot(self, spot: Spot) -> Bool {
  @levels.get(spot.level) is some(level)
    and spot.node < level.layout.forward.node_count
    and (spot.level == 0 or spot.node >= level.layout.interface.port_count())
}

pub spec fn View.place_at(self, spot: Spot) -> Place {
  level = @levels.get(spot.level) else @levels[0]
  under(level.path, level.layout.place_at(spot.node))
}

// Whether the flattened graph leads from one place to the other, in the view's direction.
pub spec fn View.connects(self, from: Place, to: Place) -> Bool {
  if @direction == :downstream {
    flat_reaches(@layouts, @root(), from, to)
  } else {
    flat_reaches(@layouts, @root(), to, from)
  }
}

pub spec fn View.is_step(self, from: Spot, to: Spot) -> Bool {
  opaque
  any level in 0..@levels.size { @is_step_in(level, from, to) }
}

spec fn View.is_step_in(self, level: Size, from: Spot, to: Spot) -> Bool {
  level < @levels.size and @node_in(level, from) is some(node) and @is_step_from(level, node, to)
}

spec fn View.is_step_from(self, level: Size, node: Size, to: Spot) -> Bool {
  any next: Size {
    @has_edge_in(level, node, next) and @spot_for(level, next) == to
  }
}

spec fn View.has_edge_in(self, level: Size, node: Size, next: Size) -> Bool {
  @levels.get(level) is some(found)
    and if @direction == :downstream {
      has_edge(found.layout.forward, node, next)
    } else {
      has_edge(found.layout.backward, node, next)
    }
}

pub spec fn View.shows(self, level: Size, spot: Spot) -> Bool { @node_in(level, spot) is not none }

spec fn View.spot_for(self, level: Size, node: Size) -> Spot {
  if @levels.get(level) is some(found)
      and found.origin is some(origin)
      and node < found.layout.interface.inputs.size + found.layout.interface.outputs.size {
    Spot { level: origin.level, node: min(origin.first_node + node, 1 << 56) }
  } else {
    Spot { level, node }
  }
}

spec fn View.node_in(self, level: Size, spot: Spot) -> Size? {
  if spot.level == level {
    spot.node
  } else if level < @levels.size {
    @own_node(level, spot)
  } else {
    none
  }
}

pub spec fn View.is_level_at(self, level: Size, path: [Text]) -> Bool {
  level < @levels.size and @levels[level].path == path
}

// It's the same view, perhaps with more instances opened.
pub spec fn View.extends(self, before: View) -> Bool {
  identical(@layouts, before.layouts)
    and @direction == before.direction
    and @levels.size >= before.levels.size
    and every at, level in before.levels {
      identical(@levels[at].layout, level.layout) and @levels[at].path == level.path
    }
}

// A level has the layout of the box that its path leads to, and knows where that box is.
spec fn is_level(layouts: Map<Text, Layout>, levels: [Level], at: Int) -> Bool {
  level = levels.get(at) else return false
  name = level.layout.definition.name
  identical(layouts.get(name), level.layout)
    and box_at(layouts, levels[0].layout.definition.name, level.path) == name
    and if level.origin is some(origin) {
      origin.level < at
        and level.path == levels[origin.level].path + [origin.instance]
        and levels[origin.level].layout.placements.get(origin.instance) is some(placement)
        and placement.definition == name
        and placement.first_node == origin.first_node
    } else {
      at == 0 and level.path.size == 0
    }
}

// Each level lists those that are opened in it, and no instance is opened twice.
spec fn is_tree(levels: [Level]) -> Bool {
  (every at, level in levels {
    every inner in level.opened {
      levels.get(inner)?.origin is some(origin) and origin.level == at
    }
  })
    and every at, level in levels {
      if level.origin is some(origin) {
        levels.get(origin.level) is some(outer)
          and outer.opened.has(at)
          and every earlier in 0..at {
            levels[earlier].origin is not some(other)
              or other.level != origin.level
              or other.instance != origin.instance
          }
      }
    }
}
