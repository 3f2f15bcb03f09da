// A definition with a few of its instances opened, as on a screen where someone has drilled down.
//
// A question only opens the instances around the ports that it names. A signal that enters any
// other instance has to leave by one of its outputs to matter, and the summary already says which.
import ./definitions { Port }
import ./layouts { Layout }
import ./problems { Problem }

// The root definition, or an opened instance.
type Level { layout: read Layout, origin: Origin?, opened: List<Size> = [] }

// Where an opened instance is in the level around it.
type Origin { level: Size, instance: Text, first_node: Size }

// A node in one of the levels. An opened instance's own ports always go by their spots in the level
// around it, so no port has two spots.
pub data Spot { level: Size, node: Size }

// Whether steps go with the signal or against it.
pub type Direction = downstream | upstream

pub type View { layouts: read Map<Text, Layout>, direction: Direction, levels: List<Level> }

pub fn View.new(layouts: Map<Text, Layout>, root: Str, direction: Direction) -> View fails Problem {
  from layouts

  layout = layouts.get(root) else fail :unknown_definition(root)
  View { layouts, direction, levels: [Level { layout, origin: none }] }
}

// Opens each instance on a path, and returns the innermost level.
pub fn View.open(edit self, path: [Text]) -> Size fails Problem {
  var level: Size = 0
  for instance in path { level = @open_instance(level, instance) }
  level
}

fn View.open_instance(edit self, level: Size, instance: Str) -> Size fails Problem {
  for inner in @levels[level].opened {
    if @levels[inner].origin is some(origin) and origin.instance == instance { return inner }
  }

  placement = @levels[level].layout.placement(instance)
  layout = @layouts.get(placement.definition) else panic("a library defines every name it uses")
  inner = @levels.size
  origin = Origin { level, instance, first_node: placement.first_node }
  @levels.push(Level { layout, origin })
  @levels[level].opened.push(inner)
  inner
}

// Finds a port, and opens the patches that it's inside.
pub fn View.locate(edit self, port: Port) -> Spot fails Problem {
  instance = port.path.last()
    else return Spot { level: 0, node: @levels[0].layout.own_node(port.side, port.name) }

  level = @open(port.path[..port.path.size - 1])
  Spot { level, node: @levels[level].layout.placement(instance).node(port.side, port.name) }
}

pub fn View.port_at(self, spot: Spot) -> Port {
  var port = @levels[spot.level].layout.port_at(spot.node), level = spot.level
  while @levels[level].origin is some(origin) {
    decreases level

    port.path.push(origin.instance)
    level = origin.level
  }

  port.path.reverse()
  port
}

// Whether a spot is one of a level's own ports, or a port of an instance directly inside it.
pub fn View.is_shown_in(self, level: Size, spot: Spot) -> Bool {
  spot.level == level or @own_node(level, spot) is not none
}

// The ports that are one step away: along a wire, or across a box between an input and an output.
pub fn View.steps_from(self, spot: Spot) -> List<Spot> {
  var steps = List<Spot>()
  @add_steps(edit steps, spot.level, spot.node)
  for inner in @levels[spot.level].opened {
    if @own_node(inner, spot) is some(node) { @add_steps(edit steps, inner, node) }
  }

  steps
}

fn View.add_steps(self, edit steps: List<Spot>, level: Size, node: Size) {
  layout = @levels[level].layout
  nodes = match @direction {
    :downstream => layout.forward.successors(node)
    :upstream => layout.backward.successors(node)
  }

  for next in nodes { steps.push(@spot_of(level, Int(next))) }
}

// If a spot is one of an opened instance's ports, its node inside that instance.
fn View.own_node(self, level: Size, spot: Spot) -> Size? {
  origin = try @levels[level].origin
  node = spot.node - origin.first_node
  is_own = origin.level == spot.level and 0 <= node < @levels[level].layout.interface.port_count()
  if is_own { node } else { none }
}

fn View.spot_of(self, level: Size, node: Size) -> Spot {
  if @levels[level].origin is some(origin) and node < @levels[level].layout.interface.port_count() {
    return Spot { level: origin.level, node: origin.first_node + node }
  }

  Spot { level, node }
}
