// What a definition says about its ports, in terms that claims can use at any depth.
import ./definitions { Definition, End, Instance, Port, Side }

// A port of a box, or a port somewhere inside one of that box's instances.
pub spec type Place = own(Side, Text) | inside(Text, Place)

pub spec fn place_of_port(port: Port) -> Place { under(port.path, :own(port.side, port.name)) }

// A place in the box that a path leads to, as seen from where that path starts.
pub spec fn under(path: [Text], inner: Place) -> Place {
  if path.size == 0 { inner } else { :inside(path[0], under(path[1..], inner)) }
}

pub proof fn under_last(path: [Text], instance: Text, inner: Place) {
  claim under(path + [instance], inner) == under(path, :inside(instance, inner))

  if path.size > 0 { under_last(path[1..], instance, inner) }
}

pub proof fn one_path_to_a_port(path: [Text], port: Place, other_path: [Text], other: Place) {
  require port is :own(_, _), other is :own(_, _)
  claim if under(path, port) == under(other_path, other) { path == other_path and port == other }

  if path.size > 0 and other_path.size > 0 {
    one_path_to_a_port(path[1..], port, other_path[1..], other)
  }
}

pub proof fn one_port_at_a_place(port: Port, other: Port) {
  claim if place_of_port(port) == place_of_port(other) { port == other }

  one_path_to_a_port(
    port.path,
    :own(port.side, port.name),
    other.path,
    :own(other.side, other.name),
  )
}

// Whether a port is on show in a box: it's the box's own, or one of an instance directly inside it.
pub spec fn is_on_show(within: [Text], port: Port) -> Bool {
  port.path == within or (port.path.size > 0 and port.path[..port.path.size - 1] == within)
}

pub spec fn start_of(end: End) -> Place { place_of(end, :input, :output) }
pub spec fn end_of(end: End) -> Place { place_of(end, :output, :input) }

pub spec fn place_of(end: End, own_side: Side, instance_side: Side) -> Place {
  match end {
    :own(port) => :own(own_side, port)
    :on(instance, port) => :inside(instance, :own(instance_side, port))
  }
}

// Where each of a primitive's links, or each of a patch's wires, starts and ends.
pub spec fn connections(definition: Definition) -> List<(Place, Place)> {
  match definition.body {
    :primitive(links) =>
      links.map(link => (Place.own(:input, link.input), Place.own(:output, link.output)))
    :patch(patch) => patch.wires.map(wire => (start_of(wire.from), end_of(wire.to)))
  }
}

// The instances that are directly inside a definition.
pub spec fn instances(definition: Definition) -> List<Instance> {
  if definition.body is :patch(patch) { patch.instances } else { [] }
}
