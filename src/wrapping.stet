// Turns a selection of a patch's instances into a definition of its own.
//
// A wire that crosses the selection's edge is cut into two halves, which meet at a new port. A
// port sends everything that feeds it to everything that it feeds. So two targets can share one
// only if the same sources cross the edge to both, and then they do.
import ./definitions { Definition, End, Instance, Patch, Side, Wire }
import ./names { distinct_names }

// The patch with one new instance in place of the selection, and that instance's definition.
pub data Wrapped { outer: Patch, inner: Definition }

pub fn wrap(patch: Patch, selection: Set<Text>, wrapper: Instance) -> Wrapped {
  // The wrapper doesn't share its name with an instance that's left outside.
  require selection.has(wrapper.name)
    or patch.wires.all(
      wire => not is_on(wire.from, wrapper.name) and not is_on(wire.to, wrapper.name)
    )

  claim result.inner.body is :patch(inside)
    and keeps_all(result.outer.wires, inside.wires, wrapper.name, patch.wires)
  claim result.inner.body is :patch(inside)
    and adds_nothing(result.outer.wires, inside.wires, wrapper.name, patch.wires)
  claim result.inner.name == wrapper.definition
    and result.inner.body is :patch(inside)
    and every box: Instance {
      inside.instances.has(box) == (patch.instances.has(box) and selection.has(box.name))
        and result.outer.instances.has(box)
          == (box == wrapper or (patch.instances.has(box) and not selection.has(box.name)))
    }

  inputs = ports_for(patch.wires, selection, :input)
  outputs = ports_for(patch.wires, selection, :output)
  var outer = Patch {
    instances: patch.instances.filter(instance => not selection.has(instance.name)),
    wires: outer_wires(patch.wires, selection, wrapper.name, inputs, outputs),
  }

  outer.instances.push(wrapper)
  contents = Patch {
    instances: patch.instances.filter(instance => selection.has(instance.name)),
    wires: inner_wires(patch.wires, selection, inputs, outputs),
  }

  inner = Definition {
    name: wrapper.definition,
    inputs: names_of(inputs),
    outputs: names_of(outputs),
    body: :patch(contents),
  }

  Wrapped { outer, inner }
}

// The new port for each target, which is where a wire that crosses the selection's edge ends.
type Ports = Map<End, Text>

fn names_of(ports: Ports) -> List<Text> { Set.of(ports.values()).into_list() }

// The first half of each wire that enters the selection, and the wires that end outside it. Halves
// may repeat, and the library keeps the first of each.
fn outer_wires(
  wires: [Wire],
  selection: Set<Text>,
  instance: Text,
  inputs: Ports,
  outputs: Ports,
) -> List<Wire> {
  entering = wires.filter(wire => crosses(wire, selection, :input))
  ending_outside = wires.filter(wire => not is_selected(wire.to, selection))
  entering.map(wire => Wire { from: wire.from, to: :on(instance, inputs[wire.to]) })
    + ending_outside.map(wire => if is_selected(wire.from, selection) {
      Wire { from: :on(instance, outputs[wire.to]), to: wire.to }
    } else {
      wire
    })
}

// The wires that end inside the selection, and the first half of each that leaves it.
fn inner_wires(wires: [Wire], selection: Set<Text>, inputs: Ports, outputs: Ports) -> List<Wire> {
  ending_inside = wires.filter(wire => is_selected(wire.to, selection))
  leaving = wires.filter(wire => crosses(wire, selection, :output))
  ending_inside.map(wire => if is_selected(wire.from, selection) {
    wire
  } else {
    Wire { from: :own(inputs[wire.to]), to: wire.to }
  }) + leaving.map(wire => Wire { from: wire.from, to: :own(outputs[wire.to]) })
}

// The new instance's ports on one side, in the order of the first wire through each. Each is named
// after the selected port on that wire.
fn ports_for(wires: [Wire], selection: Set<Text>, side: Side) -> Ports {
  crossing = wires.filter(wire => crosses(wire, selection, side))
  sources = sources_by_target(crossing)
  var wanted = Map<Sources, Text>(), positions = Map<End, Int>()
  for wire in crossing {
    if positions.has(wire.to) { continue }

    name = if side == :input { wire.to.port() } else { wire.from.port() }
    positions[wire.to] = wanted.position_or_insert(sources[wire.to], name)
  }

  names = distinct_names(wanted.values())
  Map.of_pairs(positions.map((target, position) => (copy target, copy names.key_at(position))))
}

// A set of sources in a form that can be a key: their numbers, in ascending order.
type Sources = List<Int>

fn sources_by_target(wires: [Wire]) -> Map<End, Sources> {
  var sources = Map<End, Sources>()
  for number, fan in wires.group_by(wire => copy wire.from).values() {
    for wire in fan { sources.get_or_insert(wire.to, []).push(number) }
  }

  sources
}

// Whether a wire enters the selection, for the input side, or leaves it, for the output side.
fn crosses(wire: Wire, selection: Set<Text>, side: Side) -> Bool {
  is_selected(wire.from, selection) == (side == :output)
    and is_selected(wire.to, selection) == (side == :input)
}

fn is_selected(end: End, selection: Set<Text>) -> Bool {
  end is :on(instance, _) and selection.has(instance)
}

pub fn is_on(end: End, instance: Text) -> Bool { end is :on(name, _) and name == instance }

// The claims above are written in these terms.

// The two patches have the boxes and wires of the one before, with the selection inside the
// wrapper.
pub spec fn is_wrapped(
  before: Patch,
  selection: [Text],
  wrapper: Instance,
  outside: Patch,
  inside: Patch,
) -> Bool {
  is_like_wrapped(outside, wrapper.name, inside)
    and outside.instances.has(wrapper)
    and (every box: Instance {
      inside.instances.has(box) == (before.instances.has(box) and selection.has(box.name))
        and (outside.instances.has(box) and box.name != wrapper.name)
          == (before.instances.has(box) and not selection.has(box.name))
    })
    and every wire: Wire {
      before.wires.has(wire) == keeps(outside.wires, inside.wires, wrapper.name, wire)
    }
}

// No wire runs straight from one of the instance's ports to another, and no two boxes share a name.
pub spec fn is_like_wrapped(outside: Patch, instance: Text, inside: Patch) -> Bool {
  (every wire in outside.wires {
    not (is_on(wire.from, instance) and is_on(wire.to, instance))
  })
    and (every wire in inside.wires { not (wire.from is :own(_) and wire.to is :own(_)) })
    and every box in outside.instances {
      every other in inside.instances { box.name == instance or box.name != other.name }
    }
}

// Wires are kept whatever their order, and however often they're listed.
pub proof fn keeps_just(
  made: Patch,
  made_inside: Patch,
  outside: Patch,
  inside: Patch,
  instance: Text,
  wires: [Wire],
) {
  require keeps_all(made.wires, made_inside.wires, instance, wires),
    adds_nothing(made.wires, made_inside.wires, instance, wires)
  require every wire: Wire {
    outside.wires.has(wire) == made.wires.has(wire)
      and inside.wires.has(wire) == made_inside.wires.has(wire)
  }

  claim every wire: Wire {
    wires.has(wire) == keeps(outside.wires, inside.wires, instance, wire)
  }

  claim every wire in outside.wires {
    not (is_on(wire.from, instance) and is_on(wire.to, instance))
  }

  claim every wire in inside.wires { not (wire.from is :own(_) and wire.to is :own(_)) }

  prove every wire: Wire {
    keeps(made.wires, made_inside.wires, instance, wire)
      == keeps(outside.wires, inside.wires, instance, wire)
  }
}

// A port that merged two signals would send each to the other's targets.
spec fn is_one_to_one(ports: Ports) -> Bool {
  every start, port in ports {
    every other_start, other_port in ports {
      if port == other_port { start == other_start }
    }
  }
}

spec fn keeps_all(outer: [Wire], inner: [Wire], instance: Text, wires: [Wire]) -> Bool {
  every wire in wires { keeps(outer, inner, instance, wire) }
}

// A wire is still there whole, or as two halves that meet at one of the instance's ports.
pub spec fn keeps(outer: [Wire], inner: [Wire], instance: Text, wire: Wire) -> Bool {
  (outer.has(wire) and is_outside(wire, instance))
    or (inner.has(wire) and is_inside(wire))
    or (any first in outer {
      any second in inner {
        enter(first, second, instance) and wire == joined(first, second)
      }
    })
    or (any first in inner {
      any second in outer {
        leave(first, second, instance) and wire == joined(first, second)
      }
    })
}

// Every whole wire, and every two halves that meet, were a wire before. No half runs from one of
// the instance's ports to another, so there's no longer way through them.
spec fn adds_nothing(outer: [Wire], inner: [Wire], instance: Text, wires: [Wire]) -> Bool {
  (every wire in outer {
    if is_outside(wire, instance) {
      wires.has(wire)
    } else {
      not (is_on(wire.from, instance) and is_on(wire.to, instance))
    }
  })
    and (every wire in inner {
      if is_inside(wire) {
        wires.has(wire)
      } else {
        not (wire.from is :own(_) and wire.to is :own(_))
      }
    })
    and (every first in outer {
      every second in inner {
        if enter(first, second, instance) { wires.has(joined(first, second)) }
      }
    })
    and (every first in inner {
      every second in outer {
        if leave(first, second, instance) { wires.has(joined(first, second)) }
      }
    })
}

spec fn is_outside(wire: Wire, instance: Text) -> Bool {
  not is_on(wire.from, instance) and not is_on(wire.to, instance)
}

spec fn is_inside(wire: Wire) -> Bool { wire.from is :on(_, _) and wire.to is :on(_, _) }

spec fn enter(first: Wire, second: Wire, instance: Text) -> Bool {
  second.from is :own(port) and first.to == :on(instance, port)
}

spec fn leave(first: Wire, second: Wire, instance: Text) -> Bool {
  first.to is :own(port) and second.from == :on(instance, port)
}

spec fn joined(first: Wire, second: Wire) -> Wire { Wire { from: first.from, to: second.to } }
