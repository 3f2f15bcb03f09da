// Turns a selection of a patch's instances into a definition of its own.
//
// A wire that crosses the selection's edge is cut into two halves, which meet at a new port.
import ./definitions { Definition, End, Instance, Patch, Side, Wire }
import ./names { distinct_names }

// The patch with one new instance in place of the selection, and that instance's definition.
pub data Wrapped { outer: Patch, inner: Definition }

pub fn wrap(patch: Patch, selection: Set<Text>, wrapper: Instance) -> Wrapped {
  // The wrapper doesn't share its name with an instance that's left outside.
  require selection.has(wrapper.name)
    or patch.wires.all(
      wire => not is_on(wire.from, wrapper.name) and not is_on(wire.to, wrapper.name)
    )

  claim result.inner.body is :patch(inside)
    and keeps_all(result.outer.wires, inside.wires, wrapper.name, patch.wires)
  claim result.inner.body is :patch(inside)
    and adds_nothing(result.outer.wires, inside.wires, wrapper.name, patch.wires)
  claim result.inner.name == wrapper.definition
    and result.inner.body is :patch(inside)
    and every box: Instance {
      inside.instances.has(box) == (patch.instances.has(box) and selection.has(box.name))
        and result.outer.instances.has(box)
          == (box == wrapper or (patch.instances.has(box) and not selection.has(box.name)))
    }

  inputs = ports_for(patch.wires, selection, :input)
  outputs = ports_for(patch.wires, selection, :output)
  var outer = Patch {
    instances: patch.instances.filter(instance => not selection.has(instance.name)),
    wires: outer_wires(patch.wires, selection, wrapper.name, inputs, outputs),
  }

  outer.instances.push(wrapper)
  contents = Patch {
    instances: patch.instances.filter(instance => selection.has(instance.name)),
    wires: inner_wires(patch.wires, selection, inputs, outputs),
  }

  inner = Definition {
    name: wrapper.definition,
    inputs: inputs.values(),
    outputs: outputs.values(),
    body: :patch(contents),
  }

  Wrapped { outer, inner }
}

// The new port for each place where a wire that crosses the selection's edge starts.
type Ports = Map<End, Text>

// The wires that end outside the selection, and one to each of the new inputs.
fn outer_wires(
  wires: [Wire],
  selection: Set<Text>,
  instance: Text,
  inputs: Ports,
  outputs: Ports,
) -> List<Wire> {
  claim every start, port in inputs { result.has(Wire { from: start, to: :on(instance, port) }) }
  claim every wire in wires {
    is_selected(wire.to, selection) or result.has(outer_half(wire, instance, outputs))
  }

  claim every half in result {
    (half.to is :on(name, port) and name == instance and inputs.get(half.from) == port)
      or any wire in wires {
        not is_selected(wire.to, selection) and half == outer_half(wire, instance, outputs)
      }
  }

  feeds = inputs.map((start, port) => Wire { from: start, to: :on(instance, port) })
  ending_outside = wires.filter(wire => not is_selected(wire.to, selection))
  feeds + ending_outside.map(wire => outer_half(wire, instance, outputs))
}

fn outer_half(wire: Wire, instance: Text, outputs: Ports) -> Wire {
  port = outputs.get(wire.from) else return wire
  Wire { from: :on(instance, port), to: wire.to }
}

// The wires that end inside the selection, and one to each of the new outputs.
fn inner_wires(wires: [Wire], selection: Set<Text>, inputs: Ports, outputs: Ports) -> List<Wire> {
  claim every start, port in outputs { result.has(Wire { from: start, to: :own(port) }) }
  claim every wire in wires {
    not is_selected(wire.to, selection) or result.has(inner_half(wire, inputs))
  }

  claim every half in result {
    (half.to is :own(port) and outputs.get(half.from) == port) or any wire in wires {
      is_selected(wire.to, selection) and half == inner_half(wire, inputs)
    }
  }

  ending_inside = wires.filter(wire => is_selected(wire.to, selection))
  drains = outputs.map((start, port) => Wire { from: start, to: :own(port) })
  ending_inside.map(wire => inner_half(wire, inputs)) + drains
}

fn inner_half(wire: Wire, inputs: Ports) -> Wire {
  port = inputs.get(wire.from) else return wire
  Wire { from: :own(port), to: wire.to }
}

// The new instance's ports on one side, each named after a selected port that it's wired to.
fn ports_for(wires: [Wire], selection: Set<Text>, side: Side) -> Ports {
  claim every wire in wires {
    if crosses(wire, selection, side) { result.has(wire.from) }
  }

  claim every start, _ in result { is_selected(start, selection) == (side == :output) }
  claim every start, _ in result {
    any wire in wires { wire.from == start }
  }

  claim is_one_to_one(result)

  var wanted = Ports()
  for wire in wires {
    if crosses(wire, selection, side) and not wanted.has(wire.from) {
      wanted[wire.from] = if side == :input { wire.to.port() } else { wire.from.port() }
    }
  }

  with_distinct_names(wanted)
}

fn with_distinct_names(ports: Ports) -> Ports {
  claim every start: End { result.has(start) == ports.has(start) }
  claim is_one_to_one(result)

  names = distinct_names(ports.values())
  var renamed = Ports()
  for position in 0..ports.size {
    invariant renamed.size == position
    invariant every at in 0..position {
      renamed.key_at(at) == ports.key_at(at) and renamed.value_at(at) == names.key_at(at)
    }

    renamed[ports.key_at(position)] = names.key_at(position)
  }

  renamed
}

// Whether a wire enters the selection, for the input side, or leaves it, for the output side.
fn crosses(wire: Wire, selection: Set<Text>, side: Side) -> Bool {
  is_selected(wire.from, selection) == (side == :output)
    and is_selected(wire.to, selection) == (side == :input)
}

fn is_selected(end: End, selection: Set<Text>) -> Bool {
  end is :on(instance, _) and selection.has(instance)
}

pub fn is_on(end: End, instance: Text) -> Bool { end is :on(name, _) and name == instance }

// The claims above are written in these terms.

// The two patches have the boxes and wires of the one before, with the selection inside the
// wrapper.
pub spec fn is_wrapped(
  before: Patch,
  selection: [Text],
  wrapper: Instance,
  outside: Patch,
  inside: Patch,
) -> Bool {
  is_like_wrapped(outside, wrapper.name, inside)
    and outside.instances.has(wrapper)
    and (every box: Instance {
      inside.instances.has(box) == (before.instances.has(box) and selection.has(box.name))
        and (outside.instances.has(box) and box.name != wrapper.name)
          == (before.instances.has(box) and not selection.has(box.name))
    })
    and every wire: Wire {
      before.wires.has(wire) == keeps(outside.wires, inside.wires, wrapper.name, wire)
    }
}

// No wire runs straight from one of the instance's ports to another, and no two boxes share a name.
pub spec fn is_like_wrapped(outside: Patch, instance: Text, inside: Patch) -> Bool {
  (every wire in outside.wires {
    not (is_on(wire.from, instance) and is_on(wire.to, instance))
  })
    and (every wire in inside.wires { not (wire.from is :own(_) and wire.to is :own(_)) })
    and every box in outside.instances {
      every other in inside.instances { box.name == instance or box.name != other.name }
    }
}

// Wires are kept whatever their order, and however often they're listed.
pub proof fn keeps_just(
  made: Patch,
  made_inside: Patch,
  outside: Patch,
  inside: Patch,
  instance: Text,
  wires: [Wire],
) {
  require keeps_all(made.wires, made_inside.wires, instance, wires),
    adds_nothing(made.wires, made_inside.wires, instance, wires)
  require every wire: Wire {
    outside.wires.has(wire) == made.wires.has(wire)
      and inside.wires.has(wire) == made_inside.wires.has(wire)
  }

  claim every wire: Wire {
    wires.has(wire) == keeps(outside.wires, inside.wires, instance, wire)
  }

  claim every wire in outside.wires {
    not (is_on(wire.from, instance) and is_on(wire.to, instance))
  }

  claim every wire in inside.wires { not (wire.from is :own(_) and wire.to is :own(_)) }

  prove every wire: Wire {
    keeps(made.wires, made_inside.wires, instance, wire)
      == keeps(outside.wires, inside.wires, instance, wire)
  }
}

// A port that merged two signals would send each to the other's targets.
spec fn is_one_to_one(ports: Ports) -> Bool {
  every start, port in ports {
    every other_start, other_port in ports {
      if port == other_port { start == other_start }
    }
  }
}

spec fn keeps_all(outer: [Wire], inner: [Wire], instance: Text, wires: [Wire]) -> Bool {
  every wire in wires { keeps(outer, inner, instance, wire) }
}

// A wire is still there whole, or as two halves that meet at one of the instance's ports.
pub spec fn keeps(outer: [Wire], inner: [Wire], instance: Text, wire: Wire) -> Bool {
  (outer.has(wire) and is_outside(wire, instance))
    or (inner.has(wire) and is_inside(wire))
    or (any first in outer {
      any second in inner {
        enter(first, second, instance) and wire == joined(first, second)
      }
    })
    or (any first in inner {
      any second in outer {
        leave(first, second, instance) and wire == joined(first, second)
      }
    })
}

// Every whole wire, and every two halves that meet, were a wire before. No half runs from one of
// the instance's ports to another, so there's no longer way through them.
spec fn adds_nothing(outer: [Wire], inner: [Wire], instance: Text, wires: [Wire]) -> Bool {
  (every wire in outer {
    if is_outside(wire, instance) {
      wires.has(wire)
    } else {
      not (is_on(wire.from, instance) and is_on(wire.to, instance))
    }
  })
    and (every wire in inner {
      if is_inside(wire) {
        wires.has(wire)
      } else {
        not (wire.from is :own(_) and wire.to is :own(_))
      }
    })
    and (every first in outer {
      every second in inner {
        if enter(first, second, instance) { wires.has(joined(first, second)) }
      }
    })
    and (every first in inner {
      every second in outer {
        if leave(first, second, instance) { wires.has(joined(first, second)) }
      }
    })
}

spec fn is_outside(wire: Wire, instance: Text) -> Bool {
  not is_on(wire.from, instance) and not is_on(wire.to, instance)
}

spec fn is_inside(wire: Wire) -> Bool { wire.from is :on(_, _) and wire.to is :on(_, _) }

spec fn enter(first: Wire, second: Wire, instance: Text) -> Bool {
  second.from is :own(port) and first.to == :on(instance, port)
}

spec fn leave(first: Wire, second: Wire, instance: Text) -> Bool {
  first.to is :own(port) and second.from == :on(instance, port)
}

spec fn joined(first: Wire, second: Wire) -> Wire { Wire { from: first.from, to: second.to } }
