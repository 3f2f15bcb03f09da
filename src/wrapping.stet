// Turns a selection of a patch's instances into a definition of its own.
//
// A wire that crosses the selection's edge is cut into two halves, which meet at a new port. A
// port sends everything that feeds it to everything that it feeds. So two targets can share one
// only if the same sources cross the edge to both, and then they do.
part proofs/cuts

import ./definitions { Definition, End, Instance, Patch, Side, Wire }
import ./names { distinct_names }

// The patch with one new instance in place of the selection, and that instance's definition.
pub data Wrapped { outer: Patch, inner: Definition }

pub fn wrap(patch: Patch, selection: Set<Text>, wrapper: Instance) -> Wrapped {
  // The wrapper doesn't share its name with an instance that's left outside.
  require selection.has(wrapper.name)
    or patch.wires.all(
      wire => not is_on(wire.from, wrapper.name) and not is_on(wire.to, wrapper.name)
    )

  claim result.inner.body is :patch(inside)
    and keeps_all(result.outer.wires, inside.wires, wrapper.name, patch.wires)
  claim result.inner.body is :patch(inside)
    and adds_nothing(result.outer.wires, inside.wires, wrapper.name, patch.wires)
  claim result.inner.body is :patch(inside)
    and has_right_ports(result.inner, wrapper.name, result.outer.wires, inside.wires)
  claim result.inner.name == wrapper.definition
    and result.inner.body is :patch(inside)
    and every box: Instance {
      inside.instances.has(box) == (patch.instances.has(box) and selection.has(box.name))
        and result.outer.instances.has(box)
          == (box == wrapper or (patch.instances.has(box) and not selection.has(box.name)))
    }

  entering = patch.wires.filter(wire => crosses(wire, selection, :input))
  leaving = patch.wires.filter(wire => crosses(wire, selection, :output))
  inputs = ports_for(entering, :input)
  outputs = ports_for(leaving, :output)
  var outer = Patch {
    instances: patch.instances.filter(instance => not selection.has(instance.name)),
    wires: outer_wires(patch.wires, selection, wrapper.name, inputs, outputs),
  }

  outer.instances.push(wrapper)
  contents = Patch {
    instances: patch.instances.filter(instance => selection.has(instance.name)),
    wires: inner_wires(patch.wires, selection, inputs, outputs),
  }

  spec inside_wires = contents.wires
  inner = Definition {
    name: wrapper.definition,
    inputs: names_of(inputs),
    outputs: names_of(outputs),
    body: :patch(contents),
  }

  prove is_cut(entering, inputs, :input, wrapper.name, outer.wires, inside_wires)
  prove is_cut(leaving, outputs, :output, wrapper.name, inside_wires, outer.wires)
  proof {
    halves_meet(entering, inputs, :input, wrapper.name, outer.wires, inside_wires)
    halves_meet(leaving, outputs, :output, wrapper.name, inside_wires, outer.wires)
    ports_are_right(entering, inputs, inner.inputs, :input, wrapper.name, outer.wires, inside_wires)
    ports_are_right(
      leaving, outputs, inner.outputs, :output, wrapper.name, inside_wires, outer.wires,
    )
  }

  Wrapped { outer, inner }
}

// The new port for each target, which is where a wire that crosses the selection's edge ends.
type Ports = Map<End, Text>

fn names_of(ports: Ports) -> List<Text> {
  claim every name: Text {
    result.has(name) == any _, port in ports { port == name }
  }

  Set.of(ports.values()).into_list()
}

// The first half of each wire that enters the selection, and the wires that end outside it. Halves
// may repeat, and the library keeps the first of each.
fn outer_wires(
  wires: [Wire],
  selection: Set<Text>,
  instance: Text,
  inputs: Ports,
  outputs: Ports,
) -> List<Wire> {
  claim every wire in wires {
    (is_selected(wire.from, selection) and is_selected(wire.to, selection))
      or result.has(outer_half(wire, selection, instance, inputs, outputs))
  }

  claim every half in result {
    any wire in wires {
      not (is_selected(wire.from, selection) and is_selected(wire.to, selection))
        and half == outer_half(wire, selection, instance, inputs, outputs)
    }
  }

  entering = wires.filter(wire => crosses(wire, selection, :input))
  ending_outside = wires.filter(wire => not is_selected(wire.to, selection))
  (entering + ending_outside).map(wire => outer_half(wire, selection, instance, inputs, outputs))
}

fn outer_half(
  wire: Wire,
  selection: Set<Text>,
  instance: Text,
  inputs: Ports,
  outputs: Ports,
) -> Wire {
  if inputs.get(wire.to) is some(port) { return Wire { from: wire.from, to: :on(instance, port) } }
  if is_selected(wire.from, selection) and outputs.get(wire.to) is some(port) {
    return Wire { from: :on(instance, port), to: wire.to }
  }

  wire
}

// The wires that end inside the selection, and the first half of each that leaves it.
fn inner_wires(wires: [Wire], selection: Set<Text>, inputs: Ports, outputs: Ports) -> List<Wire> {
  claim every wire in wires {
    if is_selected(wire.from, selection) or is_selected(wire.to, selection) {
      result.has(inner_half(wire, selection, inputs, outputs))
    }
  }

  claim every half in result {
    any wire in wires {
      (is_selected(wire.from, selection) or is_selected(wire.to, selection))
        and half == inner_half(wire, selection, inputs, outputs)
    }
  }

  ending_inside = wires.filter(wire => is_selected(wire.to, selection))
  leaving = wires.filter(wire => crosses(wire, selection, :output))
  (ending_inside + leaving).map(wire => inner_half(wire, selection, inputs, outputs))
}

fn inner_half(wire: Wire, selection: Set<Text>, inputs: Ports, outputs: Ports) -> Wire {
  if outputs.get(wire.to) is some(port) { return Wire { from: wire.from, to: :own(port) } }
  if not is_selected(wire.from, selection) and inputs.get(wire.to) is some(port) {
    return Wire { from: :own(port), to: wire.to }
  }

  wire
}

// The new instance's ports on one side, in the order of the first wire through each. Each is named
// after the selected port on that wire.
fn ports_for(crossing: [Wire], side: Side) -> Ports {
  claim are_ports_for(crossing, result)

  starts = Set.of(crossing.map(wire => copy wire.from))
  fans = crossing.group_by(wire => copy wire.to)
  var wanted = Map<Sources, Text>(), positions = Map<End, Int>()
  for target, fan in fans {
    invariant every other: End {
      positions.has(other) == (fans.has(other) and not _rest.has(other))
    }

    invariant every other, position in positions {
      0 <= position < wanted.size
        and are_sources_of(crossing, starts, other, wanted.key_at(position))
    }

    prove every wire: Wire { fan.has(wire) == (crossing.has(wire) and wire.to == target) }
    name = if side == :input { target.port() } else { fan[0].from.port() }
    positions[target] = wanted.position_or_insert(sources_of(fan, starts), name)
  }

  prove every target, position in positions {
    every other, other_position in positions {
      (position == other_position) == have_same_sources(crossing, target, other)
    }
  } by {
    one_form(
      crossing,
      starts,
      target,
      other,
      wanted.key_at(position),
      wanted.key_at(other_position),
    )
  }

  named(positions, distinct_names(wanted.values()))
}

fn named(positions: Map<End, Int>, names: Set<Text>) -> Ports {
  claim every target: End { result.has(target) == positions.has(target) }
  claim every target, name in result { names.position(name) == positions.get(target) }

  var ports = Ports()
  for target, position in positions { ports[target] = names.key_at(position) }
  ports
}

// A set of sources in a form that can be a key: their numbers, in ascending order.
type Sources = List<Int>

fn sources_of(wires: [Wire], starts: Set<End>) -> Sources {
  claim result.strictly_sorted((a, b) => a < b)
  claim every number: Int {
    result.has(number) == any wire in wires { starts.position(wire.from) == number }
  }

  var numbers = wires.map(wire => starts.position(wire.from) else panic("these are all the starts"))
  numbers.sort()
  numbers.dedup()
  numbers
}

// Whether a wire enters the selection, for the input side, or leaves it, for the output side.
fn crosses(wire: Wire, selection: Set<Text>, side: Side) -> Bool {
  is_selected(wire.from, selection) == (side == :output)
    and is_selected(wire.to, selection) == (side == :input)
}

fn is_selected(end: End, selection: Set<Text>) -> Bool {
  end is :on(instance, _) and selection.has(instance)
}

pub fn is_on(end: End, instance: Text) -> Bool { end is :on(name, _) and name == instance }

// The claims above are written in these terms.

// The two patches have the boxes and wires of the one before, with the selection inside the
// wrapper.
pub spec fn is_wrapped(
  before: Patch,
  selection: [Text],
  wrapper: Instance,
  outside: Patch,
  inside: Patch,
) -> Bool {
  is_like_wrapped(outside, wrapper.name, inside)
    and outside.instances.has(wrapper)
    and (every box: Instance {
      inside.instances.has(box) == (before.instances.has(box) and selection.has(box.name))
        and (outside.instances.has(box) and box.name != wrapper.name)
          == (before.instances.has(box) and not selection.has(box.name))
    })
    and every wire: Wire {
      before.wires.has(wire) == keeps(outside.wires, inside.wires, wrapper.name, wire)
    }
}

// No wire runs straight from one of the instance's ports to another, and no two boxes share a name.
pub spec fn is_like_wrapped(outside: Patch, instance: Text, inside: Patch) -> Bool {
  (every wire in outside.wires {
    not (is_on(wire.from, instance) and is_on(wire.to, instance))
  })
    and (every wire in inside.wires { not (wire.from is :own(_) and wire.to is :own(_)) })
    and every box in outside.instances {
      every other in inside.instances { box.name == instance or box.name != other.name }
    }
}

// The rules for a wrap's new ports. `outer` and `inner` are the wires around the instance and in
// it.
pub spec fn has_right_ports(
  definition: Definition,
  instance: Text,
  outer: [Wire],
  inner: [Wire],
) -> Bool {
  are_right(definition.inputs, :input, instance, outer, inner)
    and are_right(definition.outputs, :output, instance, inner, outer)
}

// The first halves of the wires that cross on this side are among `firsts`, and the rest among
// `seconds`.
spec fn are_right(
  names: [Text],
  side: Side,
  instance: Text,
  firsts: [Wire],
  seconds: [Wire],
) -> Bool {
  // No target is fed through two ports.
  (every second in seconds {
    every other in seconds {
      if second.to == other.to
          and is_way_out(side, instance, second.from)
          and is_way_out(side, instance, other.from) {
        second.from == other.from
      }
    }
  })
    // Every port is wired both inside and outside.
    and (every name in names {
      (any first in firsts { first.to == way_in(side, instance, name) })
        and any second in seconds { second.from == way_out(side, instance, name) }
    })
    // No two ports have the same sources, so none can do another's job.
    and every name in names {
      every other in names {
        name == other
          or not (covers(firsts, way_in(side, instance, name), way_in(side, instance, other))
            and covers(firsts, way_in(side, instance, other), way_in(side, instance, name)))
      }
    }
}

// Whatever feeds the target feeds the other too.
spec fn covers(wires: [Wire], target: End, other: End) -> Bool {
  every wire in wires {
    if wire.to == target {
      any twin in wires { twin.from == wire.from and twin.to == other }
    }
  }
}

// Where a wire's first half ends at a new port, and where its second half starts.
spec fn way_in(side: Side, instance: Text, port: Text) -> End {
  if side == :input { :on(instance, port) } else { :own(port) }
}

spec fn way_out(side: Side, instance: Text, port: Text) -> End {
  if side == :input { :own(port) } else { :on(instance, port) }
}

spec fn is_way_out(side: Side, instance: Text, end: End) -> Bool {
  end == way_out(side, instance, end.port())
}

// Wires are kept whatever their order, and however often they're listed.
pub proof fn keeps_just(
  made: Patch,
  made_inside: Patch,
  outside: Patch,
  inside: Patch,
  instance: Text,
  wires: [Wire],
) {
  require keeps_all(made.wires, made_inside.wires, instance, wires),
    adds_nothing(made.wires, made_inside.wires, instance, wires)
  require every wire: Wire {
    outside.wires.has(wire) == made.wires.has(wire)
      and inside.wires.has(wire) == made_inside.wires.has(wire)
  }

  claim every wire: Wire {
    wires.has(wire) == keeps(outside.wires, inside.wires, instance, wire)
  }

  claim every wire in outside.wires {
    not (is_on(wire.from, instance) and is_on(wire.to, instance))
  }

  claim every wire in inside.wires { not (wire.from is :own(_) and wire.to is :own(_)) }

  prove every wire: Wire {
    keeps(made.wires, made_inside.wires, instance, wire)
      == keeps(outside.wires, inside.wires, instance, wire)
  }
}

// The rules for ports hold whatever the wires' order, and however often they're listed.
pub proof fn ports_stay_right(
  definition: Definition,
  instance: Text,
  made: [Wire],
  made_inside: [Wire],
  outer: [Wire],
  inner: [Wire],
) {
  require has_right_ports(definition, instance, made, made_inside)
  require every wire: Wire {
    outer.has(wire) == made.has(wire) and inner.has(wire) == made_inside.has(wire)
  }

  claim has_right_ports(definition, instance, outer, inner)

  prove every target: End {
    every other: End {
      covers(outer, target, other) == covers(made, target, other)
        and covers(inner, target, other) == covers(made_inside, target, other)
    }
  }
}

spec fn keeps_all(outer: [Wire], inner: [Wire], instance: Text, wires: [Wire]) -> Bool {
  every wire in wires { keeps(outer, inner, instance, wire) }
}

// A wire is still there whole, or as two halves that meet at one of the instance's ports.
pub spec fn keeps(outer: [Wire], inner: [Wire], instance: Text, wire: Wire) -> Bool {
  (outer.has(wire) and is_outside(wire, instance))
    or (inner.has(wire) and is_inside(wire))
    or (any first in outer {
      any second in inner {
        enter(first, second, instance) and wire == joined(first, second)
      }
    })
    or (any first in inner {
      any second in outer {
        leave(first, second, instance) and wire == joined(first, second)
      }
    })
}

// Every whole wire, and every two halves that meet, were a wire before. No half runs from one of
// the instance's ports to another, so there's no longer way through them.
spec fn adds_nothing(outer: [Wire], inner: [Wire], instance: Text, wires: [Wire]) -> Bool {
  (every wire in outer {
    if is_outside(wire, instance) {
      wires.has(wire)
    } else {
      not (is_on(wire.from, instance) and is_on(wire.to, instance))
    }
  })
    and (every wire in inner {
      if is_inside(wire) {
        wires.has(wire)
      } else {
        not (wire.from is :own(_) and wire.to is :own(_))
      }
    })
    and (every first in outer {
      every second in inner {
        if enter(first, second, instance) { wires.has(joined(first, second)) }
      }
    })
    and (every first in inner {
      every second in outer {
        if leave(first, second, instance) { wires.has(joined(first, second)) }
      }
    })
}

spec fn is_outside(wire: Wire, instance: Text) -> Bool {
  not is_on(wire.from, instance) and not is_on(wire.to, instance)
}

spec fn is_inside(wire: Wire) -> Bool { wire.from is :on(_, _) and wire.to is :on(_, _) }

spec fn enter(first: Wire, second: Wire, instance: Text) -> Bool {
  second.from is :own(port) and first.to == :on(instance, port)
}

spec fn leave(first: Wire, second: Wire, instance: Text) -> Bool {
  first.to is :own(port) and second.from == :on(instance, port)
}

spec fn joined(first: Wire, second: Wire) -> Wire { Wire { from: first.from, to: second.to } }
