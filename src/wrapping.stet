// Turns a selection of a patch's instances into a definition of its own.
import ./definitions { Definition, End, Instance, Patch, Wire }
import ./names { distinct_names }

// The patch with one new instance in place of the selection, and that instance's definition.
pub data Wrapped { outer: Patch, inner: Definition }

pub fn wrap(patch: Patch, selection: Set<Text>, wrapper: Instance) -> Wrapped {
  split = split_wires(patch.wires, selection, wrapper.name)
  var remaining = patch.instances.filter(instance => not selection.has(instance.name))
  remaining.push(wrapper)
  selected = patch.instances.filter(instance => selection.has(instance.name))
  inner = Definition {
    name: wrapper.definition,
    inputs: split.inputs,
    outputs: split.outputs,
    body: :patch(Patch { instances: selected, wires: split.inner }),
  }

  Wrapped { outer: Patch { instances: remaining, wires: split.outer }, inner }
}

// The wires around the new instance and inside it, and the ports where they meet.
data Split { outer: List<Wire>, inner: List<Wire>, inputs: List<Text>, outputs: List<Text> }

// Cuts each wire that crosses the selection's edge in two. Wires only share a port if they start at
// the same place, since a port that merged two signals would send each to the other's targets.
fn split_wires(wires: [Wire], selection: Set<Text>, instance: Text) -> Split {
  var entering = Map<End, Text>(), leaving = Map<End, Text>()
  for wire in wires {
    match (is_selected(wire.from, selection), is_selected(wire.to, selection)) {
      (false, true) => _ = entering.get_or_insert(wire.from, wire.to.port())
      (true, false) => _ = leaving.get_or_insert(wire.from, wire.from.port())
      else => {}
    }
  }

  inputs = with_distinct_names(entering)
  outputs = with_distinct_names(leaving)
  var outer = List<Wire>(), inner = List<Wire>()
  for start, port in inputs { outer.push(Wire { from: start, to: :on(instance, port) }) }
  for start, port in outputs { inner.push(Wire { from: start, to: :own(port) }) }
  for wire in wires {
    match (is_selected(wire.from, selection), is_selected(wire.to, selection)) {
      (false, false) => outer.push(wire)
      (true, true) => inner.push(wire)
      (false, true) => inner.push(Wire { from: :own(inputs[wire.from]), to: wire.to })
      (true, false) => outer.push(Wire { from: :on(instance, outputs[wire.from]), to: wire.to })
    }
  }

  Split { outer, inner, inputs: inputs.values(), outputs: outputs.values() }
}

fn is_selected(end: End, selection: Set<Text>) -> Bool {
  end is :on(instance, _) and selection.has(instance)
}

fn with_distinct_names(ports: Map<End, Text>) -> Map<End, Text> {
  names = distinct_names(ports.values())
  var renamed = Map<End, Text>()
  for position in 0..ports.size { renamed[ports.key_at(position)] = names.key_at(position) }
  renamed
}
