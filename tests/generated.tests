// Random libraries. Names come from a small pool so that they often clash between levels, and the
// wiring is free to fan in, fan out, loop, dangle and pass straight through.
import patchwork { Body, Definition, End, Instance, Link, Patch, Wire }
import random { Rng }

const port_names: List<Text> = ["x", "y", "x_2"]
const instance_names: List<Text> = ["a", "b", "a/a", "a/b"]
const cabling_names: List<Text> = ["a", "a_2", "junction", "junction_2"]

// A test that calls this runs once with each kind of library.
pub fn any_definitions(edit rng: Rng) -> List<Definition> {
  if each(false, true) { random_cabling(edit rng) } else { random_definitions(edit rng) }
}

// Each definition only uses earlier ones, and the last is a patch called "top".
pub fn random_definitions(edit rng: Rng) -> List<Definition> {
  var made = List<Definition>()
  for name in ["p", "q"] { made.push(random_primitive(edit rng, name)) }
  for name in ["low", "middle", "top"] { made.push(random_patch(edit rng, name, made)) }
  made
}

// Like `random_definitions`, but most boxes hold nothing but wires, so one patch often has several
// loops with no primitive on them. Some boxes have the names that new junctions want.
fn random_cabling(edit rng: Rng) -> List<Definition> {
  var made: List<Definition> = [random_primitive(edit rng, "p")]
  for name in ["low", "middle", "top"] {
    var instances = List<Instance>(), wires = List<Wire>()
    for instance in some_names(edit rng, if name == "low" { [] } else { cabling_names }) {
      used = made[max(rng.below(made.size), rng.below(made.size))]
      instances.push(Instance { name: instance, definition: used.name })
      for port in used.outputs {
        if used.inputs.has(port) and rng.below(2) == 0 {
          wires.push(Wire { from: :on(instance, port), to: :on(instance, port) })
        }
      }
    }

    for port in port_names {
      if rng.below(4) > 0 { wires.push(Wire { from: :own(port), to: :own(port) }) }
    }

    wires.append(random_wires(edit rng, port_names, port_names, instances, made).first_items(4))
    body: Body = :patch(Patch { instances, wires })
    made.push(Definition { name, inputs: port_names, outputs: port_names, body })
  }

  made
}

pub fn random_primitive(edit rng: Rng, name: Str) -> Definition {
  inputs = some_names(edit rng, port_names)
  outputs = some_names(edit rng, port_names)
  primitive_with(edit rng, name, inputs, outputs)
}

pub fn random_patch(edit rng: Rng, name: Str, usable: [Definition]) -> Definition {
  inputs = some_names(edit rng, port_names)
  outputs = some_names(edit rng, port_names)
  patch_with(edit rng, name, inputs, outputs, usable)
}

// A definition with the same ports and other contents.
pub fn rewired(edit rng: Rng, original: Definition, usable: [Definition]) -> Definition {
  if original.body is :primitive(_) or usable.is_empty() {
    return primitive_with(edit rng, original.name, original.inputs, original.outputs)
  }

  patch_with(edit rng, original.name, original.inputs, original.outputs, usable)
}

fn primitive_with(edit rng: Rng, name: Str, inputs: [Text], outputs: [Text]) -> Definition {
  var links = List<Link>()
  for input in inputs {
    for output in outputs {
      if rng.below(2) == 0 { links.push(Link { input, output }) }
    }
  }

  Definition { name, inputs, outputs, body: :primitive(links) }
}

fn patch_with(
  edit rng: Rng,
  name: Str,
  inputs: [Text],
  outputs: [Text],
  usable: [Definition],
) -> Definition {
  var instances = List<Instance>()
  for instance in some_names(edit rng, instance_names) {
    // Later definitions are likelier, which makes for deeper nesting.
    used = usable[max(rng.below(usable.size), rng.below(usable.size))]
    instances.push(Instance { name: instance, definition: used.name })
  }

  wires = random_wires(edit rng, inputs, outputs, instances, usable)
  Definition { name, inputs, outputs, body: :patch(Patch { instances, wires }) }
}

fn random_wires(
  edit rng: Rng,
  inputs: [Text],
  outputs: [Text],
  instances: [Instance],
  usable: [Definition],
) -> List<Wire> {
  var starts = inputs.map(port => End.own(port)), ends = outputs.map(port => End.own(port))
  for instance in instances {
    used = usable.first_where(each => each.name == instance.definition) else panic("it's usable")
    for port in used.outputs { starts.push(:on(instance.name, port)) }
    for port in used.inputs { ends.push(:on(instance.name, port)) }
  }

  var wires = List<Wire>()
  for _ in 0..rng.below(starts.size + ends.size + 1) {
    if rng.choice(starts) is some(from) and rng.choice(ends) is some(to) {
      wires.push(Wire { from, to })
    }
  }

  wires
}

// About two thirds of the pool, in any order.
pub fn some_names(edit rng: Rng, pool: [Text]) -> List<Text> {
  var names = pool.filter(_ => rng.below(3) > 0)
  rng.shuffle(edit names)
  names
}

// Any of these. If there are none, it's a name that nothing has.
pub fn pick(edit rng: Rng, pool: [Text]) -> Text { rng.choice(pool) else "nope" }
