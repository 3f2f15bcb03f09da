// Random lists that take patches over the limit of 2^30 and back.
//
// Each list is first made one edit at a time in a scale model, where nothing is ever too large. A
// port "0" there stands for 1,024 real ones, so a box that passes a signal on stands for 2^20
// pairs. A patch has either a few such boxes or a crowd of them, and is never close to the limit.
import patchwork {
  Definition, Edit, End, Instance, Library, Patch, Problem, Refusal, junction, wire,
}
import random { Rng }
import ./generated { pick }
import ./reading { by_name, instances_in }
import ./refusals { refusal_of }
import ./samples { crowd, hub_matrix, numbered_ports }

const width = 1024
const names: List<Text> = ["matrix", "rack", "hall", "stage"]

fn widened(take definition: Definition) -> Definition {
  ports = numbered_ports(width)
  if not definition.inputs.is_empty() {
    definition.inputs = ports
    definition.outputs = ports
  }

  if edit definition.body is :patch(inside) {
    inside.wires = inside.wires.flat_map(
      each => ports.map(port => wire(moved(each.from, port), moved(each.to, port)))
    )
  }

  definition
}

fn moved(end: End, port: Str) -> End {
  match end {
    :own("0") => :own(port)
    :on(instance, "0") => :on(instance, port)
    else => end
  }
}

fn at_full_size(edits: [Edit]) -> List<Edit> {
  edits.map(step => match step {
    :add(batch) => Edit.add(batch.map(definition => widened(definition)))
    :replace(batch) => Edit.replace(batch.map(definition => widened(definition)))
    else => copy step
  })
}

// A matrix, a patch that leads through one box, or an empty one. Any of them may have a crowd too.
fn any_version(edit rng: Rng, name: Str, usable: [Text]) -> Definition {
  others = usable.filter(other => other != name)
  var definition = Definition { ..hub_matrix(1), name }
  if edit definition.body is :patch(inside) {
    match rng.below(6) {
      0 => inside = Patch { instances: [], wires: [] }
      1 => inside = Patch {
        instances: [Instance { name: "w", definition: pick(edit rng, others) }],
        wires: [wire(:own("0"), :on("w", "0")), wire(:on("w", "0"), :own("0"))],
      }
      else => {}
    }

    if rng.below(2) == 0 {
      inside.instances.append(crowd(pick(edit rng, others), width + 20))
    }
  }

  definition
}

fn any_edit(edit rng: Rng, model: Library) -> Edit {
  present = model.definitions().map(definition => copy definition.name)
  absent = names.filter(name => not present.has(name))
  (name, other) = (pick(edit rng, present), pick(edit rng, present))
  box = pick(edit rng, ["m0", "m1"])
  match rng.below(12) {
    0..=1 => :add(absent.map(new => any_version(edit rng, new, names)))
    2..=3 => :replace([any_version(edit rng, name, present)])
    4 => :replace([any_version(edit rng, name, present), any_version(edit rng, other, present)])
    5 => :wrap(name, [box], "group", "g")
    6 => :flatten(name, pick(edit rng, [box, "w"]))
    7 => :make_unique(name, [box])
    8 => :place(name, box, other)
    9 => :delete(name, pick(edit rng, [box, "hub"]))
    10 => :rename_definition(name, pick(edit rng, absent))
    else => :remove(name)
  }
}

fn is_too_large(model: Library, name: Str) -> Bool {
  instances_in(model.get(name))
      .count(box => box.definition != junction and not model.summary(box.definition).is_empty())
    > width
}

// Whether a patch is too large, if any inside it that are too large have empty summaries.
fn is_over_by_itself(take model: Library, name: Str) -> Bool {
  silence_inside(edit model, name)
  is_too_large(model, name)
}

fn silence_inside(edit model: Library, name: Str) fails Problem {
  for used in Set.of(instances_in(model.get(name)).map(box => copy box.definition)) {
    silence_inside(edit model, used)
    if is_too_large(model, used) and model.get(used) is some(definition) {
      silent = Definition { ..definition, body: :primitive([]) }
      model.replace([silent])
    }
  }
}

// What a definition is called after these edits, unless they remove it.
fn name_after(edits: [Edit], take name: Text) -> Text? {
  for step in edits {
    if step == :remove(name) { return none }
    if step is :rename_definition(renamed, new_name) and renamed == name { name = new_name }
  }

  name
}

// `models` has the model before each edit, and then the result.
fn expect_fair_blame(refusal: Refusal, edits: [Edit], models: [Library]) {
  :too_large(name) = refusal.problem else panic("the list has no other fault")
  at = refusal.position
  expect name_after(edits[at + 1..], name) is some(last) and is_too_large(models[edits.size], last)
  expect edits[at] is not :rename_definition(_, _)
  expect is_over_by_itself(models[at + 1], name) and not is_over_by_itself(models[at], name)
}

test "a list is refused for size exactly if that's its only fault, and says where" (seed: u64) {
  set_time_limit(120s)
  var rng = random.new(seed), edits = List<Edit>()
  start = [hub_matrix(1), Definition { ..hub_matrix(1), name: "rack" }]
  var model = Library.of(start), library = Library.of(start.map(definition => widened(definition)))
  var models: List<Library> = [model]
  for _ in 0..12 {
    step = any_edit(edit rng, model)
    if refusal_of(edit model, [step]) is not none {
      expect refusal_of(edit library, at_full_size(edits + [step])) is some(bad)
        and bad.position == edits.size
        and bad.problem is not :too_large(_)
    } else {
      edits.push(step)
      models.push(model)
    }
  }

  refusal = refusal_of(edit library, at_full_size(edits))
  if model.definitions().any(definition => is_too_large(model, definition.name)) {
    expect refusal?.problem is some(:too_large(_))
    expect_fair_blame(try refusal, edits, models)
  } else {
    expect refusal is none
    expect by_name(library).map(each => (copy each.name, instances_in(library.get(each.name))))
      == by_name(model).map(each => (copy each.name, instances_in(model.get(each.name))))
  }
}
