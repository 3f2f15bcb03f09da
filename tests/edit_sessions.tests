// Random lists of edits and undos, compared with edit_model.tests.
import patchwork { Definition, Edit, End, Instance, Library, Side, Undo, Wire, junction }
import random { Rng }
import ./edit_model { World }
import ./generated { any_definitions, pick, random_patch, random_primitive, rewired, some_names }
import ./model
import ./reading { by_name, instances_in, patch_in }
import ./refusals { problem_as_call, problem_as_edits, refusal_of }

// Any of these, or now and then a name that may well be wrong.
fn pick_or_guess(edit rng: Rng, pool: [Text]) -> Text {
  if rng.below(8) > 0 and not pool.is_empty() { pick(edit rng, pool) } else { new_name(edit rng) }
}

const spare_names: List<Text> = ["a", "b", "x", "y", "low", "low_2", "middle_2", "low_3", junction]

fn new_name(edit rng: Rng) -> Text { pick(edit rng, spare_names) }

fn World.ports(self, name: Str, side: Side) -> List<Text> {
  definition = @get(name) else return []
  if side == :input { definition.inputs } else { definition.outputs }
}

fn World.any_end(self, edit rng: Rng, name: Str, own_side: Side, box_side: Side) -> End {
  if rng.below(3) > 0 and rng.choice(instances_in(@get(name))) is some(box) {
    return :on(box.name, pick_or_guess(edit rng, @ports(box.definition, box_side)))
  }

  :own(pick_or_guess(edit rng, @ports(name, own_side)))
}

fn World.any_path(self, edit rng: Rng, root: Str) -> List<Text> {
  var path = List<Text>(), name = copy root
  for _ in 0..1 + rng.below(3) {
    box = copy (rng.choice(instances_in(@get(name))) else break)
    path.push(box.name)
    name = box.definition
  }

  path
}

fn World.any_version(self, edit rng: Rng, name: Str) -> Definition {
  usable = @definitions.filter(definition => definition.name == junction or rng.below(2) == 0)
  if rng.below(2) == 0 and @get(name) is some(original) {
    return rewired(edit rng, original, usable)
  }

  if rng.below(4) == 0 {
    random_primitive(edit rng, name)
  } else {
    random_patch(edit rng, name, usable)
  }
}

fn World.any_edit(self, edit rng: Rng) -> Edit {
  names = @definitions.map(definition => copy definition.name)
  name = pick_or_guess(edit rng, names)
  boxes = instances_in(@get(name)).map(box => copy box.name)
  wires = patch_in(@get(name))?.wires else []
  side: Side = if rng.below(2) == 0 { :input } else { :output }
  port = pick_or_guess(edit rng, @ports(name, side))
  wire = Wire {
    from: @any_end(edit rng, name, :input, :output),
    to: @any_end(edit rng, name, :output, :input),
  }

  match rng.below(19) {
    0..=2 => :place(name, new_name(edit rng), pick_or_guess(edit rng, names))
    3 => :delete(name, pick_or_guess(edit rng, boxes))
    4 => :rename_instance(name, pick_or_guess(edit rng, boxes), new_name(edit rng))
    5..=6 => :connect(name, wire)
    7 => :disconnect(name, rng.choice(wires + [wire]) else wire)
    8 => :add_port(name, side, new_name(edit rng))
    9 => :rename_port(name, side, port, new_name(edit rng))
    10 => :remove_port(name, side, port)
    11 => :rename_definition(name, new_name(edit rng))
    12..=13 => :make_unique(name, @any_path(edit rng, name))
    14 => :add(
      some_names(edit rng, spare_names).first_items(2).map(new => @any_version(edit rng, new))
    )
    15 => :replace(
      some_names(edit rng, names)
        .first_items(1 + rng.below(2))
        .map(changed => @any_version(edit rng, changed))
    )
    16 => :remove(name)
    17 => :wrap(name, some_names(edit rng, boxes), new_name(edit rng), new_name(edit rng))
    else => :flatten(name, pick_or_guess(edit rng, boxes))
  }
}

fn differences(before: World, after: World) -> Set<Text> {
  names = (before.definitions + after.definitions).map(definition => copy definition.name)
  Set.of(names.filter(name => before.get(name) != after.get(name)))
}

fn expect_same(library: Library, world: World) {
  fresh = world.library()
  expect by_name(library) == by_name(fresh)
  for definition in world.definitions {
    expect library.summary(definition.name) == fresh.summary(definition.name)
    expect library.loops(definition.name) == fresh.loops(definition.name)
  }
}

// An accepted call.
data Past { before: World, after: World, undo: Undo }

// Applies a list of valid edits. Each bad edit that comes up on the way is tried in its turn.
fn apply_some(edit rng: Rng, edit library: Library) -> Past {
  before = World.of(library)
  var world = copy before, edits = List<Edit>()
  var new_names = Map<Size, Map<Text, Text>>(), unique_definitions = Map<Size, Text>()
  for _ in 0..rng.below(40) {
    step = world.any_edit(edit rng)
    if world.after(step) is some(next) {
      if next.new_names is some(names) { new_names[edits.size] = names }
      if next.unique_definition is some(name) { unique_definitions[edits.size] = name }
      edits.push(step)
      world = next
    } else {
      expect refusal_of(edit library, edits + [step, :remove(junction)])?.position == edits.size
    }
  }

  applied = library.apply(edits)
  expect_same(library, world)
  expect applied.changed == differences(before, world)
  expect applied.new_names == new_names and applied.unique_definitions == unique_definitions
  Past { before, after: world, undo: applied.undo }
}

// Tries an undo, and checks that it's accepted exactly if it should be.
fn try_undo(edit library: Library, past: Past) -> Past? {
  now = World.of(library)
  names = differences(past.before, past.after)
  restored = World {
    definitions: now.definitions.filter(definition => not names.has(definition.name))
      + past.before.definitions.filter(definition => names.has(definition.name)),
  }

  if names.any(name => now.get(name) != past.after.get(name))
      or not model.is_valid(restored.definitions) {
    expect library.undo(past.undo) fails _
    expect World.of(library).definitions == now.definitions
    return none
  }

  undone = library.undo(past.undo)
  expect_same(library, restored)
  expect undone.changed == names
  Past { before: now, after: restored, undo: undone.redo }
}

test "any list does what the model does, and can be undone and redone exactly" (seed: u64) {
  var rng = random.new(seed)
  var library = Library.of(any_definitions(edit rng))
  past = apply_some(edit rng, edit library)
  undone = library.undo(past.undo)
  expect_same(library, past.before)
  library.undo(undone.redo)
  expect_same(library, past.after)
}

test "undos in any order are accepted exactly if nothing is in their way" (seed: u64) {
  var rng = random.new(seed)
  var library = Library.of(any_definitions(edit rng)), history = List<Past>()
  for _ in 0..20 {
    before = World.of(library)
    step = before.any_edit(edit rng)
    after = before.after(step) else continue
    history.push(Past { before, after, undo: library.apply([step]).undo })
    if rng.below(2) == 0
        and try_undo(edit library, history[rng.below(history.size)]) is some(redo) {
      history.push(redo)
    }
  }
}

// Now and then, gives a definition a port or a box twice, or takes away a port that may be in use.
fn spoiled(edit rng: Rng, take definition: Definition) -> Definition {
  if rng.below(8) == 0 { definition.inputs.push("x") }
  if rng.below(8) == 0 { definition.outputs.push("x") }
  if rng.below(8) == 0 { definition.inputs.retain(port => port != "y") }
  if rng.below(8) == 0 { definition.outputs.retain(port => port != "y") }
  if rng.below(8) == 0 and edit definition.body is :patch(patch) {
    patch.instances.push(Instance { name: "a", definition: new_name(edit rng) })
  }

  definition
}

test "an edit is refused for the same fault as the call of its name" (seed: u64) {
  var rng = random.new(seed)
  library = Library.of(any_definitions(edit rng))
  world = World.of(library)
  for _ in 0..60 {
    drawn = world.any_edit(edit rng)
    step: Edit = match drawn {
      :add(batch) => :add(batch.map(definition => spoiled(edit rng, definition)))
      :replace(batch) => :replace(batch.map(definition => spoiled(edit rng, definition)))
      :wrap(_, _, _, _) | :flatten(_, _) => drawn
      else => continue
    }

    (as_edit, as_call) = (problem_as_edits(library, [step]), problem_as_call(library, step))

    // Replacing something that's in use can leave faults in several patches, and any may be named.
    if step is :replace(batch) and batch.any(definition => definition.name != "top") {
      expect (as_edit is none) == (as_call is none)
    } else {
      expect as_edit == as_call
    }
  }
}

test "making an instance unique keeps every connection, and leaves no box like it" (seed: u64) {
  var rng = random.new(seed)
  var library = Library.of(any_definitions(edit rng))
  world = World.of(library)
  before = model.expand(world.definitions, "top")
  paths = before.boxes.keys().filter(path => not before.primitives.has(path))
  path = paths[rng.below(paths.size)]

  name = library.apply([:make_unique("top", path)]).unique_definitions[0]
  after = model.expand(World.of(library).definitions, "top")
  expect after.boxes.filter((_, definition) => definition == name).keys() == [path]
  expect after.ports == before.ports and after.edges == before.edges
}

test "renaming anything leaves the same flattened graph" (seed: u64) {
  var rng = random.new(seed)
  var library = Library.of(any_definitions(edit rng)), root = "top"
  before = shape(library, root)
  for _ in 0..30 {
    step = World.of(library).any_edit(edit rng)
    if step is not (:rename_instance(_, _, _)
        | :rename_port(_, _, _, _)
        | :rename_definition(_, _)) {
      continue
    }

    _ = library.apply([step]) catch _ { continue }
    if step is :rename_definition(name, renamed) and name == root { root = renamed }
    expect shape(library, root) == before
  }
}

// The flattened graph without its names. A renamed port or box keeps its position.
fn shape(library: Library, root: Str) -> (Size, List<(Int?, Int?)>) {
  flat = model.expand(World.of(library).definitions, root)
  ports = Set.of(flat.ports)
  (flat.ports.size, flat.edges.map(((from, to)) => (ports.position(from), ports.position(to))))
}
