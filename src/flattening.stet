// Replaces instances with what's inside them.
part proofs/expansions

import ./definitions { Definition, End, Instance, Link, Patch, Role, Side, Wire }
import ./layouts { Layout }
import ./names { distinct_names, is_first }
import ./problems { Problem }
import ./splicing { Tip, has_short_runs, is_short_run, short_runs, splice }
import ./wrapping { is_like_wrapped, keeps }

// The primitive that flattening leaves on a loop that has no other box.
pub const junction = "(junction)"

pub fn junction_definition() -> Definition {
  link = Link { input: "in", output: "out" }
  Definition { name: junction, inputs: ["in"], outputs: ["out"], body: :primitive([link]) }
}

// `origins` gives the path that each instance had before. A new junction has none.
pub data Flattened { definition: Definition, origins: Map<Text, List<Text>> }

// A patch with one instance flattened, and the name that each box from inside it now has.
pub data Unwrapped { patch: Patch, new_names: Map<Text, Text> }

// Flattens one instance by one level. What comes out keeps its name, unless that's taken. It only
// needs the boxes and wires, so it works on a patch that's too large to have a Layout.
pub fn flatten_one(outside: Patch, instance: Str, inside: Patch) -> Unwrapped {
  // Every other box stays, under its own name.
  claim every other in outside.instances {
    other.name == instance or result.patch.instances.has(other)
  }

  claim is_unwrapped(outside, instance, inside, result.patch)

  var expansion = Expansion {}
  outer_fates = expansion.unpack(none, outside, box => box.name == instance)
  :dissolved(frame) = outer_fates[instance] else panic("that instance was chosen")
  spec half = expansion
  first_inner = expansion.kept.size
  inner_fates = expansion.unpack(frame, inside, _ => false)
  proof inside_is_unpacked(half, expansion, outside, inside, inner_fates, instance, frame)
  names = expansion.kept.map(box => copy box.path[box.path.size - 1])
  patch = expansion.finish(names)
  proof unwraps(expansion, outside, inside, instance, frame, first_inner, patch)

  var new_names = Map<Text, Text>()
  for at, box in inside.instances { new_names[box.name] = patch.instances[first_inner + at].name }
  Unwrapped { patch, new_names }
}

// Flattens every instance down to primitives, each of which is named after its path.
pub fn flatten_all(layouts: Map<Text, Layout>, root: Layout, max_instances: Size) -> Flattened
    fails Problem {
  if root.definition.body is :primitive(_) {
    return Flattened { definition: root.definition, origins: Map() }
  }

  var expansion = Expansion {}
  expansion.open_patches(layouts, root.definition.name, none, max_instances)

  // The frames are a queue, since each adds one for every patch inside it.
  var frame = 0
  while frame < expansion.frames.size {
    expansion.open_patches(layouts, root.definition.name, frame, max_instances)
    frame += 1
  }

  flat = expansion.finish(expansion.kept.map(box => box.path.join("/")))
  var origins = Map<Text, List<Text>>()
  for box, kept in expansion.kept { origins[flat.instances[box].name] = kept.path }
  Flattened { definition: root.definition.with_patch(flat), origins }
}

// An instance that's being flattened away. Its parent is another frame, or none for the root patch.
type Frame { parent: Size?, instance: Instance }

// One of a frame's ports.
type Seam { frame: Size, side: Side, port: Str }

// An instance that remains.
type Kept { path: List<Text>, definition: Text }

type Fate = kept(Size) | dissolved(Size)  // It holds a position in `kept`, or one in `frames`.
type Fates = Map<Text, Fate>              // Those of one patch's instances.

type Expansion {
  frames: List<Frame> = [],
  kept: List<Kept> = [],
  wires: List<(Tip, Tip)> = [],
  seams: Set<Seam> = Set(),  // Just the wired ones, since the others can far outnumber the wires.
}

// Unpacks a frame, or else `root` itself, and keeps just its primitives.
fn Expansion.open_patches(
  edit self,
  layouts: Map<Text, Layout>,
  root: Str,
  frame: Size?,
  max_instances: Size,
) fails Problem {
  from layouts

  name: Str = if frame is some(at) { @frames[at].instance.definition } else { root }
  patch = layouts[name].patch()

  // Every instance so far has become a frame or been kept.
  if @frames.size + @kept.size + patch.instances.size > max_instances {
    fail :too_many_instances(root, max_instances)
  }

  _ = @unpack(frame, patch, box => layouts[box.definition].definition.body is :patch(_))
}

// Collects a frame's wires and the instances that remain, and adds a frame for each of the others.
fn Expansion.unpack(
  edit self,
  frame: Size?,
  patch: Patch,
  should_open: fn(Instance) -> Bool,
) -> Fates {
  from patch
  claim is_unpacked(old self, self, frame, patch, result)
  claim follows_choice(patch.instances, result, should_open)

  fates = @sort_out(frame, patch.instances, should_open)
  spec sorted = self
  for done, wire in patch.wires {
    invariant has_wires_of(sorted, self, frame, patch.wires[..done], fates)

    from = @tip(frame, fates, wire.from, :source)
    to = @tip(frame, fates, wire.to, :target)
    @wires.push((from, to))
  }

  fates
}

fn Expansion.sort_out(
  edit self,
  frame: Size?,
  boxes: [Instance],
  should_open: fn(Instance) -> Bool,
) -> Fates {
  claim is_sorted_out(boxes, result, old @kept, @kept)
    and follows_choice(boxes, result, should_open)

  var fates = Fates()
  for done, box in boxes {
    invariant is_sorted_out(boxes[..done], fates, old @kept, @kept)
    invariant follows_choice(boxes[..done], fates, should_open)

    if fates.has(box.name) { panic("a patch's instances are checked") }

    if should_open(box) {
      fates[box.name] = :dissolved(@frames.size)
      @frames.push(Frame { parent: frame, instance: box })
    } else {
      fates[box.name] = :kept(@kept.size)
      @kept.push(Kept { path: @path_to(frame, box.name), definition: box.definition })
    }
  }

  fates
}

fn Expansion.path_to(self, frame: Size?, instance: Str) -> List<Text> {
  claim result.last() == instance

  var path: List<Text> = [instance], outer = frame
  while outer is some(at) {
    path.push(@frames[at].instance.name)
    outer = @frames[at].parent
  }

  path.reverse()
  path
}

fn Expansion.tip(edit self, frame: Size?, fates: Fates, end: End, role: Role) -> Tip {
  from end
  claim is_tip(@seams, frame, fates, end, role.own_side, role.instance_side, result)
  claim keeps_numbers(old @seams, @seams) and @seams.size <= old @seams.size + 1

  match end {
    :own(port) => if frame is some(at) { @seam(at, role.own_side, port) } else { :own(port) }
    :on(instance, port) => match fates[instance] {
      :kept(box) => :on(box, port)
      :dissolved(inner) => @seam(inner, role.instance_side, port)
    }
  }
}

fn Expansion.seam(edit self, frame: Size, side: Side, port: Str) -> Tip {
  from port

  seam = Seam { frame, side, port }
  if @seams.position(seam) is some(number) { return :seam(number) }

  @seams.put(seam)
  :seam(@seams.size - 1)
}

// Builds the flattened patch, given a name that each instance that remains would like.
fn Expansion.finish(self, take wanted: List<Text>) -> Patch {
  spec given = old wanted

  require wanted.size == @kept.size, @seams.size <= 2 * @wires.size
  claim is_finished(self, given, result)

  spliced = splice(@wires, @seams.size, @kept.size)
  wanted.grow_by(spliced.junctions.count, "junction")
  names = distinct_names(wanted).into_list()

  boxes = List.filled_by(names.size, box => Instance {
    name: names[box],
    definition: if box < @kept.size { @kept[box].definition } else { junction },
  })

  wires = named_wires(spliced.wires, names)
  proof if has_short_runs(@wires) and (every box in 0..given.size { is_first(given, box) }) {
    short_runs(@wires, @seams.size, @kept.size, spliced)
    names_short_runs(@wires, spliced.wires, given, wires)
  }

  Patch { instances: boxes, wires }
}

fn named_wires(wires: [(Tip, Tip)], names: [Text]) -> List<Wire> {
  claim result.size == wires.size and every at, (from, to) in wires {
    is_named(names, from, result[at].from) and is_named(names, to, result[at].to)
  }

  wires.map(((from, to)) => Wire { from: end_of(from, names), to: end_of(to, names) })
}

fn end_of(tip: Tip, names: [Text]) -> End {
  match tip {
    :own(port) => :own(port)
    :on(box, port) => :on(names[box], port)
    :seam(_) => panic("splicing leaves no seam")
  }
}

// The claims on `flatten_one` are written in these terms.

// If an instance is like those that wrapping makes, flattening it gives just the other boxes and
// those inside it, with each wire that was whole or in two halves.
pub spec fn is_unwrapped(outside: Patch, instance: Text, inside: Patch, flat: Patch) -> Bool {
  if is_like_wrapped(outside, instance, inside) {
    (every box: Instance {
      flat.instances.has(box)
        == (inside.instances.has(box) or (outside.instances.has(box) and box.name != instance))
    })
      and every wire: Wire {
        flat.wires.has(wire) == keeps(outside.wires, inside.wires, instance, wire)
      }
  }
}
