// Replaces instances with what's inside them.
part proofs/expansions

import ./definitions { Definition, End, Instance, Link, Patch, Side, Wire }
import ./layouts { Interface, Layout, port_number }
import ./libraries { is_current }
import ./names { distinct_names, is_first }
import ./places { instances }
import ./problems { Problem }
import ./splicing { Tip, has_short_runs, is_short_run, short_runs, splice }
import ./wrapping { is_like_wrapped, keeps }

// The primitive that flattening leaves on a loop that has no other box.
pub const junction = "(junction)"

pub fn junction_definition() -> Definition {
  link = Link { input: "in", output: "out" }
  Definition { name: junction, inputs: ["in"], outputs: ["out"], body: :primitive([link]) }
}

// `origins` gives the path that each instance had before. A new junction has none.
pub data Flattened { definition: Definition, origins: Map<Text, List<Text>> }

// Flattens one instance by one level. What comes out keeps its name, unless that's taken.
pub fn flatten_one(layouts: Map<Text, Layout>, root: Layout, instance: Str) -> Flattened
    fails Problem {
  proved require is_current(layouts) and identical(layouts.get(root.definition.name), root)

  // Every other box stays, under its own name.
  claim if succeeds {
    every other in instances(root.definition) {
      other.name == instance or instances(result.definition).has(other)
    }
  }

  claim if succeeds { has_same_ports(root.definition, result.definition) }
  claim if succeeds
      and root.placements.get(instance) is some(placement)
      and layouts.get(placement.definition) is some(inner) {
    is_opened_up(root.definition, instance, inner.definition, result.definition)
  }

  _ = root.placement(instance)
  var expansion = Expansion { layouts, frames: [Frame { layout: root, origin: none }] }
  spec empty = expansion
  outer_fates = expansion.unpack(0, (name, _) => name == instance)
  spec half = expansion
  proof first_frame_is_unpacked(empty, half, outer_fates, instance)
  inner_fates = expansion.unpack(1, (_, _) => false)
  proof both_frames_are_unpacked(half, expansion, inner_fates, instance)
  names = expansion.kept.map(box => copy box.path[box.path.size - 1])
  prove names == last_names(expansion.kept)
  flattened = expansion.finish(names)
  proof unwraps(expansion, instance, half.kept.size, flattened.definition)
  flattened
}

// Flattens every instance down to primitives, each of which is named after its path.
pub fn flatten_all(layouts: Map<Text, Layout>, root: Layout, max_instances: Size) -> Flattened
    fails Problem {
  if root.definition.body is :primitive(_) {
    return Flattened { definition: root.definition, origins: Map() }
  }

  var expansion = Expansion { layouts, frames: [Frame { layout: root, origin: none }] }
  var frame = 0, instance_count = 0
  while frame < expansion.frames.size {
    instance_count += expansion.frames[frame].layout.placements.size
    if instance_count > max_instances {
      fail :too_many_instances(root.definition.name, max_instances)
    }

    _ = expansion.unpack(frame, (_, inner) => inner.definition.body is :patch(_))
    frame += 1
  }

  expansion.finish(expansion.kept.map(box => box.path.join("/")))
}

// The root patch, or an instance that's being flattened away.
type Frame { layout: read Layout, origin: Origin? }

// An instance's ports become seams, in order, from `first_seam`.
type Origin { frame: Size, instance: Text, first_seam: Size }

// An instance that remains.
type Kept { path: List<Text>, definition: Text }

type Fate = kept(Size) | dissolved(Size)  // It holds a position in `kept`, or a first seam.

type Expansion {
  layouts: read Map<Text, Layout>,
  frames: List<Frame>,
  kept: List<Kept> = [],
  wires: List<(Tip, Tip)> = [],
  seam_count: Size = 0,
}

// Collects a frame's wires and the instances that remain, and adds a frame for each of the others.
// It returns the fate of each instance.
fn Expansion.unpack(edit self, frame: Size, should_open: fn(Str, Layout) -> Bool) -> List<Fate>
    fails Problem {
  claim if succeeds {
    is_sorted_out(old self, self, frame, result) and has_wires_of(old self, self, frame, result)
  }

  claim if succeeds { follows_choice(old self, frame, result, should_open) }

  layout = @frames[frame].layout
  patch = layout.patch()
  fates = @sort_out(frame, should_open)
  spec sorted = self
  for done, wire in patch.wires {
    invariant @wires.size == sorted.wires.size + done
      and every at, earlier in sorted.wires { @wires[at] == earlier }
    invariant every at in 0..done {
      are_tips(sorted.frames[frame], fates, patch.wires[at], @wires[sorted.wires.size + at])
    }

    from = @frames[frame].tip(wire.from, :input, :output, fates)
    to = @frames[frame].tip(wire.to, :output, :input, fates)
    @wires.push((from, to))
  }

  fates
}

fn Expansion.sort_out(edit self, frame: Size, should_open: fn(Str, Layout) -> Bool) -> List<Fate> {
  claim is_sorted_out(old self, self, frame, result) and @wires == old @wires
  claim result.size == (old @frames)[frame].layout.placements.size
    and follows_choice(old self, frame, result, should_open)

  placements = @frames[frame].layout.placements
  var fates = List<Fate>()
  for at in 0..placements.size {
    invariant fates.size == at and @wires == old @wires

    instance = placements.key_at(at)
    definition = placements.value_at(at).definition
    inner = @layouts.get(definition) else panic("a library defines every name it uses")
    if should_open(instance, inner) {
      fates.push(:dissolved(@seam_count))
      origin = Origin { frame, instance, first_seam: @seam_count }
      @frames.push(Frame { layout: inner, origin })
      @seam_count += inner.interface.port_count()
    } else {
      fates.push(:kept(@kept.size))
      @kept.push(Kept { path: @path_to(frame, instance), definition })
    }
  }

  fates
}

fn Expansion.path_to(self, frame: Size, instance: Str) -> List<Text> {
  claim result.last() == instance

  var path: List<Text> = [instance], at = frame
  while @frames[at].origin is some(origin) {
    path.push(origin.instance)
    at = origin.frame
  }

  path.reverse()
  path
}

fn Frame.tip(self, end: End, own_side: Side, instance_side: Side, fates: [Fate]) -> Tip {
  claim is_tip(self, fates, end, own_side, instance_side, result)

  match end {
    :own(port) => {
      origin = @origin else return :own(port)
      seam(origin.first_seam, @layout.interface, own_side, port)
    }
    :on(instance, port) => {
      position = @layout.placements.position(instance) else panic("a library's wires are checked")
      match fates[position] {
        :kept(box) => :on(box, port)
        :dissolved(first_seam) =>
          seam(first_seam, @layout.placements.value_at(position).interface, instance_side, port)
      }
    }
  }
}

fn seam(first_seam: Size, interface: Interface, side: Side, port: Str) -> Tip {
  number = interface.number_of(side, port) else panic("a library's wires are checked")
  :seam(first_seam + number)
}

// Builds the flattened patch, given a name that each instance that remains would like.
fn Expansion.finish(self, take wanted: List<Text>) -> Flattened {
  spec given = old wanted

  require wanted.size == @kept.size
  claim @frames.size > 0
    and has_same_ports(@frames[0].layout.definition, result.definition)
    and result.definition.body is :patch(_)
  claim every box, kept in @kept {
    if is_first(given, box) {
      instances(result.definition).get(box) is some(found)
        and found.name == given[box]
        and found.definition == kept.definition
    }
  }

  claim if has_short_runs(@wires) and (every box in 0..given.size { is_first(given, box) }) {
    result.definition.body is :patch(patch)
      and patch.instances.size == @kept.size
      and every wire: Wire { patch.wires.has(wire) == is_named_run(@wires, given, wire) }
  }

  // Ports that aren't wired can far outnumber the wires, so only the wired seams are spliced.
  seams = wired_seams(@wires)
  pieces = @wires.map(((from, to)) => (renumbered(from, seams), renumbered(to, seams)))
  spliced = splice(pieces, seams.size, @kept.size)
  wanted.grow_by(spliced.junctions.count, "junction")
  names = distinct_names(wanted).into_list()

  boxes = List.filled_by(names.size, box => Instance {
    name: names[box],
    definition: if box < @kept.size { @kept[box].definition } else { junction },
  })

  var origins = Map<Text, List<Text>>()
  for box, kept in @kept { origins[names[box]] = kept.path }

  wires = named_wires(spliced.wires, names)
  proof if has_short_runs(@wires) and (every box in 0..given.size { is_first(given, box) }) {
    renumbering_keeps_runs(@wires, seams, pieces)
    short_runs(pieces, seams.size, @kept.size, spliced)
    names_short_runs(@wires, spliced.wires, given, wires)
  }

  Flattened {
    definition: @frames[0].layout.definition.with_patch(Patch { instances: boxes, wires }),
    origins,
  }
}

fn wired_seams(wires: [(Tip, Tip)]) -> Set<Size> {
  claim result.size <= 2 * wires.size

  var seams = Set<Size>()
  for done, (from, to) in wires {
    invariant seams.size <= 2 * done

    if from is :seam(number) { seams.put(number) }
    if to is :seam(number) { seams.put(number) }
  }

  seams
}

// Numbers a seam by its position among these.
fn renumbered(tip: Tip, seams: Set<Size>) -> Tip {
  claim is_renumbered(seams, tip, result)

  :seam(number) = tip else return tip
  :seam(seams.position(number) else panic("these are all the wired seams"))
}

fn named_wires(wires: [(Tip, Tip)], names: [Text]) -> List<Wire> {
  claim result.size == wires.size and every at, (from, to) in wires {
    is_named(names, from, result[at].from) and is_named(names, to, result[at].to)
  }

  wires.map(((from, to)) => Wire { from: end_of(from, names), to: end_of(to, names) })
}

fn end_of(tip: Tip, names: [Text]) -> End {
  match tip {
    :own(port) => :own(port)
    :on(box, port) => :on(names[box], port)
    :seam(_) => panic("splicing leaves no seam")
  }
}

// The claims on `flatten_one` are written in these terms.

pub spec fn has_same_ports(before: Definition, after: Definition) -> Bool {
  after.name == before.name and after.inputs == before.inputs and after.outputs == before.outputs
}

// If an instance is like those that wrapping makes, flattening it gives just the other boxes and
// those inside it, with each wire that was whole or in two halves.
pub spec fn is_unwrapped(outside: Patch, instance: Text, inside: Patch, flat: Patch) -> Bool {
  if is_like_wrapped(outside, instance, inside) {
    (every box: Instance {
      flat.instances.has(box)
        == (inside.instances.has(box) or (outside.instances.has(box) and box.name != instance))
    })
      and every wire: Wire {
        flat.wires.has(wire) == keeps(outside.wires, inside.wires, instance, wire)
      }
  }
}

spec fn is_opened_up(
  outer: Definition,
  instance: Text,
  inner: Definition,
  flattened: Definition,
) -> Bool {
  outer.body is :patch(outside)
    and inner.body is :patch(inside)
    and flattened.body is :patch(flat)
    and is_unwrapped(outside, instance, inside, flat)
}
