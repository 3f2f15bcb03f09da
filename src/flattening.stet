// Replaces instances with what's inside them.
import ./definitions { Definition, End, Instance, Link, Patch, Side, Wire }
import ./layouts { Interface, Layout }
import ./names { distinct_names }
import ./problems { Problem }
import ./splicing { Tip, splice }

// The primitive that flattening leaves on a loop that has no other box.
pub const junction = "(junction)"

pub fn junction_definition() -> Definition {
  link = Link { input: "in", output: "out" }
  Definition { name: junction, inputs: ["in"], outputs: ["out"], body: :primitive([link]) }
}

// `origins` gives the path that each instance had before. A new junction has none.
pub data Flattened { definition: Definition, origins: Map<Text, List<Text>> }

// Flattens one instance by one level. What comes out keeps its name, unless that's taken.
pub fn flatten_one(layouts: Map<Text, Layout>, root: Layout, instance: Str) -> Flattened
    fails Problem {
  _ = root.placement(instance)
  var expansion = Expansion { layouts, frames: [Frame { layout: root, origin: none }] }
  expansion.unpack(0, (name, _) => name == instance)
  expansion.unpack(1, (_, _) => false)
  expansion.finish(path => copy path[path.size - 1])
}

// Flattens every instance down to primitives, each of which is named after its path.
pub fn flatten_all(layouts: Map<Text, Layout>, root: Layout, max_instances: Size) -> Flattened
    fails Problem {
  if root.definition.body is :primitive(_) {
    return Flattened { definition: root.definition, origins: Map() }
  }

  var expansion = Expansion { layouts, frames: [Frame { layout: root, origin: none }] }
  var frame = 0, instance_count = 0
  while frame < expansion.frames.size {
    instance_count += expansion.frames[frame].layout.placements.size
    if instance_count > max_instances {
      fail :too_many_instances(root.definition.name, max_instances)
    }

    expansion.unpack(frame, (_, inner) => inner.definition.body is :patch(_))
    frame += 1
  }

  expansion.finish(path => path.join("/"))
}

// The root patch, or an instance that's being flattened away.
type Frame { layout: read Layout, origin: Origin? }

// An instance's ports become seams, in order, from `first_seam`.
type Origin { frame: Size, instance: Text, first_seam: Size }

// An instance that remains.
type Kept { path: List<Text>, definition: Text }

type Fate = kept(Size) | dissolved(Size)  // It holds a position in `kept`, or a first seam.

type Expansion {
  layouts: read Map<Text, Layout>,
  frames: List<Frame>,
  kept: List<Kept> = [],
  wires: List<(Tip, Tip)> = [],
  seam_count: Size = 0,
}

// Collects a frame's wires and the instances that remain, and adds a frame for each of the others.
fn Expansion.unpack(edit self, frame: Size, should_open: fn(Str, Layout) -> Bool) fails Problem {
  layout = @frames[frame].layout
  patch = layout.patch()
  var fates = List<Fate>()
  for instance, placement in layout.placements {
    inner = @layouts.get(placement.definition) else panic("a library defines every name it uses")
    if should_open(instance, inner) {
      fates.push(:dissolved(@seam_count))
      origin = Origin { frame, instance, first_seam: @seam_count }
      @frames.push(Frame { layout: inner, origin })
      @seam_count += inner.interface.port_count()
    } else {
      fates.push(:kept(@kept.size))
      @kept.push(Kept { path: @path_to(frame, instance), definition: placement.definition })
    }
  }

  for wire in patch.wires {
    from = @frames[frame].tip(wire.from, :input, :output, fates)
    to = @frames[frame].tip(wire.to, :output, :input, fates)
    @wires.push((from, to))
  }
}

fn Expansion.path_to(self, frame: Size, instance: Str) -> List<Text> {
  var path: List<Text> = [instance], at = frame
  while @frames[at].origin is some(origin) {
    path.push(origin.instance)
    at = origin.frame
  }

  path.reverse()
  path
}

fn Frame.tip(self, end: End, own_side: Side, instance_side: Side, fates: [Fate]) -> Tip {
  match end {
    :own(port) => {
      origin = @origin else return :own(port)
      seam(origin.first_seam, @layout.interface, own_side, port)
    }
    :on(instance, port) => {
      position = @layout.placements.position(instance) else panic("a library's wires are checked")
      match fates[position] {
        :kept(box) => :on(box, port)
        :dissolved(first_seam) =>
          seam(first_seam, @layout.placements.value_at(position).interface, instance_side, port)
      }
    }
  }
}

fn seam(first_seam: Size, interface: Interface, side: Side, port: Str) -> Tip {
  number = interface.number_of(side, port) else panic("a library's wires are checked")
  :seam(first_seam + number)
}

// Builds the flattened patch. `name_for` suggests a name for the instance that was at a path.
fn Expansion.finish(self, name_for: fn([Text]) -> Text) -> Flattened {
  spliced = splice(@wires, @seam_count, @kept.size)
  var wanted = @kept.map(box => name_for(box.path))
  wanted.grow_by(spliced.junctions.count, "junction")
  names = distinct_names(wanted).into_list()

  var instances = List<Instance>(), origins = Map<Text, List<Text>>()
  for position, box in @kept {
    instances.push(Instance { name: names[position], definition: box.definition })
    origins[names[position]] = box.path
  }

  for name in names[@kept.size..] { instances.push(Instance { name, definition: junction }) }

  wires =
    spliced.wires.map(((from, to)) => Wire { from: end_of(from, names), to: end_of(to, names) })
  Flattened {
    definition: @frames[0].layout.definition.with_patch(Patch { instances, wires }),
    origins,
  }
}

fn end_of(tip: Tip, names: [Text]) -> End {
  match tip {
    :own(port) => :own(port)
    :on(box, port) => :on(names[box], port)
    :seam(_) => panic("splicing leaves no seam")
  }
}
