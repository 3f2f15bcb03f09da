// What an Expansion holds as frames are unpacked, and why flattening undoes wrapping.
part of flattening

// ## Unpacking one frame

// The frame's first few instances have met these fates, and nothing else has changed but the wires.
spec fn is_sorted_out(before: Expansion, after: Expansion, frame: Size, fates: [Fate]) -> Bool {
  frame < before.frames.size
    and identical(after.layouts, before.layouts)
    and after.frames.size >= before.frames.size
    and after.kept.size >= before.kept.size
    and (every at, earlier in before.frames { identical(after.frames[at], earlier) })
    and (every at, earlier in before.kept { after.kept[at] == earlier })
    and are_kept(before.frames[frame].layout, fates, after.kept, before.kept.size)
    and every at in before.frames.size..after.frames.size {
      is_opened(before.layouts, before.frames[frame].layout, fates, after.frames[at])
    }
}

// The boxes from `first` on are just the instances that are kept.
spec fn are_kept(layout: Layout, fates: [Fate], kept: [Kept], first: Size) -> Bool {
  fates.size <= layout.placements.size
    and (every at, fate in fates {
      if fate is :kept(box) {
        first <= box < kept.size
          and kept[box].path.last() == layout.placements.key_at(at)
          and kept[box].definition == layout.placements.value_at(at).definition
      }
    })
    and every box in first..kept.size {
      kept[box].path.last() is some(name)
        and layout.placements.position(name) is some(at)
        and fates.get(at) is some(:kept(same))
        and same == box
    }
}

spec fn is_opened(layouts: Map<Text, Layout>, outer: Layout, fates: [Fate], frame: Frame) -> Bool {
  frame.origin is some(origin)
    and outer.placements.position(origin.instance) is some(at)
    and fates.get(at) == Fate.dissolved(origin.first_seam)
    and identical(layouts.get(outer.placements.value_at(at).definition), frame.layout)
}

spec fn follows_choice(
  expansion: Expansion,
  frame: Size,
  fates: [Fate],
  should_open: fn(Str, Layout) -> Bool,
) -> Bool {
  expansion.frames.get(frame) is some(found) and every at, fate in fates {
    at < found.layout.placements.size
      and expansion.layouts.get(found.layout.placements.value_at(at).definition) is some(inner)
      and (fate is :dissolved(_)) == should_open(found.layout.placements.key_at(at), inner)
  }
}

spec fn has_wires_of(before: Expansion, after: Expansion, frame: Size, fates: [Fate]) -> Bool {
  before.frames.get(frame) is some(found)
    and fates.size == found.layout.placements.size
    and found.layout.definition.body is :patch(patch)
    and after.wires.size == before.wires.size + patch.wires.size
    and (every at, earlier in before.wires { after.wires[at] == earlier })
    and every at, wire in patch.wires {
      are_tips(found, fates, wire, after.wires[before.wires.size + at])
    }
}

spec fn are_tips(frame: Frame, fates: [Fate], wire: Wire, tips: (Tip, Tip)) -> Bool {
  is_tip(frame, fates, wire.from, :input, :output, tips.0)
    and is_tip(frame, fates, wire.to, :output, :input, tips.1)
}

spec fn is_tip(
  frame: Frame,
  fates: [Fate],
  end: End,
  own_side: Side,
  instance_side: Side,
  tip: Tip,
) -> Bool {
  match end {
    :own(port) => if frame.origin is some(origin) {
      is_seam(origin.first_seam, frame.layout.interface, own_side, port, tip)
    } else {
      tip == :own(port)
    }
    :on(instance, port) => frame.layout.placements.position(instance) is some(at)
      and fates.get(at) is some(fate)
      and match fate {
        :kept(box) => tip == :on(box, port)
        :dissolved(first_seam) => is_seam(
          first_seam,
          frame.layout.placements.value_at(at).interface,
          instance_side,
          port,
          tip,
        )
      }
  }
}

spec fn is_seam(first_seam: Size, interface: Interface, side: Side, port: Text, tip: Tip) -> Bool {
  tip is :seam(seam)
    and port_number(interface.inputs, interface.outputs, side, port) == seam - first_seam
}

// ## Renumbering the seams

spec fn is_renumbered(seams: Set<Size>, before: Tip, after: Tip) -> Bool {
  if before is :seam(seam) {
    after is :seam(number) and seams.position(seam) == number
  } else {
    after == before
  }
}

proof fn renumbering_keeps_runs(before: [(Tip, Tip)], seams: Set<Size>, after: [(Tip, Tip)]) {
  require has_short_runs(before), after.size == before.size
  require every at, (from, to) in before {
    is_renumbered(seams, from, after[at].0) and is_renumbered(seams, to, after[at].1)
  }

  claim has_short_runs(after)
  claim every from: Tip {
    every to: Tip {
      if from is not :seam(_) and to is not :seam(_) {
        is_short_run(after, from, to) == is_short_run(before, from, to)
      }
    }
  }
}

// ## Naming the wires

spec fn is_named(names: [Text], tip: Tip, end: End) -> Bool {
  match tip {
    :own(port) => end == :own(port)
    :on(box, port) => end is :on(name, same) and same == port and names.get(box) == name
    :seam(_) => false
  }
}

// Whether a wire joins the ends of one of these wires, or of two that meet at a seam.
spec fn is_named_run(wires: [(Tip, Tip)], names: [Text], wire: Wire) -> Bool {
  (any (from, to) in wires {
    is_named(names, from, wire.from) and is_named(names, to, wire.to)
  })
    or any (from, seam) in wires {
      any (same, to) in wires {
        seam is :seam(_)
          and same == seam
          and is_named(names, from, wire.from)
          and is_named(names, to, wire.to)
      }
    }
}

proof fn names_short_runs(
  wires: [(Tip, Tip)],
  spliced: [(Tip, Tip)],
  names: [Text],
  named: [Wire],
) {
  require every from: Tip {
    every to: Tip {
      spliced.has((from, to))
        == (from is not :seam(_) and to is not :seam(_) and is_short_run(wires, from, to))
    }
  }

  require named.size == spliced.size and every at, (from, to) in spliced {
    is_named(names, from, named[at].from) and is_named(names, to, named[at].to)
  }

  claim every wire: Wire { named.has(wire) == is_named_run(wires, names, wire) }
}

// ## Flattening one instance

spec fn last_names(kept: [Kept]) -> List<Text> { kept.map(box => box.path.last() else "") }

// The boxes from `first` to `end` are the layout's instances, each once, apart from `except`.
spec fn are_boxes_of(layout: Layout, except: Text?, kept: [Kept], first: Int, end: Int) -> Bool {
  0 <= first <= end <= kept.size
    and (every box in first..end {
      kept[box].path.last() is some(name)
        and except != name
        and layout.placements.get(name)?.definition == kept[box].definition
        and every earlier in first..box { kept[earlier].path.last() != name }
    })
    and every name, _ in layout.placements {
      except == name or any box in first..end { kept[box].path.last() == name }
    }
}

// The end of a wire in the outer patch, or in the inner one, has this tip.
spec fn is_outer_tip(expansion: Expansion, instance: Text, end: End, side: Side, tip: Tip) -> Bool {
  if end is :on(name, port) and name == instance {
    is_inner_port(expansion, side, port, tip)
  } else {
    is_named(last_names(expansion.kept), tip, end)
  }
}

spec fn is_inner_tip(expansion: Expansion, end: End, side: Side, tip: Tip) -> Bool {
  if end is :own(port) {
    is_inner_port(expansion, side, port, tip)
  } else {
    is_named(last_names(expansion.kept), tip, end)
  }
}

spec fn is_inner_port(expansion: Expansion, side: Side, port: Text, tip: Tip) -> Bool {
  expansion.frames.get(1) is some(frame)
    and frame.origin is some(origin)
    and is_seam(origin.first_seam, frame.layout.interface, side, port, tip)
}

// The root has been unpacked into the first `count` boxes and the first wires.
spec fn has_outside(expansion: Expansion, instance: Text, count: Int) -> Bool {
  expansion.frames.size > 1
    and expansion.frames[1].origin is not none
    and expansion.frames[0].layout.placements.get(instance) is some(placement)
    and identical(expansion.layouts.get(placement.definition), expansion.frames[1].layout)
    and are_boxes_of(expansion.frames[0].layout, instance, expansion.kept, 0, count)
    and expansion.frames[0].layout.definition.body is :patch(outside)
    and outside.wires.size <= expansion.wires.size
    and every at, wire in outside.wires {
      is_outer_tip(expansion, instance, wire.from, :output, expansion.wires[at].0)
        and is_outer_tip(expansion, instance, wire.to, :input, expansion.wires[at].1)
    }
}

// The instance has been unpacked into the rest.
spec fn has_inside(expansion: Expansion, count: Int) -> Bool {
  expansion.frames.size > 1
    and are_boxes_of(expansion.frames[1].layout, none, expansion.kept, count, expansion.kept.size)
    and expansion.frames[0].layout.definition.body is :patch(outside)
    and expansion.frames[1].layout.definition.body is :patch(inside)
    and expansion.wires.size == outside.wires.size + inside.wires.size
    and every at, wire in inside.wires {
      tips = expansion.wires[outside.wires.size + at]
      is_inner_tip(expansion, wire.from, :input, tips.0)
        and is_inner_tip(expansion, wire.to, :output, tips.1)
    }
}

proof fn first_frame_is_unpacked(
  before: Expansion,
  after: Expansion,
  fates: [Fate],
  instance: Text,
) {
  require is_current(before.layouts),
    before.frames.size == 1,
    before.kept.size == 0,
    before.wires.size == 0,
    before.frames[0].origin is none
  require identical(
    before.layouts.get(before.frames[0].layout.definition.name),
    before.frames[0].layout,
  )
  require is_sorted_out(before, after, 0, fates), has_wires_of(before, after, 0, fates)
  require every at, fate in fates {
    (fate is :dissolved(_)) == (before.frames[0].layout.placements.key_at(at) == instance)
  }

  claim if after.frames.size > 1 { has_outside(after, instance, after.kept.size) }

  root = before.frames[0].layout
  if after.frames.size > 1 and root.definition.body is :patch(outside) {
    prove is_opened(before.layouts, root, fates, after.frames[1])
    prove root.placements.get(instance) is some(placement)
      and placement.interface.agrees_with(after.frames[1].layout.interface)
    prove are_boxes_of(root, instance, after.kept, 0, after.kept.size)
    prove every at, wire in outside.wires {
      is_outer_tip(after, instance, wire.from, :output, after.wires[at].0)
    }

    prove every at, wire in outside.wires {
      is_outer_tip(after, instance, wire.to, :input, after.wires[at].1)
    }
  }
}

proof fn both_frames_are_unpacked(
  before: Expansion,
  after: Expansion,
  fates: [Fate],
  instance: Text,
) {
  require has_outside(before, instance, before.kept.size)
  require before.frames[0].layout.definition.body is :patch(outside)
    and before.wires.size == outside.wires.size
  require is_sorted_out(before, after, 1, fates),
    has_wires_of(before, after, 1, fates),
    every fate in fates { fate is :kept(_) }
  claim has_outside(after, instance, before.kept.size) and has_inside(after, before.kept.size)

  prove identical(after.frames[0], before.frames[0])
    and identical(after.frames[1], before.frames[1])
  prove every tip: Tip {
    every end: End {
      if is_named(last_names(before.kept), tip, end) { is_named(last_names(after.kept), tip, end) }
    }
  }

  prove are_boxes_of(after.frames[0].layout, instance, after.kept, 0, before.kept.size)
}

proof fn unwraps(expansion: Expansion, instance: Text, count: Int, flattened: Definition) {
  spec names = last_names(expansion.kept)

  require has_outside(expansion, instance, count),
    has_inside(expansion, count),
    flattened.body is :patch(_)
  require every box, kept in expansion.kept {
    if is_first(names, box) {
      instances(flattened).get(box) is some(found)
        and found.name == names[box]
        and found.definition == kept.definition
    }
  }

  require if has_short_runs(expansion.wires)
      and (every box in 0..names.size { is_first(names, box) }) {
    flattened.body is :patch(patch)
      and patch.instances.size == expansion.kept.size
      and every wire: Wire {
        patch.wires.has(wire) == is_named_run(expansion.wires, names, wire)
      }
  }

  claim every other in instances(expansion.frames[0].layout.definition) {
    other.name == instance or instances(flattened).has(other)
  }

  claim is_opened_up(
    expansion.frames[0].layout.definition,
    instance,
    expansion.frames[1].layout.definition,
    flattened,
  )

  (root, inner) = (expansion.frames[0].layout, expansion.frames[1].layout)
  prove every box in 0..count { is_first(names, box) }
  holds_boxes(root, instance, expansion.kept, 0, count, instances(flattened))
  if root.definition.body is :patch(outside)
      and inner.definition.body is :patch(inside)
      and is_like_wrapped(outside, instance, inside) {
    prove every name, _ in inner.placements { name == instance or not root.placements.has(name) }
    prove every box in 0..names.size { is_first(names, box) }
    holds_boxes(inner, none, expansion.kept, count, expansion.kept.size, instances(flattened))
    halves_meet(expansion, instance, count, outside, inside)
  }
}

proof fn holds_boxes(
  layout: Layout,
  except: Text?,
  kept: [Kept],
  first: Int,
  end: Int,
  boxes: [Instance],
) {
  require are_boxes_of(layout, except, kept, first, end)
  require every box in first..end {
    boxes.get(box) is some(found)
      and kept[box].path.last() == found.name
      and found.definition == kept[box].definition
  }

  claim every box in first..end {
    boxes.get(box) is some(found)
      and instances(layout.definition).has(found)
      and except != found.name
  }

  claim every box in instances(layout.definition) { except == box.name or boxes.has(box) }
}

proof fn halves_meet(
  expansion: Expansion,
  instance: Text,
  count: Int,
  outside: Patch,
  inside: Patch,
) {
  spec wires = expansion.wires
  spec names = last_names(expansion.kept)

  require has_outside(expansion, instance, count),
    has_inside(expansion, count),
    is_like_wrapped(outside, instance, inside)
  require expansion.frames[0].layout.definition.body == :patch(outside),
    expansion.frames[1].layout.definition.body == :patch(inside)

  claim has_short_runs(wires)
  claim every wire: Wire {
    is_named_run(wires, names, wire) == keeps(outside.wires, inside.wires, instance, wire)
  }

  size = outside.wires.size
  prove every at in size..wires.size {
    is_inner_tip(expansion, inside.wires[at - size].from, :input, wires[at].0)
      and is_inner_tip(expansion, inside.wires[at - size].to, :output, wires[at].1)
  }

  prove every at, (from, seam) in wires {
    every next, (same, to) in wires {
      every wire: Wire {
        if seam is :seam(_)
            and same == seam
            and is_named(names, from, wire.from)
            and is_named(names, to, wire.to) {
          keeps(outside.wires, inside.wires, instance, wire)
        }
      }
    }
  } by {
    cases at < size, next < size
  }
}
