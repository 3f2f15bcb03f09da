// What an Expansion holds as frames are unpacked, and why flattening undoes wrapping.
part of flattening

// ## Unpacking one frame

spec fn is_unpacked(
  before: Expansion,
  after: Expansion,
  frame: Size?,
  patch: Patch,
  fates: Fates,
) -> Bool {
  is_sorted_out(patch.instances, fates, before.kept, after.kept)
    and has_wires_of(before, after, frame, patch.wires, fates)
}

// These instances have met these fates, and the new boxes are just the ones that are kept.
spec fn is_sorted_out(boxes: [Instance], fates: Fates, before: [Kept], after: [Kept]) -> Bool {
  fates.size == boxes.size
    and after.size >= before.size
    and (every at, earlier in before { after[at] == earlier })
    and (every at, instance in boxes {
      fates.key_at(at) == instance.name
        and if fates.value_at(at) is :kept(box) {
          before.size <= box < after.size
            and after[box].path.last() == instance.name
            and after[box].definition == instance.definition
        }
    })
    and every box in before.size..after.size {
      after[box].path.last() is some(name) and fates.get(name) is some(:kept(same)) and same == box
    }
}

spec fn follows_choice(boxes: [Instance], fates: Fates, should_open: fn(Instance) -> Bool) -> Bool {
  fates.size == boxes.size
    and every at, box in boxes { (fates.value_at(at) is :dissolved(_)) == should_open(box) }
}

spec fn has_wires_of(
  before: Expansion,
  after: Expansion,
  frame: Size?,
  wires: [Wire],
  fates: Fates,
) -> Bool {
  after.wires.size == before.wires.size + wires.size
    and keeps_numbers(before.seams, after.seams)
    and (every at, earlier in before.wires { after.wires[at] == earlier })
    and every at, wire in wires {
      tips = after.wires[before.wires.size + at]
      is_tip(after.seams, frame, fates, wire.from, :input, :output, tips.0)
        and is_tip(after.seams, frame, fates, wire.to, :output, :input, tips.1)
    }
}

spec fn keeps_numbers(before: Set<Seam>, after: Set<Seam>) -> Bool {
  before.size <= after.size and every at in 0..before.size { after.key_at(at) == before.key_at(at) }
}

spec fn is_tip(
  seams: Set<Seam>,
  frame: Size?,
  fates: Fates,
  end: End,
  own_side: Side,
  instance_side: Side,
  tip: Tip,
) -> Bool {
  match end {
    :own(port) => if frame is some(at) {
      is_seam(seams, at, own_side, port, tip)
    } else {
      tip == :own(port)
    }
    :on(instance, port) => fates.get(instance) is some(fate) and match fate {
      :kept(box) => tip == :on(box, port)
      :dissolved(inner) => is_seam(seams, inner, instance_side, port, tip)
    }
  }
}

spec fn is_seam(seams: Set<Seam>, frame: Size, side: Side, port: Text, tip: Tip) -> Bool {
  tip is :seam(number)
    and number < seams.size
    and seams.key_at(number) == Seam { frame, side, port }
}

// ## Naming the wires

spec fn is_named(names: [Text], tip: Tip, end: End) -> Bool {
  match tip {
    :own(port) => end == :own(port)
    :on(box, port) => end is :on(name, same) and same == port and names.get(box) == name
    :seam(_) => false
  }
}

// Whether a wire joins the ends of one of these wires, or of two that meet at a seam.
spec fn is_named_run(wires: [(Tip, Tip)], names: [Text], wire: Wire) -> Bool {
  (any (from, to) in wires {
    is_named(names, from, wire.from) and is_named(names, to, wire.to)
  })
    or any (from, seam) in wires {
      any (same, to) in wires {
        seam is :seam(_)
          and same == seam
          and is_named(names, from, wire.from)
          and is_named(names, to, wire.to)
      }
    }
}

proof fn names_short_runs(
  wires: [(Tip, Tip)],
  spliced: [(Tip, Tip)],
  names: [Text],
  named: [Wire],
) {
  require every from: Tip {
    every to: Tip {
      spliced.has((from, to))
        == (from is not :seam(_) and to is not :seam(_) and is_short_run(wires, from, to))
    }
  }

  require named.size == spliced.size and every at, (from, to) in spliced {
    is_named(names, from, named[at].from) and is_named(names, to, named[at].to)
  }

  claim every wire: Wire { named.has(wire) == is_named_run(wires, names, wire) }
}

// The patch has the boxes that remain, under the names that they wanted where those were free.
spec fn is_finished(expansion: Expansion, names: [Text], flat: Patch) -> Bool {
  (every box, kept in expansion.kept {
    if is_first(names, box) {
      flat.instances.get(box) is some(found)
        and found.name == names[box]
        and found.definition == kept.definition
    }
  })
    and if has_short_runs(expansion.wires)
        and (every box in 0..names.size { is_first(names, box) }) {
          flat.instances.size == expansion.kept.size and every wire: Wire {
            flat.wires.has(wire) == is_named_run(expansion.wires, names, wire)
          }
        }
}

// ## Flattening one instance

spec fn last_names(kept: [Kept]) -> List<Text> { kept.map(box => box.path.last() else "") }

// The boxes from `first` to `end` are the patch's instances, each once, apart from `except`.
spec fn are_boxes_of(patch: Patch, except: Text?, kept: [Kept], first: Int, end: Int) -> Bool {
  0 <= first <= end <= kept.size
    and (every box in first..end {
      (any instance in patch.instances {
        except != instance.name and is_kept_as(instance, kept[box])
      }) and every earlier in first..box { kept[earlier].path.last() != kept[box].path.last() }
    })
    and every instance in patch.instances {
      except == instance.name or any box in first..end { is_kept_as(instance, kept[box]) }
    }
}

spec fn is_kept_as(instance: Instance, kept: Kept) -> Bool {
  kept.path.last() == instance.name and kept.definition == instance.definition
}

// The end of a wire in the outer patch, or in the inner one, has this tip.
spec fn is_outer_tip(
  expansion: Expansion,
  instance: Text,
  frame: Size,
  end: End,
  side: Side,
  tip: Tip,
) -> Bool {
  if end is :on(name, port) and name == instance {
    is_seam(expansion.seams, frame, side, port, tip)
  } else {
    is_named(last_names(expansion.kept), tip, end)
  }
}

spec fn is_inner_tip(expansion: Expansion, frame: Size, end: End, side: Side, tip: Tip) -> Bool {
  if end is :own(port) {
    is_seam(expansion.seams, frame, side, port, tip)
  } else {
    is_named(last_names(expansion.kept), tip, end)
  }
}

// The root has been unpacked into the first `count` boxes and the first wires.
spec fn has_outside(
  expansion: Expansion,
  outside: Patch,
  instance: Text,
  frame: Size,
  count: Int,
) -> Bool {
  are_boxes_of(outside, instance, expansion.kept, 0, count)
    and outside.wires.size <= expansion.wires.size
    and every at, wire in outside.wires {
      is_outer_tip(expansion, instance, frame, wire.from, :output, expansion.wires[at].0)
        and is_outer_tip(expansion, instance, frame, wire.to, :input, expansion.wires[at].1)
    }
}

// The instance has been unpacked into the rest.
spec fn has_inside(
  expansion: Expansion,
  outside: Patch,
  inside: Patch,
  frame: Size,
  count: Int,
) -> Bool {
  are_boxes_of(inside, none, expansion.kept, count, expansion.kept.size)
    and expansion.wires.size == outside.wires.size + inside.wires.size
    and every at, wire in inside.wires {
      tips = expansion.wires[outside.wires.size + at]
      is_inner_tip(expansion, frame, wire.from, :input, tips.0)
        and is_inner_tip(expansion, frame, wire.to, :output, tips.1)
    }
}

proof fn inside_is_unpacked(
  before: Expansion,
  after: Expansion,
  outside: Patch,
  inside: Patch,
  fates: Fates,
  instance: Text,
  frame: Size,
) {
  require has_outside(before, outside, instance, frame, before.kept.size)
  require before.wires.size == outside.wires.size
  require is_unpacked(before, after, frame, inside, fates)
  require follows_choice(inside.instances, fates, _ => false)
  claim has_outside(after, outside, instance, frame, before.kept.size)
  claim has_inside(after, outside, inside, frame, before.kept.size)
}

proof fn unwraps(
  expansion: Expansion,
  outside: Patch,
  inside: Patch,
  instance: Text,
  frame: Size,
  count: Int,
  flat: Patch,
) {
  spec names = last_names(expansion.kept)

  require has_outside(expansion, outside, instance, frame, count)
  require has_inside(expansion, outside, inside, frame, count)
  require is_finished(expansion, names, flat)

  claim every other in outside.instances { other.name == instance or flat.instances.has(other) }
  claim is_unwrapped(outside, instance, inside, flat)

  if is_like_wrapped(outside, instance, inside) {
    halves_meet(expansion, outside, inside, instance, frame, count)
  }
}

proof fn halves_meet(
  expansion: Expansion,
  outside: Patch,
  inside: Patch,
  instance: Text,
  frame: Size,
  count: Int,
) {
  spec wires = expansion.wires
  spec names = last_names(expansion.kept)

  require has_outside(expansion, outside, instance, frame, count),
    has_inside(expansion, outside, inside, frame, count),
    is_like_wrapped(outside, instance, inside)

  claim has_short_runs(wires)
  claim every wire: Wire {
    is_named_run(wires, names, wire) == keeps(outside.wires, inside.wires, instance, wire)
  }

  size = outside.wires.size
  prove every at in size..wires.size {
    is_inner_tip(expansion, frame, inside.wires[at - size].from, :input, wires[at].0)
      and is_inner_tip(expansion, frame, inside.wires[at - size].to, :output, wires[at].1)
  }

  prove every at, (from, seam) in wires {
    every next, (same, to) in wires {
      every wire: Wire {
        if seam is :seam(_)
            and same == seam
            and is_named(names, from, wire.from)
            and is_named(names, to, wire.to) {
          keeps(outside.wires, inside.wires, instance, wire)
        }
      }
    }
  } by {
    cases at < size, next < size
  }
}
