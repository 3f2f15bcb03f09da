// What has to be true of a library's layouts, taken together.
import ./layouts { Layout }
import ./paths { Steps }

pub spec fn is_sound(layouts: Map<Text, Layout>) -> Bool {
  is_current(layouts) and is_finite(layouts)
}

// Every definition that's used exists, and its users have its present ports and summary.
pub spec fn is_current(layouts: Map<Text, Layout>) -> Bool {
  every name, layout in layouts {
    layout.definition.name == name and every _, placement in layout.placements {
      layouts.get(placement.definition) is some(used)
        and placement.interface.agrees_with(used.interface)
    }
  }
}

// No definition is inside itself.
pub spec fn is_finite(layouts: Map<Text, Layout>) -> Bool {
  opaque
  any depth: Steps { all_nest_within(layouts, depth.count) }
}

pub spec fn all_nest_within(layouts: Map<Text, Layout>, depth: Int) -> Bool {
  every name, _ in layouts { nests_within(layouts, name, depth) }
}

pub spec fn nests_within(layouts: Map<Text, Layout>, name: Text, depth: Int) -> Bool {
  decreases depth

  depth > 0 and layouts.get(name) is some(layout) and every _, placement in layout.placements {
    nests_within(layouts, placement.definition, depth - 1)
  }
}

// A change keeps a library finite if it only touches the definitions in `order`, each of those
// comes after the ones that it uses, and no other definition uses them.
pub proof fn stays_finite(before: Map<Text, Layout>, after: Map<Text, Layout>, order: Set<Text>) {
  require is_finite(before), is_current(after), is_ordered_change(before, after, order)
  claim is_finite(after)

  prove every depth: Steps {
    if all_nest_within(before, depth.count) { is_finite(after) }
  } by {
    prove every name, _ in after {
      nests_within(after, name, max(depth.count, 0) + order.size)
    } by {
      nests_after(before, after, order, max(depth.count, 0), name, max(depth.count, 0) + order.size)
    }
  }
}

pub spec fn is_ordered_change(
  before: Map<Text, Layout>,
  after: Map<Text, Layout>,
  order: Set<Text>,
) -> Bool {
  every name, layout in after {
    (order.has(name) or identical(before.get(name), layout))
      and every _, placement in layout.placements {
        rank(order, placement.definition) < max(rank(order, name), 1)
      }
  }
}

// It's 0 for a name that isn't in the order.
pub spec fn rank(order: Set<Text>, name: Text) -> Int { (order.position(name) else -1) + 1 }

proof fn nests_after(
  before: Map<Text, Layout>,
  after: Map<Text, Layout>,
  order: Set<Text>,
  depth: Int,
  name: Text,
  limit: Int,
) {
  require is_current(after), is_ordered_change(before, after, order), all_nest_within(before, depth)
  require after.has(name), depth >= 0, limit >= depth + rank(order, name)
  claim nests_within(after, name, limit)
  decreases rank(order, name)

  if order.has(name) {
    prove every _, placement in after[name].placements {
      nests_within(after, placement.definition, limit - 1)
    } by {
      nests_after(before, after, order, depth, placement.definition, limit - 1)
    }
  } else {
    nests_as_before(before, after, order, depth, name, limit)
  }
}

proof fn nests_as_before(
  before: Map<Text, Layout>,
  after: Map<Text, Layout>,
  order: Set<Text>,
  depth: Int,
  name: Text,
  limit: Int,
) {
  require is_current(after),
    is_ordered_change(before, after, order),
    nests_within(before, name, depth)
  require after.has(name), not order.has(name), limit >= depth
  claim nests_within(after, name, limit)
  decreases depth

  prove every _, placement in after[name].placements {
    nests_within(after, placement.definition, limit - 1)
  } by {
    nests_as_before(before, after, order, depth - 1, placement.definition, limit - 1)
  }
}
