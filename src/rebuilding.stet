// Works out the layouts that a batch of new or changed definitions needs. It stores none of them.
import graph { Graph }
import ./definitions { Definition }
import ./layouts { Layout, is_stored_as }
import ./libraries { is_current, is_finite, is_ordered_change, is_sound, rank, stays_finite }
import ./places { instances }
import ./problems { Problem }

// The layouts of the batch, and of the definitions around it that it makes stale. A patch only goes
// stale when the ports or the summary of something that it uses have changed.
pub fn rebuilt_layouts(layouts: Map<Text, Layout>, batch: [Definition]) -> Map<Text, Layout>
    fails Problem {
  proved require is_sound(layouts)
  claim if succeeds {
    every after: Map<Text, Layout> {
      if is_applied(layouts, result, after) { is_sound(after) }
    }
  }

  claim if succeeds {
    every definition in batch {
      result.get(definition.name) is some(layout) and is_stored_as(definition, layout.definition)
    }
  }

  claim if succeeds {
    every name, layout in result {
      (any definition in batch { definition.name == name })
        or (layouts.get(name) is some(before)
          and is_stored_as(before.definition, layout.definition))
    }
  }

  given = by_name(batch)
  affected = with_users(layouts, given)
  order = innermost_first(affected)
  var updated = Map<Text, Layout>(), changed = Set<Text>()
  for done in 0..order.size {
    invariant every name, layout in updated {
      0 < rank(order, name) <= done
        and affected.get(name) is some(definition)
        and is_stored_as(definition, layout.definition)
    }

    invariant every name, layout in updated {
      changed.has(name)
        or layouts.get(name) is not some(before)
        or before.interface.agrees_with(layout.interface)
    }

    invariant every at in 0..done {
      updated.has(order.key_at(at)) or not given.has(order.key_at(at))
    }

    invariant every at in 0..done { is_settled(layouts, updated, order, order.key_at(at)) }

    name = order.key_at(done)
    definition = affected[name]
    if not given.has(name) and not definition.used_names().any(used => changed.has(used)) {
      prove is_settled(layouts, updated, order, name)
      continue
    }

    // An `else` between the layouts themselves would copy a whole one for each instance.
    layout =
      Layout.of(definition, used => updated.get(used)?.interface else layouts.get(used)?.interface)
    if layouts.get(name) is some(before) and not before.interface.is_same_as(layout.interface) {
      changed.add(name)
    }

    updated[name] = layout
    prove is_settled(layouts, updated, order, name)
  }

  prove every name, layout in layouts {
    order.has(name)
      or every _, placement in layout.placements { not order.has(placement.definition) }
  }

  prove every after: Map<Text, Layout> {
    if is_applied(layouts, updated, after) { is_sound(after) }
  } by {
    stays_sound(layouts, updated, order, after)
  }

  updated
}

// The definitions of a batch, each after those that it uses.
pub fn inner_to_outer(batch: [Definition]) -> List<read Definition> fails Problem {
  given = by_name(batch)
  innermost_first(given).map(name => given[name])
}

// The definitions that have to be looked at, by their names.
type Affected = Map<Text, read Definition>

fn by_name(batch: [Definition]) -> Affected fails Problem {
  claim if succeeds {
    every definition in batch { result.get(definition.name) == definition }
  }

  claim if succeeds {
    every name, definition in result { definition.name == name and batch.has(definition) }
  }

  var given = Affected()
  for definition in batch {
    if given.has(definition.name) { fail :duplicate_definition(definition.name) }
    given[definition.name] = definition
  }

  given
}

// The given definitions, and all in the library that contain one of them at any depth.
fn with_users(layouts: Map<Text, Layout>, given: Affected) -> Affected {
  proved require is_current(layouts)
  claim every name, definition in given { result.get(name) == definition }
  claim every name, definition in result {
    given.has(name) or layouts.get(name)?.definition == definition
  }

  claim every name, layout in layouts {
    result.has(name)
      or every _, placement in layout.placements { not result.has(placement.definition) }
  }

  var affected = copy given
  users = all_users(layouts, given.keys().filter(name => layouts.has(name)))
  for done in 0..users.size {
    invariant every name, definition in given { affected.get(name) == definition }
    invariant every name, definition in affected {
      given.has(name) or (users.has(name) and layouts.get(name)?.definition == definition)
    }

    invariant every at in 0..done { affected.has(users.key_at(at)) }

    name = users.key_at(done)
    if not given.has(name) { affected[name] = layouts[name].definition }
  }

  prove every name, _ in layouts { affected.has(name) == users.has(name) }
  affected
}

// These definitions, and all that contain one of them at any depth.
fn all_users(layouts: Map<Text, Layout>, names: [Text]) -> Set<Text> {
  claim every name in names { result.has(name) }
  claim every name, layout in layouts {
    result.has(name)
      or every _, placement in layout.placements { not result.has(placement.definition) }
  }

  if names.is_empty() { return Set() }  // So adding a definition doesn't look through the library.

  users = direct_users(layouts)
  graph.reachable(names, name => if users.get(name) is some(found) { copy found } else { [] })
}

fn direct_users(layouts: Map<Text, Layout>) -> Map<Text, List<Text>> {
  claim every name, layout in layouts {
    every _, placement in layout.placements { is_user(result, placement.definition, name) }
  }

  var users = Map<Text, List<Text>>()
  for at in 0..layouts.size {
    invariant every earlier in 0..at {
      every _, placement in layouts.value_at(earlier).placements {
        is_user(users, placement.definition, layouts.key_at(earlier))
      }
    }

    spec before = users
    name = layouts.key_at(at)
    used_names = layouts.value_at(at).definition.used_names()
    for done, used in used_names {
      invariant every other, found in before {
        every user in found { is_user(users, other, user) }
      }

      invariant every earlier in 0..done { is_user(users, used_names[earlier], name) }

      users.get_or_insert(used, []).push(name)
    }
  }

  users
}

// The names of these definitions, each after those that it uses.
fn innermost_first(definitions: Affected) -> Set<Text> fails Problem {
  claim if succeeds {
    every name: Text { result.has(name) == definitions.has(name) }
  }

  claim if succeeds {
    every name, definition in definitions {
      every instance in instances(definition) {
        rank(result, instance.definition) < rank(result, name)
      }
    }
  }

  uses = uses_among(definitions)
  needs = Graph.from_edges(definitions.size, uses) else panic("a library fits in a graph")
  sorted = needs.reverse_toposort() catch cycle {
    fail :contains_itself(cycle.nodes.map(at => copy definitions.key_at(at)))
  }

  var order = Set<Text>()
  for done, at in sorted {
    invariant every name in order { definitions.has(name) }
    invariant every earlier in 0..done { order.has(definitions.key_at(sorted[earlier])) }
    invariant every (user, used) in uses {
      not order.has(definitions.key_at(user))
        or 0 < rank(order, definitions.key_at(used)) < rank(order, definitions.key_at(user))
    }

    prove every (user, used) in uses { user != at or order.has(definitions.key_at(used)) }
    order.put(definitions.key_at(at))
  }

  prove every at in 0..definitions.size {
    sorted.has(u32(at)) and order.has(definitions.key_at(at))
  }

  order
}

// The position of each definition that uses another of these, and of the one that it uses.
fn uses_among(definitions: Affected) -> List<(Int, Int)> {
  claim every at in 0..definitions.size { has_uses(definitions, at, result) }

  var uses = List<(Int, Int)>()
  for at in 0..definitions.size {
    invariant every earlier in 0..at { has_uses(definitions, earlier, uses) }

    used = definitions.value_at(at).used_names().filter_map(name => definitions.position(name))
    uses.append(used.map(position => (at, position)))
  }

  uses
}

// The claims above are written in these terms.

pub spec fn is_applied(
  before: Map<Text, Layout>,
  updated: Map<Text, Layout>,
  after: Map<Text, Layout>,
) -> Bool {
  every name: Text { identical(after.get(name), latest(before, updated, name)) }
}

spec fn latest(layouts: Map<Text, Layout>, updated: Map<Text, Layout>, name: Text) -> Layout? {
  updated.get(name) else layouts.get(name)
}

// A definition has the latest interface of each that it uses, and those come before it.
spec fn is_settled(
  layouts: Map<Text, Layout>,
  updated: Map<Text, Layout>,
  order: Set<Text>,
  name: Text,
) -> Bool {
  latest(layouts, updated, name) is some(layout)
    and layout.definition.name == name
    and every _, placement in layout.placements {
      rank(order, placement.definition) < rank(order, name)
        and latest(layouts, updated, placement.definition) is some(used)
        and placement.interface.agrees_with(used.interface)
    }
}

spec fn is_user(users: Map<Text, List<Text>>, used: Text, user: Text) -> Bool {
  users.get(used) is some(found) and found.has(user)
}

spec fn has_uses(definitions: Affected, at: Int, uses: [(Int, Int)]) -> Bool {
  0 <= at < definitions.size and every instance in instances(definitions.value_at(at)) {
    if definitions.position(instance.definition) is some(used) { uses.has((at, used)) }
  }
}

proof fn stays_sound(
  layouts: Map<Text, Layout>,
  updated: Map<Text, Layout>,
  order: Set<Text>,
  after: Map<Text, Layout>,
) {
  require is_sound(layouts), is_applied(layouts, updated, after)
  require every name, _ in updated { order.has(name) }
  require every at in 0..order.size { is_settled(layouts, updated, order, order.key_at(at)) }
  require every name, layout in layouts {
    order.has(name)
      or every _, placement in layout.placements { not order.has(placement.definition) }
  }

  claim is_sound(after)

  prove every name in order { is_settled(layouts, updated, order, name) }
  prove every name, layout in after {
    identical(latest(layouts, updated, name), layout) and every _, placement in layout.placements {
      identical(after.get(placement.definition), latest(layouts, updated, placement.definition))
    }
  }

  prove every name, layout in after { order.has(name) or identical(layouts.get(name), layout) }
  prove every name, layout in after {
    every _, placement in layout.placements {
      rank(order, placement.definition) < max(rank(order, name), 1)
        and after.get(placement.definition) is some(used)
        and placement.interface.agrees_with(used.interface)
    }
  } by {
    cases order.has(name)
  }

  prove is_current(after)

  stays_finite(layouts, after, order)
}
