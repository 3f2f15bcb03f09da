// Works out what a batch of new or changed definitions does to a library, without changing it.
import graph
import ./definitions { Definition }
import ./layouts { Layout }
import ./problems { Problem }

// The layouts of the batch, and of the definitions around it that it makes stale. A patch only goes
// stale when the ports or the summary of something that it uses have changed.
pub fn updated_layouts(layouts: Map<Text, Layout>, batch: [Definition]) -> Map<Text, Layout>
    fails Problem {
  var affected = Map<Text, read Definition>()
  for definition in batch {
    if affected.has(definition.name) { fail :duplicate_definition(definition.name) }
    affected[definition.name] = definition
  }

  given = Set.of(affected.keys())
  for name in with_all_users(layouts, affected.keys().filter(name => layouts.has(name))) {
    if not given.has(name) { affected[name] = layouts[name].definition }
  }

  var updated = Map<Text, Layout>(), changed = Set<Text>()
  for name in innermost_first(affected) {
    definition = affected[name]
    if not given.has(name) and not definition.used_names().any(used => changed.has(used)) {
      continue
    }

    // An `else` between the layouts themselves would copy a whole one for each instance.
    layout =
      Layout.of(definition, used => updated.get(used)?.interface else layouts.get(used)?.interface)
    if layouts.get(name) is some(before) and not before.interface.is_same_as(layout.interface) {
      changed.add(name)
    }

    updated[name] = layout
  }

  updated
}

// These definitions, and all that contain one of them at any depth.
fn with_all_users(layouts: Map<Text, Layout>, names: [Text]) -> Set<Text> {
  if names.is_empty() { return Set() }  // So adding a definition doesn't look through the library.

  var users = Map<Text, List<Text>>()
  for name, layout in layouts {
    for used in layout.definition.used_names() { users.get_or_insert(used, []).push(name) }
  }

  graph.reachable(names, name => if users.get(name) is some(found) { copy found } else { [] })
}

// The names of these definitions, each after those that it uses.
fn innermost_first(definitions: Map<Text, read Definition>) -> List<Text> fails Problem {
  var uses = List<(Text, Text)>()
  for name, definition in definitions {
    for used in definition.used_names() {
      if definitions.has(used) { uses.push((name, used)) }
    }
  }

  match take graph.dependency_order(definitions.keys(), uses) {
    :sorted(order) => order
    :cycle(ring) => fail :contains_itself(ring)
  }
}
