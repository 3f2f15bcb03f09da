// Changes that add, replace and remove definitions all at once.
import ./definitions { Definition }
import ./layouts { Layout, has_distinct_wires }
import ./places { instances }
import ./problems { Problem }

// What each of these names is to stand for, if anything.
pub type Changes = Map<Text, Definition?>

// The batch that makes these changes, except that it empties a definition and doesn't remove it.
// Then nothing that's on its way out can get in the way of the others.
pub fn batch_for(changes: Changes) -> List<Definition> {
  require changes.all((name, change) => change is not some(definition) or definition.name == name)
  claim every definition in result { changes.has(definition.name) }
  claim every name, change in changes { result.has(change else empty(name)) }

  changes.map((name, definition) => definition else empty(name))
}

fn empty(name: Str) -> Definition {
  Definition { name, inputs: [], outputs: [], body: :primitive([]) }
}

// The names that these changes remove, provided that nothing will still use them.
pub fn removed_names(layouts: Map<Text, Layout>, changes: Changes) -> Set<Text> fails Problem {
  claim if succeeds {
    every name: Text { result.has(name) == (changes.get(name) is some(none)) }
  }

  claim if succeeds {
    every name, layout in layouts { changes.has(name) or uses_none_of(result, layout.definition) }
  }

  claim if succeeds {
    every _, change in changes {
      if change is some(definition) { uses_none_of(result, definition) }
    }
  }

  removed = Set.of(changes.keys().filter(name => changes[name] is none))
  if removed.is_empty() { return removed }

  for name, layout in layouts {
    if not changes.has(name) { check_unused(removed, layout.definition) }
  }

  for _, change in changes {
    if change is some(definition) { check_unused(removed, definition) }
  }

  removed
}

fn check_unused(removed: Set<Text>, user: Definition) fails Problem {
  claim succeeds == uses_none_of(removed, user)

  if user.body is :patch(patch)
      and patch.instances.first_where(box => removed.has(box.definition)) is some(box) {
    fail :in_use(box.definition, user.name)
  }
}

// The claims about changes are written in these terms.

// A library would store each of these exactly as it is.
pub spec fn are_storable(changes: Changes) -> Bool {
  every name, change in changes {
    if change is some(definition) { definition.name == name and has_distinct_wires(definition) }
  }
}

pub spec fn uses_none_of(names: Set<Text>, user: Definition) -> Bool {
  every box in instances(user) { not names.has(box.definition) }
}
