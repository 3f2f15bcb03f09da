// Changes that add, replace and remove definitions all at once.
import ./definitions { Definition }
import ./layouts { Layout }
import ./problems { Problem }

// What each of these names is to stand for, if anything.
pub type Changes = Map<Text, Definition?>

// The batch that makes these changes, except that it empties a definition and doesn't remove it.
// Then nothing that's on its way out can get in the way of the others.
pub fn batch_for(changes: Changes) -> List<Definition> {
  changes.map((name, definition) => definition else empty(name))
}

fn empty(name: Str) -> Definition {
  Definition { name, inputs: [], outputs: [], body: :primitive([]) }
}

// The names that these changes remove, provided that nothing will still use them.
pub fn removed_names(layouts: Map<Text, Layout>, changes: Changes) -> Set<Text> fails Problem {
  removed = Set.of(changes.keys().filter(name => changes[name] is none))
  if removed.is_empty() { return removed }

  for name, layout in layouts {
    if not changes.has(name) { check_unused(removed, layout.definition) }
  }

  for _, change in changes {
    if change is some(definition) { check_unused(removed, definition) }
  }

  removed
}

fn check_unused(removed: Set<Text>, user: Definition) fails Problem {
  if user.body is :patch(patch)
      and patch.instances.first_where(box => removed.has(box.definition)) is some(box) {
    fail :in_use(box.definition, user.name)
  }
}
