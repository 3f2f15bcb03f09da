// The edits that are also calls of a Library. So that they have the same rules, each makes that
// call on a trial library, which has just what the call looks at, and puts the outcome in the
// draft.
import ../patchwork { Library }
import ./definitions { Definition }
import ./drafts { Draft }
import ./flattening { junction }
import ./problems { Problem }

pub fn flatten(edit draft: Draft, parent: Str, instance: Str) -> Map<Text, Text> fails Problem {
  outer = draft.get(parent) else fail :unknown_definition(parent)
  :patch(patch) = outer.body else fail :unknown_instance(parent, instance)
  inner =
    patch.instances.filter(box => box.name == instance).filter_map(box => draft.get(box.definition))
  var trial = excerpt(edit draft, inner + [outer], [])
  names = trial.flatten(parent, instance)
  draft.put([stored(trial, parent)])
  names
}

// A library of these whole definitions. It has just the outlines of the ones that they use, and of
// those that are mentioned, if they exist.
fn excerpt(edit draft: Draft, whole: [Definition], mentioned: [Text]) -> Library fails Problem {
  var others = Set.of(names_in(whole) + mentioned)
  for definition in whole { others.swap_remove(definition.name) }

  var batch = others.filter_map(name => draft.outline(name)) + whole
  batch.retain(definition => definition.name != junction)
  Library.of(batch)
}

// The names of these definitions, and of those that they use.
fn names_in(batch: [Definition]) -> List<Text> {
  batch.flat_map(definition => definition.used_names() + [definition.name])
}

fn stored(trial: Library, name: Str) -> Definition {
  trial.get(name) else panic("the call has stored it")
}
