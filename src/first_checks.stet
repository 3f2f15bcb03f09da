// What a call and the edit of the same name both check first. A library and a draft look names up
// in their own ways, so each passes in how.
import ./definitions { Definition, Instance }
import ./flattening { junction }
import ./problems { Problem }

pub fn check_add(batch: [Definition], is_defined: fn(Text) -> Bool) fails Problem {
  for definition in batch { check_free(definition.name, is_defined) }
}

pub fn check_replace(batch: [Definition], is_defined: fn(Text) -> Bool) fails Problem {
  for definition in batch {
    check_changeable(definition.name, is_defined(definition.name))
  }
}

// This comes before removing a definition, or changing its name or its ports.
pub fn check_changeable(name: Str, is_defined: Bool) fails Problem {
  if not is_defined { fail :unknown_definition(name) }
  if name == junction { fail :built_in(name) }
}

// `has_instance` looks in `parent`, which has been found to be a patch.
pub fn check_wrap(
  parent: Str,
  selection: Set<Text>,
  wrapper: Instance,
  is_defined: fn(Text) -> Bool,
  has_instance: fn(Text) -> Bool,
) fails Problem {
  claim if succeeds {
    (every name in selection { has_instance(name) })
      and not is_defined(wrapper.definition)
      and (selection.has(wrapper.name) or not has_instance(wrapper.name))
  }

  for name in selection {
    if not has_instance(name) { fail :unknown_instance(parent, name) }
  }

  check_free(wrapper.definition, is_defined)
  if has_instance(wrapper.name) and not selection.has(wrapper.name) {
    fail :duplicate_instance(parent, wrapper.name)
  }
}

fn check_free(name: Text, is_defined: fn(Text) -> Bool) fails Problem {
  if is_defined(name) { fail :duplicate_definition(name) }
}
