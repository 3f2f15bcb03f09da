// Claims that take more than one call.
import ./patchwork { Edit, Instance, Library, Problem, Refusal, Wire }

// Wrapping a selection and flattening it again restores the same ports, boxes and wires.
pub fn wrap_and_flatten(
  edit library: Library,
  parent: Str,
  selection: [Str],
  definition: Str,
  instance: Str,
) fails Problem {
  claim if succeeds { library.has_same_ports(old library, parent) }
  claim if succeeds {
    (old library).contents(parent) is some(before)
      and library.contents(parent) is some(after)
      and (every box: Instance { after.instances.has(box) == before.instances.has(box) })
      and every wire: Wire { after.wires.has(wire) == before.wires.has(wire) }
  }

  library.wrap(parent, selection, definition, instance)
  library.flatten(parent, instance)
}

// Undoing a list of edits leaves every definition exactly as it was. Definitions are only equal if
// their ports, links, boxes and wires are in the same order.
pub fn apply_and_undo(edit library: Library, edits: [Edit]) fails Refusal | Problem {
  claim if succeeds {
    every name: Text { library.get(name) == (old library).get(name) }
  }

  applied = library.apply(edits)
  library.undo(applied.undo)
}

// A redo gives exactly what the edits gave, which is the library that this returns.
pub fn apply_undo_and_redo(edit library: Library, edits: [Edit]) -> Library
    fails Refusal | Problem {
  claim if succeeds {
    every name: Text { library.get(name) == result.get(name) }
  }

  applied = library.apply(edits)
  edited = copy library
  undone = library.undo(applied.undo)
  library.undo(undone.redo)
  edited
}
