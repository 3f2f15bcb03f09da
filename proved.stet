// Claims that take more than one call.
import ./patchwork { Instance, Library, Problem, Wire }

// Wrapping a selection and flattening it again restores the same ports, boxes and wires.
pub fn wrap_and_flatten(
  edit library: Library,
  parent: Str,
  selection: [Str],
  definition: Str,
  instance: Str,
) fails Problem {
  claim if succeeds { library.has_same_ports(old library, parent) }
  claim if succeeds {
    (old library).contents(parent) is some(before)
      and library.contents(parent) is some(after)
      and (every box: Instance { after.instances.has(box) == before.instances.has(box) })
      and every wire: Wire { after.wires.has(wire) == before.wires.has(wire) }
  }

  library.wrap(parent, selection, definition, instance)
  library.flatten(parent, instance)
}
