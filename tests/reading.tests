// Reads a library back, in forms that a test can spell out or compare.
import patchwork { Applied, Definition, Instance, Library, Patch }

// The inside of a definition that was looked up, if it's there and is a patch.
pub fn patch_in(found: read Definition?) -> Patch? {
  if found?.body is some(:patch(inside)) { inside } else { none }
}

pub fn instances_in(found: read Definition?) -> List<Instance> {
  patch_in(found)?.instances else []
}

pub fn contents(library: Library, name: Str) -> Patch {
  patch_in(library.get(name)) else panic("{name} is a patch")
}

// A patch's wires as text, for a test that doesn't depend on their order.
pub fn sorted_wires(library: Library, name: Str) -> List<Text> {
  wires_in_order(library, name).sorted()
}

// A patch's boxes and wires as text, in the patch's own order.
pub fn boxes_in_order(library: Library, name: Str) -> List<Text> {
  contents(library, name).instances.map(box => "{box.name}: {box.definition}")
}

pub fn wires_in_order(library: Library, name: Str) -> List<Text> {
  contents(library, name).wires.map(each => "{each}")
}

pub fn names(applied: Applied) -> List<Text> { applied.changed.keys().sorted() }

// A library's definitions, whatever order it lists them in.
pub fn by_name(library: Library) -> List<Definition> {
  library.definitions().sorted_by(definition => definition.name[..])
}
