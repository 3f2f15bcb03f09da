import ./definitions { End, Side, Wire }

// Why a call was refused. The definition that's at fault comes first, and then a name inside it.
pub type Problem =
  | unknown_definition(Text)
  | duplicate_definition(Text)
  | contains_itself(List<Text>)  // Each has an instance of the next, and the last of the first.
  | in_use(Text, Text)           // The second has an instance of the first.
  | built_in(Text)
  | not_a_patch(Text)
  | unknown_instance(Text, Text)
  | duplicate_instance(Text, Text)
  | unknown_port(Text, Side, Text)
  | duplicate_port(Text, Side, Text)
  | bad_wire_start(Text, End)
  | bad_wire_end(Text, End)
  | too_large(Text)
  | too_many_instances(Text, Size)
  | unknown_wire(Text, Wire)
  | changed_since(Text)  // It isn't as the edits that are being undone left it.

Problem is Shown {
  fn text(self) -> Text {
    match self {
      :unknown_definition(name) => "nothing is defined as '{name}'"
      :duplicate_definition(name) => "'{name}' is already defined"
      :contains_itself(ring) => "a definition would contain itself, through {ring.join(", ")}"
      :in_use(name, user) => "'{name}' is still used by '{user}'"
      :built_in(name) => "'{name}' is built in, and can't be changed"
      :not_a_patch(name) => "'{name}' is a primitive, and has nothing inside it"
      :unknown_instance(patch, name) => "'{patch}' has no instance '{name}'"
      :duplicate_instance(patch, name) => "'{patch}' already has an instance '{name}'"
      :unknown_port(owner, side, name) => "'{owner}' has no {side.name} '{name}'"
      :duplicate_port(owner, side, name) => "'{owner}' already has an {side.name} '{name}'"
      :bad_wire_start(patch, end) =>
        "a wire in '{patch}' starts at '{end}', which isn't its input or an instance's output"
      :bad_wire_end(patch, end) =>
        "a wire in '{patch}' ends at '{end}', which isn't its output or an instance's input"
      :too_large(name) => "'{name}' has more than 2^30 ports or connections"
      :too_many_instances(name, limit) =>
        "'{name}' expands to more instances than max_instances, which is {limit}"
      :unknown_wire(patch, wire) => "'{patch}' has no wire '{wire}'"
      :changed_since(name) => "'{name}' has changed since those edits"
    }
  }
}
