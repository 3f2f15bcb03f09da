// Works out what a list of edits does to a library, without changing it.
import ../definitions { Definition, Side, Wire }
import ../layouts { Layout }
import ../problems { Problem }
import ./drafts { Draft }

// One step of editing. The definition that it's about comes first.
pub type Edit =
  | place(Text, Text, Text)            // A new instance, and its definition.
  | delete(Text, Text)                 // An instance, with its wires.
  | rename_instance(Text, Text, Text)  // The instance, and its new name.
  | connect(Text, Wire)
  | disconnect(Text, Wire)
  | add_port(Text, Side, Text)
  | rename_port(Text, Side, Text, Text)  // The port, and its new name.
  | remove_port(Text, Side, Text)        // A port, with its links and wires.
  | rename_definition(Text, Text)
  | make_unique(Text, List<Text>)  // A root, and the path to an instance.
  | add(List<Definition>)          // These five take what the calls of the same names do.
  | replace(List<Definition>)
  | remove(Text)
  | wrap(Text, List<Text>, Text, Text)
  | flatten(Text, Text)

// The first edit that isn't valid. Positions count from 0.
pub data Refusal { position: Size, problem: Problem }

Refusal is Shown {
  fn text(self) -> Text { "the edit at position {@position} was refused: {@problem}" }
}

// A draft with the edits made, and what they report, by their positions.
pub data Drafted {
  draft: Draft,
  new_names: Map<Size, Map<Text, Text>> = Map(),
  unique_definitions: Map<Size, Text> = Map(),
}

pub fn drafted(layouts: Map<Text, Layout>, edits: [Edit]) -> Drafted fails Refusal {
  from layouts

  var made = Drafted { draft: Draft.new(layouts) }
  for position, step in edits {
    made.make(position, step) catch problem { fail Refusal { position, problem } }
  }

  made
}

fn Drafted.make(edit self, position: Size, step: Edit) fails Problem {
  edit draft = @draft
  match step {
    :place(patch, instance, definition) => draft.place(patch, instance, definition)
    :delete(patch, instance) => draft.delete(patch, instance)
    :rename_instance(patch, instance, name) => draft.rename_instance(patch, instance, name)
    :connect(patch, wire) => draft.connect(patch, wire)
    :disconnect(patch, wire) => draft.disconnect(patch, wire)
    :add_port(owner, side, port) => draft.add_port(owner, side, port)
    :rename_port(owner, side, port, name) => draft.rename_port(owner, side, port, name)
    :remove_port(owner, side, port) => draft.remove_port(owner, side, port)
    :rename_definition(definition, name) => draft.rename_definition(definition, name)
    :make_unique(root, path) => {
      definition = draft.make_unique(root, path)
      @unique_definitions[position] = definition
    }
    :add(batch) => draft.add(batch)
    :replace(batch) => draft.replace(batch)
    :remove(name) => draft.remove(name)
    :wrap(parent, selection, definition, instance) =>
      draft.wrap(parent, selection, definition, instance)
    :flatten(parent, instance) => {
      names = draft.flatten(parent, instance)
      @new_names[position] = names
    }
  }
}
