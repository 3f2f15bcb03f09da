// Works out what a list of edits does to a library, without changing it.
import ./definitions { Side, Wire }
import ./drafts { Draft }
import ./layouts { Layout }
import ./problems { Problem }

// One step of editing. The definition that it's about comes first.
pub type Edit =
  | place(Text, Text, Text)            // A new instance, and its definition.
  | delete(Text, Text)                 // An instance, with its wires.
  | rename_instance(Text, Text, Text)  // The instance, and its new name.
  | connect(Text, Wire)
  | disconnect(Text, Wire)
  | add_port(Text, Side, Text)
  | rename_port(Text, Side, Text, Text)  // The port, and its new name.
  | remove_port(Text, Side, Text)        // A port, with its links and wires.
  | rename_definition(Text, Text)

// The first edit that isn't valid. Positions count from 0.
pub data Refusal { position: Size, problem: Problem }

Refusal is Shown {
  fn text(self) -> Text { "the edit at position {@position} was refused: {@problem}" }
}

pub fn drafted(layouts: Map<Text, Layout>, edits: [Edit]) -> Draft fails Refusal {
  from layouts

  var draft = Draft.new(layouts)
  for position, step in edits {
    make(edit draft, step) catch problem { fail Refusal { position, problem } }
  }

  draft
}

fn make(edit draft: Draft, step: Edit) fails Problem {
  match step {
    :place(patch, instance, definition) => draft.place(patch, instance, definition)
    :delete(patch, instance) => draft.delete(patch, instance)
    :rename_instance(patch, instance, name) => draft.rename_instance(patch, instance, name)
    :connect(patch, wire) => draft.connect(patch, wire)
    :disconnect(patch, wire) => draft.disconnect(patch, wire)
    :add_port(owner, side, port) => draft.add_port(owner, side, port)
    :rename_port(owner, side, port, name) => draft.rename_port(owner, side, port, name)
    :remove_port(owner, side, port) => draft.remove_port(owner, side, port)
    :rename_definition(definition, name) => draft.rename_definition(definition, name)
  }
}
