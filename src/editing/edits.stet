// Works out what a list of edits does to a library, without changing it.
import ../definitions { Body, Definition, Patch, Side, Wire }
import ../layouts { Interface, Layout, is_too_large }
import ../problems { Problem }
import ../updates { inner_to_outer }
import ./drafts { Draft }

// One step of editing. The definition that it's about comes first.
pub type Edit =
  | place(Text, Text, Text)            // A new instance, and its definition.
  | delete(Text, Text)                 // An instance, with its wires.
  | rename_instance(Text, Text, Text)  // The instance, and its new name.
  | connect(Text, Wire)
  | disconnect(Text, Wire)
  | add_port(Text, Side, Text)
  | rename_port(Text, Side, Text, Text)  // The port, and its new name.
  | remove_port(Text, Side, Text)        // A port, with its links and wires.
  | rename_definition(Text, Text)
  | make_unique(Text, List<Text>)  // A root, and the path to an instance.
  | add(List<Definition>)          // These five take what the calls of the same names do.
  | replace(List<Definition>)
  | remove(Text)
  | wrap(Text, List<Text>, Text, Text)
  | flatten(Text, Text)

// The first edit that isn't valid. Positions count from 0.
pub data Refusal { position: Size, problem: Problem }

Refusal is Shown {
  fn text(self) -> Text { "the edit at position {@position} was refused: {@problem}" }
}

// A draft with the edits made, and what they report, by their positions.
pub data Drafted {
  draft: Draft,
  new_names: Map<Size, Map<Text, Text>> = Map(),
  unique_definitions: Map<Size, Text> = Map(),
}

pub fn drafted(layouts: Map<Text, Layout>, edits: [Edit]) -> Drafted fails Refusal {
  from layouts

  var made = Drafted { draft: Draft.new(layouts) }
  for position, step in edits {
    made.make(position, step) catch problem { fail Refusal { position, problem } }
  }

  made
}

fn Drafted.make(edit self, position: Size, step: Edit) fails Problem {
  edit draft = @draft
  match step {
    :place(patch, instance, definition) => draft.place(patch, instance, definition)
    :delete(patch, instance) => draft.delete(patch, instance)
    :rename_instance(patch, instance, name) => draft.rename_instance(patch, instance, name)
    :connect(patch, wire) => draft.connect(patch, wire)
    :disconnect(patch, wire) => draft.disconnect(patch, wire)
    :add_port(owner, side, port) => draft.add_port(owner, side, port)
    :rename_port(owner, side, port, name) => draft.rename_port(owner, side, port, name)
    :remove_port(owner, side, port) => draft.remove_port(owner, side, port)
    :rename_definition(definition, name) => draft.rename_definition(definition, name)
    :make_unique(root, path) => {
      definition = draft.make_unique(root, path)
      @unique_definitions[position] = definition
    }
    :add(batch) => draft.add(batch)
    :replace(batch) => draft.replace(batch)
    :remove(name) => draft.remove(name)
    :wrap(parent, selection, definition, instance) =>
      draft.wrap(parent, selection, definition, instance)
    :flatten(parent, instance) => {
      names = draft.flatten(parent, instance)
      @new_names[position] = names
    }
  }
}

// A patch's size depends on summaries, which are only worked out after the last edit. So if one
// turns out too large, this goes back to find the edit that took it over the limit.
pub fn oversize_refusal(layouts: Map<Text, Layout>, edits: [Edit], take problem: Problem) -> Refusal
    fails Refusal {
  :too_large(name) = problem else panic("each edit has been checked for all else")
  patch = drafted(layouts, edits).draft.find(name) catch _ { panic("it's in the outcome") }

  // The edits before `low` leave it within the limit, and those up to the refused one don't.
  var low = 0, refusal = Refusal { position: edits.size - 1, problem }
  while low < refusal.position {
    position = (low + refusal.position) / 2
    var draft = drafted(layouts, edits[..position + 1]).draft
    found = size_problem(draft.with_all_inside(patch)) catch _ {
      panic("a draft has no other fault")
    }

    if found is some(oversize) {
      refusal = Refusal { position, problem: oversize }
    } else {
      low = position + 1
    }
  }

  refusal
}

// Whether the first definition is too large. The others are all that's inside it, and one of those
// that's too large itself counts as having an empty summary.
fn size_problem(definitions: [Definition]) -> Problem? fails Problem {
  outer = try definitions.first()
  var interfaces = Map<Text, Frozen<Interface>>()
  for inner in inner_to_outer(definitions[1..]) {
    body: Body = if fits(inner, interfaces) {
      without_unwired_boxes(inner.body)
    } else {
      :primitive([])
    }

    stand_in = Definition { name: inner.name, inputs: inner.inputs, outputs: inner.outputs, body }
    layout = Layout.of(stand_in, name => interfaces.get(name))
    interfaces[inner.name] = layout.interface
  }

  if fits(outer, interfaces) { none } else { :too_large(outer.name) }
}

fn fits(definition: Definition, interfaces: Map<Text, Frozen<Interface>>) -> Bool {
  :patch(patch) = definition.body else return true
  not is_too_large(definition, patch.instances.map(box => interfaces[box.definition]))
}

// A box with no wires adds nothing to a summary. If it stayed, a patch that's only passing
// through a size near the limit would need a graph of gigabytes.
fn without_unwired_boxes(body: Body) -> Body {
  :patch(patch) = body else return body
  var wired = Set<Text>()
  for wire in patch.wires {
    if wire.from is :on(box, _) { wired.add(box) }
    if wire.to is :on(box, _) { wired.add(box) }
  }

  :patch(Patch {
    instances: patch.instances.filter(box => wired.has(box.name)),
    wires: patch.wires,
  })
}
