// Finds the edit to blame when a list leaves a patch too large.
//
// A patch's size depends on summaries, which are only worked out after the last edit. So this is a
// binary search, which makes the list again up to each edit that it tries.
import ../definitions { Body, Definition, Patch }
import ../layouts { Interface, Layout, is_too_large }
import ../problems { Problem }
import ../rebuilding { inner_to_outer }
import ./drafts { Draft }
import ./edits { Edit, Refusal, drafted }

// The refusal of a list whose edits are all valid, but whose outcome has this problem.
pub fn oversize_refusal(
  layouts: Map<Text, Layout>,
  edits: [Edit],
  take problem: Problem,
) -> Refusal {
  :too_large(name) = problem else panic("each edit has been checked for all else")

  // The patch goes by its number, since an edit may have renamed it.
  number = draft_after(layouts, edits).find(name) catch _ { panic("it's in the outcome") }

  // The edits before `low` leave it within the limit, and those up to the refused one don't.
  var low = 0, refusal = Refusal { position: edits.size - 1, problem }
  while low < refusal.position {
    position = (low + refusal.position) / 2
    var draft = draft_after(layouts, edits[..position + 1])
    if draft.definition(number) is some(patch)
        and not fits(patch, interfaces_of(draft.all_inside(number))) {
      refusal = Refusal { position, problem: :too_large(patch.name) }
    } else {
      low = position + 1
    }
  }

  refusal
}

fn draft_after(layouts: Map<Text, Layout>, edits: [Edit]) -> Draft {
  from layouts

  made = drafted(layouts, edits) catch _ { panic("these edits have been made before") }
  take made.draft
}

type Interfaces = Map<Text, Frozen<Interface>>

fn fits(definition: Definition, interfaces: Interfaces) -> Bool {
  :patch(patch) = definition.body else return true
  not is_too_large(definition, at => interfaces[patch.instances[at].definition])
}

// Summarizes definitions that only use each other. One that's too large gets an empty summary.
fn interfaces_of(definitions: [Definition]) -> Interfaces {
  var interfaces = Interfaces()
  {
    for inner in inner_to_outer(definitions) {
      body: Body = if fits(inner, interfaces) {
        without_unwired_boxes(inner.body)
      } else {
        :primitive([])
      }

      stand_in = Definition { name: inner.name, inputs: inner.inputs, outputs: inner.outputs, body }
      layout = Layout.of(stand_in, name => interfaces.get(name))
      interfaces[inner.name] = layout.interface
    }
  } catch _ {
    panic("a draft has no fault but its size")
  }

  interfaces
}

// A box with no wires adds nothing to a summary. If it stayed, a patch that's only passing
// through a size near the limit would need a graph of gigabytes.
fn without_unwired_boxes(body: Body) -> Body {
  :patch(patch) = body else return body
  var wired = Set<Text>()
  for wire in patch.wires {
    if wire.from is :on(box, _) { wired.add(box) }
    if wire.to is :on(box, _) { wired.add(box) }
  }

  :patch(Patch {
    instances: patch.instances.filter(box => wired.has(box.name)),
    wires: patch.wires,
  })
}
