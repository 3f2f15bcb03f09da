# patchwork
Nested graphs with named ports, for node editors. You define boxes, and patches of boxes and wires
that can be used as boxes themselves. Each definition is summarized once, as which inputs reach which
outputs. Questions about connections and feedback loops use those summaries, so they work at any
depth without expanding anything. You can also wrap a selection into a new box, and flatten one.

Add it with `stet add DIR local/patchwork`, where DIR is this folder.

```stet
import local/patchwork { Library, input, output, patch, primitive, wire }

fn main() {
  var library = Library.of([
    // A name, inputs, outputs, and which input reaches which output.
    primitive("gain", ["in"], ["out"], [("in", "out")]),

    // A name, inputs, outputs, instances and wires.
    patch("stereo", ["l", "r"], ["l", "r"], [("left", "gain"), ("right", "gain")], [
      wire(:own("l"), :on("left", "in")),
      wire(:on("left", "out"), :own("l")),
      wire(:own("r"), :on("right", "in")),
      wire(:on("right", "out"), :own("r")),
    ]),

    // The amp's left output is wired back to its own right input.
    patch("rig", ["mic"], ["speaker"], [("amp", "stereo")], [
      wire(:own("mic"), :on("amp", "l")),
      wire(:on("amp", "l"), :on("amp", "r")),
      wire(:on("amp", "r"), :own("speaker")),
    ]),
  ])

  // That's no loop, since the right input doesn't reach the left output.
  Console.print("{library.loops("rig").size} loops")  // 0 loops

  // A port is named by the path of instances that leads to it.
  left = output(["amp", "left"], "out")
  Console.print("{library.reaches("rig", left, input(["amp", "right"], "in"))}")  // true

  library.wrap("stereo", ["left"], definition: "channel", instance: "first")
  library.flatten("stereo", "first")  // "stereo" has its old boxes and wires again.
}
```
demo/main.stet is a longer example.

## Calls
These are methods of `Library`. A call that's refused fails with a `Problem` that names the fault.

| Call | What it does |
|-|-|
| `of(batch)`, `add(batch)` | Checks and summarizes definitions, which may come in any order. |
| `replace(batch)`, `remove(name)` | Changes definitions, or drops one that isn't used. |
| `get(name)`, `definitions()` | Returns definitions as plain data. |
| `summary(name)` | Lists which inputs reach which outputs. |
| `reaches(root, from, to)` | Says whether one port reaches another, at any depths. |
| `trace(root, from, to)` | Lists the ports on the way, crossing boxes in one step where it can. |
| `downstream(root, from, within)`, `upstream(root, to, within)` | Lists the connected ports that are on show in one box, which is the root by default. |
| `loops(root)` | Lists each feedback loop once: its definition, its wires, and a path to one instance. |
| `wrap(parent, selection, definition, instance)` | Moves instances into a new definition. |
| `flatten(parent, instance)` | Replaces an instance with what's directly inside it, and returns the new names. |
| `fully_flattened(root, max_instances)` | Returns a copy with only primitives inside, and the path that each came from. |

A question only sees what's inside `root`. `wrap` and `flatten` edit the definition `parent`, and so
every instance of it. If flattening would lose a loop that has no box on it, it leaves an instance of
the built-in `junction` there.

## What it costs
A question about ports only searches the patches on their paths, and `loops` looks at each definition
once. A patch's size is its ports, its wires, and each pair in each instance's summary, and can be up
to 2^30. Summarizing takes one pass over that for every 64 of the patch's outputs. `replace` only
summarizes a patch again if something in it has different ports or a different summary.

test/large.stet measured these:

| Library | Adding it | `reaches`, end to end |
|-|-|-|
| One patch of 200,000 boxes | 0.2 s | 0.04 s |
| 100,000 levels, which would expand to 2^100,000 boxes | 0.6 s | 0.2 s |
| 2,000 mixers of 64 by 64 ports | 0.15 s | 0.07 s |

The slow case is a huge patch that also has very many outputs. Wrapping every other one of those
200,000 boxes makes a box with 100,000 outputs, and takes 9 s.

## What's proved
- An `add`, `replace`, `remove`, `wrap` or `flatten` that's refused leaves the library as it was.
- The two patches that wrapping builds have exactly the old wires. Each is whole, or in two halves
  that meet at a new port, and no other halves meet. Storing them, and flattening, are only tested.
- The search behind `reaches`, `trace`, `downstream` and `upstream` only finds ports that steps lead
  to, and unless it stops at its goal, it finds them all. That those steps are the right ones is only
  tested.

## What's only tested
tests/model.tests expands every instance and searches the result, with no summaries. On random nested
libraries, the tests compare it with:
- every summary, reachability answer, trace and loop
- the answers after definitions have been replaced
- the connections before and after wrapping, flattening and flattening fully

They also check that wrapping each possible selection and flattening it restores the same boxes and
wires. Examples test what's refused. Indexes and lookups that aren't proved are checked at run time.
