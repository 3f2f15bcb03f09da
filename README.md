# patchwork
This package keeps the graphs of a node editor, in which people wrap a *patch* of boxes and wires
into a new box and use it many times. It tells you whether a signal gets from one port to another,
and where the feedback loops are, however deeply the boxes are nested.

A `Library` holds *definitions*. Each is either a patch or a *primitive*, which has nothing inside
it. A box in a patch is an *instance* of a definition. The library works out each definition's
*summary* once, which says which of its inputs reach which outputs. It answers questions from those
summaries, so it never has to expand an instance. You can also edit step by step and undo it, wrap a
selection into a new box, and flatten one.

## Getting started
Add the package with `stet add DIR local/patchwork`, where DIR is this folder. This program defines
three boxes, asks two questions about them, and then wraps and flattens one.

```stet
import local/patchwork { Library, input, output, patch, primitive, wire }

fn main() {
  var library = Library.of([
    // A name, inputs, outputs, and which input reaches which output.
    primitive("gain", ["in"], ["out"], [("in", "out")]),

    // A name, inputs, outputs, instances and wires.
    patch("stereo", ["l", "r"], ["l", "r"], [("left", "gain"), ("right", "gain")], [
      wire(:own("l"), :on("left", "in")),
      wire(:on("left", "out"), :own("l")),
      wire(:own("r"), :on("right", "in")),
      wire(:on("right", "out"), :own("r")),
    ]),

    // The amp's left output is wired back to its own right input.
    patch("rig", ["mic"], ["speaker"], [("amp", "stereo")], [
      wire(:own("mic"), :on("amp", "l")),
      wire(:on("amp", "l"), :on("amp", "r")),
      wire(:on("amp", "r"), :own("speaker")),
    ]),
  ])

  // That's no loop, since the right input doesn't reach the left output.
  Console.print("{library.loops("rig").size} loops")  // 0 loops

  // A port is named by the path of instances that leads to it.
  left = output(["amp", "left"], "out")
  Console.print("{library.reaches("rig", left, input(["amp", "right"], "in"))}")  // true

  library.wrap("stereo", ["left"], definition: "channel", instance: "first")
  library.flatten("stereo", "first")  // "stereo" has its old boxes and wires again.
}
```
There's a longer example in demo/main.stet.

## Editing and undoing
`apply` makes a list of edits in order. If any of them is refused, it makes none.

```stet
import local/patchwork { Library, patch, primitive, wire }

fn main() {
  var library = Library.of([
    primitive("gain", ["in"], ["out"], [("in", "out")]),
    patch("rig", ["mic"], ["speaker"], [("amp", "gain")], [
      wire(:own("mic"), :on("amp", "in")),
      wire(:on("amp", "out"), :own("speaker")),
    ]),
  ])

  applied = library.apply([
    :place("rig", "echo", "gain"),
    :connect("rig", wire(:on("amp", "out"), :on("echo", "in"))),
    :connect("rig", wire(:on("echo", "out"), :on("amp", "in"))),
    :rename_port("gain", :input, "in", "signal"),  // Its link and its wires follow.
  ])

  Console.print(applied.changed.keys().sorted().join(", "))  // gain, rig
  Console.print("{library.loops("rig").size} loop")  // 1 loop

  undone = library.undo(applied.undo)  // Both definitions are exactly as they were.
  library.undo(undone.redo)            // The loop is back.

  // Each edit has to be valid when its turn comes, so this list changes nothing.
  _ = library.apply([:delete("rig", "echo"), :delete("rig", "echo")]) catch refusal {
    Console.print("{refusal.position}: {refusal.problem}")  // 1: 'rig' has no instance 'echo'
  }
}
```

| Edit | What it does |
|-|-|
| `:place(patch, instance, definition)` | Adds an instance. |
| `:delete(patch, instance)` | Drops an instance and its wires. Its definition stays. |
| `:rename_instance(patch, instance, name)` | Renames an instance. Its wires follow. |
| `:connect(patch, wire)` | Adds a wire, unless it's already there. It may close a loop. |
| `:disconnect(patch, wire)` | Drops a wire, which has to be there. |
| `:add_port(definition, side, port)` | Adds an `:input` or an `:output`, after the others. |
| `:rename_port(definition, side, port, name)` | Renames a port in its position. Its links and wires follow, inside and at every instance. |
| `:remove_port(definition, side, port)` | Drops a port, with those same links and wires. |
| `:rename_definition(definition, name)` | Renames a definition. Its instances follow. |
| `:make_unique(root, path)` | Lets one instance of a patch be edited alone. Each instance on the path whose definition has another instance anywhere gets a copy, such as "stereo_2". |
| `:add(batch)`, `:replace(batch)`, `:remove(name)`, `:wrap(parent, selection, definition, instance)`, `:flatten(parent, instance)` | Does what the call of that name does. |

A name that's taken is refused, but renaming something to its own name changes nothing. A `Refusal`
has the first bad edit's `position`, counted from 0, and its `problem`. An accepted list returns:

| Field | What it holds |
|-|-|
| `changed` | The names of the definitions that were added, removed or left different. |
| `new_names` | For the position of each `:flatten`, the new names of what it brought out. |
| `unique_definitions` | For the position of each `:make_unique`, the definition that its instance got. |
| `undo` | Just the changed definitions, as they were before and after. |

`undo` puts those definitions back, and keeps later changes to any others. It's refused if one of
them isn't as the list left it, or if the library wouldn't be valid afterwards.

An undo goes by port names. If you swap two ports' names, wire them in a new patch and undo the
swap, that patch's wires keep their names and so reach something else. The undo doesn't name that
patch as changed.

## Calls
These are methods of `Library`. A call that's refused fails with a `Problem` that names the fault,
which `apply` puts in a `Refusal`.

| Call | What it does |
|-|-|
| `of(batch)`, `add(batch)` | Checks and summarizes definitions, which may come in any order. |
| `replace(batch)`, `remove(name)` | Changes definitions, or drops one that isn't used. |
| `apply(edits)`, `undo(undo)` | Makes a list of edits, or takes one back. |
| `get(name)`, `definitions()` | Returns definitions as plain data. |
| `summary(name)` | Lists which inputs reach which outputs. |
| `reaches(root, from, to)` | Says whether one port reaches another, at any depths. |
| `trace(root, from, to)` | Lists the ports on the way, crossing boxes in one step where it can. |
| `downstream(root, from, within)`, `upstream(root, to, within)` | Lists the connected ports that are on show in one box, which is the root by default. |
| `loops(root)` | Lists each feedback loop once, outermost first. It gives the definition whose wires close the loop, those wires, and a shortest path to an instance. |
| `wrap(parent, selection, definition, instance)` | Moves instances into a new definition. |
| `flatten(parent, instance)` | Replaces an instance with what's directly inside it, and returns the new names. |
| `fully_flattened(root, max_instances)` | Returns a copy with only primitives inside, and the path that each came from. |

A question only sees what's inside `root`. `wrap` and `flatten` edit the definition `parent`, and so
every instance of it. If flattening would lose a loop that has no box on it, it leaves an instance
of the built-in `junction` there.

## Which ports a wrap makes
All the wires that cross the selection's edge and end at the same port, their *target*, go through
one new port. That's an input if they enter the selection, and an output if they leave it. The
patch's own inputs and outputs count like any other ends, and wires that don't cross stay whole.

Two targets share a new port exactly if the same sources cross the edge to both. If only some are
the same, sharing would connect a source to a target that it didn't feed.

| Wires that cross | New ports |
|-|-|
| Eight mics feed one gain | One |
| One mic feeds three gains | One |
| Two mics each feed both of two gains | One |
| m1 and m2 feed a, and only m2 feeds b | Two: one for a and one for b. m2 is wired to both. |

So a few sources that are mixed differently for many targets need a port for each mix.

The ports come in the order of the first wire through each, going by the patch's order of wires.
Each is named after the selected port on that wire, with "_2", "_3" and so on where that name is
taken.

## The size limit
A patch has two limits, and a change that breaks either is refused as `:too_large`.
- It can have up to 2^30 ports, counting its own and those of the boxes directly inside it.
- It can have up to 2^30 connections, counting its wires and each pair in each of those boxes'
  summaries.

A list of edits is checked against the limits last, and only in its result. So a list that goes over
and comes back under is accepted, and any other fault is reported first. A refusal for size names a
patch that's too large in the result, and an edit that took it over the limit.

## What it costs
Nothing limits the memory that wires, summaries and paths take, so the package isn't meant for
patches from strangers. Some answers are far larger than the library, and can use up memory before
anything refuses them. Each section below gives the usual cost, and then the cases to watch for. The
scripts in test/ measure the usual costs.

### Adding, replacing and removing
Summarizing a patch takes one pass over its ports and connections for every 64 of its outputs.
`replace` only summarizes another patch again if something in it has different ports or a different
summary. But every change except `add` looks through all of the library's instances, to find a
definition's users.

| Library | Adding it | `reaches`, end to end |
|-|-|-|
| One patch of 200,000 boxes | 0.2 s | 0.04 s |
| 100,000 levels, which would expand to 2^100,000 boxes | 0.6 s | 0.2 s |
| 2,000 mixers of 64 by 64 ports | 0.25 s | 0.07 s |

- **A patch with very many outputs** takes quadratic time to summarize.
- **A summary** holds a pair for each input and each output that it reaches. With 10,000 inputs that
  all reach 10,000 outputs, it takes 0.6 GB to store.

### Asking questions
A question about ports only searches the patches on their paths, and `loops` looks at each
definition once. The table above has times for `reaches`.

- **Asking for a large summary** takes far more memory than storing it. For those 10,000 inputs and
  outputs, `summary` takes 8.5 GB.
- **`trace` and `loops`** return a whole path for each port or loop. A trace through 4,000 levels
  takes 2.4 GB.

### Wrapping
Choosing a wrap's ports takes about as long as sorting the wires that cross. Where 200,000 mics feed
one gain, wrapping either side takes 0.3 s. The new box is then summarized like any other.

- **A wrap that makes very many outputs** is slow. Wrapping every other box in a chain of 200,000
  makes 100,000 outputs, and takes 4 s.
- **A wrap whose many ports all reach each other** has a large summary. With 10,000 different mixes
  going in and 10,000 coming out, it takes 2 s and 1.6 GB.

### Flattening
Flattening usually takes time in proportion to the boxes and wires that it opens and makes. A row of
100,000 patches that each add a signal to one bus takes 0.15 s.

- **Many sources and targets that meet at one port** need a wire for each pair, in either kind of
  flattening. That takes 1 GB for 2,000 of each.
- **A long bus with many sources** takes quadratic time, if it branches all the way along and
  reaches more than 16 ports. With 4,000 strips that each feed the same 17 meters, it takes 3 s.
- **A densely wired patch bay** takes cubic time in its ports, which is 19 s for 1,000.
- **`fully_flattened`** returns a whole path for each box. Its `max_instances` only limits the
  instances that it visits, and not its wires, paths or new junctions.

### Editing and undoing
A list of edits is one change. It takes time and memory in proportion to its length plus the
definitions that it touches and makes, and only its result is summarized.

| One list that | Takes |
|-|-|
| Pastes a chain of 200,000 boxes | 0.2 s |
| Deletes them one by one | 0.1 s |
| Makes an instance unique, 100,000 levels down | 0.5 s |
| Connects one wire, in a library of 100,000 definitions | 0.04 s |

- **Many edits that each rework a whole patch** take quadratic time. `:wrap` and `:flatten` do that
  to their parent, and a `:replace` that drops a port does it to each user. Flattening each of a
  patch's 2,000 unwired boxes takes 1.4 s.
- **Placing a patch in others and placing boxes inside it, by turns,** takes quadratic time, at any
  depth. It takes 17 s for 100,000 of each, against 0.3 s if the patch is placed everywhere first.
- **A list that's refused for size** is run again about log2(length) times, to find the edit. Each
  run summarizes the patches inside the one that's too large.
- **An undo** holds whole definitions, so 300 undos in a patch of 20,000 boxes take 3 GB.

## What's proved
The *flattened graph* has every port of every instance at any depth, joined by the wires and the
primitives' links. src/flat.stet defines it without summaries. The claims are on the calls in
patchwork.stet, and in proved.stet. They hold for any library, after any changes.

**Questions.** Each of these is refused only if it names something that isn't there.
- `definitions` returns just the definitions that `get` does, apart from the built-in `junction`.
- `summary` and `reaches` give exactly the flattened graph's answers.
- `trace` finds a way exactly if there is one. It has the right ends, and each port reaches the
  next.
- `downstream` and `upstream` list just the connected ports that are on show.
- `loops` lists a wire exactly if a signal can come back to it inside the wire's own definition. So
  a wire from a box's output to its own input is listed exactly if that input reaches that output.
  Each loop has all of that definition's wires that lead to each other, and a shortest path to an
  instance.

**Changes.** It's only tested that a valid change, edit or undo is accepted.
- An `add`, `replace`, `remove`, `wrap`, `flatten`, `apply` or `undo` that's refused leaves the
  library as it was.
- No change leaves a stale summary, a dangling wire or a definition inside itself.
- `add` and `replace` store what they're given, and `remove` drops what it's told to.
- `add`, `replace`, `remove`, `wrap` and `flatten` only change the definitions that they name. The
  others keep their ports, boxes and wires.
- A new definition from `add` or `wrap` never overwrites another.
- `wrap` moves just the selection, and keeps exactly the old wires. Each is whole, or in two halves
  that meet at a new port.
- After a `wrap`, all the wires that crossed to one target go through a single new port. Every new
  port is wired both inside and outside, and no two inputs, or two outputs, have the same sources.
  The ports' order and names are only tested.
- If `wrap` and then `flatten` are both accepted, the patch has its old ports, boxes and wires. The
  boxes and wires may be in another order.
- `flatten` keeps the patch's ports, and its other boxes under their own names.
- That flattening keeps every connection and loop is only proved for a box that `wrap` has just
  made. For other boxes, and for `fully_flattened`, just one step is proved. It joins the wires that
  met at the ports that go away, without losing or adding a connection, and leaves a junction on
  each loop of bare wires. Collecting those wires and naming the boxes are only tested.

**Editing and undoing.** What each edit does is only tested. That includes edits such as `:wrap`,
even where the call of the same name is proved.
- `apply` and `undo` name exactly the definitions that they added, removed or left different. The
  undo or redo that they return holds just those.
- An undo is only accepted if those definitions are as that call left them. It then puts them back
  exactly as they were, with their ports, links, boxes and wires in their old order, and changes no
  other.
- So if a list and its undo are accepted, every definition is as it was. If the redo is accepted
  too, every definition is as the list left it.

The proofs are about calls that return, and take the claims of Stet's own packages as given.

## What's checked at run time
The package `graph` reverses each patch's graph and finds its strongly connected components, and
doesn't prove either. So both answers are checked on every change and every flattening. The checks
are proved to pass only a right answer, and a wrong one would panic. Indexes and lookups that aren't
proved are checked at run time too. So is the outcome of a list of edits: if they were to let an
invalid library through, `apply` would panic before it stored anything.

## What's only tested
tests/model.tests expands every instance and searches the result, with no summaries. It also says
which definitions make a valid library. The tests compare random libraries, calls and lists of
edits with it, and with tests/edit_model.tests, which makes each edit the slow way. They also have
examples. They cover what's proved above, and these, which aren't proved:
- `primitive`, `patch`, `wire`, `input` and `output` describe what they're given.
- A change is accepted exactly if it's valid and within the size limit, and a refusal names the
  fault.
- Each edit does what its table says, and `new_names` and `unique_definitions` are right. A list is
  refused at its first bad edit, except that the size limit is checked last.
- A list is refused for size exactly if it has no other fault and a patch is too large in its
  result. The refusal names such a patch, and an edit that took it over the limit.
  tests/size_sessions.tests compares random lists with a scale model.
- An undo or a redo is accepted whenever nothing is in its way.
- Renaming, or making an instance unique, never changes what reaches what. Once an instance is
  unique, no other box in that root has its definition.
- The built-in `junction` can't be changed.
- Wrapping, flattening any instance and flattening fully keep every connection and each loop.
- The order and names of a wrap's ports. tests/wrapped_ports.tests has a slow model of them.
- What flattening calls the boxes that it brings out, the names and paths that it returns, and
  `max_instances`.
- A loop that runs through several levels is found. Loops are listed once each, outermost first.
- Each step of a trace is one wire or one way across a box.
- A summary is in the order of its ports, and `downstream` and `upstream` list no port twice.
- No question expands instances. The tests ask about as many as 2^200 boxes, or 2^100 for `loops`.
- Flattening a long row of boxes costs about as much for each box and wire as a short one.
- A long list of edits costs about as much for each edit as a short one, apart from the cases above.
