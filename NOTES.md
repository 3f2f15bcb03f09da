# Notes

## Open questions about the spec
- **May a wrap's new ports change whether it's too large?** The same wraps are to be refused as
  before, but the pairs in the new box's summary count toward the limit of 2^30 on its parent's
  size. Rules 3 and 10 leave no way to make fewer ports, so the limit applies to the ports that a
  wrap makes now. That only matters for a box with tens of thousands of inputs and outputs that
  reach each other, or a parent that's already near the limit.

## Rules that must always hold
1. Whatever I ask about what reaches what, at any depth, I get the answer that the fully flattened
   graph would give.
2. A wire is called a loop exactly when a signal can come back to it without leaving the wire's own
   definition. One from a box's output to its own input is a loop only if that input really reaches
   that output.
3. If I wrap a selection and flatten it again, I get the same boxes and the same wires back.
4. Wrapping or flattening never connects or disconnects anything, and never adds or hides a loop.
5. Asking a question never expands my instances, however many there would be.
6. A change that's refused leaves my library as it was, and one that's accepted leaves no stale
   answer, no dangling wire and no definition inside itself.
7. If I apply edits and undo them, every definition is exactly as it was, with its ports, links,
   boxes and wires in their old order. A redo gives exactly what the edits gave.
8. Renaming something, or making an instance unique, never changes what reaches what.
9. Once I've made an instance unique, no other box in that root, at any depth, has its definition.
10. After a wrap, all the wires that crossed the selection's edge to one port go through a single
    new port.
11. Every port that a wrap makes is wired both inside the new box and outside it.

## Other rules
- Any text is a name. An input and an output of one box may have the same name.
- Any number of wires may start or end at a port, and a port needn't be wired.
- Two wires between the same ports are one. So if two ways through an instance join the same ports,
  flattening leaves one wire.
- A port reaches itself only if it's on a loop.
- Flattening a loop of bare wires leaves one built-in `(junction)` there, wired to itself.
- Patches don't come from strangers, so nothing limits the memory that wires, summaries and paths
  take.
- A loop is listed under the definition whose wires close it. So a loop inside a box and a larger one
  through that box are two loops. Flattening the box may merge them into one, and wrapping may
  split one in two.
- Loops are listed outermost first, and a loop's path leads to one of its least deeply nested
  instances.
- Wrapping makes as few ports as rules 3 and 10 allow. Two ports that wires cross the selection's
  edge to share a new port exactly if those wires come from the same sources. If only some sources
  are the same, sharing would add a connection, so each gets its own.
- A wrap's ports come in the order of the first wire through each, and are named after the selected
  port on that wire. An empty selection makes an empty box.
- A flattened instance's contents keep their names, and a full flattening joins each path with "/".
  Where a name for a port or an instance is taken, it gets "_2", "_3" and so on.
- Flattening never renames a box that stays where it was. A new junction is called "junction", and
  is the last to choose a name.
- Wrapping and flattening may change the order of a patch's instances and wires.
- Flattening leaves the instance's definition in the library, even if nothing else uses it.
- Removing or renaming a definition, even by an undo, may change the order in which `definitions`
  lists them.
- A placed instance or a new wire goes after the others, and a renamed one keeps its position. So
  disconnecting a wire and connecting it again can leave a patch different.
- The limit of 2^30 on a patch's size is checked last, on the result of a list of edits. A list that
  goes over it and comes back under is accepted, and any other fault is reported first. Otherwise the
  refusal names a patch that's too large in the result, and an edit that took it over the limit. It
  gives the name that the patch had at that edit's turn.
- In finding that edit, a box whose own patch is too large at that point counts as having an empty
  summary. So the edit may be the one that brought an inner patch back under the limit. If a patch
  went over more than once, any of those edits may be named.
- A definition counts as changed if `get` gives something else for its name after the whole list. A
  patch isn't changed just because something inside it has a new summary or other unwired ports.
- The names that a flattening or making an instance unique reports are those at that edit's turn. A
  later edit in the list may rename them.
- Making an empty path unique changes nothing and reports the root, unless that's a primitive.
- Any edit to the junction's name or ports is refused, even renaming one to its own name.
