# Notes

## Rules that must always hold
1. Whatever I ask about what reaches what, at any depth, I get the answer that the fully flattened
   graph would give. Asking never expands my instances, however many there would be.
2. A wire is called a loop exactly when a signal can come back to it without leaving the wire's own
   definition. One from a box's output to its own input is a loop only if that input really reaches
   that output.
3. Wrapping, flattening, renaming and making an instance unique never change what reaches what, and
   never add or hide a loop.
4. If I wrap a selection and flatten it again, I get the same boxes and the same wires back.
5. After a wrap, all the wires that crossed the selection's edge to one port go through a single
   new port, and every new port is wired both inside the new box and outside it.
6. A change that's refused leaves my library as it was, and one that's accepted leaves no stale
   answer, no dangling wire and no definition inside itself.
7. If I apply edits and undo them, every definition is exactly as it was, with its ports, links,
   boxes and wires in their old order. A redo gives exactly what the edits gave.
8. Once I've made an instance unique, no other box in that root, at any depth, has its definition.

## Other rules
Names and wires:
- Any text is a name. An input and an output of one box may have the same name.
- Any number of wires may start or end at a port, including none.
- Two wires between the same ports are one, even if flattening made them from two ways through an
  instance. A primitive keeps a link that's given twice.

Loops:
- A port reaches itself only if it's on a loop.
- A loop inside a box and a larger one through that box are listed as two. Flattening the box may
  merge them into one, and wrapping may split one in two.

Wrapping and flattening:
- An empty selection makes an empty box.
- Flattening leaves the instance's definition in the library, even if nothing else uses it.
- A flattened instance's contents keep their names, and a full flattening joins each path with "/".
  A name that's taken gets "_2", "_3" and so on, but a box that stays where it was is never renamed.
- A loop of bare wires is left on one instance of `(junction)`, which is wired to itself. It's
  called "junction", and is the last to choose a name.

Order:
- A placed instance or a new wire goes after the others, and a renamed one keeps its position. So
  disconnecting a wire and connecting it again can leave a patch different.
- Wrapping and flattening may change the order of a patch's instances and wires. Removing or
  renaming a definition, even by an undo, may change the order in which `definitions` lists them.

Lists of edits:
- A definition counts as changed if `get` gives something else for its name after the whole list. A
  patch isn't changed just because something inside it has a new summary or other unwired ports.
- The names that a list reports are those at that edit's turn, and a later edit may rename them.
  That goes for a flattening, an instance that's made unique and a patch that's refused for size.
- Making an empty path unique changes nothing and reports the root, unless that's a primitive.
- Any edit to the junction's name or ports is refused, even renaming one to its own name.

The size limit:
- It applies to the ports that a wrap makes. The pairs in the new box's summary count toward its
  parent's size, so a wrap can be refused as too large.
- In finding the edit that took a patch over the limit, a box whose own patch is too large at that
  point counts as having an empty summary. So the edit may be the one that brought an inner patch
  back under the limit. If a patch went over more than once, any of those edits may be named.
