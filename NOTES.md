# Notes

## Open questions about the spec
- **What becomes of a loop that's made of wires alone?** A patch may wire an input straight to an
  output, and that output may be wired back to the input. The spec makes that a loop, but once it's
  flattened, no box is left to hold it. Flattening leaves one built-in `(junction)` there, wired to
  itself, so that the answer doesn't change.
- **Does a port reach itself?** Here it does only if it's on a loop.
- **Do two wires between the same ports differ from one?** Here they don't. So if two ways through
  an instance join the same ports, flattening leaves one wire, which matters if wires add signals.
- **Will it be given patches from strangers?** It assumes not. A small library can ask for more
  memory than the machine has, even within `max_instances` (README.md, "What it costs"). To refuse
  those, callers would have to give limits for wires, summaries and paths too.

## Rules that must always hold
1. Whatever I ask about what reaches what, at any depth, I get the answer that the fully flattened
   graph would give.
2. A wire is called a loop exactly when a signal can come back to it without leaving the wire's own
   definition. One from a box's output to its own input is a loop only if that input really reaches
   that output.
3. If I wrap a selection and flatten it again, I get the same boxes and the same wires back.
4. Wrapping or flattening never connects or disconnects anything, and never adds or hides a loop.
5. Asking a question never expands my instances, however many there would be.
6. A change that's refused leaves my library as it was, and one that's accepted leaves no stale
   answer, no dangling wire and no definition inside itself.

## Other rules
- Any text is a name. An input and an output of one box may have the same name.
- Any number of wires may start or end at a port, and a port needn't be wired.
- A loop is listed under the definition whose wires close it. So a loop inside a box and a larger one
  through that box are two loops. Flattening the box may merge them into one, and wrapping may
  split one in two.
- Loops are listed outermost first, and a loop's path leads to one of its least deeply nested
  instances.
- Wrapping makes one port for each source of the wires that cross the selection's edge. It's named
  after a selected port that it's wired to. An empty selection makes an empty box.
- A flattened instance's contents keep their names, and a full flattening joins each path with "/".
  Where a name for a port or an instance is taken, it gets "_2", "_3" and so on.
- Flattening never renames a box that stays where it was. A new junction is called "junction", and
  is the last to choose a name.
- Wrapping and flattening may change the order of a patch's instances and wires.
- Flattening leaves the instance's definition in the library, even if nothing else uses it.
- Removing a definition may change the order in which `definitions` lists the others.
