// Applies very long lists of edits, checks what they did and prints the times.
import patchwork {
  Applied, Body, Definition, Edit, Instance, Library, Link, Patch, input, output, patch, primitive,
  wire,
}
import /tests/samples { chain, numbered_ports, row, studio }
import ./support/steps { check, timed }

fn apply(step: Str, edit library: Library, edits: [Edit], limit: Duration) -> ignorable Applied {
  var applied: Applied? = none
  timed(step, () => { applied = library.apply(edits) }, limit)
  applied else panic("the step has been done")
}

// Each level holds two instances of the next, and the last holds a gain.
fn deep(depth: Size, limit: Duration) {
  Console.print("{depth.with_commas()} levels")
  var library = studio()
  levels = List.filled_by(
    depth,
    n => patch("level {n}", [], [], [("a", "level {n + 1}"), ("b", "level {n + 1}")], []),
  )
  last = patch("level {depth}", [], [], [("g", "gain")], [])
  apply("add them", edit library, [:add(levels + [last])], limit)
  apply(
    "connect one wire elsewhere",
    edit library,
    [:connect("rig", wire(:own("mic"), :own("speaker")))],
    limit,
  )

  count = library.definitions().size
  applied = apply(
    "make the innermost unique",
    edit library,
    [:make_unique("level 0", List.filled(depth, "a"))],
    limit,
  )
  check(
    "copies",
    library.definitions().size == count + depth
      and applied.unique_definitions[0] == "level {depth}_2",
  )

  library.undo(applied.undo)
  check("undo", library.definitions().size == count)

  pasted = List.filled_by(depth, n => [
    Edit.add([primitive("new {n}", [], [], [])]),
    Edit.place(last.name, "{n}", "new {n}"),
  ])
  apply(
    "paste as many new definitions in the innermost",
    edit library,
    pasted.flat_map(pair => copy pair[..]),
    limit,
  )
}

fn long(size: Size, limit: Duration) {
  Console.print("A chain of {size.with_commas()} gains")
  var library = studio(), paste = List<Edit>()
  gains = row(:own("mic"), "gain", size)
  for n, box in gains.instances {
    paste.append([:place("rig", box.name, box.definition), :connect("rig", gains.wires[n])])
  }

  apply("paste", edit library, paste, limit)
  check("chain", library.reaches("rig", input([], "mic"), output(["{size - 1}"], "out")))

  renamed =
    apply("rename their input", edit library, [:rename_port("gain", :input, "in", "x")], limit)
  library.undo(renamed.undo)
  apply("delete", edit library, List.filled_by(size, n => :delete("rig", "{n}")), limit)
  check("rig is as it was", library.get("rig") == studio().get("rig"))

  apply(
    "paste as many stereos",
    edit library,
    List.filled_by(size, n => :place("rig", "{n}", "stereo")),
    limit,
  )
  unique = apply(
    "make each unique",
    edit library,
    List.filled_by(size, n => :make_unique("rig", ["{n}"])),
    limit,
  )
  check("names", unique.unique_definitions[size - 1] == "stereo_{size + 1}")
}

// "voice" has an input, an output and a chain of gains between them. "song" has the voices.
fn choir(gain_count: Size, voice_count: Size) -> Library {
  var library = studio()
  library.add([chain("voice", "gain", gain_count), patch("song", [], [], [], [])])
  library.apply(List.filled_by(voice_count, n => :place("song", "v{n}", "voice")))
  library
}

fn trimmed(size: Size, limit: Duration) {
  Console.print("{size.with_commas()} voices of as many gains")
  var library = choir(size, size), edits = List<Edit>()
  for n in 1..size { edits.push(:delete("voice", "{n}")) }
  for n in 0..size { edits.push(:make_unique("song", ["v{n}"])) }
  applied = apply("trim them to one gain, and make each unique", edit library, edits, limit)

  for n in 0..size {
    name: Text = if n + 1 < size { "voice_{n + 2}" } else { "voice" }
    left = patch(name, ["in"], ["out"], [("0", "gain")], [wire(:own("in"), :on("0", "in"))])
    check("trimmed", applied.unique_definitions[size - 1 + n] == name and library.get(name) == left)
  }
}

fn reset(size: Size, limit: Duration) {
  Console.print("{size.with_commas()} voices that are unique")
  var library = choir(1, size + 1), edits = List<Edit>()
  library.apply(List.filled_by(size, n => :make_unique("song", ["v{n}"])))
  var instances: List<Instance> = [Instance { name: "v{size}", definition: "voice" }]
  for n in 0..size {
    instances.push(Instance { name: "v{n}", definition: "voice_{n + 2}" })
    edits.append([
      :delete("song", "v{n}"),
      :remove("voice_{n + 2}"),
      :place("song", "v{n}", "voice"),
      :make_unique("song", ["v{n}"]),
    ])
  }

  apply("reset each to a new copy", edit library, edits, limit)
  check("reset", library.get("song")?.body == Body.patch(Patch { instances, wires: [] }))
}

fn widely_used(size: Size, limit: Duration) {
  Console.print("A patch that's in {size.with_commas()} others")
  var library = studio()
  library.add(List.filled_by(size, n => patch("room {n}", [], [], [("r", "rig")], [])))
  var edits: List<Edit> = [
    :add(List.filled_by(size, n => patch("new {n}", [], [], [("g", "gain")], []))),
  ]
  for n in reverse 0..size { edits.push(:place("rig", "{n}", "new {n}")) }
  apply("add as many patches, and place them in it from last to first", edit library, edits, limit)
}

fn with_wide(width: Size) -> Library {
  ports = numbered_ports(width)
  links = ports.map(port => Link { input: port, output: port })
  Library.of([Definition { name: "wide", inputs: ports, outputs: ports, body: :primitive(links) }])
}

// These adds and replaces have to leave the same in one list as they do as separate calls.
fn keeps_up_with_calls(step: Str, take library: Library, edits: [Edit]) {
  var called = copy library
  took = timed("{step}, as calls", () => {
    for each in edits {
      if each is :add(batch) { called.add(batch) }
      if each is :replace(batch) { called.replace(batch) }
    }
  })

  definitions = called.definitions()
  apply("{step}, as one list", edit library, edits, took * 3)
  check(step, library.definitions() == definitions)
}

fn around_a_wide_box() {
  Console.print("A box with 20,000 inputs and outputs")
  var library = with_wide(20_000)
  library.add([patch("desk", [], [], [("w", "wide")], [])])
  adds = List.filled_by(2000, n => Edit.add([patch("desk {n}", [], [], [("w", "wide")], [])]))
  keeps_up_with_calls("add 2,000 patches of one", library, adds)
  replaces = List.filled_by(500, n => Edit.replace([patch("desk", [], [], [("w{n}", "wide")], [])]))
  keeps_up_with_calls("replace one 500 times", library, replaces)
}

fn main() {
  deep(100, 2s)
  long(20_000, 2s)
  trimmed(8000, 1s)
  around_a_wide_box()
  reset(40_000, 2s)
  widely_used(40_000, 5s)

  // Anything quadratic would take many minutes at these sizes.
  deep(100_000, 30s)
  long(200_000, 30s)
}
