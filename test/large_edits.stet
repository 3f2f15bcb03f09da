// Applies very long lists of edits, checks what they did and prints the times.
import patchwork {
  Applied, Body, Definition, Edit, End, Instance, Library, Link, Patch, input, output, patch,
  primitive, wire,
}
import /tests/samples { studio }

data WrongAnswer { step: Text }
data TooSlow { step: Text, took: Duration }

fn check(step: Str, is_right: Bool) {
  if not is_right { fail WrongAnswer { step } }
}

fn timed(step: Str, edit library: Library, edits: [Edit], limit: Duration) -> ignorable Applied {
  started = Clock.monotonic()
  applied = library.apply(edits)
  took = Clock.monotonic() - started
  Console.print("  {step}: {took.ms()} ms")
  if took >= limit { fail TooSlow { step, took } }
  applied
}

// Each level holds two instances of the next, and the last holds a gain.
fn deep(depth: Size, limit: Duration) {
  Console.print("{depth.with_commas()} levels")
  var library = studio()
  levels = List.filled_by(
    depth,
    n => patch("level {n}", [], [], [("a", "level {n + 1}"), ("b", "level {n + 1}")], []),
  )
  last = patch("level {depth}", [], [], [("g", "gain")], [])
  timed("add them", edit library, [:add(levels + [last])], limit)
  timed(
    "connect one wire elsewhere",
    edit library,
    [:connect("rig", wire(:own("mic"), :own("speaker")))],
    limit,
  )

  count = library.definitions().size
  applied = timed(
    "make the innermost unique",
    edit library,
    [:make_unique("level 0", List.filled(depth, "a"))],
    limit,
  )
  check(
    "copies",
    library.definitions().size == count + depth
      and applied.unique_definitions[0] == "level {depth}_2",
  )

  library.undo(applied.undo)
  check("undo", library.definitions().size == count)

  pasted = List.filled_by(depth, n => [
    Edit.add([primitive("new {n}", [], [], [])]),
    Edit.place(last.name, "{n}", "new {n}"),
  ])
  timed(
    "paste as many new definitions in the innermost",
    edit library,
    pasted.flat_map(pair => copy pair[..]),
    limit,
  )
}

fn long(size: Size, limit: Duration) {
  Console.print("A chain of {size.with_commas()} gains")
  var library = studio(), paste = List<Edit>(), last = End.own("mic")
  for n in 0..size {
    paste.push(:place("rig", "{n}", "gain"))
    paste.push(:connect("rig", wire(last, :on("{n}", "in"))))
    last = :on("{n}", "out")
  }

  timed("paste", edit library, paste, limit)
  check("chain", library.reaches("rig", input([], "mic"), output(["{size - 1}"], "out")))

  renamed =
    timed("rename their input", edit library, [:rename_port("gain", :input, "in", "x")], limit)
  library.undo(renamed.undo)
  timed("delete", edit library, List.filled_by(size, n => :delete("rig", "{n}")), limit)
  check("rig is as it was", library.get("rig") == studio().get("rig"))

  timed(
    "paste as many stereos",
    edit library,
    List.filled_by(size, n => :place("rig", "{n}", "stereo")),
    limit,
  )
  unique = timed(
    "make each unique",
    edit library,
    List.filled_by(size, n => :make_unique("rig", ["{n}"])),
    limit,
  )
  check("names", unique.unique_definitions[size - 1] == "stereo_{size + 1}")
}

// "voice" has an input, an output and a chain of gains between them. "song" has the voices.
fn choir(gain_count: Size, voice_count: Size) -> Library {
  var library = studio(), last = End.own("in")
  var edits: List<Edit> = [
    :add([patch("voice", ["in"], ["out"], [], []), patch("song", [], [], [], [])]),
  ]
  for n in 0..gain_count {
    edits.push(:place("voice", "g{n}", "gain"))
    edits.push(:connect("voice", wire(last, :on("g{n}", "in"))))
    last = :on("g{n}", "out")
  }

  edits.push(:connect("voice", wire(last, :own("out"))))
  for n in 0..voice_count { edits.push(:place("song", "v{n}", "voice")) }
  library.apply(edits)
  library
}

fn trimmed(size: Size, limit: Duration) {
  Console.print("{size.with_commas()} voices of as many gains")
  var library = choir(size, size), edits = List<Edit>()
  for n in 1..size { edits.push(:delete("voice", "g{n}")) }
  for n in 0..size { edits.push(:make_unique("song", ["v{n}"])) }
  applied = timed("trim them to one gain, and make each unique", edit library, edits, limit)

  for n in 0..size {
    name: Text = if n + 1 < size { "voice_{n + 2}" } else { "voice" }
    left = patch(name, ["in"], ["out"], [("g0", "gain")], [wire(:own("in"), :on("g0", "in"))])
    check("trimmed", applied.unique_definitions[size - 1 + n] == name and library.get(name) == left)
  }
}

fn reset(size: Size, limit: Duration) {
  Console.print("{size.with_commas()} voices that are unique")
  var library = choir(1, size + 1), edits = List<Edit>()
  library.apply(List.filled_by(size, n => :make_unique("song", ["v{n}"])))
  var instances: List<Instance> = [Instance { name: "v{size}", definition: "voice" }]
  for n in 0..size {
    instances.push(Instance { name: "v{n}", definition: "voice_{n + 2}" })
    edits.append([
      :delete("song", "v{n}"),
      :remove("voice_{n + 2}"),
      :place("song", "v{n}", "voice"),
      :make_unique("song", ["v{n}"]),
    ])
  }

  timed("reset each to a new copy", edit library, edits, limit)
  check("reset", library.get("song")?.body == Body.patch(Patch { instances, wires: [] }))
}

fn widely_used(size: Size, limit: Duration) {
  Console.print("A patch that's in {size.with_commas()} others")
  var library = studio()
  library.add(List.filled_by(size, n => patch("room {n}", [], [], [("r", "rig")], [])))
  var edits: List<Edit> = [
    :add(List.filled_by(size, n => patch("new {n}", [], [], [("g", "gain")], []))),
  ]
  for n in reverse 0..size { edits.push(:place("rig", "{n}", "new {n}")) }
  timed("add as many patches, and place them in it from last to first", edit library, edits, limit)
}

fn with_wide(width: Size) -> Library {
  ports = List.filled_by(width, n => "{n}")
  links = ports.map(port => Link { input: port, output: port })
  Library.of([Definition { name: "wide", inputs: ports, outputs: ports, body: :primitive(links) }])
}

// What these adds and replaces leave as separate calls, and how long those take.
fn as_calls(take library: Library, edits: [Edit]) -> (List<Definition>, Duration) {
  started = Clock.monotonic()
  for step in edits {
    if step is :add(batch) { library.add(batch) }
    if step is :replace(batch) { library.replace(batch) }
  }

  (library.definitions(), Clock.monotonic() - started)
}

fn keeps_up_with_calls(step: Str, take library: Library, edits: [Edit]) {
  (definitions, took) = as_calls(library, edits)
  timed("{step}, which takes {took.ms()} ms as calls", edit library, edits, took * 3)
  check(step, library.definitions() == definitions)
}

fn around_a_wide_box() {
  Console.print("A box with 20,000 inputs and outputs")
  var library = with_wide(20_000)
  library.add([patch("desk", [], [], [("w", "wide")], [])])
  adds = List.filled_by(2000, n => Edit.add([patch("desk {n}", [], [], [("w", "wide")], [])]))
  keeps_up_with_calls("add 2,000 patches of one", library, adds)
  replaces = List.filled_by(500, n => Edit.replace([patch("desk", [], [], [("w{n}", "wide")], [])]))
  keeps_up_with_calls("replace one 500 times", library, replaces)
}

fn main() {
  deep(100, 2s)
  long(20_000, 2s)
  trimmed(8000, 1s)
  around_a_wide_box()
  reset(40_000, 2s)
  widely_used(40_000, 5s)

  // Anything quadratic would take many minutes at these sizes.
  deep(100_000, 30s)
  long(200_000, 30s)
}
