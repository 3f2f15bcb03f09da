// Runs each call on libraries that are very long, deep or wide, checks the answers and prints the
// times. Deep nesting would overflow the stack if anything recursed.
import patchwork {
  Definition, Edit, End, Instance, Library, Patch, Port, Refusal, Wire, input, output, patch,
  primitive, wire,
}

data WrongAnswer { step: Text }

fn step(name: Str, is_right: fn() -> Bool fails patchwork.Problem | Refusal) {
  started = Clock.monotonic()
  if not is_right() { fail WrongAnswer { step: name } }
  Console.print("{name}: {(Clock.monotonic() - started).ms()} ms")
}

fn with_gain() -> Library {
  Library.of([primitive("gain", ["in"], ["out"], [("in", "out")])])
}

// A patch that leads from "in" to "out" through instances of `used`, named "0", "1" and so on.
fn chain(name: Str, used: Str, length: Size) -> Definition {
  var contents = Patch { instances: [], wires: [] }, last = End.own("in")
  for n in 0..length {
    contents.instances.push(Instance { name: "{n}", definition: used })
    contents.wires.push(wire(last, :on("{n}", "in")))
    last = :on("{n}", "out")
  }

  contents.wires.push(wire(last, :own("out")))
  Definition { name, inputs: ["in"], outputs: ["out"], body: :patch(contents) }
}

fn long(size: Size) {
  Console.print("One patch of {size.with_commas()} boxes")
  var library = with_gain()
  definition = chain("top", "gain", size)
  (start, end) = (input([], "in"), output([], "out"))
  names = List.filled_by(size / 2, n => "{n * 2}")
  step("  add", () => {
    library.add([definition])
    true
  })

  step("  reaches", () => library.reaches("top", start, end))
  step("  trace", () => library.trace("top", start, end)?.size == 2 * size + 2)
  step("  upstream", () => library.upstream("top", end).size == 2 * size + 1)
  step("  wrap every other box", () => {
    library.wrap("top", names.map(name => name[..]), "evens", "group")
    library.loops("top").is_empty()
  })

  step("  flatten", () => library.flatten("top", "group").size == size / 2)
}

fn deep(depth: Size) {
  Console.print("{depth.with_commas()} levels, each with two instances of the next")
  var library = with_gain()
  definitions =
    List.filled_by(depth, n => chain("{n}", if n + 1 < depth { "{n + 1}" } else { "gain" }, 2))
  first = Port { path: List.filled(depth, "0"), side: :input, name: "in" }
  last = Port { path: List.filled(depth, "1"), side: :output, name: "out" }
  step("  add", () => {
    library.add(definitions)
    true
  })

  step(
    "  reaches",
    () => library.reaches("0", first, last) and not library.reaches("0", last, first),
  )
  step("  loops", () => library.loops("0").is_empty())
  step("  flatten the last 17 levels", () => {
    library.fully_flattened("{depth - 17}", 1 << 18).origins.size == 1 << 17
  })

  step("  replace the innermost", () => {
    library.replace([primitive("gain", ["in"], ["out"], [])])
    library.summary("0").is_empty()
  })
}

// Each strip passes a bus on, and has a gain that's wired to it by `tap`.
fn bus(title: Str, size: Size, tap: Wire) {
  Console.print("{size.with_commas()} strips that {title}")
  var library = with_gain()
  strip = patch("strip", ["in"], ["out"], [("amp", "gain")], [wire(:own("in"), :own("out")), tap])
  library.add([strip, chain("top", "strip", size)])
  step("  flatten fully", () => {
    flattened = library.fully_flattened("top", 2 * size)
    flattened.definition.body is :patch(flat) and flat.wires.size == size + 1
  })
}

fn mixer(width: Size) -> Definition {
  names = List.filled_by(width, n => "{n}")
  ports = names.map(name => name[..])
  primitive("mixer", ports, ports, ports.flat_map(from => ports.map(to => (from, to))))
}

fn wide(width: Size, count: Size) {
  Console.print("{count} mixers, each of {width} inputs that all reach {width} outputs")
  ports = List.filled_by(width, n => "{n}")
  var ring = Patch { instances: [], wires: [] }
  for n in 0..count {
    ring.instances.push(Instance { name: "{n}", definition: "mixer" })
    for port in ports {
      ring.wires.push(wire(:on("{n}", port), :on("{(n + 1) % count}", port)))
    }
  }

  var library = Library.of([mixer(width)])
  top = Definition { name: "top", inputs: [], outputs: [], body: :patch(ring) }
  step("  add", () => {
    library.add([top])
    true
  })

  step("  reaches", () => library.reaches("top", input(["0"], "0"), input(["0"], "0")))
  step("  loops", () => library.loops("top").map(found => found.wires.size) == [width * count])
}

// Each mixer has 2^20 ways across it, so 1,025 of them don't fit in one patch.
fn too_wide() {
  Console.print("A patch with more than 2^30 connections")
  var library = Library.of([mixer(1024)])
  instances = List.filled_by(1025, n => Instance { name: "{n}", definition: "mixer" })
  top = Definition {
    name: "top",
    inputs: [],
    outputs: [],
    body: :patch(Patch { instances, wires: [] }),
  }

  step("  refuse", () => {
    library.add([top]) catch problem { return problem == :too_large("top") }
    false
  })

  var edits: List<Edit> = [:add([patch("top", [], [], [], [])])]
  for n in 0..1100 { edits.push(:place("top", "{n}", "mixer")) }
  edits.push(:rename_definition("top", "desk"))
  step("  refuse the edit that goes over", () => {
    _ = library.apply(edits) catch refusal {
      return refusal == Refusal { position: 1025, problem: :too_large("top") }
    }

    false
  })
}

fn main() {
  long(200_000)
  deep(100_000)
  bus("add to one bus", 100_000, wire(:on("amp", "out"), :own("out")))
  bus("listen to one bus", 100_000, wire(:own("in"), :on("amp", "in")))
  wide(64, 2000)
  too_wide()
}
