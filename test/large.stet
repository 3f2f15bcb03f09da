// Runs each call on libraries that are very long, deep or wide, checks the answers and prints the
// times. Deep nesting would overflow the stack if anything recursed.
import patchwork {
  Definition, Edit, Instance, Library, Patch, Port, Refusal, Wire, input, output, patch, primitive,
  wire,
}
import /tests/samples { chain, crowded, dense_matrix, gain, numbered_ports }
import ./support/steps { timed, timed_check }

fn long(size: Size) {
  Console.print("One patch of {size.with_commas()} boxes")
  var library = Library.of([gain()])
  definition = chain("top", "gain", size)
  (start, end) = (input([], "in"), output([], "out"))
  names = List.filled_by(size / 2, n => "{n * 2}")
  timed("add", () => library.add([definition]))
  timed_check("reaches", () => library.reaches("top", start, end))
  timed_check("trace", () => library.trace("top", start, end)?.size == 2 * size + 2)
  timed_check("upstream", () => library.upstream("top", end).size == 2 * size + 1)
  timed_check("wrap every other box", () => {
    library.wrap("top", names.map(name => name[..]), "evens", "group")
    library.loops("top").is_empty()
  })

  timed_check("flatten", () => library.flatten("top", "group").size == size / 2)
}

fn deep(depth: Size) {
  Console.print("{depth.with_commas()} levels, each with two instances of the next")
  var library = Library.of([gain()])
  definitions =
    List.filled_by(depth, n => chain("{n}", if n + 1 < depth { "{n + 1}" } else { "gain" }, 2))
  first = Port { path: List.filled(depth, "0"), side: :input, name: "in" }
  last = Port { path: List.filled(depth, "1"), side: :output, name: "out" }
  timed("add", () => library.add(definitions))
  timed_check(
    "reaches",
    () => library.reaches("0", first, last) and not library.reaches("0", last, first),
  )
  timed_check("loops", () => library.loops("0").is_empty())
  timed_check("flatten the last 17 levels", () => {
    library.fully_flattened("{depth - 17}", 1 << 18).origins.size == 1 << 17
  })

  timed_check("replace the innermost", () => {
    library.replace([primitive("gain", ["in"], ["out"], [])])
    library.summary("0").is_empty()
  })
}

// Each strip passes a bus on, and has a gain that's wired to it by `tap`.
fn bus(title: Str, size: Size, tap: Wire) {
  Console.print("{size.with_commas()} strips that {title}")
  var library = Library.of([gain()])
  strip = patch("strip", ["in"], ["out"], [("amp", "gain")], [wire(:own("in"), :own("out")), tap])
  library.add([strip, chain("top", "strip", size)])
  timed_check("flatten fully", () => {
    flattened = library.fully_flattened("top", 2 * size)
    flattened.definition.body is :patch(flat) and flat.wires.size == size + 1
  })
}

fn wide(width: Size, count: Size) {
  Console.print("{count} matrices, each of {width} inputs that all reach {width} outputs")
  ports = numbered_ports(width)
  var ring = Patch { instances: [], wires: [] }
  for n in 0..count {
    ring.instances.push(Instance { name: "{n}", definition: "matrix" })
    for port in ports {
      ring.wires.push(wire(:on("{n}", port), :on("{(n + 1) % count}", port)))
    }
  }

  var library = Library.of([dense_matrix(width)])
  top = Definition { name: "top", inputs: [], outputs: [], body: :patch(ring) }
  timed("add", () => library.add([top]))
  timed_check("reaches", () => library.reaches("top", input(["0"], "0"), input(["0"], "0")))
  timed_check("loops", () => library.loops("top").map(found => found.wires.size) == [width * count])
}

// Each matrix has 2^20 ways across it, so 1,025 of them don't fit in one patch.
fn too_wide() {
  Console.print("A patch with more than 2^30 connections")
  var library = Library.of([dense_matrix(1024)])
  top = crowded("top", "matrix", 1025)
  timed_check("refuse", () => {
    library.add([top]) catch problem { return problem == :too_large("top") }
    false
  })

  var edits: List<Edit> = [:add([patch("top", [], [], [], [])])]
  for n in 0..1100 { edits.push(:place("top", "{n}", "matrix")) }
  edits.push(:rename_definition("top", "desk"))
  timed_check("refuse the edit that goes over", () => {
    _ = library.apply(edits) catch refusal {
      return refusal == Refusal { position: 1025, problem: :too_large("top") }
    }

    false
  })
}

fn main() {
  long(200_000)
  deep(100_000)
  bus("add to one bus", 100_000, wire(:on("amp", "out"), :own("out")))
  bus("listen to one bus", 100_000, wire(:own("in"), :on("amp", "in")))
  wide(64, 2000)
  too_wide()
}
