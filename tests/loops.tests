import patchwork { Definition, Library, Loop, Wire, input, patch, wire }
import random
import ./generated { any_definitions }
import ./model { end_of, start_of }
import ./samples { basics, series, towers }

fn loops_of_box(definition: Str, wires: [Wire]) -> List<List<Wire>> {
  var library = basics()
  library.add([patch("top", [], [], [("box", definition)], wires)])
  library.loops("top").map(found => found.wires)
}

fn back(from: Str, to: Str) -> Wire { wire(:on("box", from), :on("box", to)) }

test "a wire from a box's output to its own input is a loop only if the input reaches the output" {
  expect loops_of_box("gain", [back("out", "in")]) == [[back("out", "in")]]
  expect loops_of_box("delay", [back("out", "in")]).is_empty()
  expect loops_of_box("stereo", [back("l", "l")]) == [[back("l", "l")]]
  expect loops_of_box("stereo", [back("l", "r")]).is_empty()
}

test "two harmless wires can make a loop together" {
  crossed = [back("l", "r"), back("r", "l")]
  expect loops_of_box("stereo", crossed) == [copy crossed]
}

test "separate loops through one box are listed apart, without the wires between them" {
  wires = [back("l", "l"), back("l", "r"), back("r", "r")]
  expect loops_of_box("stereo", wires) == [[back("l", "l")], [back("r", "r")]]
}

test "wrapping part of a loop lists it as two, and flattening joins them again" {
  var library = basics()
  detour = [
    wire(:on("box", "out"), :on("other", "in")),
    wire(:on("other", "out"), :on("box", "in")),
  ]
  boxes = [("box", "gain"), ("other", "gain")]
  library.add([patch("top", [], [], boxes, [back("out", "in")] + detour)])
  expect library.loops("top").size == 1

  library.wrap("top", ["box"], "group", "g")
  expect library.loops("top").map(found => copy found.definition) == ["top", "group"]

  library.flatten("top", "g")
  expect library.loops("top").size == 1
}

test "a loop that has 2^100 instances is listed once, with a way to one of them" {
  var library = basics()
  library.add([patch("howl 0", ["in"], ["out"], [("box", "gain")], [back("out", "in")])])
  for n in 0..100 {
    library.add([series("howl {n + 1}", "howl {n}", "howl {n}")])
  }

  expected = Loop { definition: "howl 0", path: List.filled(100, "a"), wires: [back("out", "in")] }
  expect library.loops("howl 100") == [expected]
  expect library.loops("stereo").is_empty()
  expect library.loops("nothing") fails :unknown_definition("nothing")
}

test "a loop's path leads to one of its least deeply nested instances" {
  var library = basics()
  instances = [("near", "howl"), ("far", "two howls")]
  library.add([
    patch("howl", ["in"], ["out"], [("box", "gain")], [back("out", "in")]),
    series("two howls", "howl", "howl"),
    patch(
      "top",
      [],
      [],
      if each(false, true) { instances.reversed() } else { copy instances[..] },
      [],
    ),
  ])

  expect library.loops("top").map(found => copy found.path) == [["near"]]
}

test "each definition's loops are those of its flattened graph" (seed: u64) {
  var rng = random.new(seed)
  definitions = any_definitions(edit rng)
  library = Library.of(definitions)
  for definition in definitions {
    :patch(contents) = definition.body else continue
    flat = model.expand(definitions, definition.name)
    groups = library.loops(definition.name).filter(found => found.path.is_empty())
    for one in contents.wires {
      reached = flat.after(end_of([], one.to))
      is_loop = reached.has(start_of([], one.from))
      expect groups.count(group => group.wires.has(one)) == if is_loop { 1 } else { 0 }

      group = groups.first_where(found => found.wires.has(one)) else continue
      for other in contents.wires {
        is_same_loop = reached.has(start_of([], other.from))
          and flat.after(end_of([], other.to)).has(start_of([], one.from))
        expect group.wires.has(other) == is_same_loop
      }
    }
  }
}

test "the loops at every depth are found, and are real" (seed: u64) {
  var rng = random.new(seed)
  definitions = any_definitions(edit rng)
  library = Library.of(definitions)
  flat = model.expand(definitions, "top")
  loops = library.loops("top")
  expect loops.is_empty() == flat.ports.all(port => not flat.after(port).has(port))

  var expected = 0
  for name in flat.definitions {
    expected += library.loops(name).count(found => found.path.is_empty())
  }

  expect loops.size == expected
  expect loops.map(found => found.path.size).is_sorted()
  for found in loops {
    expect flat.boxes[found.path] == found.definition
    expect flat.boxes.all((path, name) => name != found.definition or path.size >= found.path.size)
    for one in found.wires {
      from = start_of(found.path, one.from)
      to = end_of(found.path, one.to)
      expect flat.edges.has((from, to)) and flat.after(to).has(from)
    }
  }
}
