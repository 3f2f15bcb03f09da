import patchwork { Library, Port, patch, wire }
import random
import ./generated { random_definitions }
import ./model
import ./reading { contents, sorted_wires }
import ./samples { basics }

// in -> a -> b -> c -> out, and in also feeds c.
fn chain() -> Library {
  var library = basics()
  library.add([
    patch(
      "top",
      ["in"],
      ["out"],
      [("a", "gain"), ("b", "gain"), ("c", "gain")],
      [
        wire(:own("in"), :on("a", "in")),
        wire(:on("a", "out"), :on("b", "in")),
        wire(:on("b", "out"), :on("c", "in")),
        wire(:own("in"), :on("c", "in")),
        wire(:on("c", "out"), :own("out")),
      ],
    ),
  ])
  library
}

test "ports that have the same one source share one new port" {
  var library = chain()
  library.wrap("top", ["a", "b", "c"], "group", "g")
  expect sorted_wires(library, "top") == ["g.out -> out", "in -> g.in"]
  expect sorted_wires(library, "group")
    == ["a.out -> b.in", "b.out -> c.in", "c.out -> out", "in -> a.in", "in -> c.in"]
}

test "wrapping both ends of a chain feeds the new box from itself, and makes no loop" {
  var library = chain()
  library.wrap("top", ["a", "c"], "ends", "g")
  expect sorted_wires(library, "top")
    == ["b.out -> g.in_2", "g.out -> b.in", "g.out_2 -> out", "in -> g.in", "in -> g.in_2"]
  expect library.loops("top").is_empty()
}

test "an empty selection makes an empty box, and the new box may take a selected one's name" {
  var library = chain()
  library.wrap("top", [], "nothing", "n")
  expect library.get("nothing") == patch("nothing", [], [], [], [])

  library.wrap("top", ["b", "b"], "middle", "b")
  expect sorted_wires(library, "top") == sorted_wires(chain(), "top")
}

test "a wrap that's refused changes nothing" {
  var library = chain()
  expect library.wrap("nothing", [], "new", "g") fails :unknown_definition("nothing")
  expect library.wrap("gain", [], "new", "g") fails :not_a_patch("gain")
  expect library.wrap("top", ["a", "z"], "new", "g") fails :unknown_instance("top", "z")
  expect library.wrap("top", ["a"], "delay", "g") fails :duplicate_definition("delay")
  expect library.wrap("top", ["a"], "new", "b") fails :duplicate_instance("top", "b")
  expect library.definitions() == chain().definitions()
}

fn moved(port: Port, selection: [Text]) -> Port {
  if not (port.path.first() is some(name) and selection.has(name)) { return port }
  var inside = copy port
  inside.path.insert(0, "wrapper")
  inside
}

test "wrapping connects and disconnects nothing" (seed: u64) {
  var rng = random.new(seed)
  var library = Library.of(random_definitions(edit rng))
  before = model.expand(library.definitions(), "top")
  names = contents(library, "top").instances.map(instance => copy instance.name)
  selection = names.filter(_ => rng.below(2) == 0)
  library.wrap("top", selection.map(name => name[..]), "group", "wrapper")

  after = model.expand(library.definitions(), "top")
  model.expect_same_connections(before, after, port => moved(port, selection))
}
