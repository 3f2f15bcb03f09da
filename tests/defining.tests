import patchwork { Definition, End, Library, Wire, input, output, patch, primitive, wire }
import ./reading { contents }
import ./refusals { problem_as_call }
import ./samples { basics, series }

fn wired(wires: [Wire]) -> Definition { patch("p", ["in"], ["out"], [("g", "gain")], wires) }

test "definitions may come in any order" {
  var library = basics()
  library.add([series("outer", "inner", "gain"), series("inner", "gain", "delay")])
  expect library.get("outer") == series("outer", "inner", "gain")
  expect library.get("missing") is none
  expect Library.of(library.definitions().reversed()).get("inner") == library.get("inner")
}

test "a wire that's given twice is kept once" {
  var library = basics()
  through = wire(:own("in"), :own("out"))
  library.add([wired([through, through])])
  expect library.get("p") == wired([through])
}

test "a name can't be used for two things" {
  fine = series("fine", "gain", "gain")
  expect problem_as_call(basics(), :add([fine, primitive("gain", [], [], [])]))
    == :duplicate_definition("gain")
  expect problem_as_call(basics(), :add([fine, fine])) == :duplicate_definition("fine")
  expect problem_as_call(basics(), :add([primitive("p", ["x", "x"], [], [])]))
    == :duplicate_port("p", :input, "x")
  expect problem_as_call(basics(), :add([primitive("p", [], ["x", "x"], [])]))
    == :duplicate_port("p", :output, "x")

  twins = patch("p", [], [], [("g", "gain"), ("g", "delay")], [])
  expect problem_as_call(basics(), :add([fine, twins])) == :duplicate_instance("p", "g")
}

test "a name has to refer to something" {
  expect problem_as_call(basics(), :add([series("p", "gain", "reverb")]))
    == :unknown_definition("reverb")
  expect problem_as_call(basics(), :add([primitive("p", ["a"], ["b"], [("b", "b")])]))
    == :unknown_port("p", :input, "b")
  expect problem_as_call(basics(), :add([primitive("p", ["a"], ["b"], [("a", "a")])]))
    == :unknown_port("p", :output, "a")
}

test "a wire can't dangle or run backward" {
  for start in [End.own("out"), :own("x"), :on("g", "in"), :on("g", "x"), :on("x", "out")] {
    expect problem_as_call(basics(), :add([wired([wire(start, :own("out"))])]))
      == :bad_wire_start("p", start)
  }

  for end in [End.own("in"), :own("x"), :on("g", "out"), :on("g", "x"), :on("x", "in")] {
    expect problem_as_call(basics(), :add([wired([wire(:own("in"), end)])]))
      == :bad_wire_end("p", end)
  }
}

test "a definition can't contain itself" {
  expect problem_as_call(basics(), :add([series("p", "gain", "p")])) == :contains_itself(["p"])
  ring = [series("p", "gain", "q"), series("q", "p", "gain")]
  expect problem_as_call(basics(), :add(ring)) == :contains_itself(["p", "q"])
}

test "a refusal says where the fault is" {
  problem = try problem_as_call(basics(), :add([wired([wire(:on("g", "in"), :own("out"))])]))
  expect "{problem}"
    == "a wire in 'p' starts at 'g.in', which isn't its input or an instance's output"
}

test "any text is a name, through wrapping, saving and flattening" {
  name = each("", " ", "(junction) ", "junction", "a/b.c", "é\n")
  through = [wire(:own(name), :on(name, name)), wire(:on(name, name), :own(name))]
  var library = Library.of([
    primitive(name, [name], [name], [(name, name)]),
    patch("top", [name], [name], [(name, name)], through),
  ])

  library.wrap("top", [name], "group", name)
  library = Library.of(library.definitions())
  expect library.reaches("top", input([name, name], name), output([], name))
  expect library.fully_flattened("top", 2).origins["{name}/{name}"] == [name, name]

  library.flatten("top", name)
  expect Set.of(contents(library, "top").wires) == Set.of(through)
}
