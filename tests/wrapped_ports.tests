// Which ports a wrap makes.
import patchwork { End, Library, Wire, input, output, patch, primitive, wire }
import ./samples { by_name, names, wires, wiring }

// A patch "desk" of these mics and gains, which has an input "aux" and an output "main".
fn desk(mics: [Str], gains: [Str], cables: [Wire]) -> Library {
  boxes = mics.map(name => (name, "mic"[..])) + gains.map(name => (name, "gain"[..]))
  Library.of([
    primitive("gain", ["in"], ["out"], [("in", "out")]),
    primitive("mic", [], ["out"], []),
    patch("desk", ["aux"], ["main"], boxes, cables),
  ])
}

fn feed(from: Str, to: Str) -> Wire { wire(:on(from, "out"), :on(to, "in")) }
fn to_main(from: Str) -> Wire { wire(:on(from, "out"), :own("main")) }

fn wrapped(take library: Library, selection: [Str]) -> Library {
  library.wrap("desk", selection, "group", "g")
  library
}

// The inputs and the outputs of "group".
fn ports(library: Library) -> (List<Text>, List<Text>) {
  group = library.get("group") else panic("it has been wrapped")
  (group.inputs, group.outputs)
}

const eight: List<Str> = ["m1", "m2", "m3", "m4", "m5", "m6", "m7", "m8"]

fn eight_mics() -> Library {
  desk(eight, ["sum"], eight.map(mic => feed(mic, "sum")) + [to_main("sum")])
}

test "eight mics that feed a wrapped gain share one input" {
  library = wrapped(eight_mics(), ["sum"])
  expect ports(library) == (["in"], ["out"])
  expect wires(library, "group") == ["in -> sum.in", "sum.out -> out"]
  expect wires(library, "desk") == eight.map(mic => "{mic}.out -> g.in") + ["g.out -> main"]
}

test "eight wrapped mics that feed one gain share one output" {
  library = wrapped(eight_mics(), eight)
  expect ports(library) == ([], ["out"])
  expect wires(library, "group") == eight.map(mic => "{mic}.out -> out")
  expect wires(library, "desk") == ["g.out -> sum.in", "sum.out -> main"]
}

test "a mic that fans out to three gains needs one port, whichever side is wrapped" {
  gains = ["a", "b", "c"]
  before = desk(["m"], gains, gains.map(gain => feed("m", gain)))
  with_gains = wrapped(before, gains)
  expect ports(with_gains) == (["in"], [])
  expect wires(with_gains, "group") == ["in -> a.in", "in -> b.in", "in -> c.in"]
  expect wires(with_gains, "desk") == ["m.out -> g.in"]

  with_mic = wrapped(before, ["m"])
  expect ports(with_mic) == ([], ["out"])
  expect wires(with_mic, "group") == ["m.out -> out"]
  expect wires(with_mic, "desk") == ["g.out -> a.in", "g.out -> b.in", "g.out -> c.in"]
}

test "gains that have the same mics share one input, whatever the order of their wires" {
  to_b = each([feed("m1", "b"), feed("m2", "b")], [feed("m2", "b"), feed("m1", "b")])
  before = desk(["m1", "m2"], ["a", "b"], [feed("m1", "a"), feed("m2", "a")] + to_b)
  library = wrapped(before, ["a", "b"])
  expect ports(library) == (["in"], [])
  expect wires(library, "group") == ["in -> a.in", "in -> b.in"]
  expect wires(library, "desk") == ["m1.out -> g.in", "m2.out -> g.in"]
}

test "ports come in the order of their first wires, and the patch's own input is like any source" {
  cables = [feed("m1", "b"), feed("m2", "a"), wire(:own("aux"), :on("b", "in")), feed("m3", "a")]
  library = wrapped(desk(["m1", "m2", "m3"], ["a", "b"], cables), ["a", "b"])
  expect ports(library) == (["in", "in_2"], [])
  expect wiring(library, "desk")
    == ["aux -> g.in", "m1.out -> g.in", "m2.out -> g.in_2", "m3.out -> g.in_2"]
  expect wires(library, "group") == ["in -> b.in", "in_2 -> a.in"]
}

test "a wire inside the selection stays whole, though it ends where crossing wires do" {
  cables = [feed("m1", "sum"), feed("m2", "sum"), feed("pre", "sum")]
  library = wrapped(desk(["m1", "m2"], ["pre", "sum"], cables), ["pre", "sum"])
  expect ports(library) == (["in"], [])
  expect wires(library, "group") == ["in -> sum.in", "pre.out -> sum.in"]
  expect wires(library, "desk") == ["m1.out -> g.in", "m2.out -> g.in"]
}

test "a wrap in a list of edits makes the same ports, and is undone" {
  var library = eight_mics()
  applied = library.apply([:wrap("desk", ["sum"], "group", "g")])
  expect by_name(library) == by_name(wrapped(eight_mics(), ["sum"]))
  expect names(applied) == ["desk", "group"]

  library.undo(applied.undo)
  expect by_name(library) == by_name(eight_mics())
  expect library.get("group") is none
}

test "gains that have only some mics in common get a port each, so no mic reaches a new gain" {
  cables = [feed("m1", "a"), feed("m2", "a"), feed("m2", "b")]
  before = desk(["m1", "m2"], ["a", "b"], cables)
  with_gains = wrapped(before, ["a", "b"])
  expect wires(with_gains, "desk") == ["m1.out -> g.in", "m2.out -> g.in", "m2.out -> g.in_2"]
  expect wires(with_gains, "group") == ["in -> a.in", "in_2 -> b.in"]
  expect not with_gains.reaches("desk", output(["m1"], "out"), input(["g", "b"], "in"))

  with_mics = wrapped(before, ["m1", "m2"])
  expect wires(with_mics, "group") == ["m1.out -> out", "m2.out -> out", "m2.out -> out_2"]
  expect wires(with_mics, "desk") == ["g.out -> a.in", "g.out_2 -> b.in"]
  expect not with_mics.reaches("desk", output(["g", "m1"], "out"), input(["b"], "in"))
}

test "the patch's own output is like any target, and only crossing wires decide what's shared" {
  cables = [to_main("m1"), to_main("m2"), feed("m2", "a"), feed("m1", "a"), feed("m3", "a")]
  library = wrapped(desk(["m1", "m2", "m3"], ["a"], cables), ["m1", "m2"])
  expect ports(library) == ([], ["out"])
  expect wires(library, "group") == ["m1.out -> out", "m2.out -> out"]
  expect wires(library, "desk") == ["g.out -> main", "g.out -> a.in", "m3.out -> a.in"]
}
