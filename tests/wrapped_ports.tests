// Which ports a wrap makes.
import patchwork { End, Library, Side, Wire, input, output, patch, primitive, wire }
import random
import ./generated { any_definitions, some_names }
import ./reading { by_name, contents, names, sorted_wires, wires_in_order }
import ./samples { feed }

// A patch "desk" of these mics and gains, which has an input "aux" and an output "main".
fn desk(mics: [Str], gains: [Str], cables: [Wire]) -> Library {
  boxes = mics.map(name => (name, "mic"[..])) + gains.map(name => (name, "gain"[..]))
  Library.of([
    samples.gain(),
    primitive("mic", [], ["out"], []),
    patch("desk", ["aux"], ["main"], boxes, cables),
  ])
}

fn to_main(from: Str) -> Wire { wire(:on(from, "out"), :own("main")) }

fn wrapped(take library: Library, selection: [Str]) -> Library {
  library.wrap("desk", selection, "group", "g")
  library
}

// The inputs and the outputs of "group".
fn ports(library: Library) -> (List<Text>, List<Text>) {
  group = library.get("group") else panic("it has been wrapped")
  (group.inputs, group.outputs)
}

const eight: List<Str> = ["m1", "m2", "m3", "m4", "m5", "m6", "m7", "m8"]

fn eight_mics() -> Library {
  desk(eight, ["sum"], eight.map(mic => feed(mic, "sum")) + [to_main("sum")])
}

test "eight mics that feed a wrapped gain share one input" {
  library = wrapped(eight_mics(), ["sum"])
  expect ports(library) == (["in"], ["out"])
  expect wires_in_order(library, "group") == ["in -> sum.in", "sum.out -> out"]
  expect wires_in_order(library, "desk")
    == eight.map(mic => "{mic}.out -> g.in") + ["g.out -> main"]
}

test "eight wrapped mics that feed one gain share one output" {
  library = wrapped(eight_mics(), eight)
  expect ports(library) == ([], ["out"])
  expect wires_in_order(library, "group") == eight.map(mic => "{mic}.out -> out")
  expect wires_in_order(library, "desk") == ["g.out -> sum.in", "sum.out -> main"]
}

test "a mic that fans out to three gains needs one port, whichever side is wrapped" {
  gains = ["a", "b", "c"]
  before = desk(["m"], gains, gains.map(gain => feed("m", gain)))
  with_gains = wrapped(before, gains)
  expect ports(with_gains) == (["in"], [])
  expect wires_in_order(with_gains, "group") == ["in -> a.in", "in -> b.in", "in -> c.in"]
  expect wires_in_order(with_gains, "desk") == ["m.out -> g.in"]

  with_mic = wrapped(before, ["m"])
  expect ports(with_mic) == ([], ["out"])
  expect wires_in_order(with_mic, "group") == ["m.out -> out"]
  expect wires_in_order(with_mic, "desk") == ["g.out -> a.in", "g.out -> b.in", "g.out -> c.in"]
}

test "gains that have the same mics share one input, whatever the order of their wires" {
  to_b = each([feed("m1", "b"), feed("m2", "b")], [feed("m2", "b"), feed("m1", "b")])
  before = desk(["m1", "m2"], ["a", "b"], [feed("m1", "a"), feed("m2", "a")] + to_b)
  library = wrapped(before, ["a", "b"])
  expect ports(library) == (["in"], [])
  expect wires_in_order(library, "group") == ["in -> a.in", "in -> b.in"]
  expect wires_in_order(library, "desk") == ["m1.out -> g.in", "m2.out -> g.in"]
}

test "ports come in the order of their first wires, and the patch's own input is like any source" {
  cables = [feed("m1", "b"), feed("m2", "a"), wire(:own("aux"), :on("b", "in")), feed("m3", "a")]
  library = wrapped(desk(["m1", "m2", "m3"], ["a", "b"], cables), ["a", "b"])
  expect ports(library) == (["in", "in_2"], [])
  expect sorted_wires(library, "desk")
    == ["aux -> g.in", "m1.out -> g.in", "m2.out -> g.in_2", "m3.out -> g.in_2"]
  expect wires_in_order(library, "group") == ["in -> b.in", "in_2 -> a.in"]
}

test "a wire inside the selection stays whole, though it ends where crossing wires do" {
  cables = [feed("m1", "sum"), feed("m2", "sum"), feed("pre", "sum")]
  library = wrapped(desk(["m1", "m2"], ["pre", "sum"], cables), ["pre", "sum"])
  expect ports(library) == (["in"], [])
  expect wires_in_order(library, "group") == ["in -> sum.in", "pre.out -> sum.in"]
  expect wires_in_order(library, "desk") == ["m1.out -> g.in", "m2.out -> g.in"]
}

test "a wrap in a list of edits makes the same ports, and is undone" {
  var library = eight_mics()
  applied = library.apply([:wrap("desk", ["sum"], "group", "g")])
  expect by_name(library) == by_name(wrapped(eight_mics(), ["sum"]))
  expect names(applied) == ["desk", "group"]

  library.undo(applied.undo)
  expect by_name(library) == by_name(eight_mics())
  expect library.get("group") is none
}

test "gains that have only some mics in common get a port each, so no mic reaches a new gain" {
  cables = [feed("m1", "a"), feed("m2", "a"), feed("m2", "b")]
  before = desk(["m1", "m2"], ["a", "b"], cables)
  with_gains = wrapped(before, ["a", "b"])
  expect wires_in_order(with_gains, "desk")
    == ["m1.out -> g.in", "m2.out -> g.in", "m2.out -> g.in_2"]
  expect wires_in_order(with_gains, "group") == ["in -> a.in", "in_2 -> b.in"]
  expect not with_gains.reaches("desk", output(["m1"], "out"), input(["g", "b"], "in"))

  with_mics = wrapped(before, ["m1", "m2"])
  expect wires_in_order(with_mics, "group") == ["m1.out -> out", "m2.out -> out", "m2.out -> out_2"]
  expect wires_in_order(with_mics, "desk") == ["g.out -> a.in", "g.out_2 -> b.in"]
  expect not with_mics.reaches("desk", output(["g", "m1"], "out"), input(["b"], "in"))
}

test "the patch's own output is like any target, and only crossing wires decide what's shared" {
  cables = [to_main("m1"), to_main("m2"), feed("m2", "a"), feed("m1", "a"), feed("m3", "a")]
  library = wrapped(desk(["m1", "m2", "m3"], ["a"], cables), ["m1", "m2"])
  expect ports(library) == ([], ["out"])
  expect wires_in_order(library, "group") == ["m1.out -> out", "m2.out -> out"]
  expect wires_in_order(library, "desk") == ["g.out -> main", "g.out -> a.in", "m3.out -> a.in"]
}

fn is_selected(end: End, selection: [Text]) -> Bool { end is :on(box, _) and selection.has(box) }

// A new port, and the ends of the wires that go through it.
data Passage { name: Text, sources: Set<End>, targets: Set<End> }

// The ports on one side, found the slow way. A wire goes through the first port whose sources are
// just those that cross to its target, or else through a new one.
fn passages(cables: [Wire], selection: [Text], side: Side) -> List<Passage> {
  entering =
    cables.filter(it => not is_selected(it.from, selection) and is_selected(it.to, selection))
  leaving =
    cables.filter(it => is_selected(it.from, selection) and not is_selected(it.to, selection))
  crossing = if side == :input { entering } else { leaving }

  var found = List<Passage>()
  for cable in crossing {
    sources = Set.of(crossing.filter(it => it.to == cable.to).map(it => copy it.from))
    if found.find_where(passage => passage.sources == sources) is some(at) {
      found[at].targets.add(cable.to)
    } else {
      selected = if is_selected(cable.to, selection) { cable.to } else { cable.from }
      found.push(Passage { name: selected.port(), sources, targets: Set.of([cable.to]) })
    }
  }

  wanted = found.map(passage => copy passage.name)
  for at, name in wanted {
    if not wanted[..at].has(name) { continue }

    var suffix = 2
    while found.any(passage => passage.name == "{name}_{suffix}") { suffix += 1 }
    found[at].name = "{name}_{suffix}"
  }

  found
}

// Wraps a selection, and compares the new ports and all the wires with the slow way's.
fn expect_right_ports(take library: Library, parent: Str, selection: [Text]) {
  before = copy contents(library, parent).wires
  inputs = passages(before, selection, :input)
  outputs = passages(before, selection, :output)
  var inside =
    before.filter(it => is_selected(it.from, selection) and is_selected(it.to, selection))
  var outside =
    before.filter(it => not is_selected(it.from, selection) and not is_selected(it.to, selection))
  for port in inputs {
    outside.append(port.sources.map(source => wire(source, :on("g", port.name))))
    inside.append(port.targets.map(target => wire(:own(port.name), target)))
  }

  for port in outputs {
    inside.append(port.sources.map(source => wire(source, :own(port.name))))
    outside.append(port.targets.map(target => wire(:on("g", port.name), target)))
  }

  library.wrap(parent, selection.map(name => name[..]), "group", "g")
  expect ports(library) == (inputs.map(port => copy port.name), outputs.map(port => copy port.name))
  expect sorted_wires(library, parent) == outside.map(it => "{it}").sorted()
  expect sorted_wires(library, "group") == inside.map(it => "{it}").sorted()
}

test "any wrap makes the ports and wires that a slow model does" (seed: u64) {
  var rng = random.new(seed)
  library = Library.of(any_definitions(edit rng))
  for parent in ["low", "middle", "top"] {
    boxes = contents(library, parent).instances.map(box => copy box.name)
    expect_right_ports(library, parent, some_names(edit rng, boxes))
  }
}

// Those libraries are thinly wired, so their targets seldom have several sources in common.
test "so does a wrap in a desk that has about half of all possible wires" (seed: u64) {
  var rng = random.new(seed)
  gains: List<Text> = ["a", "b", "c", "d", "e"]
  starts = gains.map(gain => End.on(gain, "out")) + [End.own("aux")]
  ends = gains.map(gain => End.on(gain, "in")) + [End.own("main")]
  var cables =
    starts.flat_map(from => ends.map(to => wire(from, to))).filter(_ => rng.below(2) == 0)
  rng.shuffle(edit cables)
  library = desk([], gains.map(gain => gain[..]), cables)
  expect_right_ports(library, "desk", some_names(edit rng, gains))
}
