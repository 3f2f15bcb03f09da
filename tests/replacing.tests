// The calls `replace` and `remove`.
import patchwork { Definition, Library, input, output, patch, primitive, wire }
import random { Rng }
import ./generated { random_definitions, random_patch, random_primitive, rewired }
import ./model
import ./samples { basics, series, towers }

test "a change deep inside opens and closes a loop far above it" {
  var library = towers(50)
  feedback = wire(:on("box", "out"), :on("box", "in"))
  library.add([patch("top", [], [], [("box", "tower 50")], [feedback])])
  expect library.loops("top").size == 1

  library.replace([primitive("tower 0", ["in"], ["out"], [])])
  expect library.loops("top").is_empty()

  library.replace([series("tower 0", "gain", "gain")])
  expect library.loops("top").size == 1
}

test "replacing several definitions updates the users of each" {
  var library = basics()
  library.add([series("open", "gain", "gain"), series("blocked", "delay", "delay")])
  batch = [
    primitive("gain", ["in"], ["out"], []),
    primitive("delay", ["in"], ["out"], [("in", "out")]),
  ]

  library.replace(if each(false, true) { batch.reversed() } else { copy batch[..] })
  expect library.summary("open").is_empty()
  expect library.summary("blocked").size == 1
}

test "a wire can't be left dangling by any definition in a batch" {
  var library = basics()
  batch = [primitive("delay", [], [], []), primitive("gain", [], ["out"], [])]
  ordered = if each(false, true) { batch.reversed() } else { copy batch[..] }
  expect library.replace(ordered) fails :bad_wire_end("stereo", :on("left", "in"))
  expect library.definitions() == basics().definitions()
}

test "putting a definition's ports in another order doesn't cross its instances' wires" {
  var library = basics()
  library.add([
    primitive("gate", ["in", "side"], ["out"], [("in", "out"), ("side", "out")]),
    series("top", "gate", "gain"),
  ])

  library.replace([primitive("gate", ["side", "in"], ["out"], [("in", "out"), ("side", "out")])])
  expect library.reaches("top", input([], "in"), input(["a"], "in"))
  expect not library.reaches("top", input([], "in"), input(["a"], "side"))
}

fn tee(outputs: [Str]) -> Definition {
  patch(
    "tee",
    ["in"],
    outputs,
    [("g", "gain")],
    [
      wire(:own("in"), :on("g", "in")),
      wire(:on("g", "out"), :own("out")),
      wire(:own("in"), :own("tap")),
    ],
  )
}

test "putting a patch's outputs in another order doesn't cross the wires that leave it" {
  var library = basics()
  library.add([tee(["out", "tap"]), series("top", "tee", "gain")])
  library.replace([tee(["tap", "out"])])
  expect library.reaches("top", output(["a", "g"], "out"), output(["a"], "out"))
  expect not library.reaches("top", output(["a", "g"], "out"), output(["a"], "tap"))
}

test "a wired port can only go together with its wires" {
  var library = basics()
  deaf = primitive("gain", [], ["out"], [])
  expect library.replace([deaf]) fails :bad_wire_end("stereo", :on("left", "in"))
  expect library.definitions() == basics().definitions()

  library.replace([deaf, patch("stereo", ["l"], ["l"], [("left", "gain")], [])])
  expect library.summary("stereo").is_empty()
}

test "a replacement can't put a definition inside itself, but can turn a nesting inside out" {
  var library = towers(2)
  expect library.replace([series("tower 0", "gain", "tower 2")]) fails :contains_itself([
    "tower 0", "tower 2", "tower 1",
  ])

  library.replace([series("tower 0", "gain", "tower 2"), series("tower 1", "gain", "delay")])
  expect library.summary("tower 0").is_empty()
  expect library.replace([series("new", "gain", "gain")]) fails :unknown_definition("new")
}

test "only a definition that nothing uses can be removed" {
  var library = basics()
  expect library.remove("gain") fails :in_use("gain", "stereo")
  library.remove("stereo")
  library.remove("gain")
  expect library.definitions().map(definition => definition.name) == ["delay"]
  expect library.remove("gain") fails :unknown_definition("gain")
}

// A new version of one definition, which may use any of them, and often doesn't fit its users.
fn random_version(edit rng: Rng, definitions: [Definition], at: Size) -> Definition {
  name = definitions[at].name
  if rng.below(3) == 0 { return random_primitive(edit rng, name) }
  random_patch(
    edit rng,
    name,
    if rng.below(4) == 0 or at == 0 { definitions } else { definitions[..at] },
  )
}

test "after any replacements, the answers match the flattened graph" (seed: u64) {
  var rng = random.new(seed)
  var definitions = random_definitions(edit rng), library = Library.of(definitions)
  for _ in 0..12 {
    at = rng.below(definitions.size)
    var proposed = copy definitions
    proposed[at] = random_version(edit rng, definitions, at)
    before = library.definitions()
    if model.is_valid(proposed) {
      library.replace([proposed[at]])
      definitions = proposed
    } else {
      expect library.replace([proposed[at]]) fails _
      expect library.definitions() == before
    }

    expect library.loops("top") == Library.of(definitions).loops("top")
    flat = model.expand(definitions, "top")
    from = rng.choice(flat.ports) else continue
    reached = flat.after(from)
    for to in flat.ports { expect library.reaches("top", from, to) == reached.has(to) }
  }
}

test "a batch is accepted exactly if it fits, and leaves no definition stale" (seed: u64) {
  var rng = random.new(seed)
  var definitions = random_definitions(edit rng), library = Library.of(definitions)
  for _ in 0..8 {
    var proposed = copy definitions, batch = List<Definition>()
    for at in 0..definitions.size {
      if rng.below(5) >= 2 { continue }

      // A version with the same ports still fits its users, so that many batches are accepted.
      proposed[at] = if rng.below(4) == 0 {
        random_version(edit rng, proposed, at)
      } else {
        rewired(edit rng, definitions[at], proposed[..at])
      }

      batch.push(proposed[at])
    }

    rng.shuffle(edit batch)
    if model.is_valid(proposed) {
      library.replace(batch)
      definitions = proposed
    } else {
      expect library.replace(batch) fails _
    }

    fresh = Library.of(definitions)
    for definition in definitions {
      name = definition.name
      expect library.get(name) == fresh.get(name)
      expect library.summary(name) == model.summary(definitions, definition)
      expect library.loops(name) == fresh.loops(name)
    }
  }
}
