import patchwork { Instance, Library, Port, input, junction, output, patch, primitive, wire }
import random
import ./edit_model { World }
import ./generated { any_definitions }
import ./model { expect_same_connections }
import ./reading { contents, sorted_wires }
import ./samples { basics, series, towers, with_cable }

test "flattening opens one level, and renames only what clashes" {
  var library = towers(2)
  expect library.flatten("tower 2", "a") == Map.of_pairs([("a", "a"), ("b", "b_2")])
  expect sorted_wires(library, "tower 2")
    == ["a.out -> b_2.in", "b.out -> out", "b_2.out -> b.in", "in -> a.in"]
  expect library.get("tower 1") == towers(2).get("tower 1")
}

test "a wire that passes straight through is joined up" {
  var library = with_cable()
  library.add([series("top", "cable", "cable")])
  library.flatten("top", "a")
  library.flatten("top", "b")
  expect sorted_wires(library, "top") == ["in -> out"]
}

test "a loop of bare wires is kept on a junction" {
  var library = with_cable()
  library.add([
    patch(
      "top",
      ["in"],
      ["out"],
      [("c", "cable")],
      [
        wire(:own("in"), :on("c", "in")),
        wire(:on("c", "out"), :on("c", "in")),
        wire(:on("c", "out"), :own("out")),
      ],
    ),
  ])

  expect library.flatten("top", "c").is_empty()
  expect sorted_wires(library, "top")
    == ["in -> junction.in", "junction.out -> junction.in", "junction.out -> out"]
  expect Library.of(library.definitions()).loops("top").size == 1
}

test "each loop of bare wires gets a junction of its own" {
  var library = basics()
  lanes = ["l", "r"]
  library.add([
    patch("cables", lanes, lanes, [], lanes.map(lane => wire(:own(lane), :own(lane)))),
    patch(
      "top",
      [],
      [],
      [("c", "cables")],
      lanes.map(lane => wire(:on("c", lane), :on("c", lane))),
    ),
  ])

  if each(false, true) {
    library.flatten("top", "c")
  } else {
    library.replace([library.fully_flattened("top", 1).definition])
  }

  expect sorted_wires(library, "top")
    == ["junction.out -> junction.in", "junction_2.out -> junction_2.in"]
  expect library.loops("top").size == 2
}

test "a new junction doesn't take the name of a box that's already there" {
  var library = with_cable()
  library.add([
    patch(
      "top",
      ["in"],
      [],
      [("c", "cable"), ("junction", "delay")],
      [wire(:on("c", "out"), :on("c", "in")), wire(:own("in"), :on("junction", "in"))],
    ),
  ])

  expect library.fully_flattened("top", 2).origins.keys() == ["junction"]
  library.flatten("top", "c")
  expect contents(library, "top").instances.has(Instance { name: "junction", definition: "delay" })
  expect sorted_wires(library, "top") == ["in -> junction.in", "junction_2.out -> junction_2.in"]
}

test "the junction can't be changed" {
  var library = basics()
  blocked = primitive(junction, ["in"], ["out"], [])
  expect library.add([blocked]) fails :duplicate_definition(junction)
  expect library.replace([blocked]) fails :built_in(junction)
  expect library.remove(junction) fails :built_in(junction)
}

test "only an instance of a patch can be flattened" {
  var library = basics()
  expect library.flatten("nothing", "left") fails :unknown_definition("nothing")
  expect library.flatten("stereo", "middle") fails :unknown_instance("stereo", "middle")
  expect library.flatten("stereo", "left") fails :not_a_patch("gain")
  expect library.definitions() == basics().definitions()
}

test "wrapping any selection and flattening it restores the same boxes and wires" (seed: u64) {
  var rng = random.new(seed)
  original = Library.of(any_definitions(edit rng))
  for parent in ["low", "middle", "top"] {
    before = contents(original, parent)
    for subset in 0..1 << before.instances.size {
      var library = copy original, selection = List<Str>()
      for bit, instance in before.instances {
        if ((subset >> bit) & 1) == 1 { selection.push(instance.name) }
      }

      wrapper = rng.choice(selection) else "wrapper"
      library.wrap(parent, selection, "group", wrapper)
      library.flatten(parent, wrapper)
      after = contents(library, parent)
      expect Set.of(after.instances) == Set.of(before.instances)
      expect Set.of(after.wires) == Set.of(before.wires)
    }
  }
}

test "flattening an instance connects and disconnects nothing" (seed: u64) {
  var rng = random.new(seed)
  var library = Library.of(any_definitions(edit rng))
  instances = contents(library, "top").instances
  patches = instances.filter(instance => library.get(instance.definition)?.body is some(:patch(_)))
  chosen = rng.choice(patches) else return

  before = model.expand(library.definitions(), "top")
  renamed = library.flatten("top", chosen.name)

  // Every box is still what it was, and only one that came out of the instance can have a new name.
  staying = instances.filter(instance => instance != chosen)
  var expected = copy staying
  for inner in contents(library, chosen.definition).instances {
    expect (renamed[inner.name] == inner.name) == staying.all(other => other.name != inner.name)
    expected.push(Instance { name: renamed[inner.name], definition: inner.definition })
  }

  boxes = contents(library, "top").instances.filter(instance => instance.definition != junction)
  expect Set.of(boxes) == Set.of(expected)

  after = model.expand(World.of(library).definitions, "top")
  expect_same_connections(before, after, port => {
    if port.path.first() != chosen.name { return copy port }
    inner = try port.path.get(1)  // The flattened instance's own ports are gone.
    var path = copy port.path[1..]
    path[0] = renamed[inner]
    Port { ..port, path }
  })
}

test "a full flattening names each primitive after its path" {
  var library = towers(2)
  flattened = library.fully_flattened("tower 2", 6)
  expect flattened.origins["b/a"] == ["b", "a"]
  expect towers(5).fully_flattened("tower 5", 62).origins["a/b/b/a/b"] == ["a", "b", "b", "a", "b"]

  library.replace([flattened.definition])
  expect sorted_wires(library, "tower 2") == [
    "a/a.out -> a/b.in",
    "a/b.out -> b/a.in",
    "b/a.out -> b/b.in",
    "b/b.out -> out",
    "in -> a/a.in",
  ]

  expect library.fully_flattened("gain", 0).definition == library.get("gain")
}

test "a full flattening stops at the caller's limit" {
  library = towers(200)
  expect library.fully_flattened("tower 2", 5) fails :too_many_instances("tower 2", 5)
  expect library.fully_flattened("tower 200", 1000) fails :too_many_instances("tower 200", 1000)
}

test "boxes can be flattened even if they have over 2^30 unwired ports between them" {
  var panel = patch("tower 0", ["in"], ["out"], [], [wire(:own("in"), :own("out"))])
  panel.inputs.append(List.filled_by(1 << 17, n => "spare {n}"))
  var library = towers(13)
  library.replace([panel])
  library.replace([library.fully_flattened("tower 13", 1 << 14).definition])
  expect sorted_wires(library, "tower 13") == ["in -> out"]
}

test "a full flattening has every primitive, connected as it was" (seed: u64) {
  var rng = random.new(seed)
  var library = Library.of(any_definitions(edit rng))
  before = model.expand(library.definitions(), "top")
  flattened = library.fully_flattened("top", 1000)
  library.replace([flattened.definition])
  expect contents(library, "top").instances
    .all(it => it.definition is "p" | "q" or it.definition == junction)

  var names = Map<List<Text>, Text>()
  for name, path in flattened.origins { names[path] = name }
  expect Set.of(names.keys()) == before.primitives and names.size == flattened.origins.size
  for path, name in names {
    joined = path.join("/")
    expect name == joined or (name.starts_with("{joined}_") and flattened.origins.has(joined))
  }

  after = model.expand(World.of(library).definitions, "top")
  expect_same_connections(before, after, port => {
    if port.path.is_empty() { copy port } else { Port { ..port, path: [try names.get(port.path)] } }
  })
}
