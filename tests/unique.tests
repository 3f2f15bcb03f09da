import patchwork { Edit, Library, Refusal, input, output, patch, primitive, wire }
import random
import ./edit_model { World }
import ./reading { boxes_in_order, by_name, names, wires_in_order }
import ./samples { studio }

fn with_hall() -> Library {
  var library = studio()
  library.add([patch("hall", [], [], [("a", "rig"), ("b", "rig")], [])])
  library
}

test "an instance that's been made unique can be edited alone" {
  var library = with_hall()
  applied = library.apply([:make_unique("hall", ["a", "amp"])])
  expect applied.unique_definitions[0] == "stereo_2"
  expect names(applied) == ["hall", "rig_2", "stereo_2"]
  expect boxes_in_order(library, "hall") == ["a: rig_2", "b: rig"]
  expect boxes_in_order(library, "rig_2") == ["amp: stereo_2"]

  again = library.apply([:make_unique("hall", ["a", "amp"])])
  expect names(again).is_empty() and again.unique_definitions[0] == "stereo_2"

  library.apply([:delete("stereo_2", "left")])
  expect not library.reaches("hall", input(["a"], "mic"), output(["a"], "speaker"))
  expect library.reaches("hall", input(["b"], "mic"), output(["b"], "speaker"))
  expect library.apply([:make_unique("hall", ["b", "amp", "left"])]) fails Refusal {
    position: 0,
    problem: :not_a_patch("gain"),
  }
}

test "an instance outside the root counts, and one that's been deleted doesn't" {
  var library = with_hall()
  unique = Edit.make_unique("rig", ["amp"])
  expect names(library.apply([:place("hall", "s", "stereo"), :delete("hall", "s"), unique]))
    .is_empty()
  expect names(library.apply([:place("hall", "s", "stereo"), unique]))
    == ["hall", "rig", "stereo_2"]
}

test "a copy gets the first name that's free when its turn comes" {
  var library = with_hall()
  library.add([primitive("rig_3", [], [], [])])
  applied = library.apply([
    :place("hall", "c", "rig"),
    :place("hall", "d", "rig"),
    :make_unique("hall", ["a"]),
    :make_unique("hall", ["b"]),
    each(Edit.remove("rig_3"), Edit.rename_definition("rig_3", "spare")),
    :make_unique("hall", ["c"]),
    :make_unique("hall", ["d"]),
  ])

  expect applied.unique_definitions.into_list()
    == [(2, "rig_2"), (3, "rig_4"), (5, "rig_3"), (6, "rig")]
}

test "names that a list frees are used again, lowest first" {
  var library = studio()
  library.add([patch("voice", [], [], [("g", "gain")], []), patch("song", [], [], [], [])])
  library.apply(List.filled_by(8, n => :place("song", "v{n}", "voice")))
  uniques = List.filled_by(7, n => Edit.make_unique("song", ["v{n}"]))
  freeing: List<Edit> = [
    :delete("song", "v2"),
    :remove("voice_4"),
    :rename_definition("voice_2", "lead"),
  ]
  expect library.apply(uniques[..4] + freeing + uniques[4..]).unique_definitions.values()
    == ["voice_2", "voice_3", "voice_4", "voice_5", "voice_2", "voice_4", "voice_6"]
}

const suffixes: List<Text> = ["", "0", "1", "2", "3", "4", "5", "6", "9", "02", "+3", "-2", "2_2"]

test "copies are named as in the model, whatever names come and go" (seed: u64) {
  var rng = random.new(seed), library = with_hall()
  var world = World.of(library), edits = List<Edit>(), expected = List<Text>()
  for _ in 0..40 {
    (name, other) = ("rig_{try rng.choice(suffixes)}", "rig_{try rng.choice(suffixes)}")
    steps: List<Edit> = match rng.below(5) {
      0 => [:place("hall", "c", "rig"), :make_unique("hall", ["c"]), :delete("hall", "c")]
      1 => [:add([primitive(name, [], [], [])])]
      2 => [:rename_definition(name, other)]
      else => [:remove(name)]
    }

    for step in steps {
      world = world.after(step) else break
      edits.push(step)
      if world.unique_definition is some(given) { expected.push(given) }
    }
  }

  expect library.apply(edits).unique_definitions.values() == expected
}

test "an instance keeps its wires when it's made unique, even if its patch has lost most ports" {
  var library = with_hall()
  library.apply([
    :remove_port("stereo", :input, "l"),
    :add_port("stereo", :input, "x"),
    :remove_port("stereo", :input, "x"),
    :delete("stereo", "left"),
    :disconnect("stereo", wire(:on("right", "out"), :own("r"))),
    :make_unique("hall", ["a", "amp"]),
  ])

  for suffix in ["", "_2"] {
    expect wires_in_order(library, "rig{suffix}") == ["amp.l -> amp.r", "amp.r -> speaker"]
    expect wires_in_order(library, "stereo{suffix}") == ["r -> right.in"]
  }
}

test "the root is never copied, and a wrong path is refused without naming a copy" {
  var library = with_hall()
  applied = library.apply([:make_unique("rig", [])])
  expect names(applied).is_empty() and applied.unique_definitions[0] == "rig"
  expect library.apply([:make_unique("gain", [])]) fails Refusal {
    position: 0,
    problem: :not_a_patch("gain"),
  }

  expect library.apply([:make_unique("hall", ["a", "x"])]) fails Refusal {
    position: 0,
    problem: :unknown_instance("rig", "x"),
  }

  expect by_name(library) == by_name(with_hall())
}

test "making one of 2^100 instances unique copies only the definitions on its path" {
  var library = studio()
  library.add([patch("level 100", [], [], [("g", "gain")], [])])
  library.add(
    List.filled_by(
      100,
      n => patch("level {n}", [], [], [("a", "level {n + 1}"), ("b", "level {n + 1}")], []),
    )
  )

  count = library.definitions().size
  applied = library.apply([:make_unique("level 0", List.filled(100, "a"))])
  expect library.definitions().size == count + 100
  expect applied.changed == Set.of(List.filled_by(100, n => "level {n + 1}_2") + ["level 0"])
}
