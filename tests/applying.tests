// Lists of edits, each applied to the README's library.
import patchwork { Edit, Library, Link, Refusal, input, junction, output, patch, primitive, wire }
import ./reading { boxes_in_order, by_name, names, sorted_wires, wires_in_order }
import ./refusals { problem_as_edits }
import ./samples { series, studio, towers }

const mic = wire(:own("mic"), :on("amp", "l"))

test "deleting an instance takes its wires, and leaves its definition" {
  var library = studio()
  expect names(library.apply([:delete("stereo", "left")])) == ["stereo"]
  expect boxes_in_order(library, "stereo") == ["right: gain"]
  expect wires_in_order(library, "stereo") == ["r -> right.in", "right.out -> r"]
  expect not library.reaches("rig", input([], "mic"), output([], "speaker"))

  library.apply([:delete("rig", "amp")])
  expect wires_in_order(library, "rig").is_empty() and library.get("stereo") is not none
}

test "a renamed instance keeps its position, and its wires follow" {
  var library = studio()
  library.apply([
    :rename_instance("stereo", "left", "a"),
    :rename_instance("stereo", "right", "left"),
  ])
  expect boxes_in_order(library, "stereo") == ["a: gain", "left: gain"]
  expect wires_in_order(library, "stereo")
    == ["l -> a.in", "a.out -> l", "r -> left.in", "left.out -> r"]
}

test "a wire can close a loop, and disconnecting it opens the loop again" {
  var library = studio()
  feedback = wire(:on("amp", "r"), :on("amp", "l"))
  library.apply([:connect("rig", feedback)])
  expect library.loops("rig").size == 1

  library.apply([:disconnect("rig", feedback)])
  expect library.definitions() == studio().definitions() and library.loops("rig").is_empty()
}

test "edits that leave everything as it was name nothing" {
  var library = studio()
  expect names(library.apply([])).is_empty()
  expect names(library.apply([:connect("rig", mic), :rename_instance("rig", "amp", "amp")]))
    .is_empty()
  expect names(library.apply([
    :rename_instance("rig", "amp", "x"),
    :rename_instance("rig", "x", "amp"),
  ])).is_empty()

  // This puts the wires in another order.
  expect names(library.apply([:disconnect("rig", mic), :connect("rig", mic)])) == ["rig"]
}

test "an edit in a patch is checked when its turn comes" {
  expect problem_as_edits(studio(), [:delete("hall", "amp")]) == :unknown_definition("hall")
  expect problem_as_edits(studio(), [:delete("gain", "amp")]) == :not_a_patch("gain")
  expect problem_as_edits(studio(), [:delete("rig", "amp"), :delete("rig", "amp")])
    == :unknown_instance("rig", "amp")
  expect problem_as_edits(studio(), [:rename_instance("stereo", "left", "right")])
    == :duplicate_instance("stereo", "right")
  expect problem_as_edits(studio(), [:delete("rig", "amp"), :connect("rig", mic)])
    == :bad_wire_end("rig", mic.to)
  expect problem_as_edits(studio(), [:connect("rig", wire(:own("speaker"), mic.to))])
    == :bad_wire_start("rig", :own("speaker"))
  expect problem_as_edits(studio(), [:disconnect("rig", mic), :disconnect("rig", mic)])
    == :unknown_wire("rig", mic)
  expect problem_as_edits(studio(), [:delete("rig", "amp"), :disconnect("rig", mic)])
    == :unknown_wire("rig", mic)
}

test "a refusal says which edit is at fault, and why" {
  refusal = Refusal { position: 2, problem: :unknown_wire("rig", mic) }
  expect "{refusal}" == "the edit at position 2 was refused: 'rig' has no wire 'mic -> amp.l'"
}

test "a placed instance has none of the wires of one that had its name" {
  var library = studio()
  library.apply([
    :delete("rig", "amp"),
    :place("rig", "amp", "stereo"),
    :place("rig", "j", junction),
  ])
  expect boxes_in_order(library, "rig") == ["amp: stereo", "j: (junction)"]
  expect wires_in_order(library, "rig").is_empty()
  expect problem_as_edits(studio(), [:place("rig", "amp", "gain")])
    == :duplicate_instance("rig", "amp")
  expect problem_as_edits(studio(), [:place("rig", "x", "reverb")]) == :unknown_definition("reverb")
}

test "a definition can't contain itself, even for a moment" {
  var library = studio()
  edits: List<Edit> = [
    :delete("rig", "amp"),
    :place("stereo", "x", "rig"),
    :place("rig", "y", "stereo"),
    :delete("rig", "y"),
  ]

  expect library.apply(edits) fails Refusal {
    position: 2,
    problem: :contains_itself(["rig", "stereo"]),
  }

  expect library.definitions() == studio().definitions()

  library.apply(edits[..2])
  expect boxes_in_order(library, "rig").is_empty() and wires_in_order(library, "rig").is_empty()
}

test "a refusal lists the ring of definitions, which lasts until its last instance goes" {
  expect problem_as_edits(studio(), [:place("rig", "x", "rig")]) == :contains_itself(["rig"])

  var library = towers(3)
  (first, second, closing) = (
    Edit.delete("tower 2", "a"),
    Edit.delete("tower 2", "b"),
    Edit.place("tower 1", "x", "tower 3"),
  )
  expect library.apply([first, closing]) fails Refusal {
    position: 1,
    problem: :contains_itself(["tower 1", "tower 3", "tower 2"]),
  }

  expect library.apply([first, second, closing]) succeeds
}

test "a renamed port keeps its position, and only the wires on its side follow" {
  var library = studio()
  expect names(library.apply([:rename_port("stereo", :input, "l", "a")])) == ["rig", "stereo"]
  stereo = try library.get("stereo")
  expect stereo.inputs == ["a", "r"] and stereo.outputs == ["l", "r"]
  expect library.summary("stereo")
    == [Link { input: "a", output: "l" }, Link { input: "r", output: "r" }]
  expect wires_in_order(library, "rig") == ["mic -> amp.a", "amp.l -> amp.r", "amp.r -> speaker"]
  expect library.apply([:rename_port("stereo", :input, "a", "r")]) fails Refusal {
    position: 0,
    problem: :duplicate_port("stereo", :input, "r"),
  }
}

test "a removed port takes its wires, inside and at every instance" {
  var library = studio()
  library.apply([:remove_port("stereo", :output, "l")])
  expect wires_in_order(library, "stereo") == ["l -> left.in", "r -> right.in", "right.out -> r"]
  expect wires_in_order(library, "rig") == ["mic -> amp.l", "amp.r -> speaker"]
  expect not library.reaches("rig", input([], "mic"), output([], "speaker"))
}

test "a primitive's links follow its ports, and a new port has none of an old one's" {
  var library = studio()
  library.apply([:add_port("gain", :input, "side"), :rename_port("gain", :output, "out", "in")])
  expect library.get("gain") == primitive("gain", ["in", "side"], ["in"], [("in", "in")])

  library.apply([:remove_port("gain", :input, "in"), :add_port("gain", :input, "in")])
  expect library.get("gain") == primitive("gain", ["side", "in"], ["in"], [])
  expect wires_in_order(library, "stereo") == ["left.in -> l", "right.in -> r"]
}

test "changing a port that isn't wired doesn't change the patches that use it" {
  var library = studio()
  expect names(library.apply([:add_port("stereo", :input, "side")])) == ["stereo"]
  expect names(library.apply([:rename_port("stereo", :input, "side", "aux")])) == ["stereo"]
  expect not library.reaches("rig", input([], "mic"), input(["amp"], "aux"))
}

test "instances follow a renamed definition, even if another takes its old name" {
  var library = studio()
  expect names(library.apply([:rename_definition("gain", "gain")])).is_empty()
  expect names(library.apply([:rename_definition("gain", "volume")]))
    == ["gain", "stereo", "volume"]
  expect library.get("gain") is none

  library.apply([:rename_definition("stereo", "pair"), :rename_definition("volume", "stereo")])
  expect boxes_in_order(library, "pair") == ["left: stereo", "right: stereo"]
  expect boxes_in_order(library, "rig") == ["amp: pair"]
  expect library.reaches("rig", input([], "mic"), output([], "speaker"))
}

test "an edit to a port or a name is checked when its turn comes" {
  expect problem_as_edits(studio(), [:add_port("gain", :output, "out")])
    == :duplicate_port("gain", :output, "out")
  expect problem_as_edits(studio(), [:remove_port("gain", :output, "in")])
    == :unknown_port("gain", :output, "in")
  expect problem_as_edits(studio(), [:rename_port("gain", :input, "x", "x")])
    == :unknown_port("gain", :input, "x")
  expect problem_as_edits(studio(), [:rename_definition("gain", junction)])
    == :duplicate_definition(junction)
  expect problem_as_edits(studio(), [:rename_definition("gain", "x"), :place("rig", "g", "gain")])
    == :unknown_definition("gain")
}

test "the junction can't be changed" {
  expect problem_as_edits(studio(), [:add_port(junction, :input, "x")]) == :built_in(junction)
  expect problem_as_edits(studio(), [:rename_port(junction, :input, "in", "x")])
    == :built_in(junction)
  expect problem_as_edits(studio(), [:remove_port(junction, :input, "in")]) == :built_in(junction)
  expect problem_as_edits(studio(), [:rename_definition(junction, "x")]) == :built_in(junction)
  expect problem_as_edits(studio(), [:place(junction, "g", "gain")]) == :not_a_patch(junction)
}

test "one list can wrap, rename and flatten, and one undo takes it all back" {
  var library = studio()
  applied = library.apply([
    :wrap("stereo", ["left"], "channel", "first"),
    :rename_definition("gain", "volume"),
    :flatten("rig", "amp"),
  ])

  expect boxes_in_order(library, "rig").sorted() == ["first: channel", "right: volume"]
  expect sorted_wires(library, "rig")
    == ["first.out -> right.in", "mic -> first.in", "right.out -> speaker"]
  expect names(applied) == ["channel", "gain", "rig", "stereo", "volume"]
  expect applied.new_names.keys() == [2]
  expect applied.new_names[2] == Map<Text, Text>.of_pairs([("first", "first"), ("right", "right")])

  library.undo(applied.undo)
  expect by_name(library) == by_name(studio())
}

test "a definition that a list adds and removes again isn't named" {
  var library = studio()
  applied = library.apply([
    :add([series("two", "gain", "gain")]),
    :place("rig", "x", "two"),
    :delete("rig", "x"),
    :remove("two"),
  ])
  expect names(applied).is_empty() and library.get("two") is none
}

test "a list can remove a definition, and the port that it was wired to" {
  var library = studio()
  applied =
    library.apply([:remove("rig"), :replace([primitive("stereo", [], [], [])]), :remove("gain")])
  expect by_name(library) == [primitive("stereo", [], [], [])]
  library.undo(applied.undo)
  expect by_name(library) == by_name(studio())
}

test "a replacement keeps the wires at its instances, whatever order its ports are in" {
  var library = studio()
  library.apply([
    :connect("rig", mic),
    :replace([primitive("stereo", ["x", "r", "l"], ["r", "l"], [])]),
  ])
  expect library.get("stereo")?.inputs == ["x", "r", "l"]
  expect library.get("rig") == studio().get("rig")
}

test "adding, replacing, removing, wrapping and flattening are checked when their turns come" {
  gain = primitive("gain", [], ["out"], [])
  expect problem_as_edits(studio(), [:add([gain])]) == :duplicate_definition("gain")
  expect problem_as_edits(studio(), [:remove("rig"), :add([series("x", "gain", "rig")])])
    == :unknown_definition("rig")
  expect problem_as_edits(studio(), [:replace([gain])])
    == :bad_wire_end("stereo", :on("left", "in"))
  expect problem_as_edits(studio(), [
    :delete("stereo", "left"),
    :delete("stereo", "right"),
    :replace([gain]),
  ]) is none
  expect problem_as_edits(studio(), [
    :replace([patch("gain", ["in"], ["out"], [("x", "rig")], [])]),
  ]) == :contains_itself(["gain", "rig", "stereo"])
  expect problem_as_edits(studio(), [:remove("stereo")]) == :in_use("stereo", "rig")
  expect problem_as_edits(studio(), [:remove(junction)]) == :built_in(junction)
  expect problem_as_edits(studio(), [:wrap("stereo", ["left"], "rig", "x")])
    == :duplicate_definition("rig")
  expect problem_as_edits(studio(), [:flatten("rig", "amp"), :flatten("rig", "left")])
    == :not_a_patch("gain")
}
