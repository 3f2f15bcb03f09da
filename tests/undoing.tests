import patchwork { Edit, Library, Link, patch, primitive, wire }
import ./reading { boxes_in_order, by_name, names, wires_in_order }
import ./samples { studio }

test "an undo takes a new loop away, and the redo brings it back" {
  var library = studio()
  send = wire(:on("amp", "r"), :on("echo", "in"))
  back = wire(:on("echo", "out"), :on("amp", "l"))
  applied =
    library.apply([:place("rig", "echo", "gain"), :connect("rig", send), :connect("rig", back)])
  edited = by_name(library)
  looped = [Set.of([send, back, wire(:on("amp", "l"), :on("amp", "r"))])]
  expect names(applied) == ["rig"]
  expect library.loops("rig").map(found => Set.of(found.wires)) == looped

  undone = library.undo(applied.undo)
  expect undone.changed.keys() == ["rig"]
  expect by_name(library) == by_name(studio()) and library.loops("rig").is_empty()

  library.undo(undone.redo)
  expect by_name(library) == edited
  expect library.loops("rig").map(found => Set.of(found.wires)) == looped
  expect names(library.apply([:connect("rig", each(send, back))])).is_empty()
}

test "an undo puts a port and its wires back in their old positions" {
  var library = studio()
  library.undo(library.apply([:remove_port("stereo", :output, "l")]).undo)
  expect library.get("stereo")?.outputs == ["l", "r"]
  expect by_name(library) == by_name(studio())
}

test "an undo waits until nothing is in its way, and keeps later changes to others" {
  var library = studio()
  first = library.apply([:rename_port("stereo", :input, "l", "a")]).undo
  feed = wire(:own("in"), :on("s", "a"))
  library.add([patch("booth", ["in"], [], [("s", "stereo")], [feed])])
  before = library.definitions()
  expect library.undo(first) fails :bad_wire_end("booth", feed.to)
  expect library.definitions() == before

  library.apply([:disconnect("booth", feed)])
  aux = library.apply([:add_port("rig", :output, "aux")]).undo
  expect library.undo(first) fails :changed_since("rig")

  library.undo(aux)
  expect library.undo(first).changed == Set.of(["stereo", "rig"])
  expect by_name(library)[1..] == by_name(studio())
  expect boxes_in_order(library, "booth") == ["s: stereo"]
    and wires_in_order(library, "booth").is_empty()
  expect library.undo(first) fails :changed_since(_)
}

test "an undo doesn't overwrite a name that's been used again, or remove what's in use" {
  var library = studio()
  undo = library.apply([:rename_definition("gain", "volume")]).undo
  library.add([primitive("gain", [], [], [])])
  expect library.undo(undo) fails :changed_since("gain")

  library.remove("gain")
  placed = library.apply([:place("rig", "v", "volume")])
  expect library.undo(undo) fails :in_use("volume", "rig")

  library.undo(placed.undo)
  library.undo(undo)
  expect by_name(library) == by_name(studio())
}

test "an undo can't bring back an instance of what has gone, or of what now contains it" {
  var library = studio()
  undo = library.apply([Edit.delete("rig", "amp")]).undo
  library.apply([:place("stereo", "x", "rig")])
  expect library.undo(undo) fails :contains_itself(["rig", "stereo"])

  library.remove("stereo")
  expect library.undo(undo) fails :unknown_definition("stereo")
}

test "undoing a swap of ports' names leaves a later patch's wires on the same names" {
  var library = studio()
  swapped = library.apply([
    :rename_port("stereo", :input, "l", "t"),
    :rename_port("stereo", :input, "r", "l"),
    :rename_port("stereo", :input, "t", "r"),
  ])

  through = [wire(:own("i"), :on("s", "l")), wire(:on("s", "r"), :own("o"))]
  booth = patch("booth", ["i"], ["o"], [("s", "stereo")], through)
  library.add([booth])
  expect library.summary("booth") == [Link { input: "i", output: "o" }]

  expect library.undo(swapped.undo).changed == Set.of(["rig", "stereo"])
  expect library.get("booth") == booth
  expect library.summary("booth").is_empty()
}

test "a link that's given twice stays twice, through an edit and its undo" {
  twice = primitive("twice", ["in"], ["out"], [("in", "out"), ("in", "out")])
  var library = Library.of([twice])
  expect library.get("twice") == twice
  expect library.summary("twice") == [Link { input: "in", output: "out" }]

  applied = library.apply([:rename_port("twice", :input, "in", "x")])
  expect library.get("twice") == primitive("twice", ["x"], ["out"], [("x", "out"), ("x", "out")])

  library.undo(applied.undo)
  expect library.get("twice") == twice
}
