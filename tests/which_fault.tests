// Which fault a refusal names, where there's more than one that it could.
import patchwork { Definition, Library, patch, primitive, wire }
import ./refusals { problem_as_edits, problem_both_ways }
import ./samples { gain, studio }

test "in a primitive, flattening finds no instance and wrapping finds no patch" {
  expect problem_both_ways(studio(), :flatten("gain", "x")) == :unknown_instance("gain", "x")
  expect problem_both_ways(studio(), :wrap("gain", ["x"], "rig", "g")) == :not_a_patch("gain")
}

test "a wrap checks its selection, then its definition's name, and then its instance's" {
  expect problem_both_ways(studio(), :wrap("stereo", ["nope", "left"], "rig", "right"))
    == :unknown_instance("stereo", "nope")
  expect problem_both_ways(studio(), :wrap("stereo", ["left"], "rig", "right"))
    == :duplicate_definition("rig")
  expect problem_both_ways(studio(), :wrap("stereo", ["left"], "half", "right"))
    == :duplicate_instance("stereo", "right")
}

// A patch whose input is wired to that of its box "b", which is an instance of `used`.
fn feeding(name: Str, used: Str, other_boxes: [(Str, Str)] = []) -> Definition {
  patch(name, ["in"], [], [("b"[..], used)] + other_boxes, [wire(:own("in"), :on("b", "in"))])
}

fn gain_called(name: Str) -> Definition { Definition { ..gain(), name } }
fn without_input(name: Str) -> Definition { primitive(name, [], ["out"], []) }

test "a replace names a dangling wire in a user of its batch's first definition" {
  library = Library.of([gain_called("p"), gain_called("q"), feeding("a", "p"), feeding("b", "q")])
  expect problem_both_ways(library, :replace([without_input("p"), without_input("q")]))
    == :bad_wire_end("a", :on("b", "in"))
  expect problem_both_ways(library, :replace([without_input("q"), without_input("p")]))
    == :bad_wire_end("b", :on("b", "in"))
}

test "a replace in a list checks a user that's inside an earlier one first" {
  library = Library.of([
    gain_called("p"),
    gain_called("q"),
    feeding("outer", "q"),
    feeding("other", "q", [("x", "p")]),
    feeding("inner", "q", [("x", "p")]),
  ])

  batch = [gain_called("p"), without_input("q")]
  expect problem_as_edits(library, [:place("outer", "i", "inner"), :replace(batch)])
    == :bad_wire_end("inner", :on("b", "in"))
}

test "the users that a replace checks don't decide which user a later refusal names" {
  library = Library.of([
    gain(),
    gain_called("first"),
    gain_called("second"),
    patch("checked", [], [], [("s", "second")], []),
  ])

  batch = [feeding("first", "gain", [("c", "checked")]), feeding("second", "gain")]
  expect problem_as_edits(library, [:replace(batch), :remove("gain")]) == :in_use("gain", "first")
}
