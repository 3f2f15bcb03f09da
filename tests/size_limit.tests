// Lists of edits that take a patch over the limit of 2^30 on its size.
import patchwork { Definition, Edit, Instance, Library, Patch, Refusal, junction, patch, wire }
import random
import ./generated { any_definitions }
import ./refusals { refusal_of }
import ./samples { crowd, crowded, dense_matrix, hub_matrix, numbered_ports }

fn small_rack() -> Definition { crowded("rack", "matrix", 1) }
fn big_rack() -> Definition { crowded("rack", "matrix", 1025) }

test "a batch that's added may be too large, if the list shrinks it" {
  var library = Library.new()
  library.apply([:add([dense_matrix(1024), big_rack()]), :replace([small_rack()])])
  expect library.get("rack") == small_rack()
}

test "a batch of replacements may be too large, if the list shrinks it" {
  var library = Library.of([dense_matrix(1024), small_rack()])
  library.apply([:replace([dense_matrix(1024), big_rack()]), :replace([small_rack()])])
  expect library.get("rack") == small_rack()
}

test "a box can be flattened while its patch is too large" {
  var library = Library.of([hub_matrix(1024), small_rack()])
  library.apply([:replace([big_rack()]), :flatten("rack", "m0"), :replace([small_rack()])])
  expect library.get("rack") == small_rack()
}

test "a patch may have too many ports partway through a list" {
  ports = numbered_ports(1 << 14)
  var library =
    Library.of([Definition { name: "matrix", inputs: [], outputs: ports, body: :primitive([]) }])
  library.apply([
    :add([crowded("rack", "matrix", (1 << 16) + 2)]),
    :wrap("rack", ["m0"], "group", "g"),
    :flatten("rack", "g"),
    :replace([small_rack()]),
  ])

  expect library.get("rack") == small_rack()
}

test "any other fault is reported before a patch that's too large" {
  var library = Library.new()
  added = Edit.add([dense_matrix(1024), big_rack()])
  expect library.apply([added, :delete("rack", "nope")]) fails Refusal {
    position: 1,
    problem: :unknown_instance("rack", "nope"),
  }

  expect library.apply([added]) fails Refusal { position: 0, problem: :too_large("rack") }
  expect library.definitions().is_empty()
}

fn hall(matrix_count: Size) -> Definition {
  instances = [Instance { name: "r", definition: "rack" }] + crowd("matrix", matrix_count)
  Definition { ..patch("hall", [], [], [], []), body: :patch(Patch { instances, wires: [] }) }
}

type Ending = shrink_rack | remove_rack | rename_hall

test "a refusal for size names the patch that stays too large, as it was called at that edit" {
  ending: List<Edit> = match each(Ending.all) {
    :shrink_rack => [:replace([small_rack()])]
    :remove_rack => [:delete("hall", "r"), :remove("rack")]
    :rename_hall => [:replace([small_rack()]), :rename_definition("hall", "stage")]
  }

  var library = Library.of([dense_matrix(1024), small_rack(), hall(0)])
  before = library.definitions()
  edits: List<Edit> = [:replace([big_rack()]), :replace([hall(1025)])]
  expect library.apply(edits + ending) fails Refusal { position: 1, problem: :too_large("hall") }
  expect library.definitions() == before
}

test "the edit is found even if a patch inside passes through every size up to the limit" {
  var library = Library.of([hub_matrix(1024), small_rack(), hall(0)]), edits = List<Edit>()
  for n in 1..=1025 {
    edits.push(:place("rack", "m{n}", "matrix"))
    edits.push(:place("hall", "m{n}", "matrix"))
  }

  edits.push(:replace([small_rack()]))
  expect library.apply(edits) fails Refusal { position: 2049, problem: :too_large("hall") }
}

test "the edit that brings an inner patch back under the limit can take an outer one over it" {
  hub = Definition { ..hub_matrix(1024), name: "unit" }
  var full_hub = copy hub
  if edit full_hub.body is :patch(inside) { inside.instances.append(crowd("matrix", 1025)) }
  empty = hub.with_patch(Patch { instances: [], wires: [] })
  var library = Library.of([hub_matrix(1024), empty, crowded("hall", "unit", 1025)])
  expect refusal_of(edit library, [:replace([full_hub]), :replace([hub])])
    == Refusal { position: 1, problem: :too_large("hall") }
}

test "the edit that gives a patch too many ports is found" {
  ports = numbered_ports(16_384)
  panel = Definition { name: "panel", inputs: [], outputs: ports, body: :primitive([]) }
  var library = Library.of([panel, crowded("rack", "panel", 1)])
  edits: List<Edit> = [
    :add_port("rack", :input, "a"),
    :replace([crowded("rack", "panel", 65_537)]),
    :add_port("rack", :input, "b"),
  ]

  expect refusal_of(edit library, edits) == Refusal { position: 1, problem: :too_large("rack") }
}

fn expect_hall_is_blamed(definitions: [Definition]) {
  var library = Library.of(definitions + [hub_matrix(1024), crowded("rack", "top", 1), hall(0)])
  expect library.apply([:replace([hall(1025)]), :add_port("hall", :input, "in")]) fails Refusal {
    position: 0,
    problem: :too_large("hall"),
  }
}

test "the edit is found if a patch inside has a box that's only a source" {
  expect_hall_is_blamed([
    patch("top", [], ["out"], [("j", junction)], [wire(:on("j", "out"), :own("out"))]),
  ])
}

test "the edit is found whatever else is inside the patch" (seed: u64) {
  var rng = random.new(seed)
  expect_hall_is_blamed(any_definitions(edit rng))
}
