// Flattening shouldn't cost much more than the boxes that it opens and the wires that it makes.
// Time is simulated in a test, so the bytes that it allocates stand in for its work.
import patchwork { Definition, End, Instance, Library, Patch, Wire, patch, wire }
import random { Rng }
import sim
import ./samples { with_cable }

// A patch "desk" has a row of instances of "strip", and each lane leads through all of them in
// turn. It also has a gain called "shared" and a bare cable called "hub". Every strip gets its own
// copy of `side_wires`, in which it goes by the name "strip".
data Desk { strip: Definition, lanes: List<Text>, side_wires: List<Wire> = [] }

fn Desk.with_length(self, length: Size) -> Definition {
  var row = Patch { instances: [], wires: @lanes.map(lane => wire(:own(lane), :on("0", lane))) }
  row.instances.push(Instance { name: "shared", definition: "gain" })
  row.instances.push(Instance { name: "hub", definition: "cable" })
  for n in 0..length {
    row.instances.push(Instance { name: "{n}", definition: "strip" })
    for side in @side_wires {
      row.wires.push(wire(on_strip(side.from, n), on_strip(side.to, n)))
    }

    for lane in @lanes {
      next: End = if n + 1 < length { :on("{n + 1}", lane) } else { :own(lane) }
      row.wires.push(wire(:on("{n}", lane), next))
    }
  }

  Definition { name: "desk", inputs: @lanes, outputs: @lanes, body: :patch(row) }
}

fn on_strip(end: End, n: Size) -> End {
  if end is :on("strip", port) { :on("{n}", port) } else { end }
}

// What flattening a desk allocates, for each strip that it opens or wire that it makes.
fn Desk.unit_cost(self, length: Size) -> Int {
  var library = with_cable(), units = length
  library.add([@strip, @with_length(length)])
  bytes = sim.bytes_allocated(() => {
    flattened = library.fully_flattened("desk", 10_000)
    :patch(flat) = flattened.definition.body else panic("a desk is a patch")
    units += flat.wires.size
  })

  bytes / units
}

fn expect_linear_growth(desk: Desk) {
  // A list may have up to twice the room that it needs.
  expect desk.unit_cost(512) <= 2 * desk.unit_cost(16)
}

const bus = wire(:own("bus"), :own("bus"))

test "a long bus that every strip adds to costs no more for each strip than a short one" {
  adds = wire(:on("voice", "out"), :own("bus"))
  strip = patch("strip", ["bus"], ["bus"], [("voice", "gain")], [bus, adds])
  expect_linear_growth(Desk { strip, lanes: ["bus"] })
}

test "a signal that takes many ways to one cable only follows that cable once" {
  listens = wire(:own("in"), :on("meter", "in"))
  expect_linear_growth(Desk {
    strip: patch("strip", ["bus", "in"], ["bus"], [("meter", "gain")], [bus, listens]),
    lanes: [],
    side_wires: [
      wire(:on("shared", "out"), :on("strip", "bus")),
      wire(:on("strip", "bus"), :on("hub", "in")),
      wire(:on("hub", "out"), :on("strip", "in")),
    ],
  })
}

// About half of the wires that could join these.
fn some_wires(edit rng: Rng, starts: [End], ends: [End]) -> List<Wire> {
  starts.flat_map(from => ends.map(to => wire(from, to))).filter(_ => rng.below(2) == 0)
}

test "any long desk costs no more for each strip and wire than a short one" (seed: u64) {
  var rng = random.new(seed)
  ports = ["l", "r", "side"]
  var starts = ports.map(port => End.own(port)), ends = copy starts

  // A strip's gain is a source or a target. If it were both, each could be wired to all the others,
  // and so many wires would excuse any cost.
  if each(false, true) { starts.push(:on("amp", "out")) } else { ends.push(:on("amp", "in")) }

  expect_linear_growth(Desk {
    strip: patch("strip", ports, ports, [("amp", "gain")], some_wires(edit rng, starts, ends)),
    lanes: ["l", "r"],
    side_wires: some_wires(
      edit rng,
      [:on("strip", "side"), :on("shared", "out"), :on("hub", "out")],
      [:on("strip", "side"), :on("shared", "in"), :on("hub", "in")],
    ),
  })
}
