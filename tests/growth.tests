// Flattening shouldn't cost much more than the boxes that it opens and the wires that it makes.
// Time is simulated in a test, so the bytes that it allocates stand in for its work.
import patchwork { Definition, Instance, Library, Patch, patch, wire }
import sim
import ./samples { basics }

// A patch "desk" with a row of instances of "strip". Each lane leads through all of them in turn.
fn desk(lanes: [Text], length: Size) -> Definition {
  var row = Patch { instances: [], wires: [] }
  for n in 0..length {
    row.instances.push(Instance { name: "{n}", definition: "strip" })
    for lane in lanes {
      if n == 0 { row.wires.push(wire(:own(lane), :on("0", lane))) }
      row.wires.push(
        wire(:on("{n}", lane), if n + 1 < length { :on("{n + 1}", lane) } else { :own(lane) })
      )
    }
  }

  Definition { name: "desk", inputs: lanes, outputs: lanes, body: :patch(row) }
}

fn wire_count(definition: Definition) -> Size {
  :patch(contents) = definition.body else panic("{definition.name} is a patch")
  contents.wires.size
}

// What flattening a desk allocates, for each wire that it has before or after.
fn cost_per_wire(strip: Definition, top: Definition) -> Int {
  var library = basics(), wires = wire_count(top)
  library.add([strip, top])
  bytes = sim.bytes_allocated(() => {
    wires += wire_count(library.fully_flattened("desk", 10_000).definition)
  })

  bytes / wires
}

test "a long bus that every strip adds to costs no more for each wire than a short one" {
  strip = patch(
    "strip",
    ["bus"],
    ["bus"],
    [("voice", "gain")],
    [wire(:own("bus"), :own("bus")), wire(:on("voice", "out"), :own("bus"))],
  )

  // A list may have up to twice the room that it needs.
  expect cost_per_wire(strip, desk(["bus"], 512)) <= 2 * cost_per_wire(strip, desk(["bus"], 16))
}
