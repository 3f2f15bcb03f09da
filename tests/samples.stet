// Definitions that the tests here and the scripts in test/ share.
import patchwork {
  Definition, End, Instance, Library, Link, Patch, Wire, junction, patch, primitive, wire,
}

pub fn gain() -> Definition { primitive("gain", ["in"], ["out"], [("in", "out")]) }

// Two gains that never meet.
fn stereo() -> Definition {
  patch(
    "stereo",
    ["l", "r"],
    ["l", "r"],
    [("left", "gain"), ("right", "gain")],
    [
      wire(:own("l"), :on("left", "in")),
      wire(:on("left", "out"), :own("l")),
      wire(:own("r"), :on("right", "in")),
      wire(:on("right", "out"), :own("r")),
    ],
  )
}

// A gain passes its input on, and a delay doesn't.
pub fn basics() -> Library {
  Library.of([gain(), primitive("delay", ["in"], ["out"], []), stereo()])
}

// The README's library. In "rig", the amp's left output is wired back to its own right input.
pub fn studio() -> Library {
  Library.of([
    gain(),
    stereo(),
    patch(
      "rig",
      ["mic"],
      ["speaker"],
      [("amp", "stereo")],
      [
        wire(:own("mic"), :on("amp", "l")),
        wire(:on("amp", "l"), :on("amp", "r")),
        wire(:on("amp", "r"), :own("speaker")),
      ],
    ),
  ])
}

// A cable is a patch with nothing in it but a wire.
pub fn with_cable() -> Library {
  var library = basics()
  library.add([patch("cable", ["in"], ["out"], [], [wire(:own("in"), :own("out"))])])
  library
}

pub fn feed(from: Str, to: Str) -> Wire { wire(:on(from, "out"), :on(to, "in")) }

// A patch that leads from "in" to "out" through an instance "a" and then an instance "b".
pub fn series(name: Str, first: Str, second: Str) -> Definition {
  patch(
    name,
    ["in"],
    ["out"],
    [("a", first), ("b", second)],
    [
      wire(:own("in"), :on("a", "in")),
      wire(:on("a", "out"), :on("b", "in")),
      wire(:on("b", "out"), :own("out")),
    ],
  )
}

// Instances of `used` called "0", "1" and so on. Each has a wire from the one before, or `start`.
pub fn row(start: End, used: Str, length: Size) -> Patch {
  Patch {
    instances: List.filled_by(length, n => Instance { name: "{n}", definition: used }),
    wires: List.filled_by(length, n => {
      wire(if n == 0 { copy start } else { :on("{n - 1}", "out") }, :on("{n}", "in"))
    }),
  }
}

// A patch that leads from "in" to "out" through such a row.
pub fn chain(name: Str, used: Str, length: Size) -> Definition {
  var inside = row(:own("in"), used, length)
  inside.wires.push(wire(:on("{length - 1}", "out"), :own("out")))
  Definition { name, inputs: ["in"], outputs: ["out"], body: :patch(inside) }
}

// "tower 0" is a gain, and each one above it is two of the last in series, so it has 2^height
// gains.
pub fn towers(height: Size) -> Library {
  var library = basics()
  library.add([primitive("tower 0", ["in"], ["out"], [("in", "out")])])
  for n in 0..height {
    library.add([series("tower {n + 1}", "tower {n}", "tower {n}")])
  }

  library
}

pub fn numbered_ports(count: Size) -> List<Text> { List.filled_by(count, n => "{n}") }

// A primitive "matrix", whose inputs each reach all of its outputs.
pub fn dense_matrix(width: Size) -> Definition {
  ports = numbered_ports(width)
  links = ports.flat_map(input => ports.map(output => Link { input, output }))
  Definition { name: "matrix", inputs: ports, outputs: ports, body: :primitive(links) }
}

// The same as a patch, which leads all of its ports through one junction.
pub fn hub_matrix(width: Size) -> Definition {
  ports = numbered_ports(width)
  inside = Patch {
    instances: [Instance { name: "hub", definition: junction }],
    wires: ports.map(port => wire(:own(port), :on("hub", "in")))
      + ports.map(port => wire(:on("hub", "out"), :own(port))),
  }

  Definition { name: "matrix", inputs: ports, outputs: ports, body: :patch(inside) }
}

// The instances m0, m1 and so on.
pub fn crowd(definition: Str, count: Size) -> List<Instance> {
  List.filled_by(count, n => Instance { name: "m{n}", definition })
}

// A patch of just those, with no ports or wires.
pub fn crowded(name: Str, used: Str, count: Size) -> Definition {
  inside = Patch { instances: crowd(used, count), wires: [] }
  Definition { name, inputs: [], outputs: [], body: :patch(inside) }
}
