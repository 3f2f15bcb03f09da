// Wraps selections that very many wires cross, checks how many ports each gets and prints the
// times.
import patchwork { Definition, Instance, Library, Patch, Wire, primitive, wire }
import /tests/samples { feed, gain }
import ./support/steps { check, timed }

data Desk { mics: List<Text>, gains: List<Text>, wires: List<Wire> }

fn numbered(prefix: Str, count: Size) -> List<Text> {
  List.filled_by(count, n => "{prefix}{n + 1}")
}

fn Desk.library(self) -> Library {
  instances = @mics.map(name => Instance { name, definition: "mic" })
    + @gains.map(name => Instance { name, definition: "gain" })
  Library.of([
    gain(),
    primitive("mic", [], ["out"], []),
    Definition {
      name: "desk",
      inputs: [],
      outputs: ["main"],
      body: :patch(Patch { instances, wires: @wires }),
    },
  ])
}

// `ports` is how many inputs and outputs the new box should have.
fn Desk.wrap(self, step: Str, selection: [Text], ports: (Size, Size), limit: Duration) {
  var library = @library()
  timed(step, () => library.wrap("desk", selection.map(name => name[..]), "group", "g"), limit)
  group = library.get("group") else panic("the wrap was accepted")
  check(step, (group.inputs.size, group.outputs.size) == ports)
}

fn fan_in(size: Size, limit: Duration) {
  Console.print("{size.with_commas()} mics that feed one gain")
  mics = numbered("m", size)
  wires = mics.map(mic => feed(mic, "sum")) + [wire(:on("sum", "out"), :own("main"))]
  desk = Desk { mics, gains: ["sum"], wires }
  desk.wrap("wrap the gain", desk.gains, (1, 1), limit)
  desk.wrap("wrap the mics", desk.mics, (0, 1), limit)
}

// The mic at `m` feeds the gain at `g` if `feeds(m, g)`. Either side needs `ports` ports.
fn matrix(
  title: Str,
  mic_count: Size,
  gain_count: Size,
  ports: Size,
  feeds: fn(Size, Size) -> Bool,
) {
  Console.print("{mic_count.with_commas()} mics and {gain_count.with_commas()} gains, {title}")
  var desk = Desk { mics: numbered("m", mic_count), gains: numbered("g", gain_count), wires: [] }
  for m, mic in desk.mics {
    for g, name in desk.gains {
      if feeds(m, g) { desk.wires.push(feed(mic, name)) }
    }
  }

  desk.wrap("wrap the gains", desk.gains, (ports, 0), 30s)
  desk.wrap("wrap the mics", desk.mics, (0, ports), 30s)
}

fn main() {
  fan_in(20_000, 2s)

  // Anything quadratic in the wires would take many minutes at these sizes.
  fan_in(200_000, 30s)
  matrix("all wired", 2, 200_000, 1, (_, _) => true)
  matrix("all wired", 500, 500, 1, (_, _) => true)
  matrix("each without one mic", 500, 500, 500, (m, g) => m != g)
  matrix("each with its own mix", 15, 20_000, 20_000, (m, g) => (((g + 1) >> m) & 1) == 1)
}
