import patchwork { Library, Port, input, output, patch, wire }
import random
import ./generated { random_definitions }
import ./model { Flat }
import ./samples { basics, series, towers }

fn crossed_stereos() -> Library {
  var library = basics()
  library.add([
    patch(
      "crossed",
      ["in"],
      ["out"],
      [("one", "stereo"), ("two", "stereo")],
      [
        wire(:own("in"), :on("one", "l")),
        wire(:on("one", "l"), :on("two", "r")),
        wire(:on("two", "r"), :own("out")),
      ],
    ),
  ])
  library
}

test "two instances of one definition aren't confused" {
  library = crossed_stereos()
  start = output(["one", "left"], "out")
  expect library.reaches("crossed", start, input(["two", "right"], "in"))
  expect not library.reaches("crossed", start, input(["one", "right"], "in"))
  expect not library.reaches("crossed", start, input(["two", "left"], "in"))
  expect not library.reaches("crossed", start, start)
}

test "a trace climbs out of one box and crosses the next in one step" {
  library = crossed_stereos()
  ports = try library.trace("crossed", output(["one", "left"], "out"), output([], "out"))
  expect ports.map(port => "{port}") == ["one/left.out", "one.l", "two.r", "two.r", "out"]
  expect library.trace("crossed", output([], "out"), input([], "in")) is none
}

test "a port that isn't there is refused, and isn't called unreachable" {
  library = crossed_stereos()
  start = input([], "in")
  expect library.reaches("nothing", start, start) fails :unknown_definition("nothing")
  expect library.reaches("crossed", output([], "in"), start) fails :unknown_port(
    "crossed",
    :output,
    "in",
  )
  expect library.reaches("crossed", start, input(["one", "mid"], "in")) fails :unknown_instance(
    "stereo",
    "mid",
  )
  expect library.trace("crossed", start, input(["one", "left"], "out")) fails :unknown_port(
    "gain",
    :input,
    "out",
  )
  expect library.trace(
    "crossed",
    start,
    input(["one", "left", "core"], "in"),
  ) fails :unknown_instance("gain", "core")
}

test "a question about 2^200 boxes is answered without expanding them" {
  library = towers(200)
  first = Port { path: List.filled(200, "a"), side: :input, name: "in" }
  last = Port { path: List.filled(200, "b"), side: :output, name: "out" }
  expect library.reaches("tower 200", first, last)
  expect not library.reaches("tower 200", last, first)
  expect (try library.trace("tower 200", first, last)).size < 2000
  expect library.downstream("tower 200", first).size == 4
  expect library.upstream("tower 200", last, List.filled(199, "a")).size == 6
  expect library.summary("tower 200").size == 1
}

test "wrapping and flattening by one level don't expand what's inside either" {
  var library = towers(200)
  library.wrap("tower 100", ["a"], "half", "a")
  library.flatten("tower 200", "b")
  expect library.reaches("tower 200", input([], "in"), output([], "out"))
}

fn is_step(flat: Flat, from: Port, to: Port) -> Bool {
  is_across = from.path == to.path and from.side == :input and to.side == :output
  flat.edges.has((from, to)) or (is_across and flat.after(from).has(to))
}

test "every answer and trace matches the flattened graph" (seed: u64) {
  var rng = random.new(seed)
  definitions = random_definitions(edit rng)
  library = Library.of(definitions)
  flat = model.expand(definitions, "top")
  for _ in 0..8 {
    from = rng.choice(flat.ports) else return
    reached = flat.after(from)
    for to in flat.ports {
      expect library.reaches("top", from, to) == reached.has(to)

      traced = library.trace("top", from, to)
      expect (traced is not none) == reached.has(to)
      ports = traced else continue
      expect ports.size >= 2 and ports.first() == from and ports.last() == to
      for at in 1..ports.size { expect is_step(flat, ports[at - 1], ports[at]) }
    }
  }
}

test "what a port feeds, and what feeds it, are listed one box at a time" {
  library = crossed_stereos()
  start = input(["one", "left"], "in")
  expect library.downstream("crossed", start, ["two"]) == [
    input(["two"], "r"),
    output(["two"], "r"),
    input(["two", "right"], "in"),
    output(["two", "right"], "out"),
  ]

  expect library.upstream("crossed", start) == [input(["one"], "l"), input([], "in")]
  expect library.upstream("crossed", start, ["two"]).is_empty()
  expect library.upstream("crossed", start, ["three"]) fails :unknown_instance("crossed", "three")
}

test "everything downstream and upstream matches the flattened graph" (seed: u64) {
  var rng = random.new(seed)
  definitions = random_definitions(edit rng)
  library = Library.of(definitions)
  flat = model.expand(definitions, "top")
  for _ in 0..8 {
    port = rng.choice(flat.ports) else return
    path = (try rng.choice(flat.ports)).path
    within = path.first_items(rng.below(path.size + 1))
    shown = flat.ports.filter(other => {
      other.path.size <= within.size + 1 and other.path.first_items(within.size) == within
    })

    names = within.map(name => name[..])
    reached = flat.after(port)
    expect_same(library.downstream("top", port, names), shown.filter(to => reached.has(to)))
    expect_same(
      library.upstream("top", port, names),
      shown.filter(from => flat.after(from).has(port)),
    )
  }
}

fn expect_same(found: [Port], expected: [Port]) {
  expect Set.of(found) == Set.of(expected) and found.size == expected.size
}
