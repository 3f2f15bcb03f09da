// A long list shouldn't cost more for each edit than a short one, even though what it touches grows
// with it. Time is simulated in a test, so the bytes that it allocates stand in for its work.
import patchwork { Definition, Edit, Library, patch, primitive, wire }
import sim
import ./samples { basics, numbered_ports, series, towers }

type Job =
  | paste
  | paste_new_definitions
  | paste_in_two_patches
  | delete
  | delete_with_definitions
  | disconnect
  | rename_instances
  | change_ports
  | make_unique

// "desk" has `size` boxes of a definition that's `size` levels deep. Each has a port of the desk,
// and a box with a definition of its own. The desk is itself `size` levels down.
fn library_of(size: Size) -> Library {
  var library = towers(size), edits: List<Edit> = [:add([patch("desk", ["in"], ["out"], [], [])])]
  for n in 0..size {
    outer = if n == 0 { "desk" } else { "room {n - 1}" }
    edits.append([
      :add([series("room {n}", outer, "gain"), series("own {n}", "gain", "gain")]),
      :add_port("desk", :input, "{n}"),
      :place("desk", "{n}", "tower {size}"),
      :place("desk", "own {n}", "own {n}"),
      :connect("desk", wire(:own("{n}"), :on("{n}", "in"))),
    ])
  }

  library.apply(edits)
  library
}

fn Job.edits(self, n: Size, size: Size) -> List<Edit> {
  match self {
    :paste => [
      :place("desk", "new {n}", "tower {n}"),
      :connect("desk", wire(:own("in"), :on("new {n}", "in"))),
    ]
    :paste_new_definitions => [
      :add([series("new {n}", "gain", "gain")]),
      :place("new {n}", "c", "tower {size}"),
      :place("desk", "new {n}", "new {n}"),
    ]
    :paste_in_two_patches => [
      :place("desk", "new {n}", "tower {size}"),
      :place("tower 1", "new {n}", "gain"),
    ]
    :delete => [:delete("desk", "{n}")]
    :delete_with_definitions => [:delete("desk", "own {n}"), :remove("own {n}")]
    :disconnect => [:disconnect("desk", wire(:own("{n}"), :on("{n}", "in")))]
    :rename_instances => [:rename_instance("desk", "{n}", "new {n}")]
    :change_ports => [
      :rename_port("desk", :input, "{n}", "new"),
      :remove_port("desk", :input, "new"),
    ]
    :make_unique => [:make_unique("desk", ["{n}"])]
  }
}

fn Job.unit_cost(self, size: Size) -> Int {
  cost(library_of(size), rounds(size, n => @edits(n, size))) / size
}

fn rounds(count: Size, edits: fn(Size) -> List<Edit>) -> List<Edit> {
  List.filled_by(count, n => n).flat_map(n => edits(n))
}

fn cost(take library: Library, edits: [Edit]) -> Int {
  sim.bytes_allocated(() => { library.apply(edits) })
}

test "a long list costs no more for each edit than a short one" {
  job = each(Job.all)

  // A list may have up to twice the room that it needs.
  expect job.unit_cost(512) <= 2 * job.unit_cost(16)
}

// ## Using a patch that the list has made smaller

// What "voice" has very many of, and loses.
type Excess = boxes | wired_boxes | wires | inputs | wired_outputs | wires_to_lost_ports

fn Excess.added(self, n: Size) -> List<Edit> {
  match self {
    :boxes => [:place("voice", "{n}", "gain")]
    :wired_boxes => [
      :place("voice", "{n}", "gain"),
      :connect("voice", wire(:own("in"), :on("{n}", "in"))),
    ]
    :inputs => [:add_port("voice", :input, "{n}")]
    :wired_outputs => [
      :add_port("voice", :output, "{n}"),
      :connect("voice", wire(:own("in"), :own("{n}"))),
    ]
    :wires | :wires_to_lost_ports => [
      :add_port("meter", :input, "{n}"),
      :connect("voice", wire(:own("in"), :on("m", "{n}"))),
    ]
  }
}

fn Excess.dropped(self, n: Size) -> List<Edit> {
  match self {
    :boxes | :wired_boxes => [:delete("voice", "{n}")]
    :inputs => [:remove_port("voice", :input, "{n}")]
    :wired_outputs => [:remove_port("voice", :output, "{n}")]
    :wires => [
      :disconnect("voice", wire(:own("in"), :on("m", "{n}"))),
      :remove_port("meter", :input, "{n}"),
    ]
    :wires_to_lost_ports => [:remove_port("meter", :input, "{n}")]
  }
}

type Use = make_unique | edit_and_make_unique | flatten | wrap | add_user | rework

fn Use.edits(self, n: Size) -> List<Edit> {
  match self {
    :make_unique => [:make_unique("song {n}", ["v"])]
    :edit_and_make_unique => [
      :place("voice", "x", "gain"),
      :make_unique("song {n}", ["v"]),
      :delete("voice", "x"),
    ]
    :flatten => [:flatten("song {n}", "v")]
    :wrap => [:wrap("song {n}", ["v"], "group {n}", "g")]
    :add_user => [:add([patch("new {n}", [], [], [("v", "voice")], [])])]
    :rework => [:wrap("voice", ["m"], "group {n}", "g"), :flatten("voice", "g")]
  }
}

fn Use.unit_cost(self, excess: Excess, size: Size) -> Int {
  var library = basics()
  library.add([primitive("meter", [], [], []), patch("voice", ["in"], [], [("m", "meter")], [])])
  library.apply(
    rounds(size, n => excess.added(n) + [:add([patch("song {n}", [], [], [("v", "voice")], [])])])
  )
  cost(library, rounds(size, n => excess.dropped(n)) + rounds(size, n => @edits(n))) / size
}

test "what a list has dropped from a patch costs nothing when it uses that patch" {
  (excess, use) = (each(Excess.all), each(Use.all))
  expect use.unit_cost(excess, 512) <= 2 * use.unit_cost(excess, 16)
}

// ## Small edits around a wide box

type Visit = add_and_remove | replace | widen_and_replace | drop_port | wrap_and_flatten | flatten

// Each leaves as many wide boxes as it found, since the result has to pay for those.
fn Visit.edits(self, n: Size) -> List<Edit> {
  match self {
    :add_and_remove => [:add([with_wide_box("new", "{n}")]), :remove("new")]
    :replace => [:replace([with_wide_box("desk", "{n}")])]
    :widen_and_replace => [
      :add_port("wide", :input, "new {n}"),
      :replace([with_wide_box("desk", "new {n}")]),
    ]
    :drop_port => [:replace([primitive("meter", ["{n}"], [], [])])]
    :wrap_and_flatten => [
      :wrap("desk", ["w"], "group", "g"),
      :flatten("desk", "g"),
      :remove("group"),
    ]
    :flatten => [:place("desk", "x", "wide"), :flatten("desk", "x")]
  }
}

fn with_wide_box(name: Str, port: Str) -> Definition {
  patch(name, ["in"], [], [("w", "wide"), ("m", "meter")], [wire(:own("in"), :on("w", port))])
}

fn Visit.unit_cost(self, size: Size) -> Int {
  ports = numbered_ports(size)
  library = Library.of([
    Definition { ..patch("wide", [], [], [], []), inputs: ports, outputs: ports },
    primitive("meter", [], [], []),
    with_wide_box("desk", "0"),
  ])

  cost(library, rounds(size, n => @edits(n))) / size
}

test "an edit doesn't pay for the ports of a box that it doesn't change" {
  visit = each(Visit.all)
  expect visit.unit_cost(512) <= 2 * visit.unit_cost(16)
}

// ## Freeing names and making copies, by turns

type Release = remove | rename | add_and_remove | rename_to_itself
type Order = ascending | descending | scattered | from_both_ends

// The number that comes `n`th, of those below `size`, which is a power of two.
fn Order.at(self, n: Size, size: Size) -> Size {
  match self {
    :ascending => n
    :descending => size - 1 - n
    :scattered => n * 197 % size
    :from_both_ends => if n % 2 == 0 { n / 2 } else { size - 1 - n / 2 }
  }
}

fn Release.edits(self, name: Str, n: Size) -> List<Edit> {
  own = "{name}_{n + 2}"
  match self {
    :remove => [:delete("song", "{n}"), :remove(own)]
    :rename => [:rename_definition(own, "lead {n}")]
    :add_and_remove => [:add([primitive("{name}_x", [], [], [])]), :remove("{name}_x")]
    :rename_to_itself => [:rename_definition(own, own)]
  }
}

fn new_copy(name: Str, instance: Str) -> List<Edit> {
  [:place("song", instance, name), :make_unique("song", [instance])]
}

fn Release.unit_cost(self, order: Order, size: Size) -> Int {
  name = "voice".repeat(100)  // It's long, so that each name that's tried shows in the cost.
  var library =
    Library.of([patch(name, [], [], [], []), patch("song", [], [], [("first", name)], [])])
  library.apply(rounds(size, n => new_copy(name, "{n}")))
  edits = rounds(
    size,
    n => @edits(name, order.at(n, size)) + new_copy(name, "a{n}") + new_copy(name, "b{n}"),
  )
  cost(library, edits) / size
}

test "naming a copy costs no more among many copies, however their names are freed" {
  (release, order) = (each(Release.all), each(Order.all))
  expect release.unit_cost(order, 512) <= 2 * release.unit_cost(order, 16)
}

// ## Placing patches that the list has filled

// The search for a ring from "desk" goes up through all the rooms, so it mustn't be repeated.
fn Order.placing_cost(self, depth: Size, size: Size) -> Int {
  added = rounds(size, n => rounds(depth, level => {
    inner = if level == 0 { "gain" } else { "new {n} {level}" }
    [:add([series("new {n} {level + 1}", inner, "gain")])]
  }))

  placed = rounds(size, n => [:place("own {n}", "c", "new {@at(n, size)} {depth}")])
  cost(library_of(size), added + placed) / size
}

test "placing new patches far down costs no more in a long list, whatever their order" {
  (order, depth) = (each(Order.all), each(1, 2))
  expect order.placing_cost(depth, 4096) <= 2 * order.placing_cost(depth, 16)
}
