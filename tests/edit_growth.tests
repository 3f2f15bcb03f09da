// A long list shouldn't cost more for each edit than a short one, even though what it touches grows
// with it. Time is simulated in a test, so the bytes that it allocates stand in for its work.
import patchwork { Edit, Library, patch, wire }
import sim
import ./samples { series, towers }

type Job =
  | paste
  | paste_new_definitions
  | paste_in_two_patches
  | delete
  | delete_with_definitions
  | disconnect
  | rename_instances
  | change_ports
  | make_unique

// "desk" has `size` boxes of a definition that's `size` levels deep. Each has a port of the desk,
// and a box with a definition of its own. The desk is itself `size` levels down.
fn library_of(size: Size) -> Library {
  var library = towers(size), edits: List<Edit> = [:add([patch("desk", ["in"], ["out"], [], [])])]
  for n in 0..size {
    outer = if n == 0 { "desk" } else { "room {n - 1}" }
    edits.append([
      :add([series("room {n}", outer, "gain"), series("own {n}", "gain", "gain")]),
      :add_port("desk", :input, "{n}"),
      :place("desk", "{n}", "tower {size}"),
      :place("desk", "own {n}", "own {n}"),
      :connect("desk", wire(:own("{n}"), :on("{n}", "in"))),
    ])
  }

  library.apply(edits)
  library
}

fn Job.edits(self, n: Size, size: Size) -> List<Edit> {
  match self {
    :paste => [
      :place("desk", "new {n}", "tower {n}"),
      :connect("desk", wire(:own("in"), :on("new {n}", "in"))),
    ]
    :paste_new_definitions => [
      :add([series("new {n}", "gain", "gain")]),
      :place("new {n}", "c", "tower {size}"),
      :place("desk", "new {n}", "new {n}"),
    ]
    :paste_in_two_patches => [
      :place("desk", "new {n}", "tower {size}"),
      :place("tower 1", "new {n}", "gain"),
    ]
    :delete => [:delete("desk", "{n}")]
    :delete_with_definitions => [:delete("desk", "own {n}"), :remove("own {n}")]
    :disconnect => [:disconnect("desk", wire(:own("{n}"), :on("{n}", "in")))]
    :rename_instances => [:rename_instance("desk", "{n}", "new {n}")]
    :change_ports => [
      :rename_port("desk", :input, "{n}", "new"),
      :remove_port("desk", :input, "new"),
    ]
    :make_unique => [:make_unique("desk", ["{n}"])]
  }
}

fn Job.unit_cost(self, size: Size) -> Int {
  var library = library_of(size)
  edits = List.filled_by(size, n => n).flat_map(n => @edits(n, size))
  sim.bytes_allocated(() => { library.apply(edits) }) / size
}

test "a long list costs no more for each edit than a short one" {
  job = each(Job.all)

  // A list may have up to twice the room that it needs.
  expect job.unit_cost(512) <= 2 * job.unit_cost(16)
}
