// Why the wires that cross a selection's edge can share ports, and still connect what they did.
part of wrapping

// `sources` has the positions in `starts` of what feeds the target, in ascending order.
spec fn are_sources_of(wires: [Wire], starts: Set<End>, target: End, sources: [Int]) -> Bool {
  sources.strictly_sorted((a, b) => a < b) and every number: Int {
    sources.has(number)
      == any wire in wires { wire.to == target and starts.position(wire.from) == number }
  }
}

spec fn have_same_sources(wires: [Wire], target: End, other: End) -> Bool {
  opaque

  covers(wires, target, other) and covers(wires, other, target)
}

// A set of sources has just one form as a key.
proof fn one_form(
  wires: [Wire],
  starts: Set<End>,
  target: End,
  other: End,
  sources: [Int],
  other_sources: [Int],
) {
  require every wire in wires { starts.has(wire.from) }
  require are_sources_of(wires, starts, target, sources),
    are_sources_of(wires, starts, other, other_sources)
  claim (sources == other_sources) == have_same_sources(wires, target, other)

  prove every wire in wires {
    starts.position(wire.from) is some(number)
      and starts.key_at(number) == wire.from
      and (wire.to != target or sources.has(number))
      and (wire.to != other or other_sources.has(number))
  }

  if have_same_sources(wires, target, other) {
    same_members_sorted(sources, other_sources, (a, b) => a < b)
  }
}

// Just the targets of these wires have ports, and two share one exactly if they have the same
// sources.
spec fn are_ports_for(crossing: [Wire], ports: Ports) -> Bool {
  (every target: End {
    ports.has(target) == any wire in crossing { wire.to == target }
  })
    and every target, port in ports {
      every other, other_port in ports {
        (port == other_port) == have_same_sources(crossing, target, other)
      }
    }
}

// The halves of the wires that cross the edge one way are among `firsts` and `seconds`, and nothing
// else there is wired to a port on that side.
spec fn is_cut(
  crossing: [Wire],
  ports: Ports,
  side: Side,
  instance: Text,
  firsts: [Wire],
  seconds: [Wire],
) -> Bool {
  (every wire in crossing {
    ports.get(wire.to) is some(port)
      and firsts.has(Wire { from: wire.from, to: way_in(side, instance, port) })
      and seconds.has(Wire { from: way_out(side, instance, port), to: wire.to })
  })
    and (every first in firsts {
      if first.to == way_in(side, instance, first.to.port()) {
        any wire in crossing {
          wire.from == first.from and ports.get(wire.to) == first.to.port()
        }
      }
    })
    and every second in seconds {
      if is_way_out(side, instance, second.from) { ports.get(second.to) == second.from.port() }
    }
}

// Any two halves that meet at a port were one wire, even if they were cut from different ones.
proof fn halves_meet(
  crossing: [Wire],
  ports: Ports,
  side: Side,
  instance: Text,
  firsts: [Wire],
  seconds: [Wire],
) {
  require are_ports_for(crossing, ports), is_cut(crossing, ports, side, instance, firsts, seconds)
  claim every first in firsts {
    every second in seconds {
      if first.to == way_in(side, instance, first.to.port())
          and second.from == way_out(side, instance, first.to.port()) {
        crossing.has(joined(first, second))
      }
    }
  }

  prove every target, port in ports {
    every other, other_port in ports {
      if port == other_port { covers(crossing, target, other) }
    }
  }
}

// Ports that are shared just as `are_ports_for` says meet the rules for a wrap's ports.
proof fn ports_are_right(
  crossing: [Wire],
  ports: Ports,
  names: [Text],
  side: Side,
  instance: Text,
  firsts: [Wire],
  seconds: [Wire],
) {
  require are_ports_for(crossing, ports), is_cut(crossing, ports, side, instance, firsts, seconds)
  require every name: Text {
    names.has(name) == any _, port in ports { port == name }
  }

  claim are_right(names, side, instance, firsts, seconds)

  halves_meet(crossing, ports, side, instance, firsts, seconds)
  prove every target, port in ports {
    every other, other_port in ports {
      if covers(firsts, way_in(side, instance, port), way_in(side, instance, other_port)) {
        covers(crossing, target, other)
      }
    }
  }
}
