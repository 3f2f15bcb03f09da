// Breadth-first search through a View.
import ./definitions { Port }
import ./flat { box_at, flat_reaches_through, has_port }
import ./places { is_on_show, one_port_at_a_place, place_of_port }
import ./problems { Problem }
import ./views {
  Spot, View, nothing_is_missed, port_on_show_has_spot, shown_spot_is_on_show, step_is_real,
}

// Each spot that one or more steps lead to, nearest first, with the spot that it was reached from.
// The search ends early if it reaches the goal.
pub fn search(view: View, start: Spot, goal: Spot?) -> Map<Spot, Spot> {
  claim leads_back(view, start, result)
  claim (goal is some(spot) and result.has(spot)) or is_closed(view, start, result, result.size)

  // So it finds just what the flattened graph connects to the start.
  claim every spot, _ in result {
    view.is_spot(spot) and view.connects(view.place_at(start), view.place_at(spot))
  }

  claim if view.is_spot(start) and not (goal is some(spot) and result.has(spot)) {
    every end: Spot {
      if view.is_spot(end) and view.connects(view.place_at(start), view.place_at(end)) {
        result.has(end)
      }
    }
  }

  var came_from = Map<Spot, Spot>(), done = 0
  visit(view, start, edit came_from)
  while done < came_from.size and not (goal is some(spot) and came_from.has(spot)) {
    invariant leads_back(view, start, came_from) and is_closed(view, start, came_from, done)

    visit(view, came_from.key_at(done), edit came_from)
    done += 1
  }

  proof {
    prove every at in 0..came_from.size {
      view.is_spot(came_from.key_at(at))
        and view.connects(view.place_at(start), view.place_at(came_from.key_at(at)))
    } by {
      found_is_real(view, start, came_from, at)
    }

    if view.is_spot(start) and done >= came_from.size {
      prove every end: Spot {
        if view.is_spot(end) and view.connects(view.place_at(start), view.place_at(end)) {
          came_from.has(end)
        }
      } by {
        nothing_is_missed(view, start, came_from, end)
      }
    }
  }

  came_from
}

// Adds the spots that are one step from `at`, unless they've been found already.
fn visit(view: View, at: Spot, edit came_from: Map<Spot, Spot>) {
  spec before = old came_from

  claim has_steps_from(view, at, came_from)
  claim came_from.size >= before.size
  claim every i in 0..before.size {
    came_from.key_at(i) == before.key_at(i) and came_from.value_at(i) == before.value_at(i)
  }

  claim every spot, _ in before { came_from.has(spot) }
  claim every i in before.size..came_from.size {
    came_from.value_at(i) == at and view.is_step(at, came_from.key_at(i))
  }

  for next in view.steps_from(at) {
    if not came_from.has(next) { came_from[next] = at }
  }
}

// The spots on a shortest way from start to goal, with both ends. It has at least one step.
pub fn route(view: View, start: Spot, goal: Spot) -> List<Spot>? {
  claim if view.is_spot(start) and view.is_spot(goal) {
    (result is not none) == view.connects(view.place_at(start), view.place_at(goal))
  }

  claim if result is some(way) {
    way.size >= 2 and way[0] == start and way[way.size - 1] == goal and every i in 1..way.size {
      view.is_spot(way[i]) and view.connects(view.place_at(way[i - 1]), view.place_at(way[i]))
    }
  }

  came_from = search(view, start, goal)
  prove every spot, previous in came_from {
    view.is_spot(spot) and view.connects(view.place_at(previous), view.place_at(spot))
  } by {
    step_is_real(view, previous, spot)
  }

  var at = try came_from.get(goal)
  var spots: List<Spot> = [goal, at]
  while at != start {
    invariant spots.size >= 2 and spots[0] == goal and spots[spots.size - 1] == at
    invariant every i in 1..spots.size { came_from.get(spots[i - 1]) == spots[i] }

    at = came_from[at]
    spots.push(at)
  }

  spots.reverse()
  spots
}

// The ports on show in the box at `within` that steps lead to from a port.
pub fn connected(take view: View, port: Port, within: [Text]) -> List<Port> fails Problem {
  spec layouts = (old view).layouts
  spec root = (old view).root()

  claim succeeds == (has_port(layouts, root, port) and box_at(layouts, root, within) is not none)
  claim if succeeds {
    every found in result {
      is_on_show(within, found) and view.connects(place_of_port(port), place_of_port(found))
    }
  }

  claim if succeeds {
    every other: Port {
      if has_port(layouts, root, other)
          and is_on_show(within, other)
          and view.connects(place_of_port(port), place_of_port(other)) {
        result.has(other)
      }
    }
  }

  var opened = view
  start = opened.locate(port)
  level = opened.open(within)
  shown_from(opened, start, level, proof_only(within))
}

fn shown_from(view: View, start: Spot, level: Size, within: ProofOnly<List<Text>>) -> List<Port> {
  proved require view.is_spot(start) and view.is_level_at(level, within)
  claim every found in result {
    is_on_show(within, found) and view.connects(view.place_at(start), place_of_port(found))
  }

  claim every other: Port {
    if has_port(view.layouts, view.root(), other)
        and is_on_show(within, other)
        and view.connects(view.place_at(start), place_of_port(other)) {
      result.has(other)
    }
  }

  found = search(view, start, none)
  spots = found.keys().filter(spot => view.is_shown_in(level, spot))
  ports = spots.map(spot => view.port_at(spot))
  prove every at, spot in spots {
    view.is_spot(spot)
      and view.shows(level, spot)
      and place_of_port(ports[at]) == view.place_at(spot)
  }

  prove every at, port in ports { is_on_show(within, port) } by {
    shown_spot_is_on_show(view, level, within, spots[at], port)
  }

  prove every other: Port {
    if has_port(view.layouts, view.root(), other)
        and is_on_show(within, other)
        and view.connects(view.place_at(start), place_of_port(other)) {
      ports.has(other)
    }
  } by {
    port_on_show_has_spot(view, level, within, other)
    prove spots.has(view.spot_on_show(level, other))
    one_port_at_a_place(ports[spots.find(view.spot_on_show(level, other)) else 0], other)
  }

  ports
}

// Nothing is found without a reason: each spot is a step from the start or from an earlier spot.
spec fn leads_back(view: View, start: Spot, came_from: Map<Spot, Spot>) -> Bool {
  every i in 0..came_from.size {
    view.is_step(came_from.value_at(i), came_from.key_at(i))
      and (came_from.value_at(i) == start
        or any j in 0..i { came_from.key_at(j) == came_from.value_at(i) })
  }
}

// Nothing is missed: every step from the start or from the first `done` spots has been found.
spec fn is_closed(view: View, start: Spot, came_from: Map<Spot, Spot>, done: Int) -> Bool {
  has_steps_from(view, start, came_from) and every i in 0..min(done, came_from.size) {
    has_steps_from(view, came_from.key_at(i), came_from)
  }
}

spec fn has_steps_from(view: View, spot: Spot, came_from: Map<Spot, Spot>) -> Bool {
  every next: Spot {
    if view.is_step(spot, next) { came_from.has(next) }
  }
}

proof fn found_is_real(view: View, start: Spot, came_from: Map<Spot, Spot>, at: Int) {
  require leads_back(view, start, came_from), 0 <= at < came_from.size
  claim view.is_spot(came_from.key_at(at))
    and view.connects(view.place_at(start), view.place_at(came_from.key_at(at)))
  decreases at

  step_is_real(view, came_from.value_at(at), came_from.key_at(at))
  if came_from.value_at(at) != start
      and came_from.position(came_from.value_at(at)) is some(earlier) {
    found_is_real(view, start, came_from, earlier)
    (first, middle, last) = (
      view.place_at(start),
      view.place_at(came_from.value_at(at)),
      view.place_at(came_from.key_at(at)),
    )
    if view.direction == :downstream {
      flat_reaches_through(view.layouts, view.root(), first, middle, last)
    } else {
      // The signal runs against the search.
      flat_reaches_through(view.layouts, view.root(), last, middle, first)
    }
  }
}
