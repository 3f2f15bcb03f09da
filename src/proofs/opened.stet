// A way through a View exists exactly if there's one in the flattened graph.
part of views

// ## Spots and places

proof fn port_has_node(layouts: Map<Text, Layout>, root: Text, port: Port, name: Text) {
  require box_at(layouts, root, port.path) == name, layouts.has(name)
  claim has_port(layouts, root, port)
    == (layouts[name].node_at(:own(port.side, port.name)) is not none)
}

proof fn spot_of_node(view: View, level: Size, node: Size) {
  require level < view.levels.size, node < view.levels[level].layout.forward.node_count
  claim view.is_spot(view.spot_for(level, node))
    and view.node_in(level, view.spot_for(level, node)) == node

  if view.levels[level].origin is some(origin) { placement_of_level(view, level) }
}

proof fn placement_of_level(view: View, level: Size) {
  require level < view.levels.size
  claim if view.levels[level].origin is some(origin) {
    origin.level < level
      and view.levels[origin.level].layout.placements.get(origin.instance) is some(placement)
      and placement.interface.agrees_with(view.levels[level].layout.interface)
  }
}

proof fn place_of_spot(view: View, level: Size, spot: Spot, node: Size) {
  require level < view.levels.size, view.node_in(level, spot) == node
  claim view.place_at(spot)
    == under(view.levels[level].path, view.levels[level].layout.place_at(node))

  if spot.level != level and view.levels[level].origin is some(origin) {
    outer = view.levels[origin.level]
    placement_of_level(view, level)
    place_in_instance(
      outer.layout,
      outer.layout.placements.position(origin.instance) else 0,
      spot.node,
    )
    under_last(outer.path, origin.instance, view.levels[level].layout.place_at(node))
  }
}

pub proof fn shown_spot_is_on_show(
  view: View,
  level: Size,
  within: [Text],
  spot: Spot,
  port: Port,
) {
  require view.is_level_at(level, within),
    view.shows(level, spot),
    view.place_at(spot) == place_of_port(port)
  claim is_on_show(within, port)

  node = view.node_in(level, spot) else 0
  own = Place.own(port.side, port.name)
  place_of_spot(view, level, spot, node)
  local = view.levels[level].layout.place_at(node)
  if local is :inside(instance, inner) {
    under_last(within, instance, inner)
    one_path_to_a_port(within + [instance], inner, port.path, own)
  } else {
    one_path_to_a_port(within, local, port.path, own)
  }
}

// The spot of a port that's on show in a level.
pub spec fn View.spot_on_show(self, level: Size, port: Port) -> Spot {
  found = @levels.get(level) else @levels[0]
  own = Place.own(port.side, port.name)
  place = if port.path != found.path and port.path.last() is some(instance) {
    Place.inside(instance, own)
  } else {
    own
  }

  @spot_for(level, Size.of(found.layout.node_at(place) else 0) else 0)
}

pub proof fn port_on_show_has_spot(view: View, level: Size, within: [Text], port: Port) {
  spec spot = view.spot_on_show(level, port)

  require view.is_level_at(level, within),
    is_on_show(within, port),
    has_port(view.layouts, view.root(), port)

  claim view.is_spot(spot)
    and view.shows(level, spot)
    and view.place_at(spot) == place_of_port(port)

  layout = view.levels[level].layout
  own = Place.own(port.side, port.name)
  place = if port.path != within and port.path.last() is some(instance) {
    Place.inside(instance, own)
  } else {
    own
  }

  if place is :inside(instance, _) {
    prove port.path == within + [instance]
    under_last(within, instance, own)
    port_of_instance(view.layouts, layout.definition.name, instance, own)
  }

  prove layout.node_at(place) is not none
  node = layout.node_at(place) else 0
  place_of_node(layout, place, node)
  spot_of_node(view, level, node)
  place_of_spot(view, level, spot, node)
}

// ## Every step is real

proof fn flat_reaches_in_level(view: View, level: Size, from: Place, to: Place) {
  require level < view.levels.size,
    flat_reaches(view.layouts, view.levels[level].layout.definition.name, from, to)
  claim flat_reaches(
    view.layouts,
    view.root(),
    under(view.levels[level].path, from),
    under(view.levels[level].path, to),
  )
  decreases level

  if view.levels[level].origin is some(origin) {
    outer = view.levels[origin.level]
    flat_reaches_inside(
      view.layouts,
      outer.layout.definition.name,
      origin.instance,
      view.levels[level].layout.definition.name,
      from,
      to,
    )
    flat_reaches_in_level(
      view,
      origin.level,
      :inside(origin.instance, from),
      :inside(origin.instance, to),
    )
    under_last(outer.path, origin.instance, from)
    under_last(outer.path, origin.instance, to)
  }
}

pub proof fn step_is_real(view: View, from: Spot, to: Spot) {
  require view.is_step(from, to)
  claim view.is_spot(to) and view.connects(view.place_at(from), view.place_at(to))

  prove every level in 0..view.levels.size {
    every next: Size {
      if view.node_in(level, from) is some(node)
          and view.has_edge_in(level, node, next)
          and view.spot_for(level, next) == to {
        view.is_spot(to) and view.connects(view.place_at(from), view.place_at(to))
      }
    }
  } by {
    edge_in_level_is_real(view, level, from, view.node_in(level, from) else 0, next)
  }
}

proof fn edge_in_level_is_real(view: View, level: Size, from: Spot, node: Size, next: Size) {
  require level < view.levels.size,
    view.node_in(level, from) == node,
    view.has_edge_in(level, node, next)
  claim view.is_spot(view.spot_for(level, next))
    and view.connects(view.place_at(from), view.place_at(view.spot_for(level, next)))

  layout = view.levels[level].layout
  spot_of_node(view, level, next)
  place_of_spot(view, level, from, node)
  place_of_spot(view, level, view.spot_for(level, next), next)
  (start, end) = if view.direction == :downstream { (node, next) } else { (next, node) }
  edge_is_real(view.layouts, layout.definition.name, start, end)
  flat_reaches_in_level(view, level, layout.place_at(start), layout.place_at(end))
}

// ## No real path is missed

// Whether each edge from `start`, or from a spot that `holds`, ends at a spot that `holds`.
spec fn View.passes_on(self, start: Spot, holds: fn(Spot) -> Bool) -> Bool {
  every level in 0..@levels.size {
    every node: Size {
      every next: Size {
        if has_edge(@levels[level].layout.forward, node, next)
            and (@spot_for(level, node) == start or holds(@spot_for(level, node))) {
          holds(@spot_for(level, next))
        }
      }
    }
  }
}

spec fn View.level_of(self, level: Int, instance: Text) -> Int? {
  @levels.find_where(
    inner => inner.origin is some(origin) and origin.level == level and origin.instance == instance
  )
}

// Whether a place in a level is accounted for. One that has a spot has to hold, unless it's the
// start. One that's hidden in a closed instance has to be explained from such a spot.
spec fn View.covers(
  self,
  level: Int,
  place: Place,
  start: Spot,
  holds: fn(Spot) -> Bool,
  may_be_start: Bool,
) -> Bool {
  if not 0 <= level < @levels.size { return false }

  layout = @levels[level].layout
  match place {
    :inside(instance, inner) if inner is :inside(_, _) => if @level_of(level, instance)
        is some(opened) {
      @covers(opened, inner, start, holds, may_be_start)
    } else {
      layout.placements.get(instance) is some(placement)
        and any input in 0..placement.interface.inputs.size {
          @covers_node(level, placement.first_node + input, start, holds, true)
            and is_explained(@layouts, placement.definition, input, inner)
        }
    }
    else =>
      layout.node_at(place) is some(node) and @covers_node(level, node, start, holds, may_be_start)
  }
}

spec fn View.covers_node(
  self,
  level: Int,
  node: Int,
  start: Spot,
  holds: fn(Spot) -> Bool,
  may_be_start: Bool,
) -> Bool {
  0 <= level < @levels.size
    and 0 <= node < @levels[level].layout.forward.node_count
    and (holds(@spot_for(level, node)) or (may_be_start and @spot_for(level, node) == start))
}

proof fn covers_along_edge(
  view: View,
  level: Size,
  node: Int,
  next: Int,
  start: Spot,
  holds: fn(Spot) -> Bool,
) {
  require view.passes_on(start, holds), view.covers_node(level, node, start, holds, true)
  require has_edge(view.levels[level].layout.forward, node, next)
  claim view.covers_node(level, next, start, holds, false)
}

proof fn covers_opened(
  view: View,
  opened: Size,
  place: Place,
  start: Spot,
  holds: fn(Spot) -> Bool,
  may_be_start: Bool,
) {
  require opened < view.levels.size
  claim if view.levels[opened].origin is some(origin) {
    view.covers(origin.level, :inside(origin.instance, place), start, holds, may_be_start)
      == view.covers(opened, place, start, holds, may_be_start)
  }

  if view.levels[opened].origin is some(origin) {
    prove view.level_of(origin.level, origin.instance) == opened
    if place is :own(_, _) {
      outer = view.levels[origin.level].layout
      port_of_instance(view.layouts, outer.definition.name, origin.instance, place)
      if view.levels[opened].layout.node_at(place) is some(node) {
        place_of_node(outer, :inside(origin.instance, place), origin.first_node + node)
      }
    }
  }
}

proof fn covers_from_root(
  view: View,
  level: Size,
  place: Place,
  start: Spot,
  holds: fn(Spot) -> Bool,
  may_be_start: Bool,
) {
  require level < view.levels.size
  claim view.covers(0, under(view.levels[level].path, place), start, holds, may_be_start)
    == view.covers(level, place, start, holds, may_be_start)
  decreases level

  if view.levels[level].origin is some(origin) {
    covers_opened(view, level, place, start, holds, may_be_start)
    covers_from_root(
      view,
      origin.level,
      :inside(origin.instance, place),
      start,
      holds,
      may_be_start,
    )
    under_last(view.levels[origin.level].path, origin.instance, place)
  }
}

proof fn stays_covered(
  view: View,
  level: Size,
  from: Place,
  to: Place,
  start: Spot,
  holds: fn(Spot) -> Bool,
  may_be_start: Bool,
) {
  require view.passes_on(start, holds), view.covers(level, from, start, holds, may_be_start)
  require is_flat_edge(view.layouts, view.levels[level].layout.definition.name, from, to)
  claim view.covers(level, to, start, holds, false)

  layout = view.levels[level].layout
  edge_by_placements(view.layouts, layout.definition.name, from, to)
  if connections(layout.definition).has((from, to)) {
    covers_along_edge(
      view,
      level,
      layout.node_at(from) else 0,
      layout.node_at(to) else 0,
      start,
      holds,
    )
  } else if from is :inside(instance, inner_from) and to is :inside(_, inner_to) {
    if view.level_of(level, instance) is some(opened) {
      covers_opened(view, opened, inner_from, start, holds, may_be_start)
      stays_covered(view, opened, inner_from, inner_to, start, holds, may_be_start)
      covers_opened(view, opened, inner_to, start, holds, false)
    } else {
      stays_covered_inside(view, level, instance, inner_from, inner_to, start, holds, may_be_start)
    }
  }
}

proof fn stays_covered_inside(
  view: View,
  level: Size,
  instance: Text,
  from: Place,
  to: Place,
  start: Spot,
  holds: fn(Spot) -> Bool,
  may_be_start: Bool,
) {
  require view.passes_on(start, holds),
    view.covers(level, :inside(instance, from), start, holds, may_be_start)
  require view.level_of(level, instance) is none
  require view.levels[level].layout.placements.get(instance) is some(placement)
    and is_flat_edge(view.layouts, placement.definition, from, to)
  claim view.covers(level, :inside(instance, to), start, holds, false)

  layout = view.levels[level].layout
  placement = layout.placements[instance]
  edges_go_inward(view.layouts, placement.definition, from, to)
  if from is :own(_, _) {
    port_of_instance(view.layouts, layout.definition.name, instance, from)
  }

  prove every input in 0..placement.interface.inputs.size {
    if view.covers_node(level, placement.first_node + input, start, holds, true)
        and is_explained(view.layouts, placement.definition, input, from) {
      view.covers(level, :inside(instance, to), start, holds, false)
    }
  } by {
    stays_explained(view.layouts, placement.definition, input, from, to)
    if to is :own(_, _) {
      way_across(view.layouts, layout.definition.name, instance, input, to)
      covers_along_edge(
        view,
        level,
        placement.first_node + input,
        layout.node_at(:inside(instance, to)) else 0,
        start,
        holds,
      )
    }
  }
}

proof fn reached_spots_hold(view: View, start: Spot, end: Spot, holds: fn(Spot) -> Bool) {
  require view.is_spot(start), view.is_spot(end), view.passes_on(start, holds)
  require flat_reaches(view.layouts, view.root(), view.place_at(start), view.place_at(end))
  claim holds(end)

  (first, last) = (view.levels[start.level].layout, view.levels[end.level].layout)
  node_of_its_place(first, start.node)
  covers_from_root(view, start.level, first.place_at(start.node), start, holds, true)
  prove view.covers(0, view.place_at(start), start, holds, true)
  prove every place: Place {
    every next: Place {
      if (place == view.place_at(start) or view.covers(0, place, start, holds, false))
          and is_flat_edge(view.layouts, view.root(), place, next) {
        view.covers(0, next, start, holds, false)
      }
    }
  } by {
    stays_covered(view, 0, place, next, start, holds, place == view.place_at(start))
  }

  flat_spreads(
    view.layouts,
    view.root(),
    view.place_at(start),
    view.place_at(end),
    place => view.covers(0, place, start, holds, false),
  )
  node_of_its_place(last, end.node)
  covers_from_root(view, end.level, last.place_at(end.node), start, holds, false)
}

// If a search has taken every step from the start and from what it found, it has missed nothing.
pub proof fn nothing_is_missed(view: View, start: Spot, found: Map<Spot, Spot>, end: Spot) {
  require view.is_spot(start),
    view.is_spot(end),
    view.connects(view.place_at(start), view.place_at(end))
  require every spot: Spot {
    every next: Spot {
      if (spot == start or found.has(spot)) and view.is_step(spot, next) { found.has(next) }
    }
  }

  claim found.has(end)

  prove every level in 0..view.levels.size {
    every node: Size {
      every next: Size {
        if has_edge(view.levels[level].layout.forward, node, next) {
          if view.direction == :downstream {
            view.is_step(view.spot_for(level, node), view.spot_for(level, next))
          } else {
            view.is_step(view.spot_for(level, next), view.spot_for(level, node))
          }
        }
      }
    }
  } by {
    spot_of_node(view, level, node)
  }

  if view.direction == :downstream {
    reached_spots_hold(view, start, end, spot => found.has(spot))
  } else if not found.has(end) {
    // What the search didn't find only leads to more of the same, and never to the start.
    reached_spots_hold(view, end, start, spot => not found.has(spot) and spot != start)
  }
}
