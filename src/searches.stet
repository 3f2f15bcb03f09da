// Breadth-first search through a View.
import ./views { Spot, View }

// Each spot that one or more steps lead to, nearest first, with the spot that it was reached from.
// The search ends early if it reaches the goal.
pub fn search(view: View, start: Spot, goal: Spot?) -> Map<Spot, Spot> {
  var came_from = Map<Spot, Spot>(), at = start, done = 0
  loop {
    for next in view.steps_from(at) {
      if not came_from.has(next) { came_from[next] = at }
    }

    if done == came_from.size or (goal is some(spot) and came_from.has(spot)) { return came_from }
    at = came_from.key_at(done)
    done += 1
  }
}

// The spots on a shortest way from start to goal, with both ends. It has at least one step.
pub fn route(view: View, start: Spot, goal: Spot) -> List<Spot>? {
  came_from = search(view, start, goal)
  var at = try came_from.get(goal)
  var spots: List<Spot> = [goal, at]
  while at != start {
    at = came_from[at]
    spots.push(at)
  }

  spots.reverse()
  spots
}
