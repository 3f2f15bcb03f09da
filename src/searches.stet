// Breadth-first search through a View.
import ./views { Spot, View }

// Each spot that one or more steps lead to, nearest first, with the spot that it was reached from.
// The search ends early if it reaches the goal.
pub fn search(view: View, start: Spot, goal: Spot?) -> Map<Spot, Spot> {
  claim leads_back(view, start, result)
  claim (goal is some(spot) and result.has(spot)) or is_closed(view, start, result, result.size)

  var came_from = Map<Spot, Spot>(), done = 0
  visit(view, start, edit came_from)
  while done < came_from.size and not (goal is some(spot) and came_from.has(spot)) {
    invariant leads_back(view, start, came_from) and is_closed(view, start, came_from, done)

    visit(view, came_from.key_at(done), edit came_from)
    done += 1
  }

  came_from
}

// Adds the spots that are one step from `at`, unless they've been found already.
fn visit(view: View, at: Spot, edit came_from: Map<Spot, Spot>) {
  spec before = old came_from

  claim every next in view.steps_from(at) { came_from.has(next) }
  claim came_from.size >= before.size
  claim every i in 0..before.size {
    came_from.key_at(i) == before.key_at(i) and came_from.value_at(i) == before.value_at(i)
  }

  claim every spot, _ in before { came_from.has(spot) }
  claim every i in before.size..came_from.size {
    came_from.value_at(i) == at and view.steps_from(at).has(came_from.key_at(i))
  }

  for next in view.steps_from(at) {
    if not came_from.has(next) { came_from[next] = at }
  }
}

// The spots on a shortest way from start to goal, with both ends. It has at least one step.
pub fn route(view: View, start: Spot, goal: Spot) -> List<Spot>? {
  came_from = search(view, start, goal)
  var at = try came_from.get(goal)
  var spots: List<Spot> = [goal, at]
  while at != start {
    at = came_from[at]
    spots.push(at)
  }

  spots.reverse()
  spots
}

// Nothing is found without a reason: each spot is a step from the start or from an earlier spot.
spec fn leads_back(view: View, start: Spot, came_from: Map<Spot, Spot>) -> Bool {
  every i in 0..came_from.size {
    view.steps_from(came_from.value_at(i)).has(came_from.key_at(i))
      and (came_from.value_at(i) == start
        or any j in 0..i { came_from.key_at(j) == came_from.value_at(i) })
  }
}

// Nothing is missed: every step from the start or from the first `done` spots has been found.
spec fn is_closed(view: View, start: Spot, came_from: Map<Spot, Spot>, done: Int) -> Bool {
  (every next in view.steps_from(start) { came_from.has(next) })
    and every i in 0..min(done, came_from.size) {
      every next in view.steps_from(came_from.key_at(i)) { came_from.has(next) }
    }
}
