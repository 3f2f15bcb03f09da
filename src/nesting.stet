// Which definitions have instances of which, while a list of edits places and deletes them.
// Definitions go by their numbers in the draft.
import ./layouts { Layout }

pub type Nesting {
  // For each definition, how many instances of it each patch has.
  pub readonly users: List<Map<Size, Int>>,

  // Some of the definitions, each after all of its users. This is what earlier searches for a ring
  // have found out, and it saves a long paste from searching the same definitions for every box.
  outermost_first: Set<Size> = Set(),
}

// Each of these would have an instance of the next, and the last of the first.
pub data Ring { definitions: List<Size> }

pub fn Nesting.of(layouts: Map<Text, Layout>) -> Nesting {
  var users = List.filled(layouts.size, Map<Size, Int>())
  for patch in 0..layouts.size {
    for _, placement in layouts.value_at(patch).placements {
      used =
        layouts.position(placement.definition) else panic("a library defines every name it uses")
      users[used].increment(patch)
    }
  }

  Nesting { users }
}

pub fn Nesting.add_definition(edit self) { @users.push(Map()) }

// Counts a new instance of `used` in `patch`, unless `patch` is inside `used`.
pub fn Nesting.add(edit self, patch: Size, used: Size) fails Ring {
  // `used` is about to have a new user, so it can only stay in the order if that comes before it.
  if @outermost_first.position(used) is some(at)
      and not (@outermost_first.position(patch) is some(outer) and outer < at) {
    while @outermost_first.size > at {
      @outermost_first.swap_remove(@outermost_first.key_at(@outermost_first.size - 1))
    }
  }

  // Each step goes outward from `patch`, and has the number of its users that have been tried.
  var path: List<(Size, Size)> = [(patch, 0)]
  while path.pop() is some((inner, tried)) {
    if inner == used {
      var ring = path.map(((each, _)) => each) + [used]
      ring[1..].reverse()
      fail Ring { definitions: ring }
    }

    if @outermost_first.has(inner) { continue }

    if tried < @users[inner].size {
      path.push((inner, tried + 1))
      path.push((@users[inner].key_at(tried), 0))
    } else {
      @outermost_first.put(inner)
    }
  }

  @users[used].increment(patch)
}

pub fn Nesting.remove(edit self, patch: Size, used: Size) {
  @users[used][patch] -= 1
  if @users[used][patch] == 0 { @users[used].swap_remove(patch) }
}

// Whether a definition has more than one instance in the library.
pub fn Nesting.is_shared(self, used: Size) -> Bool {
  @users[used].size > 1 or @users[used].any((_, count) => count > 1)
}
