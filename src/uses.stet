// Finds the definitions that are used inside one, and a shortest path to an instance of each.
import ./flat { box_at }
import ./layouts { Layout }
import ./libraries { is_current }

// The instance by which a definition was first found, and the position of the one that it's in.
pub type FirstUse { parent: Size, instance: Text, path: ProofOnly<List<Text>> }

// The root has no first use.
pub type Uses = Map<Text, FirstUse?>

// `root` and every definition inside it, outermost first.
pub fn first_uses(layouts: Map<Text, Layout>, root: Str) -> Uses {
  proved require is_current(layouts) and layouts.has(root)
  claim are_linked(result)
  claim every at in 0..result.size {
    is_shortest(layouts, root, path_at(result, at), result.key_at(at))
  }

  claim every path: List<Text> {
    if box_at(layouts, root, path) is some(name) { result.has(name) }
  }

  var uses = Uses(), done = 0
  uses[root] = none
  while done < uses.size {
    invariant 0 <= done <= uses.size and is_search(layouts, root, uses)
    invariant done == uses.size
      or every at in 0..uses.size { path_at(uses, at).size <= path_at(uses, done).size + 1 }
    invariant every at in 0..done {
      has_inner(layouts, uses, uses.key_at(at), path_at(uses, at).size + 1)
    }

    add_inner(layouts, root, edit uses, done)
    done += 1
  }

  prove every path: List<Text> {
    if box_at(layouts, root, path) is some(name) { is_within(uses, name, path.size) }
  } by {
    every_box_is_found(layouts, root, uses, path)
  }

  uses
}

// Adds the definitions that are directly inside the one at `parent`, unless they've been found.
fn add_inner(layouts: Map<Text, Layout>, root: Str, edit uses: Uses, parent: Size) {
  spec before = old uses

  require parent < uses.size
  proved require is_search(layouts, root, uses)
  proved require every at in 0..uses.size {
    path_at(uses, at).size <= path_at(uses, parent).size + 1
  }

  claim is_search(layouts, root, uses)
    and is_extended(before, uses, path_at(before, parent).size + 1)
  claim has_inner(layouts, uses, before.key_at(parent), path_at(before, parent).size + 1)

  placements = layouts[uses.key_at(parent)].placements
  for done in 0..placements.size {
    invariant is_search(layouts, root, uses)
      and is_extended(before, uses, path_at(before, parent).size + 1)
    invariant every at in 0..done { uses.has(placements.value_at(at).definition) }

    used = placements.value_at(done).definition
    if not uses.has(used) {
      instance = placements.key_at(done)
      spec path = path_at(uses, parent) + [instance]
      prove path[..path.size - 1] == path_at(uses, parent) and box_at(layouts, root, path) == used
      uses[used] = FirstUse { parent, instance, path: proof_only(path) }
    }
  }
}

pub fn path_to(uses: Uses, position: Size) -> List<Text> {
  proved require are_linked(uses)
  claim result == path_at(uses, position)

  var path = List<Text>(), at = position
  while uses.value_at(at) is some(first_use) {
    invariant path_at(uses, at) + path.reversed() == path_at(uses, position)

    path.push(first_use.instance)
    at = first_use.parent
  }

  path.reverse()
  path
}

// The claims above are written in these terms.

// The path leads to an instance of the definition, and no shorter one does.
pub spec fn is_shortest(layouts: Map<Text, Layout>, root: Text, path: [Text], name: Text) -> Bool {
  box_at(layouts, root, path) == name and every other: List<Text> {
    if box_at(layouts, root, other) == name { other.size >= path.size }
  }
}

pub spec fn path_at(uses: Uses, at: Int) -> List<Text> {
  if 0 <= at < uses.size and uses.value_at(at) is some(first_use) { first_use.path } else { [] }
}

pub spec fn are_linked(uses: Uses) -> Bool {
  every at in 0..uses.size {
    if uses.value_at(at) is some(first_use) {
      first_use.parent < at
        and first_use.path == path_at(uses, first_use.parent) + [first_use.instance]
    }
  }
}

// The root is first, each path leads to its definition, and none is shorter than an earlier one.
spec fn is_search(layouts: Map<Text, Layout>, root: Text, uses: Uses) -> Bool {
  uses.size > 0 and uses.key_at(0) == root and are_linked(uses) and every at in 0..uses.size {
    box_at(layouts, root, path_at(uses, at)) == uses.key_at(at)
      and every earlier in 0..at { path_at(uses, earlier).size <= path_at(uses, at).size }
  }
}

spec fn is_extended(before: Uses, after: Uses, depth: Int) -> Bool {
  after.size >= before.size
    and (every at in 0..before.size {
      after.key_at(at) == before.key_at(at) and path_at(after, at) == path_at(before, at)
    })
    and every at in before.size..after.size { path_at(after, at).size == depth }
}

spec fn has_inner(layouts: Map<Text, Layout>, uses: Uses, name: Text, depth: Int) -> Bool {
  layouts.get(name) is some(layout)
    and every _, placement in layout.placements { is_within(uses, placement.definition, depth) }
}

spec fn is_within(uses: Uses, name: Text, depth: Int) -> Bool {
  uses.position(name) is some(at) and path_at(uses, at).size <= depth
}

proof fn every_box_is_found(layouts: Map<Text, Layout>, root: Text, uses: Uses, path: [Text]) {
  require is_search(layouts, root, uses)
  require every at in 0..uses.size {
    has_inner(layouts, uses, uses.key_at(at), path_at(uses, at).size + 1)
  }

  claim if box_at(layouts, root, path) is some(name) { is_within(uses, name, path.size) }

  if path.size > 0 {
    every_box_is_found(layouts, root, uses, path[..path.size - 1])
  }
}
