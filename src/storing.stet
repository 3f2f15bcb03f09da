// The only code that changes a library's layouts, by `store`, `remove` or `change`. Each of those
// makes all of its checks before it stores anything.
import ./definitions { Definition }
import ./layouts { Layout, has_distinct_wires, is_stored_as }
import ./libraries { is_sound, stays_finite }
import ./places { instances }
import ./problems { Problem }
import ./rebuilding { is_applied, rebuilt_layouts }

// ## Adding and replacing

pub fn store(edit layouts: Map<Text, Layout>, batch: [Definition]) fails Problem {
  proved require is_sound(layouts)
  claim is_sound(layouts)
  claim if fails { identical(layouts, old layouts) }
  claim if succeeds { is_stored(old layouts, batch, layouts) }

  rebuilt = rebuilt_layouts(layouts, batch)
  put_all(edit layouts, rebuilt)
}

fn put_all(edit layouts: Map<Text, Layout>, take rebuilt: Map<Text, Layout>) {
  claim is_applied(old layouts, rebuilt, layouts)

  spec changes = rebuilt
  for done, (name, layout) in take rebuilt.into_list() {
    invariant every other: Text {
      identical(
        layouts.get(other),
        if changes.position(other) is some(at) and at < done {
          changes.get(other)
        } else {
          (old layouts).get(other)
        },
      )
    }

    layouts.put(name, layout)
  }
}

// ## Removing

pub fn remove(edit layouts: Map<Text, Layout>, name: Str) fails Problem {
  proved require is_sound(layouts)
  claim is_sound(layouts)
  claim if fails { identical(layouts, old layouts) }
  claim if succeeds {
    every other: Text {
      stored(layouts, other) == if other == name { none } else { stored(old layouts, other) }
    }
  }

  for _, layout in layouts { check_unused(layout.definition, used => used == name) }

  drop(edit layouts, name)
}

fn check_unused(user: Definition, is_removed: fn(Text) -> Bool) fails Problem {
  claim succeeds == every box in instances(user) { not is_removed(box.definition) }

  if user.body is :patch(patch)
      and patch.instances.first_where(box => is_removed(box.definition)) is some(box) {
    fail :in_use(box.definition, user.name)
  }
}

fn drop(edit layouts: Map<Text, Layout>, name: Str) {
  proved require is_sound(layouts)
  proved require every _, layout in layouts {
    every box in instances(layout.definition) { box.definition != name }
  }

  claim is_sound(layouts)
  claim every other: Text {
    identical(layouts.get(other), if other == name { none } else { (old layouts).get(other) })
  }

  spec before = layouts
  layouts.swap_remove(name)
  prove every other, layout in layouts { identical(before.get(other), layout) }
  prove every _, layout in before {
    every _, placement in layout.placements { placement.definition != name }
  }

  proof stays_finite(before, layouts, Set())
}

// ## All three at once, for a list of edits or an undo

// What each of these names is to stand for, if anything.
pub type Changes = Map<Text, Definition?>

// The definitions that were left different, as they were before and after.
pub type Difference { pub readonly before: Changes, pub readonly after: Changes }
  claim are_storable(@before) and are_storable(@after)
  claim every name: Text {
    @before.has(name) == @after.has(name)
      and if @before.has(name) { @before.get(name) != @after.get(name) }
  }

pub fn change(edit layouts: Map<Text, Layout>, changes: Changes) -> Difference fails Problem {
  proved require is_sound(layouts)
  claim is_sound(layouts)
  claim if fails { identical(layouts, old layouts) }
  claim if succeeds { result.is_between(old layouts, layouts) }
  claim if succeeds and are_storable(changes) {
    every name: Text {
      stored(layouts, name) == (changes.get(name) else stored(old layouts, name))
    }
  }

  var before = snapshot(layouts, changes)
  store_and_drop(edit layouts, changes)
  before.retain((name, definition) => stored(layouts, name) != definition)
  Difference { after: snapshot(layouts, before), before }
}

fn store_and_drop(edit layouts: Map<Text, Layout>, changes: Changes) fails Problem {
  proved require is_sound(layouts)
  claim is_sound(layouts)
  claim if fails { identical(layouts, old layouts) }
  claim if succeeds {
    every name: Text {
      changes.has(name) or stored(layouts, name) == stored(old layouts, name)
    }
  }

  claim if succeeds and are_storable(changes) {
    every name, definition in changes { stored(layouts, name) == definition }
  }

  removed = removed_names(layouts, changes)
  spec before = layouts
  store(edit layouts, batch_for(changes))
  prove every name, layout in layouts {
    if changes.get(name) is some(given) {
      instances(layout.definition) == instances(given else empty(name))
    } else {
      before.get(name) is some(earlier)
        and instances(layout.definition) == instances(earlier.definition)
    }
  }

  prove every name, layout in layouts { uses_none_of(removed, layout.definition) } by {
    cases changes.has(name)
  }

  spec emptied = layouts
  for done in 0..removed.size {
    invariant is_sound(layouts)
    invariant every name: Text {
      identical(
        layouts.get(name),
        if removed.position(name) is some(at) and at < done { none } else { emptied.get(name) },
      )
    }

    prove every name, layout in layouts { identical(emptied.get(name), layout) }
    drop(edit layouts, removed.key_at(done))
  }
}

// What the names in these changes stand for now.
fn snapshot(layouts: Map<Text, Layout>, changes: Changes) -> Changes {
  proved require is_sound(layouts)
  claim are_storable(result)
  claim every name: Text {
    result.has(name) == changes.has(name)
      and if result.get(name) is some(found) { found == stored(layouts, name) }
  }

  var current = Changes()
  for name, _ in changes { current[name] = stored(layouts, name) }
  current
}

fn stored(layouts: Map<Text, Layout>, name: Str) -> read Definition? {
  from layouts

  (try layouts.get(name)).definition
}

// The batch that makes these changes, except that it empties a definition and doesn't remove it.
// Then nothing that's on its way out can get in the way of the others.
fn batch_for(changes: Changes) -> List<Definition> {
  require changes.all((name, change) => change is not some(definition) or definition.name == name)
  claim every definition in result { changes.has(definition.name) }
  claim every name, change in changes { result.has(change else empty(name)) }

  changes.map((name, definition) => definition else empty(name))
}

fn empty(name: Str) -> Definition {
  Definition { name, inputs: [], outputs: [], body: :primitive([]) }
}

// The names that these changes remove, provided that nothing will still use them.
fn removed_names(layouts: Map<Text, Layout>, changes: Changes) -> Set<Text> fails Problem {
  claim if succeeds {
    every name: Text { result.has(name) == (changes.get(name) is some(none)) }
  }

  claim if succeeds {
    every name, layout in layouts { changes.has(name) or uses_none_of(result, layout.definition) }
  }

  claim if succeeds {
    every _, change in changes {
      if change is some(definition) { uses_none_of(result, definition) }
    }
  }

  removed = Set.of(changes.keys().filter(name => changes[name] is none))
  if removed.is_empty() { return removed }

  for name, layout in layouts {
    if not changes.has(name) { check_unused(layout.definition, used => removed.has(used)) }
  }

  for _, change in changes {
    if change is some(definition) { check_unused(definition, used => removed.has(used)) }
  }

  removed
}

// ## The terms that the claims are written in

// The library now has the batch, and its other definitions say what they did before.
pub spec fn is_stored(
  before: Map<Text, Layout>,
  batch: [Definition],
  after: Map<Text, Layout>,
) -> Bool {
  (every given in batch {
    after.get(given.name) is some(layout) and is_stored_as(given, layout.definition)
  })
    and every name: Text {
      (any given in batch { given.name == name }) or is_kept(before, name, after)
    }
}

// A name has the same ports, boxes and wires as before, or still isn't defined.
pub spec fn is_kept(before: Map<Text, Layout>, name: Text, after: Map<Text, Layout>) -> Bool {
  if before.get(name) is some(earlier) {
    after.get(name) is some(layout) and is_stored_as(earlier.definition, layout.definition)
  } else {
    not after.has(name)
  }
}

// It holds just the definitions that differ between two libraries, as each has them.
pub spec fn Difference.is_between(
  self,
  before: Map<Text, Layout>,
  after: Map<Text, Layout>,
) -> Bool {
  every name: Text {
    if @before.get(name) is some(earlier) and @after.get(name) is some(later) {
      stored(before, name) == earlier and stored(after, name) == later and earlier != later
    } else {
      stored(before, name) == stored(after, name)
    }
  }
}

// A library would store each of these exactly as it is.
spec fn are_storable(changes: Changes) -> Bool {
  every name, change in changes {
    if change is some(definition) { definition.name == name and has_distinct_wires(definition) }
  }
}

spec fn uses_none_of(names: Set<Text>, user: Definition) -> Bool {
  every box in instances(user) { not names.has(box.definition) }
}
