// Random calls of `add`, `replace`, `remove`, `wrap` and `flatten`, often with wrong names.
import patchwork { Library, junction }
import random { Rng }
import ./edit_model { World }
import ./generated { any_definitions, pick, random_patch, rewired, some_names }
import ./model
import ./reading { instances_in, patch_in }

const names: List<Text> = ["p", "low", "middle", "top", "new", "newer", junction]

// Makes one random change, and checks that it's accepted exactly if it should be.
fn change(edit rng: Rng, edit library: Library) {
  before = World.of(library).definitions
  name = pick(edit rng, names)
  instances = instances_in(library.get(name))
  boxes = instances.map(instance => copy instance.name)
  var is_accepted = true
  is_allowed = match rng.below(5) {
    0 => {
      batch =
        some_names(edit rng, names).first_items(2).map(new => random_patch(edit rng, new, before))
      library.add(batch) catch _ { is_accepted = false }
      model.is_valid(before + batch)
    }
    1 => {
      chosen = copy some_names(edit rng, names).first_items(2)
      batch = chosen.map(changed => if library.get(changed) is some(original) {
        rewired(edit rng, original, before.first_items(2))
      } else {
        random_patch(edit rng, changed, before)
      })

      library.replace(batch) catch _ { is_accepted = false }
      others = before.filter(definition => not chosen.has(definition.name))
      others.size + batch.size == before.size
        and not chosen.has(junction)
        and model.is_valid(others + batch)
    }
    2 => {
      library.remove(name) catch _ { is_accepted = false }
      others = before.filter(definition => definition.name != name)
      others.size < before.size and name != junction and model.is_valid(others)
    }
    3 => {
      selection = some_names(edit rng, if rng.below(4) == 0 { boxes + ["stray"] } else { boxes })
      definition = pick(edit rng, names)
      wrapper = pick(edit rng, boxes + ["wrapper"])
      is_patch = patch_in(library.get(name)) is not none
      library.wrap(name, selection.map(box => box[..]), definition, wrapper) catch _ {
        is_accepted = false
      }

      is_patch
        and selection.all(box => boxes.has(box))
        and before.all(each => each.name != definition)
        and (selection.has(wrapper) or not boxes.has(wrapper))
    }
    else => {
      box = pick(edit rng, boxes + ["stray"])
      is_patch =
        instances.any(it => it.name == box and patch_in(library.get(it.definition)) is not none)
      _ = library.flatten(name, box) catch _ { is_accepted = false }
      is_patch
    }
  }

  expect is_accepted == is_allowed
  expect is_accepted or World.of(library).definitions == before
}

test "through any series of calls, the library stays valid and its answers stay right" (seed: u64) {
  var rng = random.new(seed)
  var library = Library.of(any_definitions(edit rng))
  for _ in 0..12 {
    change(edit rng, edit library)
    definitions = World.of(library).definitions
    expect model.is_valid(definitions)

    fresh = Library.of(library.definitions())
    for definition in definitions {
      expect library.summary(definition.name) == fresh.summary(definition.name)
      expect library.loops(definition.name) == fresh.loops(definition.name)
    }

    root = (try rng.choice(definitions)).name
    flat = model.expand(definitions, root)
    from = rng.choice(flat.ports) else continue
    reached = flat.after(from)
    for to in flat.ports { expect library.reaches(root, from, to) == reached.has(to) }
  }
}
