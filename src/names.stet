// Gives each of these a name of its own. The first to want a name gets it, and the others get "_2",
// "_3" and so on added, skipping any name that something else wants.
pub fn distinct_names(wanted: [Text]) -> Set<Text> {
  claim result.size == wanted.size
  claim every at, name in wanted {
    if is_first(wanted, at) { result.key_at(at) == name }
  }

  reserved = Set.of(wanted)
  var names = Set<Text>(), last_suffixes = Map<Text, Int>()
  for done, name in wanted {
    invariant names.size == done and every at in 0..done {
      names.key_at(at) == wanted[at] or not (is_first(wanted, at) or reserved.has(names.key_at(at)))
    }

    var candidate = copy name
    while names.has(candidate) or (candidate != name and reserved.has(candidate)) {
      invariant candidate == name or not is_first(wanted, done)

      edit suffix = last_suffixes.get_or_insert(name, 1)
      suffix += 1
      candidate = "{name}_{suffix}"
    }

    names.put(candidate)
  }

  names
}

pub spec fn is_first(wanted: [Text], at: Int) -> Bool {
  0 <= at < wanted.size and every earlier in 0..at { wanted[earlier] != wanted[at] }
}

expect distinct_names(["in", "in", "in_2", "out", "in"]).keys()
  == ["in", "in_3", "in_2", "out", "in_4"]
