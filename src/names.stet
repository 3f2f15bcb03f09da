// Gives each of these a name of its own. The first to want a name gets it, and the others get "_2",
// "_3" and so on added, skipping any name that something else wants.
pub fn distinct_names(wanted: [Text]) -> Set<Text> {
  claim result.size == wanted.size

  reserved = Set.of(wanted)
  var names = Set<Text>(), last_suffixes = Map<Text, Int>()
  for name in wanted {
    var candidate = copy name
    while names.has(candidate) or (candidate != name and reserved.has(candidate)) {
      edit suffix = last_suffixes.get_or_insert(name, 1)
      suffix += 1
      candidate = "{name}_{suffix}"
    }

    names.put(candidate)
  }

  names
}

expect distinct_names(["in", "in", "in_2", "out", "in"]).keys()
  == ["in", "in_3", "in_2", "out", "in_4"]
