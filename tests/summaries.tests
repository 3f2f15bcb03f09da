import patchwork { Library, Link, patch, wire }
import random
import ./generated { random_definitions }
import ./model
import ./samples { basics, series }

test "a summary keeps separate channels apart" {
  expect basics().summary("stereo")
    == [Link { input: "l", output: "l" }, Link { input: "r", output: "r" }]
  expect basics().summary("reverb") fails :unknown_definition("reverb")
}

test "a primitive that passes nothing on blocks the patch around it" {
  var library = basics()
  library.add([series("open", "gain", "gain"), series("blocked", "open", "delay")])
  expect library.summary("open") == [Link { input: "in", output: "out" }]
  expect library.summary("blocked").is_empty()
}

test "outputs on both sides of a 64-bit word are told apart" {
  size = each(63, 64, 65, 129, 300)
  names = List.filled_by(size, n => "{n}")
  ports = names.map(name => name[..])
  links = List.filled_by(size, n => Link { input: names[n], output: names[size - 1 - n] })
  wires = links.map(link => wire(:own(link.input), :own(link.output)))
  expect Library.of([patch("mirror", ports, ports, [], wires)]).summary("mirror") == links
}

test "every summary matches the flattened graph" (seed: u64) {
  var rng = random.new(seed)
  definitions = random_definitions(edit rng)
  library = Library.of(definitions)
  for definition in definitions {
    expect library.summary(definition.name) == model.summary(definitions, definition)
  }
}
