// A small synthesizer, asked the questions that its editor would ask.
import patchwork { Library, input, output, patch, primitive, wire }

fn synthesizer() -> Library {
  Library.of([
    primitive("gain", ["in"], ["out"], [("in", "out")]),
    primitive("delay", ["in"], ["out"], []),  // Its output is from earlier, so it breaks a loop.
    patch(
      "splitter",
      ["in"],
      ["now", "later"],
      [("amp", "gain"), ("tape", "delay")],
      [
        wire(:own("in"), :on("amp", "in")),
        wire(:on("amp", "out"), :own("now")),
        wire(:on("amp", "out"), :on("tape", "in")),
        wire(:on("tape", "out"), :own("later")),
      ],
    ),
    patch(
      "synth",
      ["mic"],
      ["speaker"],
      [("echo", "splitter"), ("volume", "gain")],
      [
        wire(:own("mic"), :on("echo", "in")),
        wire(:on("echo", "later"), :on("echo", "in")),
        wire(:on("echo", "now"), :on("volume", "in")),
        wire(:on("volume", "out"), :own("speaker")),
      ],
    ),
  ])
}

fn print_loops(library: Library) {
  loops = library.loops("synth")
  if loops.is_empty() { Console.print("  no loops") }
  for found in loops {
    Console.print("  a loop in {found.definition}: {found.wires.map(it => "{it}").join(", ")}")
  }
}

fn print_wires(library: Library, name: Str) {
  if library.get(name)?.body is some(:patch(contents)) {
    for each in contents.wires { Console.print("  {each}") }
  }
}

fn main() {
  var library = synthesizer()

  Console.print("Inside a splitter:")
  for link in library.summary("splitter") { Console.print("  {link.input} reaches {link.output}") }

  Console.print("From the echo's amp to the speaker:")
  if library.trace("synth", output(["echo", "amp"], "out"), output([], "speaker")) is some(ports) {
    Console.print("  {ports.map(port => "{port}").join(" > ")}")
  }

  Console.print("With echo.later wired back to echo.in:")
  print_loops(library)

  Console.print("With the echo and the volume wrapped in one box:")
  library.wrap("synth", ["echo", "volume"], definition: "channel", instance: "main")
  print_wires(library, "synth")

  Console.print("With that box flattened again:")
  library.flatten("synth", "main")
  print_wires(library, "synth")

  Console.print("With the volume fed back to the echo:")
  applied = library.apply([:connect("synth", wire(:on("volume", "out"), :on("echo", "in")))])
  print_loops(library)

  Console.print("With that undone:")
  library.undo(applied.undo)
  print_loops(library)

  Console.print("With a delay that lets its input straight through:")
  library.replace([primitive("delay", ["in"], ["out"], [("in", "out")])])
  print_loops(library)
}
