// The plain data that describes boxes and wires. Nothing here is checked until it joins a Library.

// A kind of box. An input and an output may have the same name.
pub data Definition { name: Text, inputs: List<Text>, outputs: List<Text>, body: Body }

// A primitive has nothing inside it, so it declares which inputs reach which outputs.
pub type Body = primitive(List<Link>) | patch(Patch)

// Says that a box's input reaches one of its outputs.
pub data Link { input: Text, output: Text }

pub data Patch { instances: List<Instance>, wires: List<Wire> }

// One use of a definition inside a patch.
pub data Instance { name: Text, definition: Text }

// A wire starts at one of the patch's own inputs or at an instance's output. It ends at one of the
// patch's own outputs or at an instance's input. Any number of wires may share a port.
pub data Wire { from: End, to: End }

// `:own(port)` is a port of the patch itself, and `:on(instance, port)` is one of an instance in
// it.
pub type End = own(Text) | on(Text, Text)

pub type Side = input | output

// Which end of a wire an End is. That decides which side its port is on, which an End doesn't say.
pub table Role | own_side: Side | instance_side: Side {
  source       | :input         | :output
  target       | :output        | :input
}

// A port at any depth. Its path names the instances that lead to it from the definition that's
// being asked about, outermost first, and is empty for that definition's own ports.
pub data Port { path: List<Text>, side: Side, name: Text }

// The definitions that this one has instances of, each once.
pub fn Definition.used_names(self) -> List<Text> {
  claim if @body is :patch(patch) {
    every instance in patch.instances { result.has(instance.definition) }
  }

  :patch(patch) = @body else return []
  Set.of(patch.instances.map(instance => copy instance.definition)).into_list()
}

// A definition with the same name and ports, and other contents.
pub fn Definition.with_patch(self, take patch: Patch) -> Definition {
  Definition { name: @name, inputs: @inputs, outputs: @outputs, body: :patch(patch) }
}

pub fn End.port(self) -> Str {
  match self {
    :own(port) | :on(_, port) => port
  }
}

End is Shown {
  fn text(self) -> Text {
    match self {
      :own(port) => port
      :on(instance, port) => "{instance}.{port}"
    }
  }
}

Wire is Shown {
  fn text(self) -> Text { "{@from} -> {@to}" }
}

Port is Shown {
  fn text(self) -> Text {
    if @path.is_empty() { @name } else { "{@path.join("/")}.{@name}" }
  }
}
