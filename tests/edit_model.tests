// A slow model of README.md's table of edits, which rewrites every definition by name. The list of
// definitions includes the junction.
import patchwork { Definition, Edit, End, Instance, Library, Link, Patch, Side, Wire, junction }
import ./model

pub data World {
  definitions: List<Definition>,
  new_names: Map<Text, Text>? = none,  // What the last edit reported.
  unique_definition: Text? = none,
}

pub data Invalid {}

fn need(condition: Bool) fails Invalid {
  if not condition { fail Invalid {} }
}

pub fn World.of(library: Library) -> World {
  World { definitions: library.definitions() + [library.get(junction) else panic("it's built in")] }
}

pub fn World.library(self) -> Library {
  Library.of(@definitions.filter(definition => definition.name != junction))
}

pub fn World.get(self, name: Str) -> read Definition? {
  @definitions.first_where(definition => definition.name == name)
}

// It's none if the edit isn't valid.
pub fn World.after(self, step: Edit) -> World? {
  var world = World { definitions: @definitions }
  world.make(step) catch _ { return none }
  if model.is_valid(world.definitions) { world } else { none }
}

fn World.position(self, name: Str) -> Size fails Invalid {
  need(name != junction)
  @definitions.find_where(definition => definition.name == name) else fail Invalid {}
}

fn World.edit_patch(edit self, name: Str, change: fn(edit Patch) fails Invalid) fails Invalid {
  at = @position(name)
  if edit @definitions[at].body is :patch(patch) { change(edit patch) } else { fail Invalid {} }
}

fn box_in(patch: Patch, instance: Str) -> Size fails Invalid {
  patch.instances.find_where(box => box.name == instance) else fail Invalid {}
}

fn World.make(edit self, step: Edit) {
  match step {
    :place(name, instance, definition) =>
      @edit_patch(name, patch => patch.instances.push(Instance { name: instance, definition }))
    :delete(name, instance) => @edit_patch(name, patch => {
      patch.instances.remove(box_in(patch, instance))
      patch.wires.retain(wire => not is_on(wire.from, instance) and not is_on(wire.to, instance))
    })
    :rename_instance(name, instance, new_name) => @edit_patch(name, patch => {
      box = box_in(patch, instance)
      patch.instances[box].name = new_name
      for edit wire in patch.wires {
        if is_on(wire.from, instance) { wire.from = :on(new_name, wire.from.port()) }
        if is_on(wire.to, instance) { wire.to = :on(new_name, wire.to.port()) }
      }
    })
    :connect(name, wire) => @edit_patch(name, patch => { patch.wires.push_unique(wire) })
    :disconnect(name, wire) => @edit_patch(name, patch => {
      need(patch.wires.has(wire))
      patch.wires.retain(other => other != wire)
    })
    :add_port(name, side, port) => {
      at = @position(name)
      if side == :input {
        @definitions[at].inputs.push(port)
      } else {
        @definitions[at].outputs.push(port)
      }
    }
    :rename_port(name, side, port, new_name) => @change_port(name, side, port, new_name)
    :remove_port(name, side, port) => @change_port(name, side, port, none)
    :rename_definition(name, new_name) => {
      at = @position(name)
      @definitions[at].name = new_name
      for edit definition in @definitions {
        if edit definition.body is :patch(patch) {
          for edit box in patch.instances {
            if box.definition == name { box.definition = new_name }
          }
        }
      }
    }
    :make_unique(root, path) => @make_unique(root, path)
    :add(batch) => @call(library => library.add(batch))
    :replace(batch) => @call(library => library.replace(batch))
    :remove(name) => @call(library => library.remove(name))
    :wrap(parent, selection, definition, instance) =>
      @call(library => library.wrap(parent, selection.map(box => box[..]), definition, instance))
    :flatten(parent, instance) => {
      var library = @library()
      @new_names = library.flatten(parent, instance)
      @definitions = World.of(library).definitions
    }
  }
}

fn World.call(edit self, change: fn(edit Library) fails patchwork.Problem) {
  var library = @library()
  change(edit library)
  @definitions = World.of(library).definitions
}

fn is_on(end: End, instance: Str) -> Bool { end is :on(name, _) and name == instance }

// Renames a port, or removes it if it has no new name.
fn World.change_port(edit self, owner: Str, side: Side, port: Str, new_name: Text?) fails Invalid {
  changed = @definitions[@position(owner)]
  need(if side == :input { changed.inputs.has(port) } else { changed.outputs.has(port) })

  change = PortChange { owner, side, port, new_name }
  for edit definition in @definitions {
    name = copy definition.name
    definition.inputs = definition.inputs.filter_map(each => change.port_after(name, :input, each))
    definition.outputs =
      definition.outputs.filter_map(each => change.port_after(name, :output, each))
    definition.body = match definition.body {
      :primitive(links) => :primitive(links.filter_map(link => Link {
        input: try change.port_after(name, :input, link.input),
        output: try change.port_after(name, :output, link.output),
      }))
      :patch(patch) => :patch(Patch {
        instances: patch.instances,
        wires: patch.wires.filter_map(wire => Wire {
          from: try change.end_after(name, patch, wire.from, :input, :output),
          to: try change.end_after(name, patch, wire.to, :output, :input),
        }),
      })
    }
  }
}

data PortChange { owner: Text, side: Side, port: Text, new_name: Text? }

fn PortChange.port_after(self, owner: Str, side: Side, port: Str) -> Text? {
  if owner == @owner and side == @side and port == @port { @new_name } else { port }
}

fn PortChange.end_after(
  self,
  name: Str,
  patch: Patch,
  end: End,
  own_side: Side,
  box_side: Side,
) -> End? {
  match end {
    :own(port) => :own(try @port_after(name, own_side, port))
    :on(instance, port) => {
      box = patch.instances.first_where(each => each.name == instance) else panic("no wire dangles")
      :on(instance, try @port_after(box.definition, box_side, port))
    }
  }
}

fn World.make_unique(edit self, root: Str, path: [Text]) fails Invalid {
  var name = copy root
  for instance in path {
    :patch(patch) = copy @definitions[@position(name)].body else fail Invalid {}
    box = box_in(patch, instance)
    var used = copy @definitions[@position(patch.instances[box].definition)]
    if @instance_count(used.name) > 1 {
      var suffix = 2
      while @get("{used.name}_{suffix}") is not none { suffix += 1 }
      used.name = "{used.name}_{suffix}"
      @definitions.push(used)
      @edit_patch(name, parent => { parent.instances[box].definition = used.name })
    }

    name = used.name
  }

  need(@definitions[@position(name)].body is :patch(_))
  @unique_definition = name
}

fn World.instance_count(self, name: Str) -> Int {
  @definitions.sum(definition => match definition.body {
    :patch(patch) => patch.instances.count(box => box.definition == name)
    :primitive(_) => 0
  })
}
