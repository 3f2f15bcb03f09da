// Translates between the names in plain definitions and the numbers on a workbench.
part of workbench

// ## From names to numbers

pub fn Workbench.find(self, name: Text) -> Size fails Problem {
  @names.number_of(name) else fail :unknown_definition(name)
}

pub fn Workbench.box(self, patch: Size, instance: Text) -> Size fails Problem {
  @board(patch).boxes.number_of(instance) else fail :unknown_instance(@name(patch), instance)
}

pub fn Workbench.port(self, owner: Size, side: Side, port: Text) -> Size fails Problem {
  @ports[owner].on(side).number_of(port) else fail :unknown_port(@name(owner), side, port)
}

pub fn Workbench.wire_number(self, patch: Size, wire: Wire) -> Size? {
  from = try @pin(patch, wire.from, :source)
  to = try @pin(patch, wire.to, :target)
  @board(patch).wires.number_of((from, to))
}

fn Workbench.pin(self, patch: Size, end: End, role: Role) -> Pin? {
  match end {
    :own(port) => :own(try @ports[patch].on(role.own_side).number_of(port))
    :on(instance, port) => {
      board = @board(patch)
      box = try board.boxes.number_of(instance)
      :on(box, try @ports[board.used[box]].on(role.instance_side).number_of(port))
    }
  }
}

// ## From numbers back to names

pub fn Workbench.name(self, number: Size) -> Text {
  @names.item(number) else panic("nothing refers to a removed definition")
}

// What each name that the edits have touched now stands for, if anything.
pub fn Workbench.changes(self) -> Changes {
  var changes = Changes()
  for number, _ in @insides {
    if number < @layouts.size { changes[@layouts.key_at(number)] = none }
  }

  for number, _ in @insides {
    if @names.item(number) is some(name) { changes[name] = @written(number) }
  }

  changes
}

// An open definition as plain data.
pub fn Workbench.written(self, number: Size) -> Definition { @with_body(number, @body(number)) }

// An open patch's boxes and wires.
pub fn Workbench.contents(self, number: Size) -> Patch {
  :patch(patch) = @body(number) else panic("it's a patch")
  patch
}

pub fn Workbench.with_body(self, number: Size, take body: Body) -> Definition {
  ports = @ports[number]
  Definition {
    name: @name(number),
    inputs: ports.inputs.list(),
    outputs: ports.outputs.list(),
    body,
  }
}

fn Workbench.body(self, number: Size) -> Body {
  ports = @ports[number]
  match @insides[number] {
    :links(links) => :primitive(links.filter_map(((input, output)) => Link {
      input: try ports.inputs.item(input),
      output: try ports.outputs.item(output),
    }))
    :board(board) => :patch(Patch {
      instances: board.boxes.entries()
        .map(((box, name)) => Instance { name, definition: @name(board.used[box]) }),
      wires: board.wires.list().filter_map(pins => @wire(ports, board, pins)),
    })
  }
}

fn Workbench.wire(self, own: Ports, board: Board, pins: (Pin, Pin)) -> Wire? {
  Wire { from: try @end(own, board, pins.0, :source), to: try @end(own, board, pins.1, :target) }
}

// It's none if the pin's box or port has gone.
fn Workbench.end(self, own: Ports, board: Board, pin: Pin, role: Role) -> End? {
  match pin {
    :own(port) => :own(try own.on(role.own_side).item(port))
    :on(box, port) => {
      instance = try board.boxes.item(box)
      :on(instance, try @ports[board.used[box]].on(role.instance_side).item(port))
    }
  }
}
