// Reclaims the room that removed ports, boxes and wires leave behind in an open definition.
part of workbench

// Frees the room of what a patch has lost, if that's most of it. An edit does this before it reads
// or copies a whole patch, so that it only pays for what's left. The boxes and wires may get new
// numbers, but the ports keep theirs, since other patches refer to them.
pub fn Workbench.compact(edit self, number: Size) {
  @ports[number].inputs.tidy()
  @ports[number].outputs.tidy()
  if @is_mostly_lost(number) {
    @load(number, @body(number)) catch _ { panic("an open definition is valid") }
  }
}

fn Workbench.is_mostly_lost(self, number: Size) -> Bool {
  :board(board) = @insides[number] else return false
  ports = @ports[number]
  wire_count = board.wires.list().count(pins => @wire(ports, board, pins) is not none)
  board.boxes.slot_count() + board.wires.slot_count() > 2 * (board.boxes.count() + wire_count)
}
