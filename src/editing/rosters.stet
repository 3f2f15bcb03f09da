// Distinct items in order, each with a number that's never given to another. Whatever refers to an
// item by its number follows it when it's renamed, and finds nothing once it has been removed.
pub type Roster<Item: Key + Copy + Owned> {
  numbers: Map<Item, Size> = Map(),

  // These stay in order of their numbers, so that one can be found by its number. A removed item
  // leaves its slot empty, since closing the gap would move all of those after it.
  slots: List<(Size, Item?)> = [],

  // The numbers as they're listed, including those of empty slots. It's apart from `slots` because
  // `arrange` puts items in another order, and they have to keep their numbers.
  order: List<Size> = [],
  next_number: Size = 0,
}

// Each item's number is its position.
pub fn Roster.of(items: [Item]) -> Roster<Item> {
  var roster = Roster<Item> {}
  for item in items { roster.add(item) }
  roster
}

pub fn Roster.has(self, item: Item) -> Bool { @numbers.has(item) }

pub fn Roster.number_of(self, item: Item) -> Size? { try @numbers.get(item) }

pub fn Roster.item(self, number: Size) -> read Item? {
  if @slots[try @slot_of(number)].1 is some(item) { item } else { none }
}

fn Roster.slot_of(self, number: Size) -> Size? {
  // Until a slot is dropped, each one's position is its number. That saves most rosters a search
  // for each end of each wire.
  if @slots.size == @next_number { return number }

  at = @slots.partition_point(slot => slot.0 < number)
  if at < @slots.size and @slots[at].0 == number { at } else { none }
}

pub fn Roster.count(self) -> Size { @numbers.size }

// What it costs to list or copy the roster.
pub fn Roster.slot_count(self) -> Size { @slots.size }

// The items that remain, in order, with their numbers.
pub fn Roster.entries(self) -> List<(Size, Item)> {
  @order.filter_map(number => (number, copy try @item(number)))
}

pub fn Roster.list(self) -> List<Item> { @entries().map(((_, item)) => copy item) }

// Puts an item after the others, and returns its number. It returns none if the item is there.
pub fn Roster.add(edit self, item: Item) -> ignorable Size? {
  if @numbers.has(item) { return none }

  number = @next_number
  @next_number += 1
  @numbers[item] = number
  @slots.push((number, item))
  @order.push(number)
  number
}

// Returns false, and changes nothing, if another number has that item.
pub fn Roster.rename(edit self, number: Size, item: Item) -> Bool {
  if @numbers.get(item) is some(holder) { return holder == number }

  @remove(number)
  @numbers[item] = number
  @slot(number).1 = item
  true
}

pub fn Roster.remove(edit self, number: Size) {
  item = @slot(number).1.take() else panic("only an item that's there is removed")
  @numbers.swap_remove(item)
}

fn Roster.slot(self, number: Size) -> edit (Size, Item?) {
  @slots[@slot_of(number) else panic("only an item that's there is changed")]
}

// Drops the empty slots, if most are empty. The items keep their numbers.
pub fn Roster.tidy(edit self) {
  if @slots.size <= 2 * @count() { return }

  @order = @order.filter(number => @item(number) is not none)
  @slots.retain(slot => slot.1 is not none)
  @numbers.shrink_to_fit()
}

// Leaves just these items, in this order. Those that were already there keep their numbers.
pub fn Roster.arrange(edit self, items: Set<Item>) {
  for (number, item) in @entries() {
    if not items.has(item) { @remove(number) }
  }

  for item in items { @add(item) }
  @order = items.map(item => @numbers[item])
}
