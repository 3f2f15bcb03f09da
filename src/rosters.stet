// Distinct items in order, each with a number that's never given to another. Whatever refers to an
// item by its number follows it when it's renamed, and finds nothing once it has been removed.
pub type Roster<Item: Key + Copy + Owned> {
  numbers: Map<Item, Size> = Map(),
  items: List<Item?> = [],
  order: List<Size> = [],
}

// Each item's number is its position.
pub fn Roster.of(items: [Item]) -> Roster<Item> {
  var roster = Roster<Item> {}
  for item in items { roster.add(item) }
  roster
}

pub fn Roster.number_of(self, item: Item) -> Size? { try @numbers.get(item) }

pub fn Roster.item(self, number: Size) -> read Item? {
  if @items[number] is some(item) { item } else { none }
}

// The items that remain, in order, with their numbers.
pub fn Roster.entries(self) -> List<(Size, Item)> {
  @order.filter_map(number => (number, copy try @item(number)))
}

pub fn Roster.list(self) -> List<Item> { @entries().map(((_, item)) => copy item) }

// Puts an item after the others, and returns its number. It returns none if the item is there.
pub fn Roster.add(edit self, item: Item) -> ignorable Size? {
  if @numbers.has(item) { return none }

  number = @items.size
  @numbers[item] = number
  @items.push(item)
  @order.push(number)
  number
}

// Returns false, and changes nothing, if another number has that item.
pub fn Roster.rename(edit self, number: Size, item: Item) -> Bool {
  if @numbers.get(item) is some(holder) { return holder == number }

  @remove(number)
  @numbers[item] = number
  @items[number] = item
  true
}

pub fn Roster.remove(edit self, number: Size) {
  item = @items[number].take() else panic("only an item that's there is removed")
  @numbers.swap_remove(item)
}

// Leaves just these items, in this order. Those that were already there keep their numbers.
pub fn Roster.arrange(edit self, items: [Item]) {
  wanted = Set.of(items)
  for (number, item) in @entries() {
    if not wanted.has(item) { @remove(number) }
  }

  for item in items { @add(item) }
  @order = items.map(item => @numbers[item])
}
