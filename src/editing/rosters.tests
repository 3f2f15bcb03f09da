import random

test "an item keeps its number and its place, whatever is removed or tidied away" (seed: u64) {
  var rng = random.new(seed), roster = Roster<Int>.of([]), items = List<Int?>()
  for item in 0..100 {
    numbers = List.filled_by(items.size, n => Size(n)).filter(n => items[n] is not none)
    expect roster.entries() == numbers.filter_map(number => (number, try items[number]))
    for number, held in items {
      expect roster.item(number) == held
      if held is some(found) { expect roster.number_of(found) == number }
    }

    if rng.below(3) == 0 { roster.tidy() }
    if rng.below(3) > 0 and rng.choice(numbers) is some(number) {
      if rng.below(2) == 0 {
        roster.remove(number)
        items[number] = none
      } else {
        expect roster.rename(number, item)
        items[number] = item
      }
    } else {
      expect roster.add(item) == items.size
      items.push(item)
    }
  }
}
