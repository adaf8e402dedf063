// Sorts, joins and removes duplicates. Number isn't a Map's key or Ordered, since the language
// would then go by its fields.

part of unlike

// Sorts in ascending order. Equal numbers keep their order.
pub fn sort(edit numbers: List<Number>) {
  numbers = sorted_positions(numbers).map(at => numbers[at])
}

// Returns the positions of the numbers, from the least number's to the greatest's, as for sorting a
// table by one column. Equal numbers keep their order.
pub fn sorted_positions(numbers: [Number]) -> List<Size> {
  var entries = List.filled_by(numbers.size, at => SortEntry { bracket: numbers[at].bracket, at })
  entries.sort_by_int(entry => entry.bracket.low)
  var positions: List<Size> = entries.map(entry => entry.at)

  // That's the right order, except within each run of brackets that may overlap.
  var start: Size = 0
  while start < entries.size {
    run = next_run(entries[start..])
    if run.needs_sorting {
      sort_exactly(edit positions[start..start + run.size], numbers)
    }

    start += run.size
  }

  positions
}

data SortEntry { bracket: Bracket, at: Size }
data Run { size: Size, needs_sorting: Bool }

// Finds the fewest entries at the start whose numbers are surely less than all the rest.
fn next_run(entries: [SortEntry]) -> Run {
  low = entries[0].bracket.low
  var high = entries[0].bracket.high, size: Size = 1
  while size < entries.size and entries[size].bracket.low < max(high, low + 1) {
    high = max(high, entries[size].bracket.high)
    size += 1
  }

  // Copies of one double are in order already.
  Run { size, needs_sorting: size > 1 and high > low }
}

fn sort_exactly(edit positions: [Size], numbers: [Number]) {
  positions.sort_with((a, b) => {
    order = numbers[a].compare(numbers[b])
    order < 0 or (order == 0 and a < b)
  })
}
