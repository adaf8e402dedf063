// Sorts, joins and removes duplicates. Number isn't a Map's key or Ordered, since the language
// would then go by its fields.

part of unlike

// Sorts in ascending order. Equal numbers keep their order.
pub fn sort(edit numbers: List<Number>) {
  numbers = sorted_positions(numbers).map(at => numbers[at])
}

// Returns the positions of the numbers, from the least number's to the greatest's, as for sorting a
// table by one column. Equal numbers keep their order.
pub fn sorted_positions(numbers: [Number]) -> List<Size> {
  var entries =
    List.filled_by(numbers.size, at => SortEntry { rank: Int(numbers[at].key().place() >> 32), at })
  entries.sort_by_int(entry => entry.rank)
  var positions: List<Size> = entries.map(entry => entry.at)

  // That's the right order, except within each run of numbers between the same two doubles.
  var start: Size = 0
  for run in entries.chunks_by(entry => entry.rank) {
    if run.size > 1 {
      sort_exactly(edit positions[start..start + run.size], numbers)
    }

    start += run.size
  }

  positions
}

// For each number, returns the position of the first one that equals it, which may be its own.
// That's a key for grouping by value.
pub fn first_equals(numbers: [Number]) -> List<Size> {
  var first_by_hash = Map<u64, Size>(), firsts = List<Size>(), collided = List<Size>()
  for at, number in numbers {
    first = first_by_hash.get_or_insert(number.hash(), at)
    if first == at or numbers[first] == number {
      firsts.push(first)
    } else {
      firsts.push(at)
      collided.push(at)
    }
  }

  // Anyone can make unequal numbers that hash alike, and searching a list of those would take
  // quadratic time. So they're sorted, which puts the equal ones together.
  in_order = sorted_positions(collided.map(at => numbers[at])).map(i => collided[i])
  for i in 1..in_order.size {
    (before, at) = (in_order[i - 1], in_order[i])
    if numbers[before] == numbers[at] { firsts[at] = firsts[before] }
  }

  firsts
}

// Returns the first number of each value, in the order that they came.
pub fn without_duplicates(numbers: [Number]) -> List<Number> {
  var kept = List<Number>()
  for at, first in first_equals(numbers) {
    if first == at { kept.push(numbers[at]) }
  }

  kept
}

// Returns each pair of positions (i, j) at which left[i] equals right[j], in ascending order.
pub fn join(left: [Number], right: [Number]) -> List<(Size, Size)> {
  // With the right side first, a number that has a match there is led to the earliest one.
  var both = copy right
  both.extend(left)
  firsts = first_equals(both)

  // Each number on the right is linked to the next that equals it, or else to the end.
  var next = List<Size>.filled(right.size, right.size)
  for j in reverse 0..right.size {
    first = firsts[j]
    if first != j { (next[j], next[first]) = (next[first], j) }
  }

  var pairs = List<(Size, Size)>()
  for i, first in firsts[right.size..] {
    var j = first
    while j < right.size {
      pairs.push((i, j))
      j = next[j]
    }
  }

  pairs
}

data SortEntry { rank: Int, at: Size }

fn sort_exactly(edit positions: [Size], numbers: [Number]) {
  positions.sort_with((a, b) => {
    order = numbers[a].compare(numbers[b])
    order < 0 or (order == 0 and a < b)
  })
}
