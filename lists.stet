// Sorts, joins and removes duplicates. Number isn't a Map's key or Ordered, since the language
// would then go by its fields.

part of unlike

// Sorts in ascending order. Equal numbers keep their order.
pub fn sort(edit numbers: List<Number>) { numbers = sorted(numbers, Sizes {}) }

// Returns the positions of the numbers, from the least number's to the greatest's, as for sorting a
// table by one column. Equal numbers keep their order.
pub fn sorted_positions(numbers: [Number]) -> List<Size> { positions_by_value(numbers, Sizes {}) }

fn sorted(column: [Number], sizes: Sizes) -> List<Number> {
  in_order(column, sizes, zero(), (_, number) => number)
}

fn positions_by_value(column: [Number], sizes: Sizes) -> List<Size> {
  in_order(column, sizes, Size(0), (at, _) => at)
}

// Lists what `pick` makes of each position and its number, from the least number to the greatest.
inline fn in_order<T: Owned + Copy>(
  column: [Number],
  sizes: Sizes,
  blank: T,
  pick: pure fn(Size, Number) -> T,
) -> List<T> {
  if column.size <= sizes.bucket {
    return ranking_of(column).order.map(i => pick(Size(i), column[Int(i)]))
  }

  deal = Deal(column, splitters_for(column, [], sizes), sizes)
  var picked = List.filled(column.size, blank)
  parallel.parts(edit picked, deal.bounds(), (bucket, edit part) => {
    positions = deal.positions_in(bucket)
    numbers = deal.numbers_at(positions)
    for k, i in ranking_of(numbers).order { part[k] = pick(positions[Int(i)], numbers[Int(i)]) }
  })

  picked
}

// For each number, returns the position of the first one that equals it, which may be its own.
// That's a key for grouping by value.
pub fn first_equals(numbers: [Number]) -> List<Size> {
  var first_by_hash = Map<u64, Size>(), firsts = List<Size>(), collided = List<Size>()
  for at, number in numbers {
    first = first_by_hash.get_or_insert(number.hash(), at)
    if first == at or numbers[first] == number {
      firsts.push(first)
    } else {
      firsts.push(at)
      collided.push(at)
    }
  }

  // Anyone can make unequal numbers that hash alike, and searching a list of those would take
  // quadratic time. So they're sorted, which puts the equal ones together.
  by_value = sorted_positions(collided.map(at => numbers[at])).map(i => collided[i])
  for i in 1..by_value.size {
    (before, at) = (by_value[i - 1], by_value[i])
    if numbers[before] == numbers[at] { firsts[at] = firsts[before] }
  }

  firsts
}

// Returns the first number of each value, in the order that they came.
pub fn without_duplicates(numbers: [Number]) -> List<Number> {
  var kept = List<Number>()
  for at, first in first_equals(numbers) {
    if first == at { kept.push(numbers[at]) }
  }

  kept
}

// Returns each pair of positions (i, j) at which left[i] equals right[j], in ascending order.
pub fn join(left: [Number], right: [Number]) -> List<(Size, Size)> {
  // With the right side first, a number that has a match there is led to the earliest one.
  var both = copy right
  both.extend(left)
  firsts = first_equals(both)

  // Each number on the right is linked to the next that equals it, or else to the end.
  var next = List<Size>.filled(right.size, right.size)
  for j in reverse 0..right.size {
    first = firsts[j]
    if first != j { (next[j], next[first]) = (next[first], j) }
  }

  var pairs = List<(Size, Size)>()
  for i, first in firsts[right.size..] {
    var j = first
    while j < right.size {
      pairs.push((i, j))
      j = next[j]
    }
  }

  pairs
}
