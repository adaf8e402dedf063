// Sorts, groups and removes duplicates. Number isn't a Map's key or Ordered, since the language
// would then go by its fields.

part of unlike

// Sorts in ascending order. Equal numbers keep their order.
pub fn sort(edit numbers: List<Number>) { numbers = sorted(numbers, Sizes {}) }

// Returns the positions of the numbers, from the least number's to the greatest's, as for sorting a
// table by one column. Equal numbers keep their order.
pub fn sorted_positions(numbers: [Number]) -> List<Size> { positions_by_value(numbers, Sizes {}) }

fn sorted(column: [Number], sizes: Sizes) -> List<Number> {
  in_order(column, sizes, zero(), (_, number) => number)
}

fn positions_by_value(column: [Number], sizes: Sizes) -> List<Size> {
  in_order(column, sizes, Size(0), (at, _) => at)
}

// Lists what `pick` makes of each position and its number, from the least number to the greatest.
inline fn in_order<T: Owned + Copy>(
  column: [Number],
  sizes: Sizes,
  blank: T,
  pick: pure fn(Size, Number) -> T,
) -> List<T> {
  if column.size <= sizes.bucket {
    return ranking_of(column).order.map(i => pick(Size(i), column[Int(i)]))
  }

  deal = Deal(column, splitters_for(column, [], sizes), sizes)
  var picked = List.filled(column.size, blank)
  parallel.parts(edit picked, deal.bounds(), (bucket, edit part) => {
    positions = deal.positions_in(bucket)
    numbers = deal.numbers_at(positions)
    for k, i in ranking_of(numbers).order { part[k] = pick(positions[Int(i)], numbers[Int(i)]) }
  })

  picked
}

// For each number, returns the position of the first one that equals it, which may be its own.
// That's a key for grouping by value.
pub fn first_equals(numbers: [Number]) -> List<Size> { first_positions(numbers, Sizes {}) }

// Returns the first number of each value, in the order that they came.
pub fn without_duplicates(numbers: [Number]) -> List<Number> { distinct_in(numbers, Sizes {}) }

fn first_positions(column: [Number], sizes: Sizes) -> List<Size> {
  if column.size <= sizes.bucket { return ranking_of(column).first_indexes() }
  if rises_in(column, sizes) is some(rises) {
    var first: Size = 0
    return List.filled_by(rises.size, at => {
      first = max(first, at * Int(rises[at]))
      first
    })
  }

  deal = Deal(column, splitters_for(column, [], sizes), sizes)
  deal.map(
    Size(0),
    (positions, numbers) => ranking_of(numbers).first_indexes().map(i => positions[i]),
  )
}

fn distinct_in(column: [Number], sizes: Sizes) -> List<Number> {
  marked_in(column, first_marks(column, sizes), sizes)
}

// Says for each position whether its number is the first of its value.
fn first_marks(column: [Number], sizes: Sizes) -> List<Bool> {
  if column.size <= sizes.bucket { return ranking_of(column).first_marks() }
  if rises_in(column, sizes) is some(rises) { return rises }
  deal = Deal(column, splitters_for(column, [], sizes), sizes)
  deal.map(false, (_, numbers) => ranking_of(numbers).first_marks())
}

fn marked_in(column: [Number], marks: [Bool], sizes: Sizes) -> List<Number> {
  bounds = bounds_of(marks.chunks(sizes.block).map(block => block.count(mark => mark)))
  var kept = List.filled(bounds[bounds.size - 1], zero())
  parallel.parts(edit kept, bounds, (k, edit part) => {
    copy_marked(column.chunk_up_to(k, sizes.block), marks.chunk_up_to(k, sizes.block), edit part)
  })

  kept
}

// A number that isn't marked is written too, and then overwritten, which saves a branch.
fn copy_marked(numbers: [Number], marks: [Bool], edit kept: [Number]) {
  var count = 0, i = 0
  while count < kept.size {
    kept[count] = numbers[i]
    count += Int(marks[i])
    i += 1
  }
}
