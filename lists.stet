// Sorts, groups and removes duplicates. Number isn't a Map's key or Ordered, since the language
// would then go by its fields.
//
// A short column is sorted by ranking.stet. A longer one is first dealt into such columns by
// buckets.stet, unless ascending.stet finds that it can be grouped or joined as it is.

part of unlike

// Sorts in ascending order. Equal numbers keep their order.
pub fn sort(edit numbers: List<Number>) { sort_column(edit numbers, Sizes {}) }

// Returns the positions of the numbers, from the least number's to the greatest's, as for sorting a
// table by one column. Equal numbers keep their order.
pub fn sorted_positions(numbers: [Number]) -> List<Size> { positions_by_value(numbers, Sizes {}) }

fn positions_by_value(column: [Number], sizes: Sizes) -> List<Size> {
  if column.size <= sizes.bucket { return ranking_of(column).order.map(i => Size(i)) }
  deal = Deal(column, splitters_for(column, [], sizes), sizes)
  var by_value = List<Size>.filled(column.size, 0)
  parallel.parts(edit by_value, deal.bounds(), (bucket, edit part) => {
    positions = deal.positions_in(bucket)
    for k, i in ranking_of(deal.numbers_at(positions)).order { part[k] = positions[Int(i)] }
  })

  by_value
}

// A packed number as plain data, or the gap that a boxed one goes in. One core would have to fill
// a second list of Numbers, and search the old one for boxes to free. A list of these needs
// neither.
type Slot { bits: u64 = 0, tail: u32 = 0, written: u32 = 0 }
  claim if Form.of(@written) is some(found) { form.fits(Key { bits: @bits, tail: @tail }, found) }

const gap = Slot { written: u32.max_value() }

fn sort_column(edit column: List<Number>, sizes: Sizes) {
  if column.size <= sizes.bucket {
    column = ranking_of(column).order.map(i => column[Int(i)])
    return
  }

  deal = Deal(column, splitters_for(column, [], sizes), sizes)
  bounds = deal.bounds()
  var slots = List.filled(column.size, Slot {})
  boxes = parallel.map_parts(edit slots, bounds, (bucket, edit part) => {
    sort_into(edit part, deal.numbers_at(deal.positions_in(bucket)))
  })

  parallel.parts(edit column, bounds, (bucket, edit part) => {
    restore(edit part, slots[bounds[bucket]..bounds[bucket + 1]], boxes[bucket])
  })
}

// Returns the boxed numbers, in order.
fn sort_into(edit slots: [Slot], numbers: [Number]) -> List<Number> {
  var boxes = List<Number>()
  for k, i in ranking_of(numbers).order {
    number = numbers[Int(i)]
    if number.stored is :packed(_, _, tail, bits) {
      slots[k] = Slot { bits, tail, written: number.form() }
    } else {
      slots[k] = gap
      boxes.push(number)
    }
  }

  boxes
}

fn restore(edit numbers: [Number], slots: [Slot], boxes: [Number]) {
  var next_box = 0
  for k, slot in slots {
    if Form.of(slot.written) is some(written) {
      numbers[k] = packed(Key { bits: slot.bits, tail: slot.tail }, written)
    } else {
      numbers[k] = boxes[next_box]
      next_box += 1
    }
  }
}

// For each number, returns the position of the first one that equals it, which may be its own.
// That's a key for grouping by value.
pub fn first_equals(numbers: [Number]) -> List<Size> { first_positions(numbers, Sizes {}) }

// Returns the first number of each value, in the order that they came.
pub fn without_duplicates(numbers: [Number]) -> List<Number> { distinct_in(numbers, Sizes {}) }

fn first_positions(column: [Number], sizes: Sizes) -> List<Size> {
  if column.size <= sizes.bucket { return ranking_of(column).first_indexes() }
  if rises_in(column, sizes) is some(rises) {
    var first: Size = 0
    return List.filled_by(rises.size, at => {
      first = max(first, at * Int(rises[at]))
      first
    })
  }

  deal = Deal(column, splitters_for(column, [], sizes), sizes)
  deal.map(
    Size(0),
    (positions, numbers) => ranking_of(numbers).first_indexes().map(i => positions[i]),
  )
}

fn distinct_in(column: [Number], sizes: Sizes) -> List<Number> {
  marked_in(column, first_marks(column, sizes), sizes)
}

// Says for each position whether its number is the first of its value.
fn first_marks(column: [Number], sizes: Sizes) -> List<Bool> {
  if column.size <= sizes.bucket { return ranking_of(column).first_marks() }
  if rises_in(column, sizes) is some(rises) { return rises }
  deal = Deal(column, splitters_for(column, [], sizes), sizes)
  deal.map(false, (_, numbers) => ranking_of(numbers).first_marks())
}

fn marked_in(column: [Number], marks: [Bool], sizes: Sizes) -> List<Number> {
  bounds = bounds_of(marks.chunks(sizes.block).map(block => block.count(mark => mark)))
  var kept = List.filled_by(bounds[bounds.size - 1], _ => zero())
  parallel.parts(edit kept, bounds, (k, edit part) => {
    copy_marked(column.chunk_up_to(k, sizes.block), marks.chunk_up_to(k, sizes.block), edit part)
  })

  kept
}

// A number that isn't marked is written too, and then overwritten, which saves a branch.
fn copy_marked(numbers: [Number], marks: [Bool], edit kept: [Number]) {
  var count = 0, i = 0
  while count < kept.size {
    decreases numbers.size - i

    kept[count] = numbers[i]
    count += Int(marks[i])
    i += 1
  }
}
