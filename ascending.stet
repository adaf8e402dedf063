// Shortcuts for columns that are already sorted, in which equal numbers are neighbors.

part of unlike

// Says for each position whether its number is the first of its value. Returns none unless the
// column is sorted, which an unsorted block soon shows.
fn rises_in(column: [Number], sizes: Sizes) -> List<Bool>? {
  var marks = List.filled(column.size, false)
  var is_sorted = List.filled(column.size.ceil_div(sizes.block), false)
  parallel.each_index(is_sorted.size, k => {
    is_sorted[k] = mark_rises(column, k * sizes.block, edit marks.chunk_up_to(k, sizes.block))
  })

  if is_sorted.has(false) { none } else { marks }
}

// Marks the numbers from `start` on, and returns false if one is less than the one before it.
fn mark_rises(column: [Number], start: Size, edit marks: [Bool]) -> Bool {
  for i in 0..marks.size {
    at = start + i
    column.prefetch(at + 128)
    order = if at == 0 { -1 } else { column[at - 1].compare(column[at]) }
    if order > 0 { return false }
    marks[i] = order < 0
  }

  true
}

// A sorted column, and what `rises_in` says of it.
data Ascending { numbers: [Number], rises: [Bool] }

// Where each run of equal numbers starts between two positions, and then `end`.
fn Ascending.run_bounds(self, start: Size, end: Size) -> List<Size> {
  var bounds = List.filled(end - start + 1, start), count = Int(start < end)
  for at in start + 1..end {
    bounds[count] = at
    count += Int(@rises[at])
  }

  bounds[count] = end
  bounds.truncate(count + 1)
  bounds
}

fn Ascending.run_end(self, start: Size, limit: Size) -> Size {
  var end = start + 1
  while end < limit and not @rises[end] { end += 1 }
  end
}

// Counts the runs between these bounds that are less than a number.
fn Ascending.runs_below(self, limit: Number, bounds: [Size]) -> Size {
  gallop.count_leading(bounds[..bounds.size - 1], at => @numbers[at].compare(limit) < 0)
}

fn merge_join(left: Ascending, right: Ascending, sizes: Sizes) -> List<Pair> {
  merges = parallel.filled_by(left.numbers.size.ceil_div(sizes.block), k => {
    merge_block(left, sizes.block_span(k, left.numbers.size), right)
  })

  bounds = bounds_of(merges.map(merge => merge.pair_count))
  var pairs = List<Pair>.filled(bounds[bounds.size - 1], (0, 0))
  parallel.parts(edit pairs, bounds, (k, edit part) => {
    write_runs(left, sizes.block_span(k, left.numbers.size), right, merges[k].firsts, edit part)
  })

  pairs
}

// For one block on the left, the first pair of each value that's on both sides.
data Merge { firsts: List<Link>, pair_count: Int }

fn merge_block(left: Ascending, block: Run, right: Ascending) -> Merge {
  (least, greatest) = (left.numbers[block.start], left.numbers[block.end - 1])
  on_left = left.run_bounds(block.start, block.end)
  on_right = right.run_bounds(
    right.numbers.partition_point(number => number.compare(least) < 0),
    right.numbers.partition_point(number => number.compare(greatest) <= 0),
  )

  // Every step writes a link, and only a match keeps it, so there's no branch on the order.
  var firsts = List.filled(on_left.size, Link.to(0)), count = 0, pair_count = 0, a = 0, b = 0
  while a + 1 < on_left.size and b + 1 < on_right.size {
    decreases on_left.size + on_right.size - a - b

    (i, j) = (on_left[a], on_right[b])
    (x, y) = (left.numbers[i], right.numbers[j])
    order = x.compare(y)
    firsts[count] = Link.to(j).from(i - block.start)
    count += Int(order == 0)
    pair_count += Int(order == 0) * (on_left[a + 1] - i) * (on_right[b + 1] - j)
    a += Int(order <= 0)
    b += Int(order >= 0)

    // After a close call the greater number may be a long one, which mustn't meet each run in turn.
    if (order != 0) & (x.key() == y.key()) {
      if order < 0 {
        a += left.runs_below(y, on_left[a..])
      } else {
        b += right.runs_below(x, on_right[b..])
      }
    }
  }

  Merge { firsts: copy firsts[..count], pair_count }
}

fn write_runs(left: Ascending, block: Run, right: Ascending, firsts: [Link], edit pairs: [Pair]) {
  var count = 0
  for link in firsts {
    (first_i, first_j) = (block.start + link.place(), link.position())
    end_j = right.run_end(first_j, right.numbers.size)
    for i in first_i..left.run_end(first_i, block.end) {
      for j in first_j..end_j {
        pairs[count] = (i, j)
        count += 1
      }
    }
  }
}
