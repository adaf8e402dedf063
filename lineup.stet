// Lines up the values of two columns, and finds which of them match.
//
// If two numbers match, so do any two that are between them. So a value matches an unbroken run of
// its neighbors, and that run never moves back as the value rises.

part of unlike

// `values` has each value of either column once, in ascending order. Value v matches those from v
// up to `ends[v]`, and none after that.
data Lineup { values: List<Number>, ends: List<Size>, left: ByValue, right: ByValue }

// A column's positions. Value v's are from bounds[v] up to bounds[v + 1], and ascend.
data ByValue { positions: List<Size> = [], bounds: List<Size> = [0] }

fn ByValue.of_values(self, run: Run) -> [Size] { @positions[@bounds[run.start]..@bounds[run.end]] }

fn Lineup.new(left: [Number], right: [Number], tolerance: Tolerance) -> Lineup {
  both = left + right
  order = sorted_positions(both)
  var values = List<Number>(), on_left = ByValue {}, on_right = ByValue {}
  for k, at in order {
    if at < left.size {
      on_left.positions.push(at)
    } else {
      on_right.positions.push(at - left.size)
    }

    if k + 1 == order.size or both[at] != both[order[k + 1]] {
      values.push(both[at])
      on_left.bounds.push(on_left.positions.size)
      on_right.bounds.push(on_right.positions.size)
    }
  }

  Lineup { ends: match_ends(values, tolerance), values, left: on_left, right: on_right }
}

// Each end of the run moves by galloping, so that a long number is tested against few others.
fn match_ends(values: [Number], tolerance: Tolerance) -> List<Size> {
  var matcher = Matcher { tolerance }, ends = List<Size>(), end: Size = 0
  ends.reserve(values.size)
  while ends.size < values.size {
    decreases values.size - ends.size

    // This value is the first to match the one at `end`.
    v = ends.size
    end += 1
    end += gallop.count_leading(values[end..], high => matcher.spans(values[v], high))
    short_of_next = if end < values.size {
      gallop.count_leading(values[v + 1..end], low => not matcher.spans(low, values[end]))
    } else {
      end - v - 1
    }

    ends.grow_by(1 + short_of_next, end)
  }

  ends
}

// Returns each pair of positions (i, j) at which left[i] matches right[j], in ascending order.
pub fn join_within(left: [Number], right: [Number], tolerance: Tolerance) -> List<(Size, Size)> {
  lineup = Lineup(left, right, tolerance)
  var counts = List.filled(left.size, 0), matched_by = List.filled(right.size, Run {})
  var start: Size = 0
  for v, end in lineup.ends {
    while lineup.ends[start] <= v { start += 1 }
    (value, matching) = (Run { start: v, end: v + 1 }, Run { start, end })
    for i in lineup.left.of_values(value) { counts[i] = lineup.right.of_values(matching).size }
    for j in lineup.right.of_values(value) { matched_by[j] = matching }
  }

  // Going through the right column in order leaves each left position's pairs in order.
  var next = bounds_of(counts)
  var pairs = List<Pair>.filled(next[left.size], (0, 0))
  for j, matching in matched_by {
    for i in lineup.left.of_values(matching) {
      pairs[next[i]] = (i, j)
      next[i] += 1
    }
  }

  pairs
}
