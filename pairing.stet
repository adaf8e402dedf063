// Pairs off two columns, closest first.
//
// Two free numbers that are each other's nearest match get paired, whatever happens elsewhere. So
// the pairs needn't be ranked. Following each number to its nearest match soon leads to such a two.

part of unlike

// The pairs ascend by left position, and each column's unpaired positions ascend too.
pub data Pairing {
  pairs: List<(Size, Size)>,
  unpaired_left: List<Size>,
  unpaired_right: List<Size>,
}

// Whether each position is listed just once, in a pair or as unpaired, and no other is.
spec fn Pairing.accounts_for(self, left_size: Int, right_size: Int) -> Bool {
  every k: Int {
    @pairs.count(pair => pair.0 == k) + @unpaired_left.count(i => i == k) == Int(0 <= k < left_size)
      and @pairs.count(pair => pair.1 == k) + @unpaired_right.count(j => j == k)
        == Int(0 <= k < right_size)
  }
}

// Of all matching pairs whose two positions are still free, takes the one with the smallest
// difference, until none is left. A tie goes to the smaller left number, then the smaller right
// number, then the earlier left position, and then the earlier right.
//
// Closest first doesn't always make the most pairs that could be made.
pub fn pair_off(left: [Number], right: [Number], tolerance: Tolerance) -> Pairing {
  claim result.accounts_for(left.size, right.size)

  var market = Market(Lineup(left, right, tolerance))
  for v in 0..market.ends.size { market.pair(v, v) }
  for v in 0..market.ends.size { market.settle(v) }
  pairing_of(market.partners, left.size, right.size)
}

fn pairing_of(partners: [Size?], left_size: Size, right_size: Size) -> Pairing {
  claim result.accounts_for(left_size, right_size)

  var pairs = List<Pair>(), unpaired_left = List<Size>(), is_free = List.filled(right_size, true)
  for i in 0..left_size {
    invariant every k: Int {
      pairs.count(pair => pair.0 == k) + unpaired_left.count(each => each == k) == Int(0 <= k < i)
    }

    invariant every k: Int {
      pairs.count(pair => pair.1 == k) == Int(0 <= k < right_size and not is_free[k])
    }

    if partners[i] is some(j) {
      if not is_free[j] { panic("a position is only handed out once") }
      is_free[j] = false
      pairs.push((i, j))
    } else {
      unpaired_left.push(i)
    }
  }

  var unpaired_right = List<Size>()
  for j in 0..right_size {
    invariant every k: Int {
      unpaired_right.count(each => each == k) == Int(0 <= k < j and is_free[k])
    }

    if is_free[j] { unpaired_right.push(j) }
  }

  Pairing { pairs, unpaired_left, unpaired_right }
}

// A lineup that's being paired off. The ruler has its values, and `partners` has an item for each
// left position.
type Market { ruler: Ruler, ends: List<Size>, left: Pool, right: Pool, partners: List<Size?> }

fn Market.new(take lineup: Lineup) -> Market {
  Lineup { values, ends, left, right } = take lineup
  partners = List<Size?>.filled(left.positions.size, none)
  Market { ruler: Ruler { values }, ends, left: Pool(left), right: Pool(right), partners }
}

// Pairs as many of two values' free positions as it can, earliest first.
fn Market.pair(edit self, on_left: Size, on_right: Size) {
  for _ in 0..min(@left.free[on_left], @right.free[on_right]) {
    i = @left.hand_out(on_left)
    @partners[i] = @right.hand_out(on_right)
  }
}

// Pairs values until this one is used up, or has no free match. Equal numbers have been paired
// already, so no value is free in both columns.
fn Market.settle(edit self, start: Size) {
  if not @is_free(start) { return }

  // Each value here is the nearest match of the one before it, so the differences only shrink.
  var chain: List<Size> = [start]
  for _ in 0..=3 * @ends.size {
    v = chain.last() else return
    nearest = @nearest_match(v) else return
    if chain.get(chain.size - 2) != nearest {
      chain.push(nearest)
      continue
    }

    if @left.free[v] > 0 { @pair(v, nearest) } else { @pair(nearest, v) }
    chain.truncate(chain.size - if @is_free(nearest) { 1 } else { 2 })
  }

  panic("each pairing uses up a value, and undoes at most two steps")
}

fn Market.is_free(self, v: Size) -> Bool { @left.free[v] > 0 or @right.free[v] > 0 }

// The nearest value that's free in the other column and matches. A tie goes to the smaller.
fn Market.nearest_match(edit self, v: Size) -> Size? {
  edit others = if @left.free[v] > 0 { @right } else { @left }
  (below, above) = (others.free_below(v), others.free_above(v))
  if above >= @ends[v] {
    return if below >= 0 and v < @ends[below] { below } else { none }
  }

  if below < 0 or v >= @ends[below] { return above }
  if @ruler.is_nearer_above(below, v, above) { above } else { below }
}

type Skip = Int where it >= 1

// One column's free positions, which are the last `free[v]` of value v's. No value is free between
// v and v - down[v], or between v and v + up[v].
type Pool { by_value: ByValue, free: List<Size>, down: List<Skip>, up: List<Skip> }

fn Pool.new(take by_value: ByValue) -> Pool {
  count = by_value.bounds.size - 1
  free = List.filled_by(count, v => Size(by_value.bounds[v + 1] - by_value.bounds[v]))
  Pool { by_value, free, down: List<Skip>.filled(count, 1), up: List<Skip>.filled(count, 1) }
}

fn Pool.hand_out(edit self, v: Size) -> Size {
  position = @by_value.positions[@by_value.bounds[v + 1] - @free[v]]
  @free[v] -= 1
  position
}

// These return -1, or the number of values, if there's none.

fn Pool.free_below(edit self, v: Size) -> Int { next_free(@free, edit @down, v, -1) }

fn Pool.free_above(edit self, v: Size) -> Int { next_free(@free, edit @up, v, 1) }

// Each skip that's taken is joined to the next, so that used values aren't walked again and again.
inline fn next_free(free: [Size], edit skips: [Skip], start: Size, step: Int) -> Int {
  var v = start
  loop {
    next = v + step * skips[v]
    if next < 0 or next >= free.size or free[next] > 0 { return next }
    skips[v] += skips[next]
    v = next
  }
}
