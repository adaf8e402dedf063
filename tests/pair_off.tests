import big { Integer }
import random
import unlike { Number, Pairing, Tolerance, join_within, pair_off }
import ./literals { column }
import ./numbers { numbers_of, values_of }
import ./tolerances { Columns, any_columns, tolerance }

// The pairs, then the unpaired left positions, and then the right ones.
fn paired(absolute: Str, relative: Str, left: Str, right: Str) -> Text {
  found = pair_off(column(left), column(right), tolerance(absolute, relative))
  "{found.pairs} {found.unpaired_left} {found.unpaired_right}"
}

test "the closest pair goes first, and equal numbers differ by zero" {
  expect paired("0.01", "0", "1.00 nan 1.02 inf", "101/100 inf 1 nan -inf 0.99")
    == "[(0, 2), (1, 3), (2, 0), (3, 1)] [] [4, 5]"
  expect paired("0.01", "0", "~19.99 5 ~19.99 7", "19.98 19.99 5.01 4.99 8")
    == "[(0, 1), (1, 3), (2, 0)] [3] [2, 4]"
  expect paired("2", "0", "1", "-1e-9000000000000000000 2 1e-9000000000000000000")
    == "[(0, 2)] [] [0, 1]"
}

test paired {
  // Another choice would make two pairs.
  "2", "0", "0 3", "2 5"                          => "[(1, 0)] [0] [1]"

  // The nearer number doesn't match.
  "0", "1/10", "100", "89.5 111"                  => "[(0, 1)] [] [0]"

  "2", "0", "", "1"                               => "[] [] [0]"
  "2", "0", "1", ""                               => "[] [0] []"
  "2", "0", "", ""                                => "[] [] []"

  // Each rule for ties, in turn.
  "1", "0", "3 1", "2"                            => "[(1, 0)] [0] []"
  "1", "0", "2", "3 1"                            => "[(0, 1)] [] [0]"
  "1", "0", "1.0 1", "2"                          => "[(0, 0)] [1] []"
  "1", "0", "1", "4/2 2"                          => "[(0, 0)] [] [1]"

  "1e500", "0.9", "nan inf nan -inf", "1e400 nan" => "[(0, 1)] [1, 2, 3] [0]"
}

// Ranks every matching pair by its difference, and then by the rules for ties. Takes each in turn
// whose positions are both free.
fn plain_pairing(columns: Columns) -> Pairing {
  (left, right) = (values_of(columns.left), values_of(columns.right))
  var ranked = columns.matching_pairs().map(((i, j)) => (left[i].distance_to(right[j]), i, j))
  ranked.sort_with(((d, i, j), (e, k, l)) => {
    (d.compare(e), left[i].compare(left[k]), right[j].compare(right[l]), i - k, j - l)
      < (0, 0, 0, 0, 0)
  })

  var pairs = List<(Size, Size)>()
  var unpaired_left: List<Size> = List.filled_by(left.size, i => i)
  var unpaired_right: List<Size> = List.filled_by(right.size, j => j)
  for (_, i, j) in ranked {
    if unpaired_left.has(i) and unpaired_right.has(j) {
      pairs.push((i, j))
      unpaired_left.retain(other => other != i)
      unpaired_right.retain(other => other != j)
    }
  }

  Pairing { pairs: pairs.sorted(), unpaired_left, unpaired_right }
}

test "pairing off agrees with ranking every matching pair" (seed: Int) {
  var rng = random.new(seed)
  columns = any_columns(edit rng)
  expect pair_off(numbers_of(columns.left), numbers_of(columns.right), columns.drawn.tolerance)
    == plain_pairing(columns)
}

test "each position is accounted for once, and no match is left unpaired" (seed: Int) {
  var rng = random.new(seed)
  pool = column("nan inf -inf 1e400 -1e400 1e-400 0 ~-0.0 ~0.1 0.1 1/10 0.2 0.3 1/3 1 2 3 -1 -2")
  left = List.filled_by(rng.below(30), _ => pool[rng.below(pool.size)])
  right = List.filled_by(rng.below(30), _ => pool[rng.below(pool.size)])
  within = tolerance(["0", "0.1", "1", "1e400"][rng.below(4)], ["0", "1/3", "0.5"][rng.below(3)])

  Pairing { pairs, unpaired_left, unpaired_right } = pair_off(left, right, within)
  expect (pairs.map(pair => pair.0) + unpaired_left).sorted() == List.filled_by(left.size, i => i)
  expect (pairs.map(pair => pair.1) + unpaired_right).sorted() == List.filled_by(right.size, j => j)
  expect pairs.all(((i, j)) => within.matches(left[i], right[j]))
  expect unpaired_left.all(i => unpaired_right.all(j => not within.matches(left[i], right[j])))
}

// Small coefficients can't make up for 20 places, so wider gaps between the exponents change
// nothing.
test "enormous exponents are joined and paired as modest ones are" (seed: Int) {
  answers = [20, 9_000_000_000_000_000_000].map(gap => {
    var rng = random.new(seed)
    var left = List.filled_by(20, _ => Number.decimal(rng.below(9) - 4, gap * (rng.below(3) - 1)))
    right = left.split_off(rng.below(left.size + 1))
    within = Tolerance(
      Number.decimal(rng.below(5), gap * (rng.below(3) - 1)),
      Number.decimal(rng.below(10), -1),
    ) catch _ {
      panic("both parts are in range")
    }

    (join_within(left, right, within), pair_off(left, right, within))
  })

  expect answers[0] == answers[1]
}

test "thirds that are written with many digits are paired as short ones are" (seed: Int) {
  answers = [0, 1500].map(length => {
    var rng = random.new(seed)
    factor = Integer.from_int(7).pow(length)
    var left = List.filled_by(20, _ => {
      padding = if rng.below(2) == 0 { factor } else { Integer.from_int(1) }
      Number.big_fraction(padding.mul_int(rng.below(30)), padding.mul_int(3))
    })

    right = left.split_off(rng.below(left.size + 1))
    pair_off(left, right, tolerance("2", "0"))
  })

  expect answers[0] == answers[1]
}
