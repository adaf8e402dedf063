import random
import unlike { Tolerance, join_within }
import ./literals { column }
import ./numbers { numbers_of }
import ./tolerances { any_columns, tolerance }

test "a join lists every matching pair, by left position and then right" {
  (left, right) = (column("1.00 nan 1.02 inf"), column("101/100 inf 1 nan -inf 0.99"))
  expect join_within(left, right, tolerance("0.01", "0"))
    == [(0, 0), (0, 2), (0, 5), (1, 3), (2, 0), (3, 1)]
}

test "either column may be empty" {
  (left, right) = each(("", ""), ("", "1 2"), ("1 2", ""))
  expect join_within(column(left), column(right), tolerance("5", "0")).is_empty()
}

test "no tolerance reaches an infinity or NaN" {
  numbers = column("nan inf 1e400 -1e400 -inf")
  expect join_within(numbers, numbers, tolerance("1e500", "0.9"))
    == [(0, 0), (1, 1), (2, 2), (2, 3), (3, 2), (3, 3), (4, 4)]
}

test "a join within a tolerance finds what two nested loops do" (seed: Int) {
  var rng = random.new(seed)
  columns = any_columns(edit rng)
  (left, right) = (numbers_of(columns.left), numbers_of(columns.right))
  expect join_within(left, right, columns.drawn.tolerance) == columns.matching_pairs()
  expect join_within(left, right, Tolerance()) == unlike.join(left, right)
}
