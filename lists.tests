// Runs short columns in tiny blocks and buckets, so that they take the paths that long ones do.

import random { Rng }
import ./tests/costs { Meter }
import ./tests/everyday { everyday_crowd }
import ./tests/literals { texts, with_threes }
import ./tests/numbers as drawn { Sample, crowd, numbers_of, values_of }
import ./tests/plain

fn any_sizes(edit rng: Rng) -> Sizes {
  Sizes { block: 1 + rng.below(30), bucket: 1 + rng.below(20) }
}

fn any_samples(edit rng: Rng) -> List<Sample> {
  var samples = crowd(edit rng) + everyday_crowd(edit rng).map(written => written.sample)
  rng.shuffle(edit samples)
  samples
}

test "sorting by buckets agrees with a stable sort of the true values" (seed: Int) {
  var rng = random.new(seed)
  (samples, sizes) = (any_samples(edit rng), any_sizes(edit rng))
  expected = plain.sorted_positions(values_of(samples))

  var column = numbers_of(samples)
  expect positions_by_value(column, sizes) == expected
  sort_column(edit column, sizes)
  expect texts(column) == expected.map(at => "{samples[at].number}")
}

// Text wouldn't show it if sorting forgot that this fraction is loose.
test "sorting by buckets leaves each number as it was" {
  (fraction, decimal) =
    (Number.fraction(42_519_835, 5_958_989), Number.decimal(7_135_410_889_330_388_091, -18))
  var column: List<Number> = [fraction, decimal, fraction]
  sort_column(edit column, Sizes { block: 2, bucket: 1 })
  expect first_equals(column) == [0, 1, 1]
}

test "a column with as many buckets as there can be is sorted, grouped and joined" {
  (size, sizes) = (splitters.max_buckets + 1, Sizes { block: 1000, bucket: 1 })
  column = List.filled_by(size, at => Number.fraction(size - at, 7) catch _ { panic("7 isn't 0") })
  expect splitters_for(column, [], sizes).bucket_count() == splitters.max_buckets
  expect positions_by_value(column, sizes) == List.filled_by(size, at => Size(size - 1 - at))
  expect first_positions(column, sizes) == List.filled_by(size, at => at)
  expect joined(column, column, sizes) == List.filled_by(size, at => (Size(at), Size(at)))
}

fn expect_plain_groups(samples: [Sample], sizes: Sizes) {
  (column, values) = (numbers_of(samples), values_of(samples))
  expect first_positions(column, sizes) == plain.first_equals(values)
  expect texts(distinct_in(column, sizes))
    == plain.distinct_positions(values).map(at => "{column[at]}")
}

fn expect_plain_join(left: [Sample], right: [Sample], sizes: Sizes) {
  expect joined(numbers_of(left), numbers_of(right), sizes)
    == plain.join(values_of(left), values_of(right))
}

test "grouping by buckets agrees with a search from the start" (seed: Int) {
  var rng = random.new(seed)
  (samples, sizes) = (any_samples(edit rng), any_sizes(edit rng))
  expect_plain_groups(samples, sizes)
}

test "joining by buckets finds what two nested loops do" (seed: Int) {
  var rng = random.new(seed)
  var left = any_samples(edit rng)
  right = left.split_off(rng.below(left.size + 1))
  expect_plain_join(left, right, any_sizes(edit rng))
}

// Sorts the samples, and then now and then swaps two of them.
fn nearly_sorted(edit rng: Rng, take samples: List<Sample>) -> List<Sample> {
  samples.sort_with((a, b) => a.value.compare(b.value) < 0)
  if samples.size > 1 and rng.below(4) == 0 {
    at = rng.below(samples.size - 1)
    samples.swap(at, at + 1)
  }

  samples
}

test "sorted and nearly sorted columns are grouped and joined as any others are" (seed: Int) {
  var rng = random.new(seed)
  var samples = any_samples(edit rng)
  rest = samples.split_off(rng.below(samples.size + 1))
  (left, right) = (nearly_sorted(edit rng, samples), nearly_sorted(edit rng, rest))
  sizes = any_sizes(edit rng)
  expect_plain_groups(left, sizes)
  expect_plain_join(left, right, sizes)
}

// Short runs of close calls are sorted in another way, and a crowd only has those.
test "a long run of close calls with many ties is sorted, grouped and joined" (seed: Int) {
  var rng = random.new(seed)
  base = i128(1 + rng.below(1 << 30)) * [1, -1][rng.below(2)] * (1 << 85)
  values = 1 + rng.below(40)
  var samples = List.filled_by(100, _ => {
    zeros = rng.below(3)
    everyday.decimal((base + rng.below(values)) * Int(10).pow(zeros), -zeros).sample
  })

  expected = plain.sorted_positions(values_of(samples))
  sizes = any_sizes(edit rng)
  expect positions_by_value(numbers_of(samples), sizes) == expected
  expect_plain_groups(samples, sizes)

  rest = samples.split_off(rng.below(samples.size + 1))
  expect_plain_join(samples, rest, sizes)
  expect_plain_join(nearly_sorted(edit rng, samples), nearly_sorted(edit rng, rest), sizes)
}

type Call = sort | positions | firsts | distinct | join_on_left | join_on_right

fn Call.run(self, column: [Number], other: [Number], sizes: Sizes) {
  match self {
    :sort => {
      var sorted = copy column
      sort_column(edit sorted, sizes)
    }
    :positions => { _ = positions_by_value(column, sizes) }
    :firsts => { _ = first_positions(column, sizes) }
    :distinct => { _ = distinct_in(column, sizes) }
    :join_on_left => { _ = joined(column, other, sizes) }
    :join_on_right => { _ = joined(other, column, sizes) }
  }
}

// The numbers are too close for their keys to tell apart, with many ties or few, and in any order.
test "no call on lists compares one long number with more than a few others" (seed: Int) {
  var rng = random.new(seed)
  size = 1000
  base = i128(1 + rng.below(1 << 40)) * [1, -1][rng.below(2)] * (1 << 80)
  sizes = Sizes { block: 300 + rng.below(size), bucket: 1 + rng.below(3 * size / 2) }

  // A join's other column has even units and this one has odd, so that there are no pairs to list.
  values = [1, 3, size, size][rng.below(4)]
  var units = List.filled_by([3, size][rng.below(2)], _ => base + 2 * rng.below(values) + 1)
  var others = List.filled_by(size, _ => base + 2 * rng.below(values))
  if rng.below(2) == 0 {
    units.sort()
    others.sort()
  }

  at = [0, units.size - 1, rng.below(units.size)][rng.below(3)]
  if rng.below(3) == 0 { units[at] = base + [-9, 2 * values + 9][rng.below(2)] }
  other = others.map(n => Number.decimal(n, -36))

  // Lengthening the number doesn't move it, so what that adds is the cost of its own comparisons.
  is_fraction = rng.below(2) == 0
  var short = units.map(n => Number.decimal(n, -36))
  var long = copy short
  short[at] = with_threes(units[at], 1, is_fraction)
  long[at] = with_threes(units[at], 2000, is_fraction)

  meter = Meter(() => { _ = long[at].compare(other[0]) })
  for call in Call.all {
    cost =
      meter.cost_of(() => call.run(long, other, sizes), beyond: () => call.run(short, other, sizes))
    expect cost <= 2 * size.bit_width().pow(2)
  }
}
