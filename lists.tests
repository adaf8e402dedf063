// Runs short columns in tiny blocks and buckets, so that they take the paths that long ones do.

import random { Rng }
import ./tests/everyday { everyday_crowd }
import ./tests/numbers as drawn { Sample, crowd }

fn any_sizes(edit rng: Rng) -> Sizes {
  Sizes { block: 1 + rng.below(30), bucket: 1 + rng.below(20) }
}

fn any_samples(edit rng: Rng) -> List<Sample> {
  var samples = crowd(edit rng) + everyday_crowd(edit rng).map(written => written.sample)
  rng.shuffle(edit samples)
  samples
}

fn column_of(samples: [Sample]) -> List<Number> { samples.map(sample => sample.number) }

fn texts(numbers: [Number]) -> List<Text> { numbers.map(number => "{number}") }

test "sorting by buckets agrees with a stable sort of the true values" (seed: Int) {
  var rng = random.new(seed)
  (samples, sizes) = (any_samples(edit rng), any_sizes(edit rng))
  var expected: List<Size> = List.filled_by(samples.size, at => at)
  expected.sort_with((a, b) => samples[a].value.compare(samples[b].value) < 0)

  var column = column_of(samples)
  expect positions_by_value(column, sizes) == expected
  sort_column(edit column, sizes)
  expect texts(column) == expected.map(at => "{samples[at].number}")
}

// Text wouldn't show it if sorting forgot that this fraction is loose.
test "sorting by buckets leaves each number as it was" {
  (fraction, decimal) =
    (Number.fraction(42_519_835, 5_958_989), Number.decimal(7_135_410_889_330_388_091, -18))
  var column: List<Number> = [fraction, decimal, fraction]
  sort_column(edit column, Sizes { block: 2, bucket: 1 })
  expect first_equals(column) == [0, 1, 1]
}

test "a column with as many buckets as there can be is sorted, grouped and joined" {
  (size, sizes) = (splitters.max_buckets + 1, Sizes { block: 1000, bucket: 1 })
  column = List.filled_by(size, at => Number.fraction(size - at, 7) catch _ { panic("7 isn't 0") })
  expect splitters_for(column, [], sizes).bucket_count() == splitters.max_buckets
  expect positions_by_value(column, sizes) == List.filled_by(size, at => Size(size - 1 - at))
  expect first_positions(column, sizes) == List.filled_by(size, at => at)
  expect joined(column, column, sizes) == List.filled_by(size, at => (Size(at), Size(at)))
}

fn is_same(a: Sample, b: Sample) -> Bool { a.value.compare(b.value) == 0 }

fn expect_plain_groups(samples: [Sample], sizes: Sizes) {
  column = column_of(samples)
  var firsts = List<Size>(), kept = List<Number>()
  for at, sample in samples {
    first = samples.find_where(other => is_same(other, sample)) else panic("it equals itself")
    firsts.push(first)
    if first == at { kept.push(sample.number) }
  }

  expect first_positions(column, sizes) == firsts
  expect texts(distinct_in(column, sizes)) == texts(kept)
}

fn expect_plain_join(left: [Sample], right: [Sample], sizes: Sizes) {
  var expected = List<Pair>()
  for i, a in left {
    for j, b in right {
      if is_same(a, b) { expected.push((i, j)) }
    }
  }

  expect joined(column_of(left), column_of(right), sizes) == expected
}

test "grouping by buckets agrees with a search from the start" (seed: Int) {
  var rng = random.new(seed)
  (samples, sizes) = (any_samples(edit rng), any_sizes(edit rng))
  expect_plain_groups(samples, sizes)
}

test "joining by buckets finds what two nested loops do" (seed: Int) {
  var rng = random.new(seed)
  var left = any_samples(edit rng)
  right = left.split_off(rng.below(left.size + 1))
  expect_plain_join(left, right, any_sizes(edit rng))
}

// Sorts the samples, and then now and then swaps two of them.
fn nearly_sorted(edit rng: Rng, take samples: List<Sample>) -> List<Sample> {
  samples.sort_with((a, b) => a.value.compare(b.value) < 0)
  if samples.size > 1 and rng.below(4) == 0 {
    at = rng.below(samples.size - 1)
    samples.swap(at, at + 1)
  }

  samples
}

test "sorted and nearly sorted columns are grouped and joined as any others are" (seed: Int) {
  var rng = random.new(seed)
  var samples = any_samples(edit rng)
  rest = samples.split_off(rng.below(samples.size + 1))
  (left, right) = (nearly_sorted(edit rng, samples), nearly_sorted(edit rng, rest))
  sizes = any_sizes(edit rng)
  expect_plain_groups(left, sizes)
  expect_plain_join(left, right, sizes)
}
