// Runs short columns in tiny blocks and buckets, so that they take the paths that long ones do.

import random { Rng }
import ./tests/everyday { everyday_crowd }
import ./tests/numbers as drawn { Sample, crowd }

fn any_sizes(edit rng: Rng) -> Sizes {
  Sizes { block: 1 + rng.below(30), bucket: 1 + rng.below(20) }
}

fn any_samples(edit rng: Rng) -> List<Sample> {
  var samples = crowd(edit rng) + everyday_crowd(edit rng).map(written => written.sample)
  rng.shuffle(edit samples)
  samples
}

fn column_of(samples: [Sample]) -> List<Number> { samples.map(sample => sample.number) }

fn texts(numbers: [Number]) -> List<Text> { numbers.map(number => "{number}") }

test "sorting by buckets agrees with a stable sort of the true values" (seed: Int) {
  var rng = random.new(seed)
  (samples, sizes) = (any_samples(edit rng), any_sizes(edit rng))
  var expected: List<Size> = List.filled_by(samples.size, at => at)
  expected.sort_with((a, b) => samples[a].value.compare(samples[b].value) < 0)

  column = column_of(samples)
  expect positions_by_value(column, sizes) == expected
  expect texts(sorted(column, sizes)) == expected.map(at => "{column[at]}")
}
