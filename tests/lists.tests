import random
import unlike { Number }
import ./literals { column, texts }
import ./numbers { Sample, crowd, numbers_of, values_of }
import ./plain { whole }

test "sorting agrees with a stable sort of the true values" (seed: Int) {
  var rng = random.new(seed)
  samples = crowd(edit rng)
  expected = plain.sorted_positions(values_of(samples))

  var numbers = numbers_of(samples)
  expect unlike.sorted_positions(numbers) == expected
  unlike.sort(edit numbers)
  expect texts(numbers) == expected.map(at => "{samples[at].number}")
}

fn sorted_line(line: Str) -> Text {
  var numbers = column(line)
  unlike.sort(edit numbers)
  texts(numbers).join(" ")
}

test sorted_line {
  "" => ""
  "nan 2e400 inf 1e-400 0 -inf 1e400 -1e-400 -1e400" => "-inf -1e400 -1e-400 0 1e-400 1e400 2e400 inf nan"
  "1.0000000000000000001 1.0 2/2 0.9999999999999999999 1" => "0.9999999999999999999 1.0 2/2 1 1.0000000000000000001"

  // The long half is stored in another way, and it still has to keep its place.
  "0.5 0.500000000000000000000000000000000000000 1/2" => "0.5 0.500000000000000000000000000000000000000 1/2"
}

// Adds numbers that have only a few hashes among them, and each of those in two spellings.
fn with_collisions(edit rng: random.Rng) -> List<Sample> {
  var samples = crowd(edit rng)
  for _ in 0..6 {
    n = i128(unlike.hash_prime) * (rng.below(5) - 2) + rng.below(2)
    samples.push(Sample { number: Number.integer(n), value: whole(n) })
    samples.push(Sample { number: Number.decimal(n * 1000, -3), value: whole(n) })
  }

  rng.shuffle(edit samples)
  samples
}

test "exactly the duplicates are removed, even when hashes collide" (seed: Int) {
  var rng = random.new(seed)
  samples = with_collisions(edit rng)
  (numbers, values) = (numbers_of(samples), values_of(samples))
  expect unlike.first_equals(numbers) == plain.first_equals(values)
  expect texts(unlike.without_duplicates(numbers))
    == plain.distinct_positions(values).map(at => "{numbers[at]}")
}

test "a join finds what two nested loops do" (seed: Int) {
  var rng = random.new(seed)
  var left = with_collisions(edit rng)
  right = left.split_off(rng.below(left.size + 1))
  expect unlike.join(numbers_of(left), numbers_of(right))
    == plain.join(values_of(left), values_of(right))
}

test "NaN and the infinities share a hash, and each matches only itself" {
  numbers = column("nan inf -inf 1/2305843009213693951 inf nan")
  expect unlike.first_equals(numbers) == [0, 1, 2, 3, 1, 0]
  expect unlike.join(column("-inf nan"), numbers) == [(0, 2), (1, 0), (1, 5)]
}

expect unlike.join([], []).is_empty() and unlike.without_duplicates([]).is_empty()
