import random
import ../tests/plain
import ../tests/samples { any_magnitude, any_word, magnitude_near, value_of }

fn expect_inside_bracket(magnitude: Magnitude) {
  bracket = of_magnitude(magnitude)
  order_against = [bracket.low, bracket.high].map(rank => {
    if rank == infinity_rank { return -1 }
    value_of(magnitude).compare(plain.of_float(F64.from_bits(u64(rank))))
  })

  expect order_against == if bracket.low == bracket.high { [0, 0] } else { [1, -1] }
  expect bracket.high - bracket.low <= 2
}

test "a magnitude is inside its bracket, which spans at most two gaps" (seed: Int) {
  var rng = random.new(seed)
  for _ in 0..20 { expect_inside_bracket(any_magnitude(edit rng)) }
}

test "brackets hold where doubles begin, end and change their spacing" (seed: Int) {
  var rng = random.new(seed)
  for twos in [-1140, -1076, -1075, -1074, -1073, -1022, -1021, 0, 53, 1023, 1024, 1025] {
    expect_inside_bracket(magnitude_near(edit rng, plain.power(2, twos)))
  }

  expect_inside_bracket(magnitude_near(edit rng, plain.of_float(F64.max_value())))
}

test "a quotient of doubles gets the bracket that its leading words give" (seed: Int) {
  var rng = random.new(seed)
  ends = [
    u64(1),
    3,
    whole_doubles / 2,
    whole_doubles - 1,
    1 + any_word(edit rng) % (whole_doubles - 1),
  ]
  for n in ends {
    for d in ends {
      expect of_quotient(n, d) == by_leading_words(:fraction(n, d))
    }
  }
}

test "a rank splits into its double" (x: F64) {
  if not x.is_finite() { return }
  (significand, twos) = split_rank(of_float(x.abs()).low)
  expect F64(significand).ldexp(twos) == x.abs()
}

expect of_magnitude(:decimal(125, -2)) == of_float(1.25)
expect of_magnitude(:fraction(3, 12)).negated() == of_float(-0.25)
expect of_magnitude(:decimal(1, Int.max_value())) == too_large
expect of_magnitude(:decimal(u64.max_value(), Int.min_value())) == too_small

test "brackets decide only if they don't overlap" {
  expect Bracket { low: 5, high: 5 }.compare(Bracket { low: 5, high: 5 }) == 0
  expect Bracket { low: 5, high: 5 }.compare(Bracket { low: 5, high: 6 }) == -1
  expect Bracket { low: 6, high: 7 }.compare(Bracket { low: 5, high: 6 }) == 1
  expect Bracket { low: 5, high: 6 }.compare(Bracket { low: 5, high: 6 }) is none
  expect Bracket { low: 5, high: 5 }.compare(Bracket { low: 4, high: 6 }) is none
}

// These are too close to the least double for their scale to tell, and far enough to lose every
// bit.
expect around(1 << 62, -1074 - 64) == too_small and around(1 << 62, -1074 - 63) == too_small
