import random { Rng }
import ../tests/plain
import ../tests/samples { any_magnitude, magnitude_near, value_of }

test "a sum has its true sign, however much of it cancels" (seed: Int) {
  var rng = random.new(seed)
  var terms = List<Term>(), sum = plain.whole(0)
  for _ in 0..6 {
    // Most terms take away all or nearly all of the sum so far.
    cancels = not sum.numerator.is_zero() and rng.below(4) != 0
    is_negative = if cancels { not sum.numerator.negative } else { rng.below(2) == 0 }
    size = if cancels { magnitude_near(edit rng, sum.size()) } else { any_magnitude(edit rng) }

    terms.push(term(is_negative, size))
    sum = sum.plus(value_of(size).times(plain.whole(if is_negative { -1 } else { 1 })))
    rng.shuffle(edit terms)
    expect sign_of(terms) == sum.numerator.sign()
  }
}

test "many small terms can outweigh a large one" {
  (count, large) = (each(0..most_terms), each(0..40))
  expect sign_of([whole(large)] + List.filled(count, whole(-1))) == (large - count).sign()
}

fn ten_to(tens: Int, is_negative: Bool = false) -> Term { term(is_negative, :decimal(1, tens)) }

test "a tiny term decides once enormous ones have canceled" {
  (least, most) = (Int.min_value(), Int.max_value())
  expect sign_of([ten_to(least, true), ten_to(most)]) == 1
  expect sign_of([ten_to(most), ten_to(least, true), ten_to(most, true)]) == -1
  expect sign_of([ten_to(most), whole(0), term(true, :decimal(10, most - 1))]) == 0
}
