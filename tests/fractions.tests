import random
import unlike { Converted, Fraction, Number }
import ./numbers { Sample, any_sample, sample_near }
import ./plain { Ratio, divided, whole }
import ./samples { any_word }

// Tries every denominator, and keeps the first of the closest.
fn plain_to_fraction(value: Ratio, max_denominator: Int) -> Converted<Fraction> {
  (least, most) = (Int.min_value(), Int.max_value())
  if value.compare(whole(least)) < 0 or value.compare(whole(most)) > 0 { return :out_of_range }
  var best = Fraction { numerator: 0, denominator: 1 }, error = value.distance_to(whole(0))
  for denominator in 1..=max_denominator {
    nearest = divided(value.numerator.mul_int(denominator), value.denominator, :half_down)
    numerator = nearest.to_int() else if nearest.negative { least } else { most }
    miss = value.distance_to(whole(numerator).over(whole(denominator)))
    if miss.compare(error) < 0 { (best, error) = (Fraction { numerator, denominator }, miss) }
  }

  if error.numerator.is_zero() { :exact(best) } else { :rounded(best) }
}

fn expect_closest(sample: Sample, max_denominator: Int) {
  expect sample.number.to_fraction(max_denominator)
    == plain_to_fraction(sample.value, max_denominator)
}

test "to_fraction finds what trying every denominator does" (seed: Int) {
  var rng = random.new(seed)
  limit = 1 + rng.below(24)
  expect_closest(any_sample(edit rng), limit)

  // Small fractions make ties, and large ones run into the numerator's limit.
  for numerator in [
    i128(1 + rng.below(99)),
    i128(Int.max_value()) - 1 + rng.below(5),
    any_word(edit rng),
  ] {
    center = whole(numerator).over(whole((1 + rng.below(48)) * [1, -1][rng.below(2)]))
    expect_closest(sample_near(edit rng, center), limit)
  }
}

test "to_fraction is exact whenever the lowest terms fit" (seed: Int) {
  var rng = random.new(seed)
  for _ in 0..10 {
    center = whole(any_word(edit rng)).over(whole(any_word(edit rng)))
    sample = sample_near(edit rng, center)
    lowest = sample.value.in_lowest_terms()
    fitting = if lowest.numerator.to_int() is some(numerator)
        and lowest.denominator.to_int() is some(denominator) {
      some(Fraction { numerator, denominator })
    } else {
      none
    }

    expect sample.number.to_fraction().if_exact() == fitting
  }
}

fn fraction(numerator: Int, denominator: Int) -> Fraction { Fraction { numerator, denominator } }

expect Number.float(3.141592653589793).to_fraction(1000) == :rounded(fraction(355, 113))
expect Number.float(0.1).to_fraction() == :exact(fraction(3_602_879_701_896_397, 1 << 55))
expect Number.decimal(-15, -1).to_fraction(1) == :rounded(fraction(-1, 1))
expect Number.integer(Int.min_value()).to_fraction() == :exact(fraction(Int.min_value(), 1))
expect Number.integer(0).to_fraction() == :exact(fraction(0, 1))
expect Number.decimal(1, -19).to_fraction() == :rounded(fraction(1, Int.max_value()))
expect Number.decimal(1, Int.min_value()).to_fraction() == :rounded(fraction(0, 1))
expect Number.decimal(1, Int.max_value()).to_fraction() == :out_of_range
expect Number.float(F64.nan()).to_fraction() == :out_of_range

test "a fraction is written as it came, but converts to its lowest terms" {
  found = Number.fraction(-6, -4)
  expect "{found}" == "6/4" and found.to_fraction() == :exact(fraction(3, 2))
}

// It's as near to 1/3 as to 1/2, and a tie goes to the smaller denominator.
expect Number.fraction(5, 12).to_fraction(3) == :rounded(fraction(1, 2))
