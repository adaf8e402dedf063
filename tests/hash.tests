import big { Integer, Nat }
import random
import unlike { Number, hash_prime }
import ./everyday { everyday_crowd }
import ./numbers { Sample, crowd }
import ./plain { is_multiple, ratio }

const prime: i128 = 2_305_843_009_213_693_951

// The remainder of n / d is the h for which h * d and n differ by a multiple of the prime.
fn expect_true_remainder(sample: Sample) {
  lowest = sample.value.in_lowest_terms()
  hash = sample.number.hash()
  modulus = Integer.from_i128(prime)
  if is_multiple(lowest.denominator, modulus) {
    expect hash == hash_prime
  } else {
    expect hash < prime
    expect is_multiple(
      Integer.from_i128(hash).mul(lowest.denominator).sub(lowest.numerator),
      modulus,
    )
  }
}

test "a hash is the value's remainder, so equal numbers hash alike" (seed: Int) {
  var rng = random.new(seed)
  samples = crowd(edit rng) + everyday_crowd(edit rng).map(written => written.sample)
  for a in samples {
    expect_true_remainder(a)
    for b in samples {
      if a.number == b.number { expect a.number.hash() == b.number.hash() }
    }
  }
}

test "the widest packed numerators are recovered, on both sides of each table's end" {
  widest: i128 = 8_999_999_999_999_999_999_999_999
  top = each(widest, 2 - widest, i128(1))
  expect_true_remainder(everyday.decimal(top, each(1, 0, -1, -17, -18, -19)).sample)
  expect_true_remainder(everyday.fraction((1 << 64) - 1, each(1, 1000, 1001, 8_388_007)).sample)
}

test "the prime may be a factor of either part of a fraction, or of both" {
  powers = [0, 1, 2, 3, 7, 8, 21].map(n => Integer.from_i128(prime).pow(n))
  numerator = each(powers).mul_int(each(-3, 8))
  denominator = each(powers).mul_int(each(1, 7))
  number = Number.big_fraction(numerator, denominator)
  expect_true_remainder(Sample { number, value: ratio(numerator, denominator) })
}

test "an enormous exponent is hashed without being multiplied out" {
  exponent = each(Int.max_value(), Int.min_value() + 1, 65, -64)
  expect Number.decimal(7, exponent).hash() == Number.decimal(70, exponent - 1).hash()

  // By Fermat's little theorem, the powers repeat with a period of one less than the prime.
  reduced = Nat.from_u64(u64(exponent.floor_mod(Int(prime) - 1)))
  remainder = big.pow_mod(Nat.from_u64(10), reduced, Nat.from_u64(u64(prime)))
  expect remainder == Nat.from_u64(Number.decimal(1, exponent).hash())
}

// Python's hash is the same remainder for a positive number, and gave these.
expect Number.float(0.1).hash() == 230_584_300_921_369_408
expect Number.float(5e-324).hash() == 16_777_216
expect Number.fraction(22, 7).hash() == 1_976_436_865_040_309_104
expect Number.decimal(15, -400).hash() == 585_644_356_023_020_996

expect Number.integer(-prime).hash() == 0 and Number.integer(-1).hash() == prime - 1
expect [F64.nan(), F64.infinity(), -F64.infinity()].all(x => Number.float(x).hash() == hash_prime)
