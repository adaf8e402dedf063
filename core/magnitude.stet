// Positive, finite numbers, in the forms that they arrive in.

part proofs/magnitude

import big { Nat }
import u128 { U128, mul_wide }
import ./rational { Rational }

// -1, 0 or 1, as one number is less than, equal to or greater than another.
pub type Order = Int where -1 <= it <= 1

pub type Word = u64 where it > 0
pub type PositiveNat = Nat where it.limbs.size > 0

// The exponents of doubles, and of the points halfway between them.
pub type Twos = Int where -1075 <= it <= 971

// Nothing is reduced to lowest terms, since that would cost more than most comparisons do. The
// first three forms are *narrow*, as each part is one word, and the last is *wide*.
pub type Magnitude =
  | binary(Word, Twos)  // A significand times a power of two. An integer's exponent is 0.
  | decimal(Word, Int)  // A coefficient times a power of ten.
  | fraction(Word, Word)
  | wide(Frozen<Wide>)

// The number numerator / denominator * 2^twos * 10^tens. Every magnitude can be written so.
pub data Wide { numerator: PositiveNat, denominator: PositiveNat, twos: Twos, tens: Int }

// The same, for a magnitude whose numerator and denominator are one word each.
pub data Narrow { numerator: Word, denominator: Word = 1, twos: Twos = 0, tens: Int = 0 }

pub spec fn Magnitude.value(self) -> Rational {
  claim result.top > 0

  match self {
    :binary(significand, twos) => rational.binary(significand, twos)
    :decimal(coefficient, tens) => rational.decimal(coefficient, tens)
    :fraction(numerator, denominator) => Rational { top: numerator, bottom: denominator }
    :wide(wide) => wide.with_tens(wide.tens)
  }
}

// The value with 10^tens in place of its own power of ten.
pub spec fn Magnitude.with_tens(self, tens: Int) -> Rational {
  @value().times_ten_to(tens - @value().fives)
}

// How many bits its numerator and denominator take. An exponent adds nothing to that.
pub spec fn Magnitude.bits(self) -> Int {
  big.bit_size(@value().top) + big.bit_size(@value().bottom)
}

// Whether a power is small enough to multiply out, for numbers that take this many bits. A digit
// has more than three, and the rest allows for the range of doubles.
pub spec fn is_modest(exponent: Int, bits: Int) -> Bool {
  max(exponent, -exponent) <= bits / 3 + 3000
}

pub spec fn Wide.with_tens(self, tens: Int) -> Rational {
  claim result.top > 0

  proof is_positive(@numerator)
  proof is_positive(@denominator)

  Rational { top: @numerator.value(), bottom: @denominator.value(), twos: @twos }.times_ten_to(tens)
}

pub fn wide(take numerator: PositiveNat, take denominator: PositiveNat, tens: Int) -> Magnitude {
  :wide(Frozen.of(Wide { numerator, denominator, twos: 0, tens }))
}

pub fn decimal(coefficient: U128, tens: Int) -> Magnitude {
  claim result.value() == rational.decimal(coefficient.value(), tens)

  if coefficient.high == 0 { return :decimal(coefficient.low, tens) }
  wide(Nat.from_limbs([coefficient.low, coefficient.high]), Nat.from_u64(1), tens)
}

pub fn Magnitude.narrow(self) -> Narrow? {
  match self {
    :binary(numerator, twos) => Narrow { numerator, twos }
    :decimal(numerator, tens) => Narrow { numerator, tens }
    :fraction(numerator, denominator) => Narrow { numerator, denominator }
    :wide(_) => none
  }
}

pub fn Magnitude.widened(self) -> Frozen<Wide> {
  claim result.with_tens(result.tens) == @value()

  if self is :wide(wide) { return wide }
  narrow = @narrow() else panic("every other form is narrow")
  Frozen.of(Wide {
    numerator: Nat.from_u64(narrow.numerator),
    denominator: Nat.from_u64(narrow.denominator),
    twos: narrow.twos,
    tens: narrow.tens,
  })
}

pub fn Magnitude.tens(self) -> Int {
  claim result == @value().fives

  match self {
    :binary(_, _) | :fraction(_, _) => 0
    :decimal(_, tens) => tens
    :wide(wide) => wide.tens
  }
}

// Leaving out its power of ten, the magnitude is above 2^(result - 1) and below 2^(result + 1).
pub fn Magnitude.bit_length(self) -> Int {
  claim @with_tens(0).is_between(result - 1, result + 1)
  claim max(result, -result) <= min(@bits(), 1 << 54) + 1075

  proof has_bit_length(self)
  match self {
    :binary(significand, twos) => significand.bit_width() - 1 + twos
    :decimal(coefficient, _) => coefficient.bit_width() - 1
    :fraction(numerator, denominator) => numerator.bit_width() - denominator.bit_width()
    :wide(wide) => wide.numerator.bit_length() - wide.denominator.bit_length() + wide.twos
  }
}

// A number is above 2^low and below 2^high.
pub data Scale { low: i128, high: i128 }

// 10^65536 has this many bits, so log2(10) is less than this over 65536, and more than one fewer.
const bits_in_65536_digits = 217_706

// The scale of a number of this `bit_length`, times 10^tens.
pub fn scale_of(bit_length: Int, tens: i128) -> Scale {
  claim rational.decimal(1, tens).versus(1, result.low - bit_length + 1) >= 0
  claim rational.decimal(1, tens).versus(1, result.high - bit_length - 1) <= 0

  under = tens * (bits_in_65536_digits - 1)
  over = tens * bits_in_65536_digits
  proof ten_against_two(tens, min(under, over) >> 16)
  proof ten_against_two(tens, (max(under, over) + 0xffff) >> 16)
  Scale {
    low: (min(under, over) >> 16) + bit_length - 1,
    high: ((max(under, over) + 0xffff) >> 16) + bit_length + 1,
  }
}

// Returns n * 2^twos * 5^fives, and ignores an exponent that's negative, which belongs on the other
// side of the caller's fraction or comparison. Each caller claims that the exponents are modest.
pub fn scaled_up(take n: Nat, twos: Int, fives: Int) -> Nat {
  claim result.value() == (old n).value() * big.power(5, fives) * big.power(2, twos)

  product = if fives > 0 { n.mul(Nat.from_u64(5).pow(fives)) } else { n }
  if twos > 0 { product.shl(twos) } else { product }
}

// The powers of five that fit in a word.
pub const word_fives: List<u64> = List.filled_by(28, n => u64(5).pow(n))

// Returns a * b * 5^fives, and ignores a negative exponent as `scaled_up` does. Returns none unless
// the power, times one of the factors, fits in a word.
pub fn word_product(a: Word, b: Word, fives: Int) -> U128? {
  claim if result is some(product) { product.value() == a * b * big.power(5, fives) }

  proof word_five(max(fives, 0))
  power = try word_fives.get(max(fives, 0))
  mul_wide(try min(a, b).checked_mul(power), max(a, b))
}
