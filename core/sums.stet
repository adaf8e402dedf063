// Finds the sign of a sum of a few numbers, exactly. Only terms of much the same size are added, so
// 1 + 1e-9000000000000000000 stays as two terms, and the larger one decides.

import big { Integer, Nat }
import ./magnitude { Magnitude, Order, PositiveNat, is_modest, scale_of, scaled_up }

// The number top / bottom * 10^tens. A quotient's exponent may need more than 64 bits.
pub data Term { top: Integer, bottom: PositiveNat, tens: i128 }

pub fn whole(n: Int) -> Term {
  Term { top: Integer.from_int(n), bottom: Nat.from_u64(1), tens: 0 }
}

pub fn term(is_negative: Bool, size: Magnitude) -> Term {
  claim before scaled_up(_, twos, fives) { is_modest(twos, 0) and fives == 0 }

  long = size.widened()
  Term {
    top: Integer.from_sign_and_magnitude(is_negative, scaled_up(long.numerator, long.twos, 0)),
    bottom: scaled_up(long.denominator, -long.twos, 0),
    tens: long.tens,
  }
}

pub fn Term.times(self, factor: Int) -> Term { Term { ..self, top: @top.mul_int(factor) } }

pub fn Term.over(self, other: Term) -> Term {
  require not other.top.is_zero()

  is_negative = @top.negative != other.top.negative
  Term {
    top: Integer.from_sign_and_magnitude(is_negative, @top.magnitude.mul(other.bottom)),
    bottom: @bottom.mul(other.top.magnitude),
    tens: @tens - other.tens,
  }
}

// How many bits its digits take. An exponent adds nothing to that.
pub fn Term.bits(self) -> Int { @top.magnitude.bit_length() + @bottom.bit_length() }

// Leaving out its power of ten, the term's size is above 2^(result - 1) and below 2^(result + 1).
fn Term.bit_length(self) -> Int { @top.magnitude.bit_length() - @bottom.bit_length() }

// A term that dwarfs another is over 16 times its size, and so outweighs all the rest of a sum.
const margin_bits = 4
pub const most_terms = 1 << margin_bits

// Neither may be zero.
fn Term.dwarfs(self, other: Term) -> Bool {
  scale_of(@bit_length(), @tens - other.tens).low > other.bit_length() + margin_bits
}

fn Term.is_near(self, other: Term) -> Bool { not @dwarfs(other) and not other.dwarfs(self) }

// The exponents of near terms differ by no more than their digits allow.
pub fn Term.plus(self, other: Term) -> Term {
  require @is_near(other)

  claim before scaled_up(_, twos, fives) {
    is_modest(twos, @bits() + other.bits()) and is_modest(fives, @bits() + other.bits())
  }

  gap = Int(@tens - other.tens)
  (left, right) = (@top_over(other.bottom, gap), other.top_over(@bottom, -gap))
  Term { top: left.add(right), bottom: @bottom.mul(other.bottom), tens: min(@tens, other.tens) }
}

// Returns top * factor * 10^tens, and ignores a negative exponent as `scaled_up` does.
fn Term.top_over(self, factor: Nat, tens: Int) -> Integer {
  Integer.from_sign_and_magnitude(@top.negative, scaled_up(@top.magnitude.mul(factor), tens, tens))
}

const kept_digits = 40

// The decimals of about `kept_digits` digits that are next to the term, below it and above. Both
// are the term itself if that's one of them.
pub fn Term.shortened(self) -> (Term, Term) {
  claim before scaled_up(_, twos, fives) { is_modest(twos, @bits()) and is_modest(fives, @bits()) }

  // A bit is about 0.30103 of a digit.
  dropped = (@bit_length() * 30_103).floor_div(100_000) - kept_digits
  (one, tens) = (Nat.from_u64(1), @tens + dropped)
  divisor = scaled_up(@bottom, dropped, dropped).to_integer()
  division = @top_over(one, -dropped).div_rem_floor(divisor) else panic("a denominator isn't zero")
  ceiling = division.quotient.add_int(Int(not division.remainder.is_zero()))
  (Term { top: division.quotient, bottom: one, tens }, Term { top: ceiling, bottom: one, tens })
}

// Returns terms with the same sum, none of which is zero or near another.
pub fn spread(take terms: List<Term>) -> List<Term> {
  var apart = List<Term>()
  for next in take terms {
    var sum = next
    while not sum.top.is_zero() and apart.find_where(other => other.is_near(sum)) is some(at) {
      sum = sum.plus(apart.remove(at))
    }

    if not sum.top.is_zero() { apart.push(sum) }
  }

  apart
}

pub fn sign_of(take terms: List<Term>) -> Order {
  require terms.size <= most_terms

  apart = spread(terms)
  if apart.is_empty() { return 0 }
  var largest = 0
  for at in 1..apart.size {
    if apart[at].dwarfs(apart[largest]) { largest = at }
  }

  apart[largest].top.sign()
}
