// Finds the sign of a sum of a few numbers, exactly. Only terms of much the same size are added, so
// 1 + 1e-9000000000000000000 stays as two terms, and the larger one decides.

part proofs/sums

import big { Integer, Nat }
import ./magnitude { Magnitude, Order, PositiveNat, is_modest, scale_of, scaled_up }
import ./rational { Rational }

// The number top / bottom * 10^tens. A quotient's exponent may need more than 64 bits.
pub data Term { top: Integer, bottom: PositiveNat, tens: i128 }

pub spec fn Term.value(self) -> Rational {
  proof magnitude.is_positive(@bottom)

  Rational { top: @top.value(), bottom: @bottom.value(), twos: @tens, fives: @tens }
}

pub spec fn total(terms: [Term]) -> Rational {
  last = terms.last() else return Rational { top: 0 }
  total(terms[..terms.size - 1]).plus(last.value())
}

pub fn whole(n: Int) -> Term {
  claim result.value() == Rational { top: n }

  Term { top: Integer.from_int(n), bottom: Nat.from_u64(1), tens: 0 }
}

pub fn term(is_negative: Bool, size: Magnitude) -> Term {
  claim result.value().compare(size.value().with_sign(is_negative)) == 0 by {
    unfold result.value().compare(size.value().with_sign(is_negative))
  }

  claim before scaled_up(_, twos, fives) { is_modest(twos, 0) and fives == 0 }

  wide = size.widened()
  Term {
    top: Integer.from_sign_and_magnitude(is_negative, scaled_up(wide.numerator, wide.twos, 0)),
    bottom: scaled_up(wide.denominator, -wide.twos, 0),
    tens: wide.tens,
  }
}

pub fn Term.times(self, factor: Int) -> Term {
  claim result.value() == @value().scaled(factor)

  Term { ..self, top: @top.mul_int(factor) }
}

pub fn Term.over(self, other: Term) -> Term {
  require not other.top.is_zero()

  claim result.value() == @value().with_sign(other.top.negative).over(other.value().size())

  is_negative = @top.negative != other.top.negative
  Term {
    top: Integer.from_sign_and_magnitude(is_negative, @top.magnitude.mul(other.bottom)),
    bottom: @bottom.mul(other.top.magnitude),
    tens: @tens - other.tens,
  }
}

// How many bits its digits take. An exponent adds nothing to that.
pub fn Term.bits(self) -> Int { @top.magnitude.bit_length() + @bottom.bit_length() }

// Leaving out its power of ten, the term's size is above 2^(result - 1) and below 2^(result + 1).
fn Term.bit_length(self) -> Int {
  claim if @value().top != 0 { @digits().is_between(result - 1, result + 1) } by {
    has_bit_length(self)
  }

  @top.magnitude.bit_length() - @bottom.bit_length()
}

// A term that dwarfs another is over 16 times its size, and so outweighs all the rest of a sum.
const margin_bits = 4
pub const most_terms = 1 << margin_bits

// Neither may be zero.
fn Term.dwarfs(self, other: Term) -> Bool {
  claim if result and @value().top != 0 and other.value().top != 0 {
    outweighs(@value(), other.value())
  } by {
    scales_decide(
      self,
      @bit_length(),
      other,
      other.bit_length(),
      scale_of(@bit_length(), @tens - other.tens).low,
    )
  }

  scale_of(@bit_length(), @tens - other.tens).low > other.bit_length() + margin_bits
}

pub fn Term.is_near(self, other: Term) -> Bool { not @dwarfs(other) and not other.dwarfs(self) }

// The exponents of near terms differ by no more than their digits allow.
pub fn Term.plus(self, other: Term) -> Term {
  require @is_near(other)

  claim result.value() == @value().plus(other.value())
  claim before scaled_up(_, twos, fives) {
    is_modest(twos, @bits() + other.bits()) and is_modest(fives, @bits() + other.bits())
  }

  gap = Int(@tens - other.tens)
  (left, right) = (@top_over(other.bottom, gap), other.top_over(@bottom, -gap))
  Term { top: left.add(right), bottom: @bottom.mul(other.bottom), tens: min(@tens, other.tens) }
}

// Returns top * factor * 10^tens, and ignores a negative exponent as `scaled_up` does.
fn Term.top_over(self, factor: Nat, tens: Int) -> Integer {
  claim result.value() == @top.value() * factor.value() * big.power(5, tens) * big.power(2, tens)

  Integer.from_sign_and_magnitude(@top.negative, scaled_up(@top.magnitude.mul(factor), tens, tens))
}

// The most digits that a term of so many bits may be shortened to. That multiplies out a power of
// up to 0.30103 * bits + digits, and `is_modest` allows a third of the bits, so a 32nd is to spare.
pub fn most_digits(bits: Int) -> Int { 1000 + bits / 32 }

// The decimals of about this many digits that are next to the term, below it and above. Both are
// the term itself if that's one of them.
pub fn Term.shortened(self, digits: Size) -> (Term, Term) {
  require digits <= most_digits(@bits())

  claim result.0.value().compare(@value()) <= 0 and @value().compare(result.1.value()) <= 0
  claim before scaled_up(_, twos, fives) { is_modest(twos, @bits()) and is_modest(fives, @bits()) }

  // A bit is about 0.30103 of a digit.
  dropped = (@bit_length() * 30_103).floor_div(100_000) - digits
  (one, tens) = (Nat.from_u64(1), @tens + dropped)
  divisor = scaled_up(@bottom, dropped, dropped).to_integer()
  division = @top_over(one, -dropped).div_rem_floor(divisor) else panic("a denominator isn't zero")
  ceiling = division.quotient.add_int(Int(not division.remainder.is_zero()))
  (Term { top: division.quotient, bottom: one, tens }, Term { top: ceiling, bottom: one, tens })
}

// Returns terms with the same sum, none of which is zero or near another.
pub fn spread(terms: [Term]) -> List<Term> {
  claim total(result).compare(total(terms)) == 0 and result.size <= terms.size
  claim are_apart(result)

  var apart = List<Term>()
  for done, next in terms {
    invariant total(apart).compare(total(terms[..done])) == 0 and apart.size <= done

    var sum = copy next
    spec goal = total(terms[..done + 1])
    proof rational.plus_keeps_order(total(apart), total(terms[..done]), next.value())
    while not sum.top.is_zero() and apart.find_where(other => other.is_near(sum)) is some(at) {
      decreases apart.size
      invariant total(apart).plus(sum.value()).compare(goal) == 0 and apart.size <= done
      invariant are_apart(apart)

      proof total_without(apart, at)
      proof rational.associates(total(apart.without(at)), apart[at].value(), sum.value())
      sum = apart.remove(at).plus(sum)
    }

    proof if sum.value().top == 0 {
      rational.plus_zero(total(apart), sum.value())
      rational.substitute(total(apart).plus(sum.value()), total(apart), goal)
    }

    if not sum.top.is_zero() { apart.push(sum) }
  }

  apart
}

pub fn sign_of(terms: [Term]) -> Order {
  require terms.size <= most_terms

  claim result == total(terms).top.sign()

  apart = spread(terms)
  proof rational.signs(total(apart), total(terms))
  if apart.is_empty() { return 0 }
  var largest = 0
  for at in 1..apart.size {
    invariant 0 <= largest < at
    invariant every k in 0..at {
      k == largest or outweighs(apart[largest].value(), apart[k].value())
    }

    prove every k in 0..at {
      if outweighs(apart[at].value(), apart[largest].value()) {
        outweighs(apart[at].value(), apart[k].value())
      }
    } by {
      outweighs_in_turn(apart[at].value(), apart[largest].value(), apart[k].value())
    }

    if apart[at].dwarfs(apart[largest]) { largest = at }
  }

  proof largest_decides(apart, largest)
  apart[largest].top.sign()
}
