// The remainder of a magnitude modulo a prime. Dividing means multiplying by an inverse, so the
// remainder depends only on the value, and a power of any size takes a few steps.

import big { Nat }
import ./magnitude { Magnitude, PositiveNat, Word }

// As 2^61 is 1 more than this, reducing is a shift and an add, and doubling rotates 61 bits.
pub const prime: u64 = (1 << 61) - 1

pub type Residue = u64 where it < prime

const tenth: Residue = inverse(10)

// The residues of 10^-64 to 10^64.
const largest_tabled = 64

const tabled_tens: List<Residue> =
  List.filled_by(2 * largest_tabled + 1, i => raise_ten(i - largest_tabled))

// Returns none if the prime divides the denominator in lowest terms, which then has no inverse.
pub fn of_magnitude(magnitude: Magnitude) -> Residue? {
  match magnitude {
    :binary(significand, twos) => doubled(of_word(significand), twos)
    :decimal(coefficient, tens) => multiply(of_word(coefficient), power_of_ten(tens))
    :fraction(numerator, denominator) => of_word_fraction(numerator, denominator)
    :long(long) => {
      digits = try of_long_fraction(long.numerator, long.denominator)
      doubled(multiply(digits, power_of_ten(long.tens)), long.twos)
    }
  }
}

pub fn negated(r: Residue) -> Residue {
  if r == 0 { 0 } else { prime - r }
}

fn of_word_fraction(numerator: Word, denominator: Word) -> Residue? {
  (top, bottom) = (of_word(numerator), of_word(denominator))

  // A word is too small to have the prime as a factor twice.
  if top == 0 and bottom == 0 { return divide(numerator / prime, denominator / prime) }
  divide(top, bottom)
}

fn of_long_fraction(numerator: PositiveNat, denominator: PositiveNat) -> Residue? {
  (top, bottom) = (of_nat(numerator), of_nat(denominator))
  if top != 0 or bottom != 0 { return divide(top, bottom) }

  // Cancel the prime. Squaring the factor for as long as it divides both keeps a high power of the
  // prime from taking a long division for each of its factors.
  single = Nat.from_u64(prime)
  var n: Nat = numerator, d: Nat = denominator, factor = single
  loop {
    if exact_quotient(n, factor) is some(less_n) and exact_quotient(d, factor) is some(less_d) {
      (n, d, factor) = (less_n, less_d, factor.mul(factor))
    } else if factor == single {
      return divide(of_nat(n), of_nat(d))
    } else {
      factor = single
    }
  }
}

fn exact_quotient(n: Nat, divisor: Nat) -> Nat? {
  division = n.div_rem(divisor) else panic("a power of the prime isn't zero")
  if division.remainder.is_zero() { division.quotient } else { none }
}

fn of_word(word: u64) -> Residue {
  claim result == word % prime

  folded = (word & prime) + (word >> 61)
  if folded >= prime { folded - prime } else { folded }
}

fn of_nat(n: Nat) -> Residue {
  var r: Residue = 0
  for limb in reverse n.limbs { r = of_word(doubled(r, 64) + of_word(limb)) }
  r
}

fn multiply(a: Residue, b: Residue) -> Residue {
  claim result == a * b % prime

  product = i128(a) * b
  of_word(u64(product & prime) + u64(product >> 61))
}

// Returns r * 2^twos.
fn doubled(r: Residue, twos: Int) -> Residue {
  turn = twos.floor_mod(61)
  ((r <<% turn) & prime) | (r >> (61 - turn))
}

fn divide(top: Residue, bottom: Residue) -> Residue? {
  if bottom == 0 { none } else { multiply(top, inverse(bottom)) }
}

// Euclid's algorithm, which takes few steps for a small denominator, as most are.
fn inverse(r: Residue) -> Residue {
  require r > 0

  tested claim result * r % prime == 1

  // Modulo the prime, each of the two numbers is r times its factor.
  var larger = Int(prime), smaller = Int(r), larger_factor = 0, smaller_factor = 1
  while smaller > 1 {
    quotient = larger / smaller
    (larger, smaller) = (smaller, larger % smaller)
    (larger_factor, smaller_factor) = (smaller_factor, larger_factor - quotient * smaller_factor)
  }

  u64(if smaller_factor < 0 { smaller_factor + Int(prime) } else { smaller_factor })
}

fn power_of_ten(tens: Int) -> Residue {
  if -largest_tabled <= tens <= largest_tabled {
    tabled_tens[tens + largest_tabled]
  } else {
    raise_ten(tens)
  }
}

fn raise_ten(tens: Int) -> Residue {
  var product: Residue = 1, square: Residue = if tens < 0 { tenth } else { 10 }
  var rest = u64(i128(tens).abs())
  while rest > 0 {
    if rest % 2 == 1 { product = multiply(product, square) }
    square = multiply(square, square)
    rest /= 2
  }

  product
}
