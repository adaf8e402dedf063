// The remainder of a magnitude modulo a prime. Dividing means multiplying by an inverse, so the
// remainder depends only on the value, and a power of any size takes a few steps.

import big { Nat }
import ./form { Form }
import ./key { Key, Rounder }
import ./magnitude { Magnitude, PositiveNat, Word }

// As 2^61 is 1 more than this, reducing is a shift and an add, and doubling rotates 61 bits.
pub const prime: u64 = (1 << 61) - 1

pub type Residue = u64 where it < prime

const tenth: Residue = inverse(10)

// The residues of 10^-64 to 10^64.
const largest_tabled = 64

const tabled_tens: List<Residue> =
  List.filled_by(2 * largest_tabled + 1, i => raise_ten(i - largest_tabled))

// Returns none if the prime divides the denominator in lowest terms, which then has no inverse.
pub fn of_magnitude(magnitude: Magnitude) -> Residue? {
  match magnitude {
    :binary(significand, twos) => doubled(of_word(significand), twos)
    :decimal(coefficient, tens) => multiply(of_word(coefficient), power_of_ten(tens))
    :fraction(numerator, denominator) => of_word_fraction(numerator, denominator)
    :long(long) => {
      digits = try of_long_fraction(long.numerator, long.denominator)
      doubled(multiply(digits, power_of_ten(long.tens)), long.twos)
    }
  }
}

data Inverted { by: Rounder, inverse: Residue }

// Each form up to that of a fraction with this denominator has its divisor in a table.
const largest_inverted = 1000

const tabled_forms: List<Inverted?> = List.filled_by(
  form.first_fraction_code + largest_inverted + 1,
  code => form.divisor_of(u32(code) << 1)
    .map(divisor => Inverted { by: key.rounder(divisor), inverse: inverse(divisor) }),
)

const tabled_inverses: List<Residue> = List.filled_by(largest_inverted, i => inverse(u64(i + 1)))

// The residue of a finite, packed number's magnitude. The common forms all take the same steps.
pub inline fn of_packed(found: Key, written: Form) -> Residue {
  proved require form.fits(found, written)

  if tabled_forms.get(written >> 1) is some(some(inverted)) { return of_key(found, inverted) }
  of_untabled(found, written)
}

fn of_untabled(found: Key, written: Form) -> Residue {
  proved require form.fits(found, written), written != form.binary

  if form.spelling(written) is :fraction(divisor) {
    return of_key(found, Inverted { by: key.rounder(divisor), inverse: inverse_by_table(divisor) })
  }

  of_magnitude(form.magnitude_of(found, written)) else panic("the prime doesn't divide ten")
}

inline fn of_key(found: Key, inverted: Inverted) -> Residue {
  n = found.numerator_over(inverted.by)
  folded = (n.low & prime) + (n.shr(61).low & prime) + (n.high >> 58)

  // Whole turns change nothing, and a remainder is quicker to find if it can't be negative.
  doubled(multiply(of_word(folded), inverted.inverse), found.twos() + 19 * 61)
}

// This takes no branch on the sign, which is often hard to predict.
pub inline fn with_sign(is_negative: Bool, r: Residue) -> Residue {
  claim result == if is_negative { (prime - r) % prime } else { r }

  if r == 0 { 0 } else { r ^ (prime * u64(is_negative)) }
}

fn of_word_fraction(numerator: Word, denominator: Word) -> Residue? {
  (top, bottom) = (of_word(numerator), of_word(denominator))

  // A word is too small to have the prime as a factor twice.
  if top == 0 and bottom == 0 { return divide(numerator / prime, denominator / prime) }
  divide(top, bottom)
}

fn of_long_fraction(numerator: PositiveNat, denominator: PositiveNat) -> Residue? {
  (top, bottom) = (of_nat(numerator), of_nat(denominator))
  if top != 0 or bottom != 0 { return divide(top, bottom) }

  // Cancel the prime. Squaring the factor for as long as it divides both keeps a high power of the
  // prime from taking a long division for each of its factors.
  single = Nat.from_u64(prime)
  var n: Nat = numerator, d: Nat = denominator, factor = single
  loop {
    if exact_quotient(n, factor) is some(less_n) and exact_quotient(d, factor) is some(less_d) {
      (n, d, factor) = (less_n, less_d, factor.mul(factor))
    } else if factor == single {
      return divide(of_nat(n), of_nat(d))
    } else {
      factor = single
    }
  }
}

fn exact_quotient(n: Nat, divisor: Nat) -> Nat? {
  division = n.div_rem(divisor) else panic("a power of the prime isn't zero")
  if division.remainder.is_zero() { division.quotient } else { none }
}

fn of_word(word: u64) -> Residue {
  claim result == word % prime

  folded = (word & prime) + (word >> 61)
  if folded >= prime { folded - prime } else { folded }
}

fn of_nat(n: Nat) -> Residue {
  var r: Residue = 0
  for limb in reverse n.limbs { r = of_word(doubled(r, 64) + of_word(limb)) }
  r
}

fn multiply(a: Residue, b: Residue) -> Residue {
  claim result == a * b % prime

  product = i128(a) * b
  of_word(u64(product & prime) + u64(product >> 61))
}

// Returns r * 2^twos.
fn doubled(r: Residue, twos: Int) -> Residue {
  turn = twos.floor_mod(61)
  ((r <<% turn) & prime) | (r >> (61 - turn))
}

fn divide(top: Residue, bottom: Residue) -> Residue? {
  if bottom == 0 { none } else { multiply(top, inverse_by_table(bottom)) }
}

fn inverse(r: Residue) -> Residue {
  require r > 0

  tested claim result * r % prime == 1

  small_multiple(r, 1).factor
}

// The table saves the last steps, which are half of them for a denominator near a million.
fn inverse_by_table(r: Residue) -> Residue {
  require r > 0

  tested claim result * r % prime == 1

  multiple = small_multiple(r, largest_inverted)
  multiply(multiple.factor, tabled_inverses[multiple.product - 1])
}

// Modulo the prime, some residue times `factor` is `product`.
data Multiple { factor: Residue, product: Int }

// Finds a product from 1 to `limit` by Euclid's algorithm, which takes few steps for a small r.
inline fn small_multiple(r: Residue, limit: Int) -> Multiple {
  // Modulo the prime, each of the two numbers is r times its factor.
  var larger = Int(prime), smaller = Int(r), larger_factor = 0, smaller_factor = 1
  while smaller > limit {
    quotient = larger / smaller
    (larger, smaller) = (smaller, larger % smaller)
    (larger_factor, smaller_factor) = (smaller_factor, larger_factor - quotient * smaller_factor)
  }

  Multiple { factor: u64(smaller_factor + Int(prime) * Int(smaller_factor < 0)), product: smaller }
}

fn power_of_ten(tens: Int) -> Residue {
  if -largest_tabled <= tens <= largest_tabled {
    tabled_tens[tens + largest_tabled]
  } else {
    raise_ten(tens)
  }
}

fn raise_ten(tens: Int) -> Residue {
  var product: Residue = 1, square: Residue = if tens < 0 { tenth } else { 10 }
  var rest = u64(i128(tens).abs())
  while rest > 0 {
    if rest % 2 == 1 { product = multiply(product, square) }
    square = multiply(square, square)
    rest /= 2
  }

  product
}
