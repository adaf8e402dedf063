// The remainder of a magnitude modulo a prime. Dividing means multiplying by an inverse, so the
// remainder depends only on the value, and a power of any size takes a few steps.

part proofs/residue

import big { Nat, is_congruent }
import u128 { U128 }
import ./form { Form }
import ./key { Key, Rounder }
import ./magnitude { Magnitude, PositiveNat, Word }
import ./rational { Rational, Value, binary }

// As 2^61 is 1 more than this, reducing is a shift and an add, and doubling rotates 61 bits.
pub const prime: u64 = (1 << 61) - 1

pub type Residue = u64 where it < prime

// A fraction whose denominator has an inverse modulo the prime.
pub spec data Invertible { top: Int, bottom: Int, inverse: Int }
  where bottom > 0 and is_congruent(bottom * inverse, 1, prime)

spec fn Invertible.shows(self, x: Rational, r: Int) -> Bool {
  0 <= r < prime
    and is_congruent(r, @top * @inverse, prime)
    and Rational { top: @top, bottom: @bottom }.compare(x) == 0
}

// Whether r is the remainder of x. `one_remainder` shows that a value has no more than one.
pub spec fn has_remainder(x: Rational, r: Int) -> Bool {
  opaque

  any fraction: Invertible { fraction.shows(x, r) }
}

spec fn is_remainder(found: Residue?, x: Rational) -> Bool {
  if found is some(r) {
    has_remainder(x, r)
  } else {
    every r in 0..prime { not has_remainder(x, r) }
  }
}

// A hash is a value's remainder, or the prime if it has none.
pub spec fn is_hash(hash: u64, value: Value) -> Bool {
  :finite(x) = value else return hash == prime
  if hash == prime { is_remainder(none, x) } else { has_remainder(x, hash) }
}

spec fn is_inverse(r: Int, n: Int) -> Bool { is_congruent(r * n, 1, prime) }

const tenth: Residue = inverse(10)

// The residues of 10^-64 to 10^64 are in a table.
const largest_tabled = 64

// So are the inverses up to this, and those of the divisors of all forms up to such a fraction's.
const largest_inverted = 1000

type Inverted { by: Rounder, inverse: Residue }
  claim is_inverse(@inverse, @by.divisor)

type Tables { tens: List<Residue>, inverses: List<Residue>, forms: List<Inverted?> }
  claim every i, r in @tens { has_remainder(rational.decimal(1, i - largest_tabled), r) }
  claim every i, r in @inverses { is_inverse(r, i + 1) }
  claim @forms.size < 1 << 23
  claim every code, entry in @forms { is_entry(entry, u32(2 * code)) }

spec fn is_entry(entry: Inverted?, written: Form) -> Bool {
  inverted = entry else return not form.has_divisor(written)
  form.has_divisor(written) and inverted.by.divisor == form.divisor_for(written)
}

fn Tables.new() -> Tables {
  Tables {
    tens: List.filled_by(2 * largest_tabled + 1, i => raise_ten(i - largest_tabled)),
    inverses: List.filled_by(largest_inverted, i => inverse(u64(i + 1))),
    forms: List.filled_by(
      form.first_fraction_code + largest_inverted + 1,
      code => entry_for(u32(2 * code)),
    ),
  }
}

fn entry_for(written: Form) -> Inverted? {
  claim is_entry(result, written)

  divisor = try form.divisor_of(written)
  Inverted { by: key.rounder(divisor), inverse: inverse(divisor) }
}

const tabled = Tables()

// Returns none if the prime divides the denominator in lowest terms, which then has no inverse.
pub fn of_magnitude(size: Magnitude) -> Residue? {
  claim is_remainder(result, size.value())

  match size {
    :binary(significand, twos) => doubled(of_word(significand), twos)
    :decimal(coefficient, tens) => multiply(of_word(coefficient), power_of_ten(tens))
    :fraction(numerator, denominator) => of_word_fraction(numerator, denominator)
    :wide(wide) => {
      spec x = size.with_tens(0).shifted(-wide.twos)
      proof powers_change_nothing(x, wide.twos, wide.tens)
      digits = try of_wide_fraction(wide.numerator, wide.denominator)
      doubled(multiply(digits, power_of_ten(wide.tens)), wide.twos)
    }
  }
}

// The residue of a finite, packed number's magnitude. The common forms all take the same steps.
pub inline fn of_packed(found: Key, written: Form) -> Residue {
  claim if form.fits(found, written) { has_remainder(form.value_of(found, written), result) }

  if tabled.forms.get(written >> 1) is some(some(inverted)) {
    return of_key(found, inverted, proof_only(written))
  }

  of_untabled(found, written)
}

fn of_untabled(found: Key, written: Form) -> Residue {
  proved require written != form.binary

  claim if form.fits(found, written) { has_remainder(form.value_of(found, written), result) }

  if form.spelling(written) is :fraction(divisor) {
    inverted = Inverted { by: key.rounder(divisor), inverse: inverse_by_table(divisor) }
    return of_key(found, inverted, proof_only(written))
  }

  size = form.magnitude_of(found, written)
  r = of_magnitude(size) else panic("the prime doesn't divide ten")
  proof if form.fits(found, written) { of_equal(size.value(), form.value_of(found, written), r) }
  r
}

inline fn of_key(found: Key, inverted: Inverted, written: ProofOnly<Form>) -> Residue {
  proved require is_entry(inverted, written)

  claim if form.fits(found, written) { has_remainder(form.value_of(found, written), result) } by {
    of_numerator(
      found,
      written,
      inverted.by.divisor,
      found.numerator_over(inverted.by).value(),
      result,
    )
  }

  n = found.numerator_over(inverted.by)
  folded = (n.low & prime) + (n.shr(61).low & prime) + (n.high >> 58)
  proof if form.fits(found, written) {
    folded_remainder(n, folded)
    of_inverse(inverted.by.divisor, inverted.inverse)
    exact = Rational { top: n.value(), bottom: inverted.by.divisor, twos: found.last_bit() }
    if written == form.binary {
      form.has_its_key(found, written)
    } else {
      form.is_over_divisor(found, written)
      rational.transitive(exact, form.over_divisor(found, written), form.value_of(found, written))
    }

    x = binary(n.value(), 0).times(Rational { top: 1, bottom: inverted.by.divisor })
    prove has_remainder(x, multiply(of_word(folded), inverted.inverse))
  }

  // Whole turns change nothing, and a remainder is quicker to find if it can't be negative.
  doubled(multiply(of_word(folded), inverted.inverse), found.twos() + 19 * 61)
}

// This takes no branch on the sign, which is often hard to predict.
pub inline fn with_sign(is_negative: Bool, r: Residue) -> Residue {
  claim result == if is_negative { (prime - r) % prime } else { r }

  if r == 0 { 0 } else { r ^ (prime * u64(is_negative)) }
}

fn of_word_fraction(numerator: Word, denominator: Word) -> Residue? {
  spec x = Rational { top: numerator, bottom: denominator }

  claim is_remainder(result, x)

  (top, bottom) = (of_word(numerator), of_word(denominator))

  // A word is too small to have the prime as a factor twice.
  if top == 0 and bottom == 0 {
    spec short = Rational { top: numerator / prime, bottom: denominator / prime }
    proof canceled(short, x, prime)
    return divide(numerator / prime, denominator / prime, proof_only(short))
  }

  divide(top, bottom, proof_only(x))
}

fn of_wide_fraction(numerator: PositiveNat, denominator: PositiveNat) -> Residue? {
  spec x = magnitude.Wide { numerator, denominator, twos: 0, tens: 0 }.with_tens(0)

  claim is_remainder(result, x)

  proof magnitude.is_positive(denominator)
  (top, bottom) = (of_nat(numerator), of_nat(denominator))
  if top != 0 or bottom != 0 { return divide(top, bottom, proof_only(x)) }

  // Cancel the prime. Squaring the factor for as long as it divides both keeps a high power of the
  // prime from taking a long division for each of its factors.
  single = Nat.from_u64(prime)
  var n: Nat = numerator, d: Nat = denominator, factor = single
  loop {
    decreases (d.value(), Int(factor != single))
    invariant d.value() > 0 and factor.value() >= prime
    invariant every r in 0..prime { has_remainder(ratio(n, d), r) == has_remainder(x, r) }

    if exact_quotient(n, factor) is some(less_n) and exact_quotient(d, factor) is some(less_d) {
      proof canceled(ratio(less_n, less_d), ratio(n, d), factor.value())
      (n, d, factor) = (less_n, less_d, factor.mul(factor))
    } else if factor == single {
      return divide(of_nat(n), of_nat(d), proof_only(ratio(n, d)))
    } else {
      factor = single
    }
  }
}

spec fn ratio(n: Nat, d: Nat) -> Rational {
  require d.value() > 0

  Rational { top: n.value(), bottom: d.value() }
}

fn exact_quotient(n: Nat, divisor: Nat) -> Nat? {
  claim divisor.value() > 0 and (result is not none) == (n.value() % divisor.value() == 0)
  claim if result is some(quotient) { quotient.value() * divisor.value() == n.value() }

  division = n.div_rem(divisor) else panic("a power of the prime isn't zero")
  if division.remainder.is_zero() { division.quotient } else { none }
}

fn of_word(word: u64) -> Residue {
  claim result == word % prime
  claim has_remainder(binary(word, 0), result) by { of_whole(word) }

  folded = (word & prime) + (word >> 61)
  if folded >= prime { folded - prime } else { folded }
}

fn of_nat(n: Nat) -> Residue {
  claim result == n.value() % prime

  var r: Residue = 0
  for limb in reverse n.limbs { r = of_word(doubled(r, 64) + of_word(limb)) }

  r
}

fn multiply(a: Residue, b: Residue) -> Residue {
  claim result == a * b % prime
  claim every x: Rational {
    every y: Rational {
      if has_remainder(x, a) and has_remainder(y, b) { has_remainder(x.times(y), result) }
    }
  } by {
    of_product(x, a, y, b)
  }

  product = i128(a) * b
  of_word(u64(product & prime) + u64(product >> 61))
}

// Returns r * 2^twos.
fn doubled(r: Residue, twos: Int) -> Residue {
  claim result == r * (1 << twos.floor_mod(61)) % prime
  claim every x: Rational {
    if has_remainder(x, r) { has_remainder(x.shifted(twos), result) }
  } by {
    of_two_to(twos)
    of_product(x, r, binary(1, twos), 1 << twos.floor_mod(61))
  }

  turn = twos.floor_mod(61)
  proof rotated(r, turn)
  ((r <<% turn) & prime) | (r >> (61 - turn))
}

// The two are the remainders of the parts of a fraction.
fn divide(top: Residue, bottom: Residue, x: ProofOnly<Rational>) -> Residue? {
  proved require x.twos == 0, x.fives == 0, x.top >= 0, top != 0 or bottom != 0
  proved require top == x.top % prime, bottom == x.bottom % prime

  claim is_remainder(result, x)

  if bottom == 0 {
    proof has_no_remainder(x)
    return none
  }

  factor = inverse_by_table(bottom)
  proof of_fraction(x, factor)
  multiply(top, factor)
}

fn inverse(r: Residue) -> Residue {
  require r > 0

  claim is_inverse(result, r)

  small_multiple(r, 1).factor
}

// The table saves the last steps, which are half of them for a denominator near a million.
fn inverse_by_table(r: Residue) -> Residue {
  require r > 0

  claim is_inverse(result, r)

  multiple = small_multiple(r, largest_inverted)
  rest = tabled.inverses[multiple.product - 1]
  multiply(multiple.factor, rest)
}

// The product could only be 0 if the prime weren't one.
data Multiple { factor: Residue, product: Int where it > 0 }

// Finds a product from 1 to `limit` by Euclid's algorithm, which takes few steps for a small r.
inline fn small_multiple(r: Residue, limit: Int) -> Multiple {
  proved require limit > 0

  claim result.product <= limit and is_congruent(result.factor * r, result.product, prime)

  var larger = Int(prime), smaller = Int(r), larger_factor = 0, smaller_factor = 1
  while smaller > limit {
    decreases smaller
    invariant is_congruent(larger_factor * r, larger, prime)
    invariant is_congruent(smaller_factor * r, smaller, prime)

    quotient = larger / smaller
    (larger, smaller) = (smaller, larger % smaller)
    (larger_factor, smaller_factor) = (smaller_factor, larger_factor - quotient * smaller_factor)
  }

  Multiple { factor: u64(smaller_factor + Int(prime) * Int(smaller_factor < 0)), product: smaller }
}

fn power_of_ten(tens: Int) -> Residue {
  claim has_remainder(rational.decimal(1, tens), result)

  if -largest_tabled <= tens <= largest_tabled {
    tabled.tens[tens + largest_tabled]
  } else {
    raise_ten(tens)
  }
}

fn raise_ten(tens: Int) -> Residue {
  claim has_remainder(rational.decimal(1, tens), result)

  proof of_tens()
  var product: Residue = 1, square: Residue = if tens < 0 { tenth } else { 10 }
  var rest = u64(i128(tens).abs())
  spec var done = 0
  spec var step = if tens < 0 { -1 } else { 1 }
  while rest > 0 {
    invariant has_remainder(rational.decimal(1, done), product)
    invariant has_remainder(rational.decimal(1, step), square) and done + rest * step == tens

    if rest % 2 == 1 {
      product = multiply(product, square)
      spec done += step
    }

    square = multiply(square, square)
    spec step *= 2
    rest /= 2
  }

  product
}
