// Why a key is enough to count a number in decimal units.

part of key

// Multiplying by 10^places multiplies by 5^places, and moves the point.
proof fn in_places(x: Rational, n: Int, twos: Int, places: FewPlaces) {
  claim x.times_ten_to(places).versus(n * word_fives[places], twos + places) == x.versus(n, twos)

  (y, product) = (x.times_ten_to(places), binary(n, twos).times_ten_to(places))
  whole = binary(n * word_fives[places], twos + places)
  prove product.compare(whole) == 0
  rational.transitive(y, product, whole)
}

proof fn too_long_to_count(found: Key, x: Rational, places: FewPlaces) {
  require found.holds(x), found.last_bit() >= -places

  claim x.times_ten_to(places).versus(1, 64) >= 0

  (low, twos) = (found.significand() - found.tail % 2, found.last_bit())
  within_one(found, x)
  in_places(x, low, twos, places)
  prove low * word_fives[places] >= 1 << 84
  rational.move(
    x.times_ten_to(places),
    low * word_fives[places],
    twos + places,
    1 << 64,
    twos + places,
  )
  rational.move(x.times_ten_to(places), 1 << 64, twos + places, 1, 64)
}

// Whether x has this many whole halves, or else too many for a word.
spec fn has_halves(x: Rational, halves: Int, is_exact: Bool) -> Bool {
  x.top > 0
    and if halves < 1 << 65 {
      x.starts_with(halves, -1, not is_exact)
    } else {
      x.versus(1, 64) >= 0
    }
}

proof fn counted_halves(found: Key, x: Rational, places: FewPlaces, halves: Int, is_at_half: Bool) {
  spec half_bit = -found.last_bit() - places - 1
  spec fives = word_fives[places]
  spec margin = if found.tail % 2 == 0 { 0 } else { fives - 1 }
  spec raised = found.significand() * fives + margin

  require found.may_count(x, not is_at_half), 0 <= half_bit <= 126
  require halves * (1 << half_bit) <= raised < (halves + 1) * (1 << half_bit)
  require is_at_half == (raised - halves * (1 << half_bit) <= 2 * margin)

  claim has_halves(x.times_ten_to(places), halves, is_at_half)

  (y, twos, gap) = (x.times_ten_to(places), found.last_bit(), found.tail % 2)
  (low, high, least) = (found.significand() - gap, found.significand() + gap, min(halves, 1 << 65))
  within_one(found, x)
  in_places(x, low, twos, places)
  in_places(x, high, twos, places)
  prove low * fives == raised - if gap == 0 { 0 } else { 2 * fives - 1 }
  prove high * fives == raised + gap
  mul_monotonic(least, halves, 1 << half_bit)
  rational.move(y, low * fives, twos + places, least, -1)
  rational.move(y, high * fives, twos + places, halves + 1, -1)
  if least * (1 << half_bit) > low * fives { is_that_half(found, x, places, least) }
  rational.move(y, least, -1, 1, 64)
}

// A multiple of a half is a short decimal too, so no other one has its key.
proof fn is_that_half(found: Key, x: Rational, places: FewPlaces, halves: Int) {
  spec half_bit = -found.last_bit() - places - 1
  spec fives = word_fives[places]

  require found.holds(x), is_short_decimal(x), found.tail % 2 == 1, 0 <= half_bit <= 126
  require halves <= 1 << 65
  require (found.significand() - 1) * fives
    < halves * (1 << half_bit)
    < (found.significand() + 1) * fives

  claim x.times_ten_to(places).versus(halves, -1) == 0

  (n, twos) = (found.significand(), found.last_bit())
  half = binary(halves, -1).times_ten_to(-places)
  in_places(half, n - 1, twos, places)
  in_places(half, n + 1, twos, places)
  rational.cross(binary(halves, -1), (n - 1) * fives, twos + places)
  rational.cross(binary(halves, -1), (n + 1) * fives, twos + places)
  rational.move(half, n - 1, twos, n / 2, twos + 1)
  rational.move(half, n + 1, twos, n / 2 + 1, twos + 1)
  is_short(half, 5 * halves, -places - 1)
  short_decimals_are_apart(found, x, half)
}
