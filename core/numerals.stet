// Reads and writes decimal digits eight at a time, as the bytes of one word. The first digit is in
// the lowest byte.

import u128 { U128, mul_wide }

// Any number of this many digits fits in a u64.
pub const most_in_word = 19

pub const word_tens: List<u64> = List.filled_by(20, n => u64(10).pow(n))

const ascii_zeros: u64 = 0x3030_3030_3030_3030

// Appends the run of digits at `start` to those of `leading`, and returns that and where the run
// ends. The number wraps, so it's only right if it has at most `most_in_word` digits.
pub inline fn read_run(bytes: [u8], start: Size, leading: u64) -> (u64, Size) {
  var n = leading, at = start
  loop {
    decreases bytes.size - at

    word = word_at(bytes, at) ^ ascii_zeros
    count = strays_in(word).trailing_zeros() >> 3

    // Shifting out what follows the digits leaves zeros before them.
    padding = 32 - 4 * count
    n = n *% word_tens[count] +% value_of(word <<% padding <<% padding)
    at += count
    if (count < 8) | (at == bytes.size) { return (n, at) }
  }
}

// Reads the rest of the bytes as the digits after a point, and returns that fraction times 2^128.
// Returns none unless they're all digits, and that's a whole number.
pub fn read_binary_fraction(bytes: [u8], start: Size) -> U128? {
  unit: u64 = 10_000_000_000_000_000

  // If the fraction is a whole number of 2^-128s, so is the one that begins at any later digit.
  var part = u128.zero
  for block in reverse 0..(bytes.size - start).ceil_div(16) {
    at = start + 16 * block
    (first, second) = (padded_digits(bytes, at), padded_digits(bytes, min(at + 8, bytes.size)))
    if (strays_in(first) | strays_in(second)) != 0 { return none }
    (high, left) = (value_of(first) * 100_000_000 + value_of(second)).div_wide(part.high, unit)
    (low, rest) = left.div_wide(part.low, unit)
    if rest != 0 { return none }
    part = U128 { high, low }
  }

  part
}

// The eight bytes at a position, with zeros for those past the end.
inline fn word_at(bytes: [u8], at: Size) -> u64 {
  require at <= bytes.size

  if bytes.size < 8 { return bytes.load_le64_padded() >> (8 * at) }
  from = min(at, bytes.size - 8)
  bytes.load_le64(from) >> (4 * (at - from)) >> (4 * (at - from))
}

// The values of the eight digits at a position, with zeros for those past the end.
inline fn padded_digits(bytes: [u8], at: Size) -> u64 {
  missing = 4 * max(at + 8 - bytes.size, 0)
  word_at(bytes, at) ^ (ascii_zeros >> missing >> missing)
}

// Sets the top bit of each byte that's over 9.
inline fn strays_in(word: u64) -> u64 {
  claim every i in 0..8 {
    (result >> (8 * i)) & 0xff == if (word >> (8 * i)) & 0xff > 9 { 0x80 } else { 0 }
  }

  (((word & 0x7f7f_7f7f_7f7f_7f7f) + 0x7676_7676_7676_7676) | word) & 0x8080_8080_8080_8080
}

// Each step joins neighbors, into pairs, fours and then all eight. What wraps isn't needed.
inline fn value_of(word: u64) -> u64 {
  pairs = ((word *% (1 + (10 << 8))) >> 8) & 0x00ff_00ff_00ff_00ff
  fours = ((pairs *% (1 + (100 << 16))) >> 16) & 0x0000_ffff_0000_ffff
  (fours *% (1 + (10_000 << 32))) >> 32
}

// Room for a sign, a word, a point and 75 places, and for a last store of eight bytes.
const line_size = 112

// A short line of text, on the stack.
pub data Line { bytes: [u8; line_size] = [0; line_size], size: Size = 0 }

// Writes the character in either case, to save a branch.
pub inline fn Line.add_if(edit self, is_wanted: Bool, character: u8) {
  @bytes[@size] = character
  @size += Int(is_wanted)
}

pub inline fn Line.add_word(edit self, n: u64) {
  eight: u64 = 100_000_000
  if n < eight {
    @add_leading(n)
    return
  }

  upper = n / eight
  if upper < eight {
    @add_leading(upper)
  } else {
    @add_leading(upper / eight)
    @add_digits(digits_of(upper % eight), 8)
  }

  @add_digits(digits_of(n % eight), 8)
}

// Adds the first places of the fraction part / 2^128.
pub inline fn Line.add_places(edit self, part: U128, places: Size) {
  end = @size + places
  var rest = part
  while @size < end {
    decreases end - @size

    low = mul_wide(rest.low, 100_000_000)
    high = mul_wide(rest.high, 100_000_000).wrapping_add(U128 { low: low.high })
    @add_digits(digits_of(high.high), 8)
    rest = U128 { high: high.low, low: low.low }
  }

  @size = end
}

pub inline fn Line.text(self) -> Text { @bytes[..@size].utf8() else panic("it's all ASCII") }

// Adds a number of up to eight digits, with no zeros before it.
inline fn Line.add_leading(edit self, n: u64) {
  digits = digits_of(n)
  zeros = (digits | (1 << 56)).trailing_zeros() >> 3
  @add_digits(digits >> (8 * zeros), 8 - zeros)
}

inline fn Line.add_digits(edit self, digits: u64, count: Size) {
  @bytes.store_le64(@size, digits | ascii_zeros)
  @size += count
}

// Each step splits every part in two, into fours, pairs and then single digits. Multiplying by
// 10,486 / 2^20 divides by 100, and by 103 / 2^10 divides by 10.
inline fn digits_of(n: u64) -> u64 {
  require n < 100_000_000

  fours = (n / 10_000) | ((n % 10_000) << 32)
  hundreds = ((fours * 10_486) >> 20) & 0x0000_007f_0000_007f
  pairs = hundreds | ((fours - 100 * hundreds) << 16)
  tens = ((pairs * 103) >> 10) & 0x000f_000f_000f_000f
  tens | ((pairs - 10 * tens) << 8)
}
