// Reads and writes decimal digits eight at a time, as the bytes of one word. The first digit is in
// the lowest byte.

import u128 { U128 }

// Any number of this many digits fits in a u64.
pub const most_in_word = 19

pub const word_tens: List<u64> = List.filled_by(20, n => u64(10).pow(n))

const ascii_zeros: u64 = 0x3030_3030_3030_3030

// Appends the run of digits at `start` to those of `leading`, and returns that and where the run
// ends. The number wraps, so it's only right if it has at most `most_in_word` digits.
pub inline fn read_run(bytes: [u8], start: Size, leading: u64) -> (u64, Size) {
  var n = leading, at = start
  loop {
    word = word_at(bytes, at) ^ ascii_zeros
    count = strays_in(word).trailing_zeros() >> 3

    // Shifting out what follows the digits leaves zeros before them.
    padding = 32 - 4 * count
    n = n *% word_tens[count] +% value_of(word <<% padding <<% padding)
    at += count
    if (count < 8) | (at == bytes.size) { return (n, at) }
  }
}

// Reads the rest of the bytes as the digits after a point, and returns that fraction times 2^128.
// Returns none unless they're all digits, and that's a whole number.
pub fn read_binary_fraction(bytes: [u8], start: Size) -> U128? {
  unit: u64 = 10_000_000_000_000_000

  // If the fraction is a whole number of 2^-128s, so is the one that begins at any later digit.
  var part = u128.zero
  for block in reverse 0..(bytes.size - start).ceil_div(16) {
    at = start + 16 * block
    (first, second) = (padded_digits(bytes, at), padded_digits(bytes, min(at + 8, bytes.size)))
    if (strays_in(first) | strays_in(second)) != 0 { return none }
    (high, left) = (value_of(first) * 100_000_000 + value_of(second)).div_wide(part.high, unit)
    (low, rest) = left.div_wide(part.low, unit)
    if rest != 0 { return none }
    part = U128 { high, low }
  }

  part
}

// The eight bytes at a position, with zeros for those past the end.
inline fn word_at(bytes: [u8], at: Size) -> u64 {
  require at <= bytes.size

  if bytes.size < 8 { return bytes.load_le64_padded() >> (8 * at) }
  from = min(at, bytes.size - 8)
  bytes.load_le64(from) >> (4 * (at - from)) >> (4 * (at - from))
}

// The values of the eight digits at a position, with zeros for those past the end.
inline fn padded_digits(bytes: [u8], at: Size) -> u64 {
  missing = 4 * max(at + 8 - bytes.size, 0)
  word_at(bytes, at) ^ (ascii_zeros >> missing >> missing)
}

// Sets the top bit of each byte that's over 9.
inline fn strays_in(word: u64) -> u64 {
  (((word & 0x7f7f_7f7f_7f7f_7f7f) + 0x7676_7676_7676_7676) | word) & 0x8080_8080_8080_8080
}

// Each step joins neighbors, into pairs, fours and then all eight. What wraps isn't needed.
inline fn value_of(word: u64) -> u64 {
  pairs = ((word *% (1 + (10 << 8))) >> 8) & 0x00ff_00ff_00ff_00ff
  fours = ((pairs *% (1 + (100 << 16))) >> 16) & 0x0000_ffff_0000_ffff
  (fours *% (1 + (10_000 << 32))) >> 32
}
