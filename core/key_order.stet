// Compares keys, and ranks them by their leading bits for sorting.

part of key

// The key's place among all keys, with zero's at 0 and NaN's last.
pub spec fn Key.place(self) -> Int {
  size = (@bits % sign_bit) * (1 << 32) + @tail
  if @is_negative() { -size } else { size }
}

// Orders the keys themselves, with no branch. No number's key is a negative zero.
pub inline fn Key.order(self, other: Key) -> Order {
  claim if self != negative_zero and other != negative_zero {
    result == order_of(@place(), other.place())
  }

  // Read without signs, two keys are the wrong way round if either is negative.
  (a, b) = (U128 { high: @bits, low: @tail }, U128 { high: other.bits, low: other.tail })
  (Int(b.less(a)) - Int(a.less(b))) * (1 - 2 * Int(max(@bits, other.bits) >> 63))
}

// The key's place, as an unsigned number of 96 bits.
pub spec fn Key.ordinal(self) -> Int { (1 << 95) + @place() - Int(@is_negative()) }

// The leading word of the key, in a form that never falls as the number rises.
pub inline fn Key.rank(self) -> u64 {
  claim result == @ordinal() / (1 << 32)

  @bits ^ (@sign_mask() | sign_bit)
}

pub spec fn Key.bits_above(self, low: Int, zeros: Int) -> Int {
  require zeros >= 0

  (@ordinal() - low * (1 << 32)) * (1 << zeros) / (1 << 32)
}

// How far the key is above the rank `low`, to 64 bits, leaving out `zeros` leading bits that are 0.
pub inline fn Key.leading_bits_above(self, low: u64, zeros: Int) -> u64 {
  require 0 <= zeros < 64

  spec has_room = @rank() - low < 1 << (64 - zeros)

  claim if has_room { result == @bits_above(low, zeros) }

  rest = u64(@tail ^ u32.wrap(@sign_mask())) << 31
  prove rest == @ordinal() % (1 << 32) * (1 << 31)
  proof if has_room and low <= @rank() {
    joined_words(@rank() - low, u32(@ordinal() % (1 << 32)), zeros)
  }

  ((@rank() - low) <<% zeros) | (rest >> (63 - zeros))
}

inline fn Key.sign_mask(self) -> u64 { u64.wrap(Int.wrap(@bits) >> 63) }

// Whether the number may be at this point. A key's own point is three times its place, which leaves
// room for two numbers with one key to be in either order.
spec fn Key.allows(self, point: Int) -> Bool {
  if @is_exact() { point == 3 * @place() } else { 3 * @place() - 3 < point < 3 * @place() + 3 }
}

// Returns none if the keys are the same, and may stand for different numbers.
pub inline fn Key.compare(self, other: Key) -> Order? {
  require self != negative_zero, other != negative_zero

  // An answer is right for any two numbers that the keys may stand for.
  claim if result is some(order) {
    every x: Int {
      every y: Int {
        if @allows(x) and other.allows(y) { order == order_of(x, y) }
      }
    }
  }

  claim if @place() != other.place() { result is not none }

  found = @order(other)
  if (found != 0) | @is_exact() { found } else { none }
}
