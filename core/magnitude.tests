import random
import ../tests/plain { power }
import ../tests/samples { any_magnitude, value_of }

expect Nat.from_u64(10).pow(65_536).bit_length() == bits_in_65536_digits

test "a magnitude is inside its scale" (seed: Int) {
  var rng = random.new(seed)
  for _ in 0..20 {
    magnitude = any_magnitude(edit rng)
    scale = scale_of(magnitude.bit_length(), magnitude.tens())
    expect power(2, Int(scale.low)).compare(value_of(magnitude)) < 0
    expect power(2, Int(scale.high)).compare(value_of(magnitude)) > 0
    expect scale.high - scale.low <= 4
  }
}
