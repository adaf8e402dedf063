test "a ratio that's one bit too long for two words goes to long arithmetic" {
  most = u64.max_value()
  expect word_ratio(:binary(most, 64), 0) is not none and word_ratio(:binary(most, 65), 0) is none
  expect word_ratio(:binary(most, -127), 0) is not none
  expect word_ratio(:binary(most, -128), 0) is none

  // This is 5^27 / 2^64, or about 0.4.
  expect count_by_division(:binary(most, -155), 27) == :split(Split { whole: 0, rest: 1 })
}
