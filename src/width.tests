test "the width grows with the limit and the power" {
  expect choose(0, 0, 3) == :bits64
  expect choose(max_limit, 0, 3) == :bits64
  expect choose(1_000_000_000_000, 1, 3) == :bits128
  expect choose(1_000_000_000_000, 3, 3) == :bits192
  expect choose(max_limit, max_power, 3) == :bits1024
}

test "a second word is taken just when the bound needs it" {
  // 3 * 2479700524^2 is the last such number below 2^64.
  expect choose(2_479_700_524, 1, 3) == :bits64
  expect choose(2_479_700_525, 1, 3) == :bits128
}

test "more repeats take more room" {
  expect choose(max_limit, 0, 18) == :bits64
  expect choose(max_limit, 0, 19) == :bits128
  expect choose(max_limit, max_power, 1 << 53) == :bits1088
}
