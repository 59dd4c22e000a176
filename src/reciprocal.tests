const largest_dividend: u64 = (1 << 63) - 1

test "a reciprocal divides exactly, on both sides of a multiple" (divisor: Divisor, near: u64) {
  divider = Divider(divisor)
  for top in [near >> 1, largest_dividend] {
    multiple = top - top % divisor
    for dividend in [top, multiple, multiple.saturating_sub(1)] {
      expect divider.divide(dividend) == dividend / divisor
    }
  }
}

test "divisors beside a power of two" {
  divisor = (u64(1) << each(2..62)) + each(u64(0), 1, 2) - 1
  expect Divider(divisor).divide(largest_dividend) == largest_dividend / divisor
}

test "a multiplier gives the product's remainder" (factor: u64, value: u64, modulus: Divisor) {
  reduced = factor % modulus
  expect Multiplier(reduced, modulus).times(value) == i128(reduced) * value % modulus
}

test "an inverse undoes a multiplication" (value: u64, modulus: Divisor) {
  if value.gcd(modulus) != 1 { return }
  found = inverse(value, modulus)
  expect found < modulus and i128(found) * value % modulus == 1
}
