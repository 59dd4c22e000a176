// Why multiplying by a reciprocal gives the true quotient and remainder.
part of reciprocal

proof fn rounding_is_harmless(dividend: Int, divisor: Int, multiplier: Int, scale: Int) {
  require 0 <= dividend < 1 << 63, divisor > 0, scale > 0
  require 0 < multiplier * divisor - (1 << 64) * scale <= 2 * scale
  claim dividend * multiplier / (1 << 64) / scale == dividend / divisor

  quotient = dividend / divisor
  unit = (1 << 64) * scale
  excess = multiplier * divisor - unit
  prove 0 <= dividend * excess < unit
  prove quotient * unit <= dividend * multiplier < (quotient + 1) * unit
}

proof fn estimate_is_close(value: u64, factor: u64, modulus: Divisor, ratio: u64, estimate: Int) {
  require 0 <= (1 << 64) * factor - ratio * modulus < modulus, estimate == value * ratio / (1 << 64)
  claim 0 <= value * factor - estimate * modulus < 2 * modulus

  short = (1 << 64) * factor - ratio * modulus
  dropped = value * ratio % (1 << 64)
  prove 0 <= value * short < (1 << 64) * modulus
  prove 0 <= dropped * modulus < (1 << 64) * modulus
}

proof fn remainder_is_unique(dividend: Int, divisor: Int, quotient: Int, rest: Int) {
  require dividend >= 0, 0 <= rest < divisor, dividend == quotient * divisor + rest
  claim dividend % divisor == rest
}
